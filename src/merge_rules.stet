// Which values a join may lose, in the terms that its claims use. None of this runs.

part of merge

// Whether `value` is in the MISC of a word from `first` to `last`, or in the FEATS or MISC of a
// range row whose words are all among those.
pub spec fn is_replaced(sentence: Sentence, first: Int, last: Int, value: Value) -> Bool {
  opaque

  if first < 1 or last > sentence.words.size { return false }
  match value.row {
    :word(word) => first <= word <= last
      and value.column is :misc
      and has_attribute(sentence.annotations[word - 1].misc.text, value.text)
    :multiword(span) => first <= span.first <= span.last <= last
      and span.last == token_end(sentence.words, span.first - 1) + 1
      and sentence.words[span.first - 1].role is :opens(token)
      and is_in(token.feats, token.misc.text, value)
    :empty(_) => false
  }
}

spec fn is_in(feats: [u8], attributes: [u8], value: Value) -> Bool {
  value.column is :feats and feats != "_" and feats.parts('|').has(value.text)
    or value.column is :misc and has_attribute(attributes, value.text)
}

// Whether `value` is about a gap between the words. This repeats `has_room` on purpose, to check
// it.
pub spec fn lies_between(first: Int, last: Int, value: Value) -> Bool {
  opaque

  (start, end) = match value.row {
    :word(word) => (word, word)
    :multiword(span) => (span.first, span.last)
    :empty(_) => return false
  }

  name = name_of(value.text)
  name is "NewPar" | "SpacesBefore" and start != first
    or name is "SpacesAfter" | "CorrectSpaceAfter" and end != last
}

// Whether `value` spells the form of its own row, which the joined word doesn't have.
spec fn spells_its_row(value: Value) -> Bool { name_of(value.text) is "CorrectForm" | "Translit" }

pub spec fn do_clash(one: Value, other: Value) -> Bool {
  opaque

  one.column is :misc
    and other.column is :misc
    and one.row != other.row
    and name_of(one.text) == name_of(other.text)
    and (one.text != other.text or name_of(one.text) == "Entity")
    and not (is_element_list(one.text) and is_element_list(other.text))
}

// There's a reason to ask about each listed value. It's on a row that the join replaces, and it's a
// feature or a spelling, lies between the words or clashes with another.
pub spec fn are_at_risk(sentence: Sentence, first: Int, last: Int, listed: [Value]) -> Bool {
  opaque

  every value in listed {
    is_replaced(sentence, first, last, value)
      and (value.column is :feats
        or spells_its_row(value)
        or lies_between(first, last, value)
        or any other: Value {
          is_replaced(sentence, first, last, other) and do_clash(value, other)
        })
  }
}

// No range row has FEATS, no row has a spelling, no mark lies between the words, and only one row
// has an `Entity`.
pub spec fn is_all_mergeable(sentence: Sentence, first: Int, last: Int) -> Bool {
  opaque

  every value: Value {
    if is_replaced(sentence, first, last, value) {
      value.column is :misc
        and not spells_its_row(value)
        and not lies_between(first, last, value)
        and every other: Value {
          if is_replaced(sentence, first, last, other) and name_of(value.text) == "Entity" {
            not do_clash(value, other)
          }
        }
    }
  }
}

// `column` has each replaced value. This leaves out `SpaceAfter`, which is part of the text, and
// the references, which are renumbered.
pub spec fn has_all_values(sentence: Sentence, first: Int, last: Int, column: [u8]) -> Bool {
  opaque

  every value: Value {
    if is_replaced(sentence, first, last, value) {
      name_of(value.text) is "SpaceAfter" | "CopyOf" | "CxnElt" or has_attribute(column, value.text)
    }
  }
}

spec fn all_have_owners(ranked: [Value], owners: Map<Text, Id>) -> Bool {
  every value in ranked {
    any owner in ranked {
      name_of(owner.text) == name_of(value.text) and is_owned(owner, owners)
    }
  }
}

// The steps of `merge`, whose locals these are.
proof fn losses_are_right(
  sentence: Sentence,
  change: Contraction,
  values: [Value],
  ranked: [Value],
  owners: Map<Text, Id>,
  has_list: Bool,
  surviving: Set<Text>,
  losses: [Value],
) {
  require every value in values { is_replaced(sentence, change.first, change.last, value) }
  require every value: Value {
    if is_replaced(sentence, change.first, change.last, value) { values.has(value) }
  }

  require every value in values { ranked.has(value) == has_room(value, change) }
  require every value in ranked { values.has(value) }
  require all_have_owners(ranked, owners)
  require every value in ranked {
    if is_owned(value, owners) {
      surviving.has(value.text) and (has_list or not is_element_list(value.text))
    }
  }

  require every value in ranked {
    if has_list and is_element_list(value.text) { surviving.has(value.text) }
  }

  require losses == values.filter(value => is_lost(value, change, owners, surviving))
  claim are_at_risk(sentence, change.first, change.last, losses)
  claim if losses.size == 0 { is_all_mergeable(sentence, change.first, change.last) }
  claim if losses.size == 0 {
    every value in values {
      name_of(value.text) == "SpaceAfter" or surviving.has(value.text)
    }
  }

  prove every value in values {
    if not has_room(value, change) and is_lost(value, change, owners, surviving) {
      value.column is :feats
        or spells_its_row(value)
        or lies_between(change.first, change.last, value)
    }
  }

  prove every value in ranked {
    if is_lost(value, change, owners, surviving) {
      any owner in ranked { do_clash(value, owner) }
    }
  }

  prove if losses.size == 0 {
    every value in values { not is_lost(value, change, owners, surviving) }
  }

  prove every value in values {
    is_lost(value, change, owners, surviving)
      or value.column is :misc
        and not spells_its_row(value)
        and not lies_between(change.first, change.last, value)
  }
}
