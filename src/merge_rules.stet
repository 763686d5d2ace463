// Which values a join may lose, in the terms that its claims use. None of this runs.

part of merge

// Whether `value` is in the MISC of a word from `first` to `last`, or in the FEATS or MISC of a
// range row whose words are all among those.
pub spec fn is_replaced(sentence: Sentence, first: Int, last: Int, value: Value) -> Bool {
  opaque

  if first < 1 or last > sentence.words.size { return false }
  match value.row {
    :word(word) => first <= word <= last
      and value.column is :misc
      and has_attribute(sentence.annotations[word - 1].misc.text, value.text)
    :multiword(span) => first <= span.first <= span.last <= last
      and span.last == token_end(sentence.words, span.first - 1) + 1
      and sentence.words[span.first - 1].role is :opens(token)
      and is_in(token.feats, token.misc.text, value)
    :empty(_) => false
  }
}

spec fn is_in(feats: [u8], attributes: [u8], value: Value) -> Bool {
  value.column is :feats and feats != "_" and feats.parts('|').has(value.text)
    or value.column is :misc and has_attribute(attributes, value.text)
}

// Whether `value` is about a gap between the words. This repeats `has_room` on purpose, to check
// it.
pub spec fn lies_between(first: Int, last: Int, value: Value) -> Bool {
  opaque

  (start, end) = match value.row {
    :word(word) => (word, word)
    :multiword(span) => (span.first, span.last)
    :empty(_) => return false
  }

  name = name_of(value.text)
  name is "NewPar" | "SpacesBefore" and start != first
    or name is "SpacesAfter" | "CorrectSpaceAfter" and end != last
}

// Whether `value` spells the form of its own row, which the joined word doesn't have.
spec fn spells_its_row(value: Value) -> Bool { name_of(value.text) is "CorrectForm" | "Translit" }

pub spec fn do_clash(one: Value, other: Value) -> Bool {
  opaque

  one.column is :misc
    and other.column is :misc
    and one.row != other.row
    and name_of(one.text) == name_of(other.text)
    and (one.text != other.text or name_of(one.text) == "Entity")
    and not (is_element_list(one.text) and is_element_list(other.text))
}

// There's a reason to ask about each listed value. It's on a row that the join replaces, and it's a
// feature or a spelling, lies between the words or clashes with another.
pub spec fn are_at_risk(sentence: Sentence, first: Int, last: Int, listed: [Value]) -> Bool {
  opaque

  every value in listed {
    is_replaced(sentence, first, last, value)
      and (value.column is :feats
        or spells_its_row(value)
        or lies_between(first, last, value)
        or any other: Value {
          is_replaced(sentence, first, last, other) and do_clash(value, other)
        })
  }
}

// No range row has FEATS, no row has a spelling, no mark lies between the words, and only one row
// has an `Entity`.
pub spec fn is_all_mergeable(sentence: Sentence, first: Int, last: Int) -> Bool {
  opaque

  every value: Value {
    if is_replaced(sentence, first, last, value) {
      value.column is :misc
        and not spells_its_row(value)
        and not lies_between(first, last, value)
        and every other: Value {
          if is_replaced(sentence, first, last, other) and name_of(value.text) == "Entity" {
            not do_clash(value, other)
          }
        }
    }
  }
}

// `column` has each replaced value. This leaves out `SpaceAfter`, which is part of the text, and
// the references, which are renumbered.
pub spec fn has_all_values(sentence: Sentence, first: Int, last: Int, column: [u8]) -> Bool {
  opaque

  every value: Value {
    if is_replaced(sentence, first, last, value) {
      name_of(value.text) is "SpaceAfter" | "CopyOf" | "CxnElt" or has_attribute(column, value.text)
    }
  }
}
