// What becomes of the MISC and FEATS of the rows that a join replaces.

part merge_rules, merge_proofs

import ./feats { feature_items }
import ./items { name_of }
import ./misc { has_attribute, is_attribute }
import ./references { is_bracket, is_element_list, is_reference_name }
import ./refusal { Refusal, check_value }
import ./row { Id, Span, Value, blank }
import ./sentence { Sentence }
import ./spacing
import ./surface { token_end }
import ./tree { Contraction }

// Returns the values of the words, and of the range rows that go with them, in the file's order.
fn replaced_values(sentence: Sentence, change: Contraction) -> List<Value> {
  require change.last <= sentence.words.size
  claim every value in result { is_replaced(sentence, change.first, change.last, value) }
  claim every value: Value {
    if is_replaced(sentence, change.first, change.last, value) { result.has(value) }
  }

  var values = List<Value>()
  for word in change.first..change.last + 1 {
    invariant every value: Value {
      if is_replaced(sentence, change.first, change.last, value)
          and (value.row is :word(done) and done < word
            or value.row is :multiword(range) and range.first < word) {
        values.has(value)
      }
    }

    if sentence.words[word - 1].role is :opens(token) {
      span = Span { first: word, last: token_end(sentence.words, word - 1) + 1 }
      if span.last <= change.last {
        values += values_of(:multiword(span), token.feats, token.misc.text)
      }
    }

    // A word's own tags go without asking.
    values += values_of(:word(word), blank, sentence.annotations[word - 1].misc.text)
  }

  values
}

fn values_of(row: Id, feats: Str, attributes: Str) -> List<Value> {
  claim every value in result { value.row == row and is_in(feats, attributes, value) }
  claim every value: Value {
    if value.row == row and is_in(feats, attributes, value) { result.has(value) }
  }

  feature_items(feats).map(text => Value { row, column: :feats, text })
    + misc.attributes(attributes).map(text => Value { row, column: :misc, text })
}

// These spell their own row's form in another way, so they're wrong for a longer one.
pub fn is_spelling(attribute: Str) -> Bool { name_of(attribute) is "CorrectForm" | "Translit" }

// The joined word has no room for a range row's FEATS, a part's spelling, or an attribute about an
// inner gap.
fn has_room(value: Value, change: Contraction) -> Bool {
  span = match value.row {
    :word(word) => Span { first: word, last: word }
    :multiword(words) => words
    :empty(_) => return false
  }

  value.column is :misc
    and not is_spelling(value.text)
    and spacing.stays_with(value.text, span.first == change.first, span.last == change.last)
}

// The joined word's attributes, and the values that go.
pub data Merged { attributes: List<Text>, losses: List<Value> }

// Each name goes to the word `kept` if it has it, and otherwise to the first row that does. If
// that row has a list in `CxnElt`, the other rows' lists survive too.
pub fn merge(sentence: Sentence, change: Contraction, kept: Size) -> Merged {
  require change.last <= sentence.words.size
  claim misc.are_attributes(result.attributes)
  claim are_at_risk(sentence, change.first, change.last, result.losses)
  claim if result.losses.size == 0 { is_all_mergeable(sentence, change.first, change.last) }
  claim if result.losses.size == 0 {
    every value: Value {
      if is_replaced(sentence, change.first, change.last, value) {
        name_of(value.text) == "SpaceAfter" or result.attributes.has(value.text)
      }
    }
  }

  values = replaced_values(sentence, change)
  candidates = values.filter(value => has_room(value, change))
  ranked = candidates.filter(value => value.row == :word(kept))
    + candidates.filter(value => value.row != :word(kept))

  owners = owners_of(ranked)
  has_list = ranked.any(value => is_owned(value, owners) and is_element_list(value.text))
  attributes = ranked
    .filter(value => is_owned(value, owners) or has_list and is_element_list(value.text))
    .map(value => value.text)

  surviving = Set.of(attributes)
  losses = values.filter(value => is_lost(value, change, owners, surviving))

  prove every value in values { ranked.has(value) == has_room(value, change) }
  prove every value in ranked { values.has(value) }
  prove every value in ranked { is_attribute(value.text) }
  prove every value in ranked {
    if is_owned(value, owners) or has_list and is_element_list(value.text) {
      attributes.has(value.text)
    }
  }

  proof losses_are_right(sentence, change, values, ranked, owners, has_list, surviving, losses)
  Merged { attributes, losses }
}

// Returns the first row that has each name.
fn owners_of(ranked: [Value]) -> Map<Text, Id> {
  claim all_have_owners(ranked, result)

  var owners = Map<Text, Id>()
  for i, value in ranked {
    invariant every done in 0..i { owners.has(name_of(ranked[done].text)) }
    invariant every name, row in owners {
      any owner in ranked { name_of(owner.text) == name and owner.row == row }
    }

    _ = owners.get_or_insert(name_of(value.text), value.row)
  }

  owners
}

fn is_lost(value: Value, change: Contraction, owners: Map<Text, Id>, surviving: Set<Text>) -> Bool {
  // The form shows an inner `SpaceAfter=No`.
  if not has_room(value, change) {
    return value.column is :feats or name_of(value.text) != "SpaceAfter"
  }

  if is_bracket(value.text) { not is_owned(value, owners) } else { not surviving.has(value.text) }
}

fn is_owned(value: Value, owners: Map<Text, Id>) -> Bool {
  owners.get(name_of(value.text)) == value.row
}

// Checks the caller's own attributes for the joined word. This doesn't depend on which word is
// kept, so it can't spoil a choice of link that has been offered.
pub fn check_given(sentence: Sentence, change: Contraction, given: [Text]) fails Refusal {
  require change.last <= sentence.words.size

  if given.is_empty() { return }

  var by_name = replaced_values(sentence, change)
    .filter(value => value.column is :misc)
    .group_by(value => copy name_of(value.text))
  for text in given {
    check_value(:misc, text)
    if not misc.is_one_attribute(text) { fail :bad_value(:misc) }

    name = name_of(text)
    rivals = by_name.swap_remove(name) else fail :not_replaceable(name)
    if is_reference_name(name) or not (is_spelling(text) or is_clash(rivals)) {
      fail :not_replaceable(name)
    }
  }
}

// `rivals` are the values that have one name.
fn is_clash(rivals: [Value]) -> Bool {
  first = rivals.first() else return false
  rivals.any(value => value.row != first.row)
    and (is_bracket(first.text) or rivals.any(value => value.text != first.text))
}
