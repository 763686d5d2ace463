// What becomes of the MISC and FEATS of the rows that a join replaces.

import ./misc { name_of }
import ./refusal { Loss, Refusal, check_value }
import ./row { Id, Span, blank }
import ./sentence { Sentence }
import ./surface { token_end }
import ./tree { Contraction }

// The joined word only has room for a `candidate`. The others are a range row's feature, and an
// attribute about a gap between the joined words.
type Kind = candidate | feature | inner_gap

data Value { row: Id, kind: Kind, text: Text }

// Returns the values of the words, and of the range rows that go with them, in the file's order.
fn replaced_values(sentence: Sentence, change: Contraction) -> List<Value> {
  require change.last <= sentence.words.size

  var values = List<Value>()
  for word in change.first..change.last + 1 {
    before = word == change.first
    if sentence.words[word - 1].role is :opens(token) {
      span = Span { first: word, last: token_end(sentence.words, word - 1) + 1 }
      if span.last <= change.last {
        values += features_of(:multiword(span), token.feats)
        values += attributes_of(:multiword(span), token.misc, before, span.last == change.last)
      }
    }

    own = sentence.annotations[word - 1].misc
    values += attributes_of(:word(word), own, before, word == change.last)
  }

  values
}

fn features_of(row: Id, feats: Str) -> List<Value> {
  if feats == blank { return [] }
  feats.split('|').map(text => Value { row, kind: :feature, text })
}

// `before` and `after` say which of the row's sides are the joined word's. An inner `SpaceAfter=No`
// is left out, since the form shows it.
fn attributes_of(row: Id, column: Str, before: Bool, after: Bool) -> List<Value> {
  misc.attributes(column).filter(text => after or name_of(text) != "SpaceAfter").map(text => {
    kind: Kind = if misc.stays_with(text, before, after) { :candidate } else { :inner_gap }
    Value { row, kind, text }
  })
}

// The joined word's attributes, and the values that aren't among them.
pub data Merged { attributes: List<Text>, losses: List<Loss> }

// Each name goes to the word `kept` if it has it, and otherwise to the first row that does. If
// that row has a list in `CxnElt`, the other rows' lists survive too.
pub fn merge(sentence: Sentence, change: Contraction, kept: Size) -> Merged {
  require change.last <= sentence.words.size

  values = replaced_values(sentence, change)
  candidates = values.filter(value => value.kind is :candidate)
  ranked = candidates.filter(value => value.row == :word(kept))
    + candidates.filter(value => value.row != :word(kept))

  var owners = Map<Text, Id>()
  for value in ranked { _ = owners.get_or_insert(name_of(value.text), value.row) }

  has_list = ranked.any(value => is_owned(value, owners) and misc.is_element_list(value.text))
  attributes = ranked.filter(value => survives(value, owners, has_list)).map(value => value.text)
  surviving = Set.of(attributes)
  lost =
    values.filter(value => not survives(value, owners, has_list) and not repeats(value, surviving))
  Merged { attributes, losses: lost.map(as_loss) }
}

fn is_owned(value: Value, owners: Map<Text, Id>) -> Bool {
  owners.get(name_of(value.text)) == value.row
}

fn survives(value: Value, owners: Map<Text, Id>, has_list: Bool) -> Bool {
  value.kind is :candidate
    and (is_owned(value, owners) or has_list and misc.is_element_list(value.text))
}

fn repeats(value: Value, surviving: Set<Text>) -> Bool {
  value.kind is :candidate and not is_bracket(value.text) and surviving.has(value.text)
}

// One bracket can't stand for another, even if they're written the same way.
fn is_bracket(attribute: Str) -> Bool { name_of(attribute) == "Entity" }

fn as_loss(value: Value) -> Loss {
  Loss {
    row: value.row,
    column: if value.kind is :feature { :feats } else { :misc },
    value: value.text,
  }
}

// Checks the caller's own attributes for the joined word. This doesn't depend on which word is
// kept, so it can't spoil a choice of link that has been offered.
pub fn check_given(sentence: Sentence, change: Contraction, given: [Text]) fails Refusal {
  require change.last <= sentence.words.size

  if given.is_empty() { return }

  var by_name = replaced_values(sentence, change)
    .filter(value => value.kind is not :feature)
    .group_by(value => copy name_of(value.text))
  for text in given {
    check_value(:misc, text)
    if misc.attributes(text) != [text[..]] { fail :bad_value(:misc) }

    name = name_of(text)
    rivals = by_name.swap_remove(name) else fail :not_replaceable(name)
    if misc.is_reference_name(name) or not is_clash(rivals) { fail :not_replaceable(name) }
  }
}

// `rivals` are the values that have one name.
fn is_clash(rivals: [Value]) -> Bool {
  first = rivals.first() else return false
  rivals.any(value => value.row != first.row)
    and (is_bracket(first.text) or rivals.any(value => value.text != first.text))
}

// Each given attribute takes the place of those with its name, or goes last if there are none.
pub fn with_given(attributes: [Text], given: [Text]) -> Text {
  by_name = Map.of(given, text => (copy name_of(text), text))
  all = attributes + given
  var column = List<Str>(), placed = Set<Text>()
  for text in all {
    match by_name.get(name_of(text)) {
      some(own) => if placed.add(own) { column.push(own) }
      none => column.push(text)
    }
  }

  misc.column_of(column)
}
