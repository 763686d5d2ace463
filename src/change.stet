// The changes that make up a correction, and which of them are bad.

part change_rules, change_proofs

import ./feats
import ./items { name_of }
import ./links { Node, parse_deps }
import ./misc
import ./misc_checks
import ./refusal { Cell, Refusal }
import ./row { Column, Id, Span, blank, parse_id, parse_number }
import ./sentence { Sentence, has_node, has_targets }
import ./spacing
import ./surface { Word, token_end }

// A change replaces its whole cell, or in FEATS and MISC it can set one attribute or remove one by
// its name.
pub type Action = replace | set | remove

// The `row`'s ID and the `value` are as the file would have them.
pub data Change { row: Text, column: Column, value: Text, action: Action = :replace }

// The cell that a change is for. It has no row if the change's isn't an ID.
pub type Place = (Id?, Column)

pub fn Change.place(self) -> Place { (parse_id(@row), @column) }

// Fails at the earliest bad change.
pub fn check_changes(sentence: Sentence, changes: [Change]) fails Refusal {
  claim succeeds == are_good(sentence, changes)
  claim succeeds or fails :bad_change(_)
  claim if fails :bad_change(cell) { is_earliest_bad(sentence, changes, cell) }

  ranges = ranges_of(sentence.words)
  named = Set.of(changes.map(change => change.place()))
  var taken = Taken {}
  for i, change in changes {
    invariant are_taken(changes, i, taken)
    invariant every done in 0..i { not is_bad(sentence, changes, done) }

    if not is_allowed(sentence, ranges, change)
        or breaks_label(sentence, change) and not named.has((change.place().0, :deps))
        or taken.has(change) {
      prove is_bad(sentence, changes, i)
      fail :bad_change(Cell { row: change.row, column: change.column })
    }

    taken.add(change)
  }
}

// The cells that earlier changes have named, and the parts of them. A part is an attribute's name,
// or none for the whole cell.
data Taken { cells: Set<Place> = Set(), parts: Set<(Place, Text?)> = Set() }

fn Change.part(self) -> Text? {
  if @action is :replace { none } else { copy name_of(@value) }
}

fn Taken.has(self, change: Change) -> Bool {
  if change.action is :replace { return @cells.has(change.place()) }
  @parts.has((change.place(), none)) or @parts.has((change.place(), change.part()))
}

fn Taken.add(edit self, change: Change) {
  @cells.add(change.place())
  @parts.add((change.place(), change.part()))
}

// These are found once, so that a long token isn't walked again for each change to its row.
fn ranges_of(words: [Word]) -> Set<Span> {
  claim every span: Span { result.has(span) == is_range(words, span) }

  var ranges = Set<Span>()
  for i, word in words {
    invariant every span: Span {
      ranges.has(span) == (span.first <= i and is_range(words, span))
    }

    if word.role is :opens(_) {
      ranges.add(Span { first: i + 1, last: token_end(words, i) + 1 })
    }
  }

  ranges
}

// A `token` is a word that's a token by itself, and an `inner_word` is in a multiword token.
type Kind = token | inner_word | range | empty_node

table can_change(kind: Kind, column: Column) -> Bool {
  _           | :id                => false
  _           | :feats or :misc    => true
  :range      | _                  => false
  :token      | :form              => false
  :empty_node | :head or :relation => false
  _           | _                  => true
}

// What a change is judged by, of the row that it names.
data Target { kind: Kind, forbids_space: Bool = false }

fn find_target(sentence: Sentence, ranges: Set<Span>, row: Id) -> Target? {
  match row {
    :word(word) => match (try sentence.words.get(word - 1)).role {
      :alone(gap) => Target { kind: :token, forbids_space: gap.is_empty() }
      :opens(_) | :continues => Target { kind: :inner_word }
    }
    :multiword(span) => {
      :opens(token) = (try sentence.words.get(span.first - 1)).role else return none
      if not ranges.has(span) { return none }
      Target { kind: :range, forbids_space: token.gap.is_empty() }
    }
    :empty(_) => {
      if not has_node(sentence.words.size, sentence.empty_nodes, try Node.of(row)) { return none }
      Target { kind: :empty_node }
    }
  }
}

// Whether a change is good, leaving aside the others in its list.
fn is_allowed(sentence: Sentence, ranges: Set<Span>, change: Change) -> Bool {
  proved require every span: Span { ranges.has(span) == is_range(sentence.words, span) }
  claim result == is_good_alone(sentence, change)

  row = parse_id(change.row) else return false
  target = find_target(sentence, ranges, row) else return false
  can_change(target.kind, change.column)
    and is_good_value(sentence, row, change)
    and keeps_spacing(target, change)
}

fn is_good_value(sentence: Sentence, row: Id, change: Change) -> Bool {
  (column, value) = (change.column, change.value[..])
  match change.action {
    :replace => is_readable(sentence, row, column, value)
    :set => is_one_item_of(column, value) and is_readable(sentence, row, column, value)
    :remove => is_one_item_of(column, value) and name_of(value) == value and column.accepts(value)
  }
}

// Whether `text` is one feature or one attribute, with a name.
fn is_one_item_of(column: Column, text: Str) -> Bool {
  if name_of(text) == "" or name_of(text) == blank { return false }
  if column is :misc { misc.is_one_attribute(text) } else { column is :feats and not text.has('|') }
}

fn keeps_spacing(target: Target, change: Change) -> Bool {
  if change.column is not :misc { return true }
  if change.action is not :replace and name_of(change.value) != "SpaceAfter" { return true }
  target.forbids_space == (change.action is not :remove and spacing.forbids_space(change.value))
}

// Whether reading would accept `value` in that row, apart from what it says of the text.
fn is_readable(sentence: Sentence, row: Id, column: Column, value: Str) -> Bool {
  if not column.accepts(value) { return false }

  count = sentence.words.size
  match column {
    :head => parse_number(value) is some(head) and head <= count
    :deps => parse_deps(value) is some(links) and has_targets(count, sentence.empty_nodes, links)
    :misc => misc_checks.passes_all(count, sentence.empty_nodes, row, value)
    :id | :form | :lemma | :upos | :xpos | :feats | :relation => true
  }
}

// Whether this is a new DEPREL with a bar, which the enhanced links that follow it would take as
// their label. In DEPS, a bar separates the links.
fn breaks_label(sentence: Sentence, change: Change) -> Bool {
  if change.column is not :relation or not change.value.has('|') { return false }
  some(:word(word)) = parse_id(change.row) else return false
  before = sentence.annotations.get(word - 1) else return false
  head = Node { word: sentence.tree.heads[word - 1] }
  change.value != before.relation and before.deps.any(link => link.target == head)
}
