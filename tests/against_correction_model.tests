// Compares corrections with a plain model, which edits the written file's cells one at a time, as
// an annotator would by hand. It asks the format judge which values can be read.

import random
import ../conllu { Document }
import ../src/change { Action, Change }
import ../src/refusal { Cell, Refusal }
import ../src/row { Column, EmptyId, Id }
import ./support/edits { forms_in, make, refusal_of }
import ./support/format_judge { Block }
import ./support/random_edits { random_split_or_join }
import ./support/random_sentences { pick, random_bars, random_model }
import ./support/tables { name_in, values_in, whole_items }

data Line { cells: List<Text> }

fn Line.get(self, column: Column) -> Text { @cells[Int(column)] }
fn Line.put(edit self, column: Column, value: Str) { @cells[Int(column)] = value }
fn Line.id(self) -> Text { @get(:id) }
fn Line.is_word(self) -> Bool { @id().to_int() is not none }

fn Line.items(self, column: Column) -> List<Text> {
  if @get(column) == "_" { return [] }
  if column is :misc { return whole_items(@get(column)) }
  @get(column).split('|').map(item => copy item)
}

fn Line.has_gap(self) -> Bool { not values_in(@get(:misc)).has("SpaceAfter=No") }

fn number(text: Str) -> Size { Size(text.to_int() else panic("it's a number")) }

data Sheet { comments: List<Text>, lines: List<Line> }

fn sheet_of(file: Str) -> Sheet {
  lines = file.split('\n').filter(line => line != "").map(line => copy line)
  Sheet {
    comments: lines.filter(line => line.starts_with("#")),
    lines: lines
      .filter(line => not line.starts_with("#"))
      .map(line => Line { cells: line.split('\t').map(cell => copy cell) }),
  }
}

fn Sheet.all_lines(self) -> List<Text> { @comments + @lines.map(line => line.cells.join("\t")) }
fn Sheet.print(self) -> Text { @all_lines().join("\n") + "\n\n" }
fn Sheet.words(self) -> List<Line> { @lines.filter(line => line.is_word()) }

fn Sheet.is_readable(self) -> Bool {
  Block { first_line: 1, lines: @all_lines().map(line => copy line.bytes) }.text() is not none
}

fn Sheet.columns_of(self, line: Line) -> List<Column> {
  if line.id().has('-') { return [:feats, :misc] }
  if line.id().has('.') { return [:form, :lemma, :upos, :xpos, :feats, :deps, :misc] }

  is_inside = @lines.any(other => {
    other.id().cut('-') is (first, some(last))
      and number(first) <= number(line.id()) <= number(last)
  })

  Column.all.filter(column => column is not :id and (is_inside or column is not :form))
}

fn Line.change(edit self, change: Change) {
  if change.action is :replace { return @put(change.column, change.value) }

  own = name_in(change.value)
  var items = copy @items(change.column)
  later = if change.column is :feats {
    items.find_where(item => name_in(item).lower_ascii() > own.lower_ascii())
  } else {
    none
  }

  at = items.find_where(item => name_in(item) == own) else later else items.size
  items.retain(item => name_in(item) != own)
  if change.action is :set { items.insert(at, change.value) }
  @put(change.column, if items.is_empty() { "_" } else { items.join("|") })
}

fn Sheet.is_bad_alone(self, change: Change) -> Bool {
  at = @lines.find_where(line => line.id() == change.row) else return true
  if not @columns_of(@lines[at]).has(change.column) or change.value.has('\n') { return true }
  if change.action is not :replace {
    if change.column is not :feats | :misc { return true }
    ends_in_bars =
      change.column is :misc and change.action is :set and values_in(change.value) == [change.value]
    if change.value.has('|') and not ends_in_bars { return true }
    if name_in(change.value) is "" | "_" { return true }
  }

  if change.action is :remove {
    if change.value.has('=') or change.value.has('\t') or change.value.has('\r') { return true }
    if change.column is :feats and change.value.has(' ') { return true }
  }

  // The tree is only judged after all the changes.
  if change.column is :head {
    return change.value != "0" and not @words().any(word => word.id() == change.value)
  }

  var trial = copy self
  trial.lines[at].change(change)
  not trial.is_readable() or trial.lines[at].has_gap() != @lines[at].has_gap()
}

fn overlap(one: Change, other: Change) -> Bool {
  are_single = one.action is not :replace and other.action is not :replace
  (one.row, one.column) == (other.row, other.column)
    and not (are_single and name_in(one.value) != name_in(other.value))
}

fn gives_deps(changes: [Change], row: Str) -> Bool {
  changes.any(change => change.row == row and change.column is :deps)
}

// Returns a row's DEPS as they follow its HEAD and DEPREL.
fn followed(before: Line, after: Line) -> List<Text> {
  before.items(:deps).map(link => {
    (target, label) = link.cut(':')
    if target != before.get(:head) { return link }
    is_same = after.get(:relation) == before.get(:relation)
    "{after.get(:head)}:{if is_same { label else "" } else { after.get(:relation) }}"
  })
}

fn Sheet.would_put_bar_in_label(self, change: Change, changes: [Change]) -> Bool {
  before = @lines.first_where(line => line.id() == change.row) else return false
  var after = copy before
  after.change(change)
  not gives_deps(changes, change.row) and followed(before, after).any(link => link.has('|'))
}

fn Sheet.is_on_cycle(self, word: Line) -> Bool {
  words = @words()
  var at = word.id()
  for _ in words {
    if at != "0" { at = words[number(at) - 1].get(:head) }
    if at == word.id() { return true }
  }

  false
}

fn Sheet.reached(self) -> Set<Text> {
  var ids = Set<Text>.of(["0"])
  for _ in @lines {
    for line in @lines {
      if line.items(:deps).any(link => ids.has(link.cut(':').0)) { ids.add(line.id()) }
    }
  }

  ids
}

fn id_of(text: Str) -> Id {
  (word, some(empty)) = text.cut('.') else return :word(number(text))
  :empty(EmptyId { after: number(word), number: number(empty) })
}

fn Sheet.correct(edit self, changes: [Change]) fails Refusal {
  for i, change in changes {
    if @is_bad_alone(change)
        or @would_put_bar_in_label(change, changes)
        or changes[..i].any(earlier => overlap(earlier, change)) {
      fail :bad_change(Cell { row: change.row, column: change.column })
    }
  }

  var after = copy self
  for i, before in @lines {
    edit line = after.lines[i]
    for change in changes.sorted_by(change => change.action is not :remove) {
      if change.row == line.id() { line.change(change) }
    }

    var links = if gives_deps(changes, line.id()) {
      line.items(:deps)
    } else {
      followed(before, line)
    }

    if links != before.items(:deps) {
      links.sort_by(
        link => (@lines.find_where(other => other.id() == link.cut(':').0) else -1, link[..])
      )
      links.dedup()
    }

    line.put(:deps, if links.is_empty() { "_" } else { links.join("|") })
  }

  on_cycles = after.words().filter(word => after.is_on_cycle(word))
  if not on_cycles.is_empty() { fail :cycle(on_cycles.map(word => number(word.id()))) }

  roots = after.words().filter(word => word.get(:head) == "0")
  if roots.size > 1 { fail :several_roots(roots.map(word => number(word.id()))) }

  lost = @reached().difference(after.reached())
  cut_off = @lines.filter(line => lost.has(line.id()))
  if not cut_off.is_empty() { fail :cuts_off(cut_off.map(line => id_of(line.id()))) }
  self = after
}

const odd_values: [Str] = [
  "", "_", "a b", " a", "a\tb", "a\n", "a\r", "a|b", "a|0:b", "=x", "99", "01", "1.1", "1:",
  "1.9:x", "SpaceAfter", "SpaceAfter=No", "SpaceAfter=Yes", "CopyOf=99", "CopyOf=1", "CxnElt=1:A,",
  "|", "|a", "_|", "Gloss|", "Gloss=a|_", "SpaceAfter=No|", "CopyOf=1|",
]

const names: [Str] = [
  "Gloss", "Note", "Mood", "mood", "Number", "NumType", "Person", "Typo", "SpaceAfter", "CopyOf",
]

fn Sheet.random_target(self, edit rng: random.Rng) -> Text {
  pick(edit rng, ["0"] + @lines.map(line => line.id()).filter(id => not id.has('-')))
}

fn Sheet.random_value(self, column: Column, action: Action, edit rng: random.Rng) -> Text {
  if action is :remove { return pick(edit rng, names) }

  match column {
    :head => "{rng.below(@words().size + 1)}"
    :deps =>
      List.filled_by(1 + rng.below(3), _ => "{@random_target(edit rng)}:d{rng.below(2)}").join("|")
    :feats | :misc => {
      if rng.below(6) == 0 {
        "CopyOf={@random_target(edit rng)}"
      } else {
        "{pick(edit rng, names)}=No" + if column is :misc { random_bars(edit rng) } else { "" }
      }
    }
    :relation => pick(edit rng, ["x", "x", "obl", "obl", "x|y"])
    :id | :form | :lemma | :upos | :xpos => "v{rng.below(9)}"
  }
}

// Most of these are good, and they often share a row with the one before.
fn Sheet.random_changes(self, edit rng: random.Rng) -> List<Change> {
  var changes = List<Change>(), line = pick(edit rng, @lines)
  for _ in 0..rng.below(6) {
    if rng.below(2) == 0 { line = pick(edit rng, @lines) }
    likely = @columns_of(line).filter(column => column is :feats | :misc | :head | :relation)
    column = pick(edit rng, if rng.below(2) == 0 { likely } else { @columns_of(line) })
    action = if column is :feats | :misc { pick(edit rng, Action.all) } else { Action.replace }
    var change = Change {
      row: line.id(),
      column,
      value: @random_value(column, action, edit rng),
      action,
    }

    match rng.below(40) {
      0 => change.row = pick(edit rng, ["0", "1-2", "1-3", "1.1", "1.0", "9", "-1"])
      1 => change.column = pick(edit rng, Column.all)
      2 => change.action = pick(edit rng, Action.all)
      3..=6 => change.value = pick(edit rng, odd_values)
      7..=10 => change.value = line.get(column)
      else => {}
    }

    changes.push(change)
  }

  // The root can only move if two heads change together.
  if rng.below(6) == 0 {
    root = @words().first_where(word => word.get(:head) == "0") else panic("it has a root")
    row = pick(edit rng, @words()).id()
    changes += [
      Change { row, column: :head, value: "0" },
      Change { row: root.id(), column: :head, value: row },
    ]
  }

  changes
}

// Two documents that have the same words get the same edit from the same `seed`.
fn split_or_join(edit document: Document, seed: u32) -> Refusal? {
  var rng = random.new(seed)
  request = random_split_or_join(forms_in(document), edit rng)
  refusal_of(() => make(edit document, request))
}

test "corrections agree with the model, between splits and joins" (seed: u32) {
  var rng = random.new(seed), document = Document.parse(random_model(edit rng).print())
  text = document.text(0)
  for _ in 0..16 {
    if rng.below(3) == 0 { _ = split_or_join(edit document, u32(rng.below(1 << 32))) }

    var sheet = sheet_of(document.write())
    changes = sheet.random_changes(edit rng)
    expect refusal_of(() => document.correct(0, changes))
      == refusal_of(() => sheet.correct(changes))

    written = document.write()
    expect written == sheet.print() and sheet.is_readable()
    expect Document.parse(written).text(0) == text and document.text(0) == text
  }
}

test "a corrected sentence is split or joined as it would be if it were read again" (seed: u32) {
  var rng = random.new(seed), document = Document.parse(random_model(edit rng).print())
  for _ in 0..8 {
    changes = sheet_of(document.write()).random_changes(edit rng)
    _ = refusal_of(() => document.correct(0, changes))
  }

  var reread = Document.parse(document.write())
  expect split_or_join(edit document, seed) == split_or_join(edit reread, seed)
  expect document.write() == reread.write()
}
