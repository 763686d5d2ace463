// Damages good files, and compares what the library makes of them with the format judge.

import random
import ../conllu { Document, check }
import ../src/join { Agreement, Join }
import ../src/row { Tags }
import ../src/split { Attachment, Piece, Split, SplitKind }
import ./support/edits { forms_in, refusal_of }
import ./support/format_judge { Block, blocks_of }
import ./support/random_edits { random_parts }
import ./support/random_sentences { pick, random_model }

const ids: [Str] = [
  "0", "1", "2", "3", "4", "7", "01", "-1", "1-2", "2-3", "2-2", "0.1", "1.1", "2.2", "1.0",
]

const values: [Str] = [
  "_",
  "",
  "a b",
  "a\u{3000}",
  "SpaceAfter=No",
  "SpaceAfter=no",
  "SpaceAfter",
  "||",
  "72057594037927936",
  "72057594037927937",
  "99999999999999999999",
]

const snippets: [Str] = [
  "\t",
  "\n",
  "\n\n",
  "\r",
  "\r\n",
  " ",
  "\u{a0}",
  "\u{feff}",
  "\0",
  "#",
  "|",
  ":",
  ",",
  "1",
]

fn random_value(edit rng: random.Rng) -> Text {
  id = pick(edit rng, ids)
  value = pick(edit rng, values)
  pick<Text>(edit rng, [
    id,
    value,
    "{id}:dep",
    "CopyOf={id}",
    "CxnElt=1:A,{id}:B",
    "CopyOf={value}",
  ])
}

// Changing a HEAD has a case of its own, since that's how a tree is broken.
type Damage =
  | head
  | cell
  | remove_line
  | copy_line
  | swap_lines
  | remove_bytes
  | insert
  | byte
  | cut_short

fn damage(file: [u8], edit rng: random.Rng) -> List<u8> {
  var lines = file.split('\n').map(line => copy line)
  (line, other) = (rng.below(lines.size), rng.below(lines.size))
  at = rng.below(file.size + 1)

  match pick(edit rng, Damage.all) {
    :head => lines[line] = with_cell(lines[line], 6, "{rng.below(9)}")
    :cell => {
      column = rng.below(10)
      lines[line] = with_cell(lines[line], column, random_value(edit rng))
    }
    :remove_line => _ = lines.remove(line)
    :copy_line => lines.insert(other, lines[line])
    :swap_lines => lines.swap(line, min(line + 1, lines.size - 1))
    :remove_bytes => return concat([file[..at], file[min(at + 1 + rng.below(3), file.size)..]])
    :insert => return concat([file[..at], pick(edit rng, snippets), file[at..]])
    :byte => return concat([file[..at], [u8(rng.below(256))], file[min(at + 1, file.size)..]])
    :cut_short => return copy file[..at]
  }

  lines.join("\n")
}

fn with_cell(line: [u8], column: Int, value: Str) -> List<u8> {
  var cells = line.split('\t').map(cell => copy cell)
  if column < cells.size { cells[column] = copy value.bytes }
  cells.join("\t")
}

fn Block.has_line(self, line: Int) -> Bool { @first_line <= line < @first_line + @lines.size }

// Returns whether the file was accepted.
fn expect_judged_alike(file: [u8]) -> Bool {
  blocks = blocks_of(file)
  bad = blocks.filter(block => block.text() is none)
  errors = check(file)
  expect errors.size == bad.size
  for i, error in errors { expect bad[i].has_line(error.line) }

  document = Document.parse(file) catch error {
    expect errors.first() == error
    return false
  }

  expect errors.is_empty() and document.sentence_count() == blocks.size
  for i, block in blocks { expect document.text(i) == block.text() }
  expect document.write().bytes
    == blocks.flat_map(block => concat([block.lines.join("\n"), "\n\n"]))
  true
}

test "a damaged sentence is refused, or is a tree that's written as it was read" (seed: u32) {
  var rng = random.new(seed)
  good = List.filled_by(1 + rng.below(2), _ => random_model(edit rng).print()).join("")
  expect expect_judged_alike(good)

  for _ in 0..20 {
    var file = copy good.bytes
    for _ in 0..1 + rng.below(2) { file = damage(file, edit rng) }
    _ = expect_judged_alike(file)
  }
}

const sample: Str = embed "../examples/sample.conllu"

test "the sample with any one cell changed is refused, or is written as it was read" {
  lines = sample.bytes.split('\n').map(line => copy line)
  line = each(0..lines.size)
  for column in 0..10 {
    for value in ids + values {
      changed = lines[..line] + [with_cell(lines[line], column, value)] + lines[line + 1..]
      _ = expect_judged_alike(changed.join("\n"))
    }
  }
}

// Cuts a good file after `size` bytes.
fn expect_no_part_of_a_row(file: [u8], size: Int) {
  input = file[..size]
  last_line = input.split('\n').last() else panic("it has a part")
  if last_line.size > 0 and last_line[0] != '#' {
    errors = check(input)
    expect errors.map(error => Int(error.line)) == [input.split('\n').count()]
    expect "{errors[0]}".contains("cut short")
  }

  // Whatever is saved is the start of the whole file, up to the end of a line.
  saved = (Document.parse(input) catch _ { return }).write()
  expect Document.parse(file).write().starts_with(saved.trim_suffix("\n"))
}

test "wherever a file is cut, no part of a row is taken for a whole one" (seed: u32) {
  var rng = random.new(seed)
  sentences = List.filled_by(1 + rng.below(2), _ => random_model(edit rng).print())
  file = sentences.join("").replace("\n", pick(edit rng, ["\n", "\r\n"]))
  for _ in 0..40 { expect_no_part_of_a_row(file, rng.below(file.size + 1)) }
}

test "at whichever byte the sample is cut, no part of a row is taken for a whole one" {
  file = sample.replace("\n", each("\n", "\r\n"))
  for size in 0..=file.size { expect_no_part_of_a_row(file, size) }
}

// Usually this is `value`, and otherwise it's something that could damage a file.
fn spoiled(value: Str, edit rng: random.Rng) -> Text {
  if rng.below(12) > 0 { return value }
  snippet = pick(edit rng, snippets)
  pick<Text>(edit rng, [snippet + value, value + snippet, "a{snippet}b", random_value(edit rng)])
}

fn careless_tags(edit rng: random.Rng) -> Tags? {
  if rng.below(3) > 0 { return none }
  Tags {
    lemma: spoiled("a", edit rng),
    upos: spoiled("b", edit rng),
    xpos: spoiled("c", edit rng),
    feats: spoiled("d", edit rng),
  }
}

// A number that may be just outside the sentence.
fn careless_word(forms: [Text], edit rng: random.Rng) -> Int { rng.below(forms.size + 2) }

fn careless_split(forms: [Text], edit rng: random.Rng) -> Split {
  word = careless_word(forms, edit rng)
  var pieces = random_parts(forms.get(word - 1) else "ab", edit rng).map(part => Piece {
    form: spoiled(part, edit rng),
    tags: careless_tags(edit rng),
    attachment: Attachment {
      head: careless_word(forms, edit rng),
      relation: spoiled("dep", edit rng),
    },
  })

  for _ in 0..pick(edit rng, [0, 1, 1, 1, 1, 2]) {
    pieces[rng.below(pieces.size)].attachment = none
  }

  Split { word, into: pick(edit rng, SplitKind.all), pieces }
}

fn careless_join(forms: [Text], edit rng: random.Rng) -> Join {
  first = careless_word(forms, edit rng)
  keep = if rng.below(2) == 0 { none } else { some(first - 1 + rng.below(4)) }
  given = List.filled_by(rng.below(3) / 2, _ => spoiled("Gloss=a", edit rng))
  agreement = if rng.below(4) == 0 { none } else { some(Agreement { values: given }) }
  Join { first, last: first + rng.below(4), keep, tags: careless_tags(edit rng), agreement }
}

test "after careless edits of an odd sentence, the file is still good and has the same text" (
  seed: u32,
) {
  var rng = random.new(seed), file = copy random_model(edit rng).print().bytes
  for _ in 0..20 {
    damaged = damage(file, edit rng)
    if blocks_of(damaged) is [block] and block.text() is not none { file = damaged }
  }

  text = blocks_of(file)[0].text()
  var document = Document.parse(file)
  for _ in 0..20 {
    before = document.write()
    forms = forms_in(document)
    refusal = if rng.below(2) == 0 {
      refusal_of(() => document.split(0, careless_split(forms, edit rng)))
    } else {
      refusal_of(() => document.join(0, careless_join(forms, edit rng)))
    }

    written = document.write()
    expect (written == before) == (refusal is not none)
    expect blocks_of(written).map(block => block.text()) == [text]
    expect expect_judged_alike(written)
  }
}

test "a plan makes the edit that was asked for, once, and only to the sentence that it's for" (
  seed: u32,
) {
  var rng = random.new(seed)
  file = random_model(edit rng).print()
  document = Document.parse(file)
  forms = forms_in(document)

  for _ in 0..30 {
    (split, join) = (careless_split(forms, edit rng), careless_join(forms, edit rng))
    is_split = rng.below(2) == 0
    var plan = {
      if is_split { document.plan_split(0, split) } else { document.plan_join(0, join) }
    } catch _ {
      continue
    }

    var edited = copy document
    if is_split { edited.split(0, split) } else { edited.join(0, join) }

    // Each file is tried with the same plan, whether or not an earlier one has used it.
    var is_used = false
    for bytes in List.filled_by(20, _ => damage(file, edit rng)) + [copy file.bytes] {
      var other = Document.parse(bytes) catch _ { continue }
      before = other.write()
      fits = not is_used and before.starts_with(file)
      expect other.apply(edit plan) == fits
      expect other.write() == if fits { edited.write() + before[file.size..] } else { before }
      is_used = is_used or fits
    }
  }
}
