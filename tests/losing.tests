// What a join does with the values that the joined word has no room for.

import random
import ../conllu { Document }
import ../src/join { Agreement, Join }
import ../src/row { Row, Span, Value }
import ../src/split { Attachment, Piece, Split }
import ./support/edits { after, forms_in, rows_in }
import ./support/random_sentences { random_model }
import ./support/tables { name_in, table_of, values_in }

fn joined(file: Str, request: Join) -> Text { after(file, :join(request)) }

const new_york =
  table_of(["1 New 2 amod _ Entity=(e1-place", "2 York 3 nsubj _ Entity=e1)", "3 sleeps 0 root"])

fn agreed(request: Join, values: List<Text> = []) -> Join {
  Join { ..request, agreement: Agreement { values } }
}

// Returns what the refusal lists, each as "ID COLUMN VALUE".
fn losses_of(file: Str, request: Join) -> List<Text> {
  _ = joined(file, request) catch :would_lose(losses) {
    return losses.map(loss => "{loss.row} {loss.column.label} {loss.text}")
  }

  []
}

const first_two = Join { first: 1, last: 2 }

test "a join doesn't drop one of two values that clash without asking" {
  expect losses_of(new_york, first_two) == ["1 MISC Entity=(e1-place"]
  expect joined(new_york, agreed(first_two))
    == table_of(["1 New~York 2 nsubj _ Entity=e1)", "2 sleeps 0 root"])
}

const dont = "1-2\tdont\t_\t_\t_\tTypo=Yes\t_\t_\t_\t_\n"
  + table_of(["1 do 3 aux", "2 nt 3 advmod", "3 go 0 root"])

test "a join doesn't drop a range row's FEATS without asking" {
  expect losses_of(dont, first_two) == ["1-2 FEATS Typo=Yes"]
  expect joined(dont, agreed(first_two)) == table_of(["1 dont 2 aux", "2 go 0 root"])
}

test "a join asks before it drops what's said of an inner gap, unless the form shows it" {
  file =
    table_of(["1 a 0 root _ NewPar=Yes|SpaceAfter=No", `2 b 1 dep _ SpacesAfter=\s\s`, "3 c 1 dep"])

  expect joined(file, first_two)
    == table_of([`1 ab 0 root _ NewPar=Yes|SpacesAfter=\s\s`, "2 c 1 dep"])
  expect losses_of(file, Join { first: 1, last: 3 }) == [`2 MISC SpacesAfter=\s\s`]
}

test "equal values count once in a join, unless they're brackets or about different gaps" {
  both = "Lang=en|Entity=(e1)|NewPar=Yes"
  expect losses_of(table_of(["1 a 0 _ _ {both}", "2 b 1 _ _ {both}"]), first_two)
    == ["2 MISC Entity=(e1)", "2 MISC NewPar=Yes"]
}

test "a join's losses are listed in row order, with a value once for each row that loses it" {
  file = table_of(["1 a 3 _ _ A=1", "2-3 bc _ _ _ B=1|A=1", "2 b 3", "3 c 0 _ _ A=2|B=2"])
  expect losses_of(file, Join { first: 1, last: 3 })
    == ["1 MISC A=1", "2-3 MISC B=1", "2-3 MISC A=1"]
}

test "lists of references in CxnElt are combined, without repeats once they're renumbered" {
  file = table_of([
    "1 a 2 x _ CxnElt=3:A.x,3:C.z|Lang=en",
    "2 b 3 x _ CxnElt=3:B.y,3:A.x|Lang=en",
    "3 c 0 root",
  ])

  expect joined(file, first_two)
    == table_of(["1 a~b 2 x _ CxnElt=2:B.y,2:A.x,2:C.z|Lang=en", "2 c 0 root"])
  expect joined(table_of(["1 a 0 _ _ CxnElt=2:A", "2 b 1 _ _ CxnElt=1:A,1:B"]), first_two)
    == table_of(["1 a~b 0 _ _ CxnElt=1:A,1:B"])
}

test "a CxnElt that's just text clashes with a list, and so do two references in CopyOf" {
  (list, text) = ("CxnElt=1:A|CopyOf=1", "CxnElt=A#2|CopyOf=2")
  expect losses_of(table_of(["1 a 0 _ _ {list}", "2 b 1 _ _ {text}"]), first_two)
    == ["2 MISC CxnElt=A#2", "2 MISC CopyOf=2"]
  expect losses_of(table_of(["1 a 0 _ _ {text}", "2 b 1 _ _ {list}"]), first_two)
    == ["2 MISC CxnElt=1:A", "2 MISC CopyOf=1"]
}

test "a join only asks about a loss if nothing else is wrong with it" {
  file = table_of(["1 a 3 x _ Gloss=p", "2 b 4 y _ Gloss=q", "3 c 0 root", "4 d 3 z"])
  expect joined(file, each(first_two, agreed(first_two))) fails :different_heads([1, 2])

  chosen = Join { ..first_two, keep: 2 }
  expect losses_of(file, chosen) == ["1 MISC Gloss=p"]
  expect joined(file, agreed(chosen)) == table_of(["1 a~b 3 y _ Gloss=q", "2 c 0 root", "3 d 2 z"])
}

test "the caller can give a value for a name that clashes" {
  expect joined(new_york, agreed(first_two, ["Entity=(e1-place)"]))
    == table_of(["1 New~York 2 nsubj _ Entity=(e1-place)", "2 sleeps 0 root"])

  file = table_of(["1 a 0 _ _ A=1|Entity=(e)|B=1|A=2|C=1", "2 b 1 _ _ A=3|B=3|Entity=(e)"])
  expect joined(file, agreed(first_two, ["Entity=(e)(e)", "A=x y=z"]))
    == table_of(["1 a~b 0 _ _ A=x~y=z|Entity=(e)(e)|B=1|C=1"])
}

test "a value that's given for a join has to be one attribute" {
  value = each(
    "Entity=a|b",
    "Entity=a|_",
    "|Entity=a",
    "|",
    "Entity=a\tb",
    "Entity=a\n",
    "Entity=a\r",
    "_",
    "",
  )
  expect joined(new_york, agreed(first_two, [value])) fails :bad_value(:misc)
}

test "a given value is refused if its name doesn't clash, refers to rows or already has one" {
  expect joined(new_york, agreed(first_two, ["Gloss=x"])) fails :not_replaceable("Gloss")
  expect joined(new_york, agreed(first_two, ["SpaceAfter=No"])) fails :not_replaceable("SpaceAfter")
  expect joined(new_york, agreed(first_two, ["Entity=a", "Entity=b"])) fails :not_replaceable(
    "Entity"
  )
  expect joined(dont, agreed(first_two, ["Typo=Yes"])) fails :not_replaceable("Typo")

  file = table_of([
    "1 a 0 _ _ A=1|B=1|B=2|CopyOf=1|CxnElt=A#2",
    "2 b 1 _ _ A=1|NewPar=Yes|CopyOf=2|CxnElt=1:A",
  ])
  name = each("A", "B", "NewPar", "CopyOf", "CxnElt")
  expect joined(file, agreed(first_two, ["{name}=1"])) fails :not_replaceable(name)
}

test "no link is offered to a join whose values would then be refused" {
  file = table_of(["1 a 3 x _ Gloss=p", "2 b 4 y _ Gloss=q", "3 c 0 root", "4 d 3 z"])
  expect joined(file, agreed(first_two, ["Gloss=r"])) fails :different_heads([1, 2])
  expect joined(file, agreed(first_two, ["Lang=en"])) fails :not_replaceable("Lang")
}

fn two_words(first: Str, second: Str) -> Text {
  table_of(["1 {first.replace(" ", " 0 _ _ ")}", "2 {second.replace(" ", " 1 _ _ ")}"])
}

fn one_word(word: Str) -> Text { table_of(["1 {word.replace(" ", " 0 _ _ ")}"]) }

test "a value that ends in bars is kept, compared, listed and given whole" {
  expect joined(two_words("rāma SpaceAfter=No", "। LTranslit=|"), first_two)
    == one_word("rāma। LTranslit=|")

  file = two_words("। LTranslit=||SpaceAfter=No", "॥ LTranslit=||")
  expect losses_of(file, first_two) == ["2 MISC LTranslit=||"]
  expect joined(file, agreed(first_two)) == one_word("।॥ LTranslit=|")
  expect joined(file, agreed(first_two, ["LTranslit=|||"])) == one_word("।॥ LTranslit=|||")
}

test "a bar inside a value starts another attribute, which a join treats by itself" {
  file = two_words("a Gloss=he|she", "b Gloss=is|was")
  expect losses_of(file, first_two) == ["2 MISC Gloss=is"]
  expect joined(file, agreed(first_two)) == one_word("a~b Gloss=he|she|was")
}

test "a bar after SpaceAfter, CopyOf or CxnElt isn't part of its value" {
  expect joined(two_words("a SpaceAfter=No|", "b _"), first_two) == one_word("ab _")
  expect joined(two_words("a CopyOf=2||CxnElt=1:A|", "b CxnElt=2:B|||CopyOf=2"), first_two)
    == one_word("a~b CopyOf=1|CxnElt=1:A,1:B")
}

const nwe_york = table_of(["1 Nwe 2 _ _ CorrectForm=New", "2 York 0"])

const mama = two_words("ма Gloss=mum|SpaceAfter=No|Translit=ma", "ма Translit=ma")

test "a joined word doesn't get the spelling of one part" {
  expect losses_of(nwe_york, first_two) == ["1 MISC CorrectForm=New"]
  expect joined(nwe_york, agreed(first_two)) == one_word("Nwe~York _")
  expect losses_of(two_words("rāma SpaceAfter=No", "। Translit=|"), first_two)
    == ["2 MISC Translit=|"]
}

test "a join loses a spelling even if it's the kept word's or a range row's, or two are equal" {
  expect losses_of(mama, first_two) == ["1 MISC Translit=ma", "2 MISC Translit=ma"]
  expect joined(mama, agreed(first_two)) == one_word("мама Gloss=mum")

  file = table_of(["1-3 abc _ _ _ Translit=abc", "1 a 0", "2 b 1", "3 c 1"])
  expect losses_of(file, Join { first: 1, last: 3 }) == ["1-3 MISC Translit=abc"]
  expect joined(file, first_two) == table_of(["1-2 abc _ _ _ Translit=abc", "1 ab 0", "2 c 1"])
}

test "the caller can give a spelling if any replaced row has that name, and it goes last" {
  expect joined(nwe_york, agreed(first_two, ["CorrectForm=New York"]))
    == one_word("Nwe~York CorrectForm=New~York")
  expect joined(nwe_york, agreed(first_two, ["Translit=x"])) fails :not_replaceable("Translit")
  expect joined(mama, agreed(first_two, ["Translit=mama"]))
    == one_word("мама Gloss=mum|Translit=mama")
  expect joined(mama, agreed(first_two, ["Translit=a", "Translit=b"])) fails :not_replaceable(
    "Translit"
  )

  file = two_words("a CorrectForm=x|Translit=x|A=1", "b SpaceAfter=No")
  expect joined(file, agreed(first_two, ["Translit=t", "CorrectForm=c"]))
    == one_word("a~b A=1|SpaceAfter=No|Translit=t|CorrectForm=c")
}

test "a range row's spelling can only be given by a join that replaces that row" {
  file = table_of(["1-3 abc _ _ _ Translit=abc", "1 a 0", "2 b 1", "3 c 1"])
  expect joined(file, agreed(first_two, ["Translit=x"])) fails :not_replaceable("Translit")
  expect joined(file, agreed(Join { first: 1, last: 3 }, ["Translit=x"]))
    == one_word("abc Translit=x")
}

test "a split leaves a spelling with its main piece, and a given one goes after its SpaceAfter=No" {
  var document = Document.parse(one_word("abc Translit=abc"))
  attachment = Attachment { head: 1, relation: "x" }
  pieces = [Piece { form: "a" }, Piece { form: "b", attachment }, Piece { form: "c", attachment }]
  document.split(0, Split { word: 1, into: :tokens, pieces })
  expect rows_in(Document.parse(document.write()))[0].misc == "Translit=abc|SpaceAfter=No"

  document.join(0, agreed(first_two, ["Translit=ab"]))
  expect document.write() == table_of(["1 ab 0 _ _ SpaceAfter=No|Translit=ab", "2 c 1 x"])
}

test "a SpaceAfter=No that a split adds has no place in MISC until the file is written" {
  var document = Document.parse(one_word("abc NewPar=Yes"))
  attachment = Attachment { head: 1, relation: "x" }
  pieces = [Piece { form: "a", attachment }, Piece { form: "b" }, Piece { form: "c", attachment }]
  document.split(0, Split { word: 1, into: :tokens, pieces })
  saved = document.write()

  document.join(0, first_two)
  expect document.write() == table_of(["1 ab 0 _ _ NewPar=Yes|SpaceAfter=No", "2 c 1 x"])
  expect joined(saved, first_two) == table_of(["1 ab 0 _ _ SpaceAfter=No|NewPar=Yes", "2 c 1 x"])
}

test "CorrectSpaceAfter is lost between the words, and kept after the last" {
  file = two_words("cannot CorrectSpaceAfter=Yes|SpaceAfter=No", "go _")
  expect losses_of(file, first_two) == ["1 MISC CorrectSpaceAfter=Yes"]
  expect joined(file, agreed(first_two)) == one_word("cannotgo _")
  expect joined(two_words("a _", "b CorrectSpaceAfter=No"), first_two)
    == one_word("a~b CorrectSpaceAfter=No")
}

// The tests below only read the rows, so they don't depend on what the model does with a value.

// Every join of up to four words, with each of their links.
fn joins_in(file: Str) -> List<Join> {
  var joins = List<Join>()
  for last in 2..=forms_in(Document.parse(file)).size {
    for first in max(1, last - 3)..last {
      for keep in first..=last { joins.push(Join { first, last, keep }) }
    }
  }

  joins
}

// Returns the words that a row stands for, if the join replaces it.
fn replaced_span(row: Row, request: Join) -> Span? {
  span = match row.id {
    :word(number) => Span { first: number, last: number }
    :multiword(words) => words
    :empty(_) => return none
  }

  if request.first <= span.first and span.last <= request.last { span } else { none }
}

// What an attribute says, in terms that a join doesn't change. Each item of a list of references
// counts by itself, and names its word by where that is after `request`.
fn statements(attribute: Str, request: Join) -> List<Text> {
  (name, value) = attribute.cut('=')
  if name is not "CopyOf" | "CxnElt" { return [copy attribute] }

  (value else "").split(',').map(item => {
    (id, label) = item.cut(':')
    word = id.cut('.').0.to_u64() else return copy attribute
    moved = max(min(Int(word), request.first), Int(word) - request.last + request.first)
    "{name} {moved} {id.has('.')} {label else ""}"
  })
}

fn expect_nothing_lost(file: Str, request: Join, edited: Str) {
  word = rows_in(Document.parse(edited)).first_where(row => row.id == :word(Size(request.first)))
    else panic("the joined word has the first one's ID")
  said = values_in(word.misc).flat_map(value => statements(value, Join { first: 0, last: 0 }))

  var brackets = 0
  for row in rows_in(Document.parse(file)) {
    span = replaced_span(row, request) else continue
    expect row.id is :word(_) or row.tags.feats == "_"
    for value in values_in(row.misc).filter(value => value != "SpaceAfter=No") {
      expect statements(value, request).all(statement => said.has(statement))
      match name_in(value) {
        "NewPar" | "SpacesBefore" => expect span.first == request.first
        "SpacesAfter" | "CorrectSpaceAfter" => expect span.last == request.last
        "Entity" => brackets += 1
        else => {}
      }
    }
  }

  expect brackets == values_in(word.misc).count(value => name_in(value) == "Entity")
}

// Takes the values out of the file.
fn without(file: Str, losses: [Value]) -> Text {
  var lines = file.split('\n').map(line => line.split('\t').map(cell => copy cell))
  for loss in losses {
    edit cells = lines.first_where(line => line[0] == "{loss.row}") else panic("the row is there")
    var values = values_in(cells[Int(loss.column)])
    _ = values.remove(values.find(loss.text) else panic("the row has the value"))
    cells[Int(loss.column)] = if values.is_empty() { "_" } else { values.join("|") }
  }

  lines.map(cells => cells.join("\t")).join("\n")
}

test "a join keeps every value of its rows, apart from just those that its refusal lists" (
  seed: u32,
) {
  var rng = random.new(seed)
  file = random_model(edit rng).print()
  for request in joins_in(file) {
    edited = joined(file, agreed(request)) catch _ { continue }
    var losses = List<Value>()
    _ = joined(file, request) catch :would_lose(listed) { losses = listed }

    // The result is as if those had never been there, and nothing else is missing from it.
    rest = without(file, losses)
    expect joined(rest, request) == edited
    expect_nothing_lost(rest, request, edited)

    // Any one of them is enough for a refusal.
    if losses.is_empty() { continue }
    loss = losses.remove(rng.below(losses.size))
    expect joined(without(file, losses), request) fails :would_lose([loss])
  }
}

// Returns each `CorrectForm` and `Translit`, with the form that it spells.
fn spellings_in(file: Str) -> List<(Text, Text)> {
  rows_in(Document.parse(file)).flat_map(row => {
    values_in(row.misc)
      .filter(value => name_in(value) is "CorrectForm" | "Translit")
      .map(value => (row.form, value))
  })
}

test "no join makes a spelling describe another form than it did" (seed: u32) {
  var rng = random.new(seed)
  file = random_model(edit rng).print()
  before = spellings_in(file)
  for request in joins_in(file) {
    edited = joined(file, agreed(request)) catch _ { continue }
    expect spellings_in(edited).all(spelling => before.has(spelling))
  }
}
