// What a join does with the values that the joined word has no room for.

import random
import ../conllu { Document }
import ../src/join { Join }
import ../src/row { Row, Span }
import ./model { random_model }
import ./tables { table_of }

fn after(file: Str, request: Join) -> Text {
  var document = Document.parse(file)
  document.join(0, request) catch refusal {
    expect document.write() == file
    fail refusal
  }

  document.write()
}

const new_york =
  table_of(["1 New 2 amod _ Entity=(e1-place", "2 York 3 nsubj _ Entity=e1)", "3 sleeps 0 root"])

test "a join doesn't drop one of two values that clash without asking" {
  expect after(new_york, Join { first: 1, last: 2 }) fails _
}

const dont = "1-2\tdont\t_\t_\t_\tTypo=Yes\t_\t_\t_\t_\n"
  + table_of(["1 do 3 aux", "2 nt 3 advmod", "3 go 0 root"])

test "nor a range row's FEATS" { expect after(dont, Join { first: 1, last: 2 }) fails _ }

test "nor what's said about a gap between the words, unless the form shows it" {
  file =
    table_of(["1 a 0 root _ NewPar=Yes|SpaceAfter=No", `2 b 1 dep _ SpacesAfter=\s\s`, "3 c 1 dep"])

  expect after(file, Join { first: 1, last: 2 })
    == table_of([`1 ab 0 root _ NewPar=Yes|SpacesAfter=\s\s`, "2 c 1 dep"])
  expect after(file, Join { first: 1, last: 3 }) fails _
}

// The tests below only read the rows, so they don't depend on what the model does with a value.

fn rows_in(file: Str) -> List<Row> { Document.parse(file).rows(0) else panic("it has a sentence") }

fn values_in(column: Str) -> List<Str> { column.split('|').filter(value => value != "_") }

// Every join of up to four words, with each of their links.
fn joins_in(file: Str) -> List<Join> {
  var joins = List<Join>()
  for last in 2..=rows_in(file).count(row => row.id is :word(_)) {
    for first in max(1, last - 3)..last {
      for keep in first..=last { joins.push(Join { first, last, keep }) }
    }
  }

  joins
}

// Returns the words that a row stands for, if the join replaces it.
fn replaced_span(row: Row, request: Join) -> Span? {
  span = match row.id {
    :word(number) => Span { first: number, last: number }
    :multiword(words) => words
    :empty(_) => return none
  }

  if request.first <= span.first and span.last <= request.last { span } else { none }
}

// What an attribute says, in terms that a join doesn't change. Each item of a list of references
// counts by itself, and names its word by where that is after `request`.
fn statements(attribute: Str, request: Join) -> List<Text> {
  (name, value) = attribute.cut('=')
  if name is not "CopyOf" | "CxnElt" { return [copy attribute] }

  (value else "").split(',').map(item => {
    (id, label) = item.cut(':')
    word = id.cut('.').0.to_u64() else return copy attribute
    moved = max(min(Int(word), request.first), Int(word) - request.last + request.first)
    "{name} {moved} {id.has('.')} {label else ""}"
  })
}

fn expect_nothing_lost(file: Str, request: Join, edited: Str) {
  joined = rows_in(edited).first_where(row => row.id == :word(Size(request.first)))
    else panic("the joined word has the first one's ID")
  said = values_in(joined.misc).flat_map(value => statements(value, Join { first: 0, last: 0 }))

  var brackets = 0
  for row in rows_in(file) {
    span = replaced_span(row, request) else continue
    expect row.id is :word(_) or row.tags.feats == "_"
    for value in values_in(row.misc).filter(value => value != "SpaceAfter=No") {
      expect statements(value, request).all(statement => said.has(statement))
      match value.cut('=').0 {
        "NewPar" | "SpacesBefore" => expect span.first == request.first
        "SpacesAfter" => expect span.last == request.last
        "Entity" => brackets += 1
        else => {}
      }
    }
  }

  expect brackets == values_in(joined.misc).count(value => value.cut('=').0 == "Entity")
}

test "the joined word has every value of the rows that it replaces" (seed: u32) {
  var rng = random.new(seed)
  file = random_model(edit rng).print()
  for request in joins_in(file) {
    expect_nothing_lost(file, request, after(file, request) catch _ { continue })
  }
}
