// Tries each kind of edit on every short MISC, however odd. These tests only read the rows, so they
// don't depend on what a model does with a value.

import ../conllu { Document }
import ../src/change { Change }
import ../src/join { Join }
import ../src/split { Attachment, Piece, Split, SplitKind }
import ./support/edits { rows_in }
import ./support/tables { name_in, table_of, values_in }

const items: [Str] = ["", "_", "A", "B=", "NewPar=1", "CopyOf=1", "SpaceAfter=No"]

// Returns every cell that has up to four of the items.
fn short_cells() -> List<Text> {
  var cells = List<Text>(), longest = items.map(item => copy item)
  for _ in 0..4 {
    cells += longest
    longest = longest.flat_map(cell => items.map(item => "{cell}|{item}"))
  }

  cells.filter(cell => cell != "")
}

fn document_with(cell: Str) -> Document {
  Document.parse(table_of(["1 ab 0 _ _ {cell}", "1.1 e", "2 c 1"]))
}

// Returns the values in what's written, apart from `SpaceAfter`, which splits and joins do change.
fn values_of(document: Document) -> List<Text> {
  rows = rows_in(Document.parse(document.write()))
  rows.flat_map(row => values_in(row.misc)).filter(value => value != "SpaceAfter=No").sorted()
}

test "a split, a join and a removal keep each value whole" {
  pieces = [
    Piece { form: "a" },
    Piece { form: "b", attachment: Attachment { head: 1, relation: "x" } },
  ]
  into = each(SplitKind.all)
  for cell in short_cells() {
    var document = document_with(cell)
    values = values_of(document)

    document.remove(0, "1.1")
    expect values_of(document) == values
    document.split(0, Split { word: 1, into, pieces })
    expect values_of(document) == values

    document = document_with(cell)
    document.join(0, Join { first: 1, last: 2 })
    expect values_of(document) == values
  }
}

test "a correction sets or removes a whole value, and keeps each other one whole" {
  value = each("A", "A|", "B=1", "B=||", "C=|", "CopyOf=2")
  for cell in short_cells() {
    var document = document_with(cell)
    others = values_of(document).filter(other => name_in(other) != name_in(value))

    document.correct(0, [Change { row: "1", column: :misc, value, action: :set }])
    expect values_of(document) == (others + [copy value]).sorted()

    document = document_with(cell)
    document.correct(0, [
      Change { row: "1", column: :misc, value: name_in(value), action: :remove },
    ])
    expect values_of(document) == others
  }
}
