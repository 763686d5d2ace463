import ../conllu { Document }
import ../src/join { Join }
import ../src/split { Attachment, Piece, Split }
import ./support/tables { table_of }

const lines: [Str] = ["# id = 1", "1 a 0", "1.1 _", "2 b 1", "3 c 1"]

test "a plan changes nothing until it's applied, and is only applied once" {
  var document = Document.parse(table_of(lines))
  var plan = document.plan_join(0, Join { first: 2, last: 3 })
  expect document.write() == table_of(lines)

  joined = table_of(["# id = 1", "1 a 0", "1.1 _", "2 b~c 1"])
  expect document.apply(edit plan) and document.write() == joined
  expect not document.apply(edit plan) and document.write() == joined
}

test "a plan can't undo later edits, even ones that leave the same words" {
  var document = Document.parse(table_of(lines))
  var plan = document.plan_join(0, Join { first: 1, last: 2 })
  document.join(0, Join { first: 2, last: 3 })
  pieces = [
    Piece { form: "b" },
    Piece { form: "c", attachment: Attachment { head: 2, relation: "x" } },
  ]
  document.split(0, Split { word: 2, into: :tokens, pieces })

  expect not document.apply(edit plan)
  expect document.write() == table_of(["# id = 1", "1 a 0", "1.1 _", "2 b 1", "3 c 2 x"])
}

test "a plan isn't applied to a document that has other words" {
  var plan = Document.parse(table_of(lines)).plan_join(0, Join { first: 2, last: 3 })
  file = each("", table_of(["1 z 0", "2 b 1", "3 c 1"]))
  var other = Document.parse(file)
  expect not other.apply(edit plan) and other.write() == file
}

test "a plan isn't applied to a file that has been corrected and read again" {
  (from, to) =
    each(("id = 1", "id = 2"), ("1.1 _", "1.1 z"), ("3 c 1", "3 c 2"), ("a 0", "a 0 root"))
  var plan = Document.parse(table_of(lines)).plan_join(0, Join { first: 2, last: 3 })
  corrected = lines.map(line => line.replace(from, to))
  file = table_of(corrected.map(line => line[..]))
  var other = Document.parse(file)
  expect not other.apply(edit plan) and other.write() == file
}

test "a plan that has been applied isn't accepted by another copy of the file" {
  var document = Document.parse(table_of(lines)), other = Document.parse(table_of(lines))
  var plan = document.plan_join(0, Join { first: 2, last: 3 })
  expect document.apply(edit plan)
  expect not other.apply(edit plan) and other.write() == table_of(lines)
}

test "plans for different sentences can be applied one after the other" {
  var document = Document.parse(table_of(lines).repeat(2))
  var first = document.plan_join(0, Join { first: 2, last: 3 })
  var second = document.plan_join(1, Join { first: 2, last: 3 })
  expect document.apply(edit first) and document.apply(edit second)
  expect document.write() == table_of(["# id = 1", "1 a 0", "1.1 _", "2 b~c 1"]).repeat(2)
}
