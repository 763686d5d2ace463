import ../conllu { Document }
import ../src/join { Join }
import ./tables { table_of }

const lines: [Str] = ["# id = 1", "1 a 0", "1.1 _", "2 b 1", "3 c 1"]

test "a plan changes nothing until it's applied, and is only applied once" {
  var document = Document.parse(table_of(lines))
  var plan = document.plan_join(0, Join { first: 2, last: 3 })
  expect document.write() == table_of(lines)

  joined = table_of(["# id = 1", "1 a 0", "1.1 _", "2 b~c 1"])
  expect document.apply(edit plan) and document.write() == joined
  expect not document.apply(edit plan) and document.write() == joined
}

test "a plan isn't applied to a sentence that differs in any way" {
  (from, to) = each(
    ("id = 1", "id = 2"),
    ("1 a 0", "1 z 0"),
    ("1.1 _", "1.1 z"),
    ("3 c 1", "3 c 2"),
    ("3 c 1", "3 c 1 obj"),
  )

  var plan = Document.parse(table_of(lines)).plan_join(0, Join { first: 2, last: 3 })
  changed = lines.map(line => line.replace(from, to))
  for file in [table_of(changed.map(line => line[..])), ""] {
    var other = Document.parse(file)
    expect not other.apply(edit plan) and other.write() == file
  }
}
