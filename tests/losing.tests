// What a join does with the values that the joined word has no room for.

import ../conllu { Document }
import ../src/join { Join }
import ./tables { table_of }

fn after(file: Str, request: Join) -> Text {
  var document = Document.parse(file)
  document.join(0, request) catch refusal {
    expect document.write() == file
    fail refusal
  }

  document.write()
}

const new_york =
  table_of(["1 New 2 amod _ Entity=(e1-place", "2 York 3 nsubj _ Entity=e1)", "3 sleeps 0 root"])

test "a join doesn't drop one of two values that clash without asking" {
  expect after(new_york, Join { first: 1, last: 2 }) fails _
}

const dont = "1-2\tdont\t_\t_\t_\tTypo=Yes\t_\t_\t_\t_\n"
  + table_of(["1 do 3 aux", "2 nt 3 advmod", "3 go 0 root"])

test "nor a range row's FEATS" { expect after(dont, Join { first: 1, last: 2 }) fails _ }

test "nor what's said about a gap between the words, unless the form shows it" {
  file =
    table_of(["1 a 0 root _ NewPar=Yes|SpaceAfter=No", `2 b 1 dep _ SpacesAfter=\s\s`, "3 c 1 dep"])

  expect after(file, Join { first: 1, last: 2 })
    == table_of([`1 ab 0 root _ NewPar=Yes|SpacesAfter=\s\s`, "2 c 1 dep"])
  expect after(file, Join { first: 1, last: 3 }) fails _
}
