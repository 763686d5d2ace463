import ../conllu { Document }
import ../src/change { Action, Change }
import ../src/join { Join }
import ../src/refusal { Cell, Refusal }
import ../src/row { Column, EmptyId }
import ../src/split { Attachment, Piece, Split }
import ./support/edits { after, rows_in }
import ./support/tables { table_of }

// Reads a change of the form "ID COLUMN VALUE". A + after the column sets, and a - removes.
fn change_of(text: Str) -> Change {
  (row, some(rest)) = text.cut(' ') else panic("it has a column")
  (label, some(value)) = rest.cut(' ') else panic("it has a value")
  column = Column.all.first_where(each => label.starts_with(each.label)) else panic("it's a column")
  action: Action = match label[column.label.size..] {
    "+" => :set
    "-" => :remove
    else => :replace
  }

  Change { row, column, value, action }
}

fn corrected(file: Str, changes: [Str]) -> Text { after(file, :correct(changes.map(change_of))) }

fn bad(row: Str, column: Column) -> Refusal { :bad_change(Cell { row, column }) }

// Expects a change to be refused by itself, for its own cell.
fn expect_bad(file: Str, text: Str) {
  change = change_of(text)
  expect corrected(file, [text]) fails bad(change.row, change.column)
}

const hats = table_of([
  "1 Sue 2 nsubj 2:nsubj",
  "2 saw 0 root 0:root",
  "3 men 2 obj 2:obj",
  "4 with 5 case 5:case",
  "5 hats 2 obl 2:obl:with",
])

const del_mar =
  table_of(["1-2 del", "1 de 3 case", "2 le 3 det", "3 mar 0 root", "3.1 va _ _ 3:conj"])

test "each tag goes to its own cell" {
  changes: [Str] = ["3 XPOS x", "3 LEMMA a b", "3 FEATS F=1", "3 UPOS u", "3 MISC M=1 2"]
  expect corrected(hats, changes) == hats.replace(
    "men\t_\t_\t_\t_\t2\tobj\t2:obj\t_",
    "men\ta b\tu\tx\tF=1\t2\tobj\t2:obj\tM=1 2",
  )
  expect corrected(del_mar, changes.map(change => "3.1{change[1..]}").map(change => change[..]))
    == del_mar.replace("va\t_\t_\t_\t_\t_\t_\t3:conj\t_", "va\ta b\tu\tx\tF=1\t_\t_\t3:conj\tM=1 2")
}

test "a form that isn't part of the text can change, and so can a range row's FEATS" {
  edited = corrected(del_mar, ["2 FORM el", "3.1 FORM fue", "1-2 FEATS Typo=Yes"])
  expect edited == del_mar
    .replace("\tle\t", "\tel\t")
    .replace("\tva\t", "\tfue\t")
    .replace("del\t_\t_\t_\t_", "del\t_\t_\t_\tTypo=Yes")
  expect Document.parse(edited).text(0) == "del mar"
  expect corrected(del_mar, ["1 FORM d"]) == del_mar.replace("\tde\t", "\td\t")
}

test "a change is bad if its row isn't there" {
  row = each("3.2", "1-3", "2-3", "1-1", "0", "4", "3.0", "0.0", "0.1", "-1", "01", "", "x")
  expect_bad(del_mar, "{row} {each("FEATS", "MISC", "LEMMA")} _")
}

test "a change is bad if its column can't change, even to what it has" {
  expect_bad(
    del_mar,
    each(
      "3 FORM sea",
      "3 FORM mar",
      "3 ID 3",
      "1-2 FORM al",
      "1-2 LEMMA del",
      "1-2 DEPS _",
      "3.1 HEAD 3",
      "3.1 DEPREL _",
    ),
  )
}

test "a change is bad if reading would refuse its value" {
  expect_bad(
    del_mar,
    each(
      "3 LEMMA ",
      "3 LEMMA a\tb",
      "3 UPOS a b",
      "2 FORM el ",
      "3 HEAD _",
      "3 HEAD 4",
      "3 HEAD 00",
      "1 HEAD 3.1",
      "1 DEPREL a b",
      "3 DEPS 0",
      "3 DEPS 0:root|",
      "3 DEPS 4:dep",
      "3.1 DEPS 3.2:dep",
      "3 MISC a\n",
      "3 MISC SpaceAfter=no",
      "3 MISC CopyOf=4",
      "3 MISC CxnElt=3.2:A",
      "3 MISC CxnElt=1:A,",
      "1-2 MISC CopyOf=3",
    ),
  )
}

test "SpaceAfter=No can't come or go, even on the last token" {
  expect_bad(del_mar, "{each("1", "2", "3", "3.1", "1-2")} MISC SpaceAfter=No")

  file = table_of(["1-2 ab _ _ _ SpaceAfter=No", "1 a 0", "2 b 1", "3 c 1 _ _ SpaceAfter=No"])
  expect_bad(file, "{each("1-2", "3")} MISC Gloss=y")
  expect corrected(file, ["1-2 MISC SpaceAfter=No|A", "3 MISC SpaceAfter=No|A"])
    == file.replace("=No", "=No|A")
}

test "a cell can only be given once, and the earliest bad change is named" {
  expect corrected(hats, ["1 LEMMA Sue", "1 LEMMA Sue"]) fails bad("1", :lemma)
  expect corrected(hats, ["1 LEMMA Sue", "9 UPOS X", "1 LEMMA Sue"]) fails bad("9", :upos)
  expect corrected(hats, ["5 LEMMA a", "5 LEMMA b", "1 FORM x"]) fails bad("5", :lemma)
}

test "an empty list, or a value that's already there, changes nothing" {
  expect corrected(hats, []) == hats and corrected(hats, ["1 LEMMA _"]) == hats

  var document = Document.parse(hats)
  expect document.correct(each(-1, 1), []) fails :no_such_sentence
}

test "a reference that a correction gives is renumbered by later edits" {
  var document = Document.parse(hats)
  document.correct(0, [change_of("1 MISC{each("", "+")} CopyOf=5")])
  document.join(0, Join { first: 4, last: 5 })
  expect rows_in(document)[0].misc == "CopyOf=4"
}

test "DEPS is sorted if it changes, and otherwise stays as it was written" {
  file = table_of(["1 a 0 _ 1.1:x|0:root|0:root", "1.1 _ _ _ 1:y"])
  expect corrected(file, ["1 DEPS 1.1:x|0:root|0:root"]) == file
  expect corrected(file, ["1 DEPS 1.1:x|0:root", "1.1 DEPS 1:z|1:y|1:z"])
    == table_of(["1 a 0 _ 0:root|1.1:x", "1.1 _ _ _ 1:y|1:z"])
}

test "rows that would be cut off from the root are listed, in the file's order" {
  expect corrected(hats, ["5 DEPS 4:dep"]) fails :cuts_off([:word(4), :word(5)])

  file = table_of(["1 a 0 _ 0:root", "1.1 _ _ _ 2:x", "2 b 1 _ 1:x", "3 c 1 _ 1.1:x", "4 d 1"])
  node = EmptyId { after: 1, number: 1 }
  expect corrected(file, ["2 DEPS 4:x"]) fails :cuts_off([:empty(node), :word(2), :word(3)])
  expect "{Refusal.cuts_off([:empty(node), :word(2)])}"
    == "the enhanced links would no longer reach these rows: 1.1, 2"
}

test "a row that wasn't reached from the root needn't be after a correction" {
  expect corrected(del_mar, ["3.1 DEPS _"]) == del_mar.replace("3:conj", "_")
}

test "a split's pieces can be corrected" {
  var document = Document.parse(table_of(["1 a 3 det", "2 well-known 3 amod", "3 man 0 root"]))
  pieces = [
    Piece { form: "well", attachment: Attachment { head: 2, relation: "advmod" } },
    Piece { form: "-", attachment: Attachment { head: 2, relation: "punct" } },
    Piece { form: "known" },
  ]

  document.split(0, Split { word: 2, into: :tokens, pieces })
  before = document.write()
  document.correct(0, ["3 HEAD 2", "4 LEMMA know"].map(change_of))
  expect document.write()
    == before.replace("4\tpunct", "2\tpunct").replace("known\t_", "known\tknow")
  expect document.text(0) == "a well-known man"
}

test "a second root is refused, and both are listed" {
  expect corrected(hats, ["3 HEAD 0"]) fails :several_roots([2, 3])
}

test "a cycle is refused with every word that's on one, unless a change is bad" {
  expect corrected(hats, ["2 HEAD 5"]) fails :cycle([2, 5])
  expect corrected(hats, ["2 HEAD 5", "1 HEAD 1"]) fails :cycle([1, 2, 5])
  expect corrected(hats, ["2 HEAD 5", "1 HEAD 1", "3 HEAD 9"]) fails bad("3", :head)
}

test "a cycle comes before several roots, and those come before rows that are cut off" {
  expect corrected(hats, ["1 DEPS _", "3 HEAD 0", "5 HEAD 4"]) fails :cycle([4, 5])
  expect corrected(hats, ["1 DEPS _", "3 HEAD 0"]) fails :several_roots([2, 3])
}

fn hats_with(word_5: Str) -> Text {
  hats.replace("2\tobl\t2:obl:with", word_5.replace(" ", "\t"))
}

test "enhanced links follow HEAD and DEPREL, unless DEPS is given" {
  expect corrected(hats, ["5 HEAD 3"]) == hats_with("3 obl 3:obl:with")
  expect corrected(hats, ["5 HEAD 3", "5 DEPREL nmod"]) == hats_with("3 nmod 3:nmod")
  expect corrected(hats, ["5 DEPREL nmod"]) == hats_with("2 nmod 2:nmod")
  expect corrected(hats, ["5 HEAD 3", "5 DEPREL nmod", "5 DEPS 3:nmod:with|2:dep|2:dep"])
    == hats_with("3 nmod 2:dep|3:nmod:with")
}

test "a HEAD and a DEPREL that are as before move nothing" {
  expect corrected(hats, ["5 HEAD 2", "5 DEPREL obl"]) == hats
  expect corrected(hats, ["5 HEAD 3", "5 DEPREL obl"]) == hats_with("3 obl 3:obl:with")
}

test "every link to the old head moves, and no other" {
  lines: [Str] = ["1 a 0 root 0:root", "1.1 _ _ _ 1:e", "2 b 1 x 1:x"]
  file = table_of(lines + ["3 c 1 x 2:y|1.1:x|1:z|1:y"])
  expect corrected(file, ["3 HEAD 2"]) == table_of(lines + ["3 c 2 x 1.1:x|2:y|2:z"])
  expect corrected(file, ["3 DEPREL w"]) == table_of(lines + ["3 c 1 w 1:w|1.1:x|2:y"])

  // No link changes here, so they aren't sorted.
  expect corrected(table_of(lines + ["3 c 1 x 2:y|1.1:x"]), ["3 HEAD 2"])
    == table_of(lines + ["3 c 2 x 2:y|1.1:x"])
  expect corrected(table_of(lines + ["3 c 1 x 2:y|1:w"]), ["3 DEPREL w"])
    == table_of(lines + ["3 c 1 w 2:y|1:w"])
}

test "the root can move, with the changes in any order" {
  var left: List<Str> = ["3 HEAD 0", "3 DEPREL root", "2 HEAD 3", "2 DEPREL acl"]
  var changes = List<Str>()
  while not left.is_empty() { changes.push(left.remove(each(0..left.size))) }
  expect corrected(hats, changes)
    == hats.replace("0\troot\t0:root", "3\tacl\t3:acl").replace("2\tobj\t2:obj", "0\troot\t0:root")
}

test "links can't follow a HEAD to a word that isn't reached" {
  file = hats.replace("2:obj", "_")
  expect corrected(file, ["5 HEAD 3"]) fails :cuts_off([:word(4), :word(5)])
  expect corrected(file, ["5 HEAD 3", "3 DEPS 2:obj"]) == hats_with("3 obl 3:obl:with")
  expect corrected(file, ["5 HEAD 3", "5 DEPS 2:obl:with"])
    == hats_with("3 obl 2:obl:with").replace("2:obj", "_")
}

test "a DEPREL with a bar is only bad if it would become a label in DEPS" {
  expect_bad(hats, each("5 DEPREL a|b", "5 DEPREL a|1:b"))
  expect corrected(hats, ["5 DEPREL a|b", "9 HEAD 1"]) fails bad("5", :relation)
  expect corrected(hats, ["5 DEPREL a|b", "5 DEPS 2:a"]) == hats_with("2 a|b 2:a")
  expect corrected(hats_with("2 obl 3:a"), ["5 DEPREL a|b"]) == hats_with("2 a|b 3:a")
  expect corrected(hats_with("2 a|b 2:a"), ["5 DEPREL a|b", "5 HEAD 3"]) == hats_with("3 a|b 3:a")
}

fn one_word(feats: Str, misc: Str) -> Text { "1\ta\t_\t_\t_\t{feats}\t0\troot\t_\t{misc}\n\n" }

const counted = one_word("Case=Nom|NumType=Card", "Gloss=x|SpaceAfter=No")

test "one attribute can be set, and the rest stay" {
  expect corrected(counted, ["1 FEATS+ Number=Sing"])
    == one_word("Case=Nom|Number=Sing|NumType=Card", "Gloss=x|SpaceAfter=No")
  expect corrected(counted, ["1 MISC+ Lang=en", "1 MISC+ Gloss=y"])
    == one_word("Case=Nom|NumType=Card", "Gloss=y|SpaceAfter=No|Lang=en")
  expect corrected(one_word("_", "_"), ["1 MISC+ B=1", "1 FEATS+ B=1", "1 MISC+ A", "1 FEATS+ A"])
    == one_word("A|B=1", "B=1|A")
}

test "a name that's there twice is set once, and removed everywhere" {
  file = one_word("B=1|A=1|B=2", "B=1|A=1|B=2")
  expect corrected(file, ["1 FEATS+ B=2", "1 MISC- B"]) == one_word("B=2|A=1", "A=1")
}

test "a new feature goes before the first that sorts after it, even if they aren't in order" {
  file = one_word("B=1|Z=1|A=1", "_")
  expect corrected(file, ["1 FEATS+ zz=1", "1 FEATS+ m=1", "1 FEATS+ M=1", "1 FEATS+ b=1"])
    == one_word("B=1|b=1|m=1|M=1|Z=1|A=1|zz=1", "_")
  expect corrected(file, ["1 FEATS+ M=1", "1 FEATS- Z"]) == one_word("B=1|A=1|M=1", "_")

  // Only names are compared, and a bracket sorts before a letter in lower case.
  expect corrected(one_word("A2=1|AB=1", "_"), ["1 FEATS+ A=1", "1 FEATS+ A[x]=1"])
    == one_word("A=1|A2=1|A[x]=1|AB=1", "_")
}

test "removing the only attribute leaves _, and removing an absent one changes nothing" {
  cell = each("A=1", "A=1|", "_|A||")
  expect corrected(one_word(cell, cell), ["1 FEATS- A", "1 MISC- A"]) == one_word("_", "_")

  other = each("_", "|", "AB=1||a=1")
  file = one_word(other, other)
  expect corrected(file, ["1 FEATS- A", "1 MISC- A", "1 MISC- SpaceAfter"]) == file
}

test "a value that has a bar of its own survives a change beside it" {
  expect corrected(one_word("_", "Translit=||A=1"), ["1 MISC+ A=2"])
    == one_word("_", "Translit=||A=2")
}

test "a value that ends in bars is replaced, removed and given whole" {
  (change, misc) = each(
    ("1 MISC+ Translit=y", "Gloss=x|Translit=y"),
    ("1 MISC- Translit", "Gloss=x"),
    ("1 MISC+ Gloss=|", "Gloss=||Translit=|"),
    ("1 MISC+ A=1", "Gloss=x|Translit=||A=1"),
  )

  file = one_word("_", "Gloss=x|Translit=|")
  expect corrected(file, [change]) == one_word("_", misc)
  expect_bad(file, "1 MISC+ Gloss=he|she")
}

test "a bar after a reference doesn't pass to the value before it" {
  expect corrected(one_word("_", "A=1|CopyOf=1|"), ["1 MISC- CopyOf"]) == one_word("_", "A=1")
}

test "a stray bar after a reference only goes if that reference is set" {
  file = table_of(["1 ab 0", "2 cd 1 _ _ CopyOf=2||A=1"])
  expect corrected(file, ["2 MISC+ A=2"]) == table_of(["1 ab 0", "2 cd 1 _ _ CopyOf=2||A=2"])
  expect corrected(file, ["2 MISC+ CopyOf=1"]) == table_of(["1 ab 0", "2 cd 1 _ _ CopyOf=1|A=1"])
}

test "an empty item stays in FEATS, but goes with the value before it in MISC" {
  file = one_word("A=1||B=2", "A=1||B=2")
  expect corrected(file, ["1 FEATS- A", "1 MISC- A"]) == one_word("|B=2", "B=2")
  expect corrected(file, ["1 FEATS+ A=3", "1 MISC+ A=3"]) == one_word("A=3||B=2", "A=3|B=2")
}

test "a name, a feature, SpaceAfter and a reference can't be given with a bar" {
  expect_bad(
    counted,
    each("1 MISC- Gloss|", "1 FEATS+ A=|", "1 MISC+ SpaceAfter=No|", "1 MISC+ CopyOf=1|"),
  )
}

test "in FEATS, an empty item isn't part of a value" {
  file = one_word("A=1|B=|", "_")
  expect corrected(file, ["1 FEATS+ B=2"]) == one_word("A=1|B=2|", "_")
  expect corrected(file, ["1 FEATS- B"]) == one_word("A=1|", "_")
}

test "a bad change to an attribute is refused" {
  expect_bad(
    counted,
    each(
      "1 MISC- SpaceAfter",
      "1 MISC Gloss=y",
      "1 MISC+ Gloss=a|b",
      "1 MISC+ CopyOf=9",
      "1 MISC+ SpaceAfter=Yes",
      "1 FEATS+ Case=a b",
      "1 FEATS- a b",
      "1 MISC- Gloss=x",
      "1 MISC- A|B",
      "1 LEMMA+ A=1",
      "1 DEPS- A",
    ),
  )
}

test "an attribute has to have a name" {
  expect_bad(counted, "1 {each("FEATS", "MISC")}{each("+", "-")} {each("", "_", "=x")}")
}

test "SpaceAfter=No can only be set where it is, and a range row can't be given a reference" {
  expect corrected(counted, ["1 MISC+ SpaceAfter=No"]) == counted
  expect_bad(del_mar, "{each("1", "3", "3.1", "1-2")} MISC+ SpaceAfter=No")
  expect_bad(del_mar, "1-2 MISC+ CopyOf=3")
}

test "two changes can only share a cell if they're for different names" {
  (one, other) = each(
    ("1 MISC+ Gloss=y", "1 MISC- Gloss"),
    ("1 MISC+ Gloss=y", "1 MISC+ Gloss=y"),
    ("1 MISC- Lang", "1 MISC- Lang"),
    ("1 MISC+ Lang=en", "1 MISC SpaceAfter=No"),
  )

  expect corrected(counted, [one, other]) fails bad("1", :misc)
  expect corrected(counted, [other, one]) fails bad("1", :misc)
}

test "a new attribute goes after the SpaceAfter=No that a split wrote" {
  var document = Document.parse(table_of(["1 ab 0"]))
  pieces = [
    Piece { form: "a" },
    Piece { form: "b", attachment: Attachment { head: 1, relation: "x" } },
  ]
  document.split(0, Split { word: 1, into: :tokens, pieces })
  expect document.correct(0, [change_of("1 MISC- SpaceAfter")]) fails :bad_change(_)

  document.correct(0, [change_of("1 MISC+ Gloss=x")])
  expect document.write() == table_of(["1 a 0 _ _ SpaceAfter=No|Gloss=x", "2 b 1 x"])
}
