import ../conllu { Document }
import ../src/change { Change }
import ../src/join { Join }
import ../src/row { EmptyId, Id }
import ./support/edits { after }
import ./support/tables { table_of }

fn removed(file: Str, id: Str) -> Text { after(file, :remove(id)) }

fn empty(word: Size, number: Size) -> Id { :empty(EmptyId { after: word, number }) }

// Makes a sentence from `lines`, with each of `changed` in place of the line that has its ID.
fn table_with(lines: [Str], changed: [Str]) -> Text {
  table_of(
    lines.map(line => changed.first_where(each => each.cut(' ').0 == line.cut(' ').0) else line)
  )
}

const gapped: [Str] = [
  "1 Sue 2 nsubj 2:nsubj",
  "2 likes 0 root 0:root",
  "3 tea 2 obj 2:obj",
  "4 and 5 cc 5.1:cc",
  "5 Bill 2 conj 5.1:nsubj",
  "5.1 likes _ _ 2:conj:and CopyOf=2",
  "6 coffee 5 orphan 5.1:obj",
]

const closed: [Str] = [
  "1 Sue 2 nsubj 2:nsubj",
  "2 likes 0 root 0:root",
  "3 tea 2 obj 2:obj",
  "4 and 5 cc 5:cc",
  "5 Bill 2 conj 2:conj",
  "6 coffee 5 orphan 5:orphan",
]

test "a word that loses its last link gets its basic one" {
  expect removed(table_of(gapped), "5.1") == table_of(closed)
  expect removed(table_of(["0.1 e _ _ 0:root", "1 a 0 root 0.1:x|0.1:y"]), "0.1")
    == table_of(["1 a 0 root 0:root"])
}

test "only a DEPS that loses a link is sorted" {
  sue = "1 Sue 2 nsubj 3:dep|2:nsubj"
  file = table_with(gapped, [sue, "6 coffee 5 orphan 3:conj|5.1:obj|2:dep|5.1:dep"])
  expect removed(file, "5.1") == table_with(closed, [sue, "6 coffee 5 orphan 2:dep|3:conj"])

  twins = table_of(["1 a 0 root 1.2:x|0:root|0:root", "1.1 e", "1.2 f _ _ 1:x|1.1:x|0:x|1:x"])
  expect removed(twins, "1.1") == table_of(["1 a 0 root 1.1:x|0:root|0:root", "1.1 f _ _ 0:x|1:x"])
}

test "references follow a later node to its new ID" {
  before = table_of([
    "1 Sue 2 nsubj 2:nsubj",
    "2 likes 0 root 0:root",
    "3 tea 2 obj 2:obj CxnElt=5.2:Gap.V|Note=5.2",
    "4 and 5 cc 5.2:cc",
    "5 Bill 2 conj 5.2:nsubj",
    "5.1 likes _ _ 2:conj:and CopyOf=2",
    "5.2 loves _ _ 2:conj:and",
    "6 coffee 5 orphan 5.2:obj",
  ])

  expect removed(before, "5.1") == table_with(gapped, [
    "3 tea 2 obj 2:obj CxnElt=5.1:Gap.V|Note=5.2",
    "5.1 loves _ _ 2:conj:and",
  ])
}

// "go", and then an empty node for each of `letters`.
fn go_with(letters: Str) -> Text {
  nodes = List.filled_by(letters.size, i => "1.{i + 1} {letters[i..i + 1]} _ _ 1:dep")
  table_of(["1 go 0 root 0:root"[..]] + nodes.map(node => node[..]))
}

test "only the later nodes after the same word are renumbered" {
  you = copy table_of(["0.1 you _ _ 1:nsubj"]).trim_suffix("\n")
  file = you + go_with("abcdefghij")
  expect removed(file, "1.1") == you + go_with("bcdefghij")
  expect removed(file, "1.10") == you + go_with("abcdefghi")
  expect removed(file, "0.1") == go_with("abcdefghij")
}

// The word `first`, `count` empty nodes after it, and then `rest`.
fn with_nodes(first: Str, count: Size, rest: [Str]) -> Text {
  nodes = List.filled_by(count, i => "1.{i + 1} e _ _ 1:dep")
  table_of(["1 {first} 0 root 0:root"[..]] + nodes.map(node => node[..]) + rest)
}

test "a tenth empty node that a join makes is sorted, found and renumbered by its number" {
  var document = Document.parse(with_nodes("a", 9, [
    "2 b 1 dep 1:dep",
    "2.1 e _ _ 2:dep",
    "3 c 1 dep 2.1:x|1.2:y CopyOf=2.1",
  ]))

  document.join(0, Join { first: 1, last: 2 })
  file = document.write()
  expect file == with_nodes("a~b", 10, ["2 c 1 dep 1.2:y|1.10:x CopyOf=1.10"])
  expect removed(file, "1.10") fails :referred_to([:word(2)])
  expect removed(file, "1.1") == with_nodes("a~b", 9, ["2 c 1 dep 1.1:y|1.9:x CopyOf=1.9"])
}

test "a removal's ID has to be an empty node's, as the file has it" {
  id = each("5", "0", "5.2", "4.1", "5.0", "5.01", "x", "", "5.1 ", "5.99999999999999999999")
  expect removed(table_of(gapped), id) fails :no_such_empty_node(id)
}

test "a removal's sentence has to be there" {
  var document = Document.parse(table_of(gapped))
  expect document.remove(each(-1, 1), "5.1") fails :no_such_sentence
  expect document.write() == table_of(gapped)
}

test "other rows' references in MISC have to be taken out first" {
  file = table_with(gapped, [
    "1 Sue 2 nsubj 2:nsubj CopyOf=5.1",
    "6 coffee 5 orphan 5.1:obj CxnElt=2:Gap.A,5.1:Gap.B",
  ])
  expect removed(file, "5.1") fails :referred_to([:word(1), :word(6)])

  var document = Document.parse(file)
  document.correct(0, [
    Change { row: "1", column: :misc, value: "CopyOf", action: :remove },
    Change { row: "6", column: :misc, value: "CxnElt", action: :remove },
  ])
  document.remove(0, "5.1")
  expect document.write() == table_of(closed)
}

test "the node's reference to itself goes with it" {
  file = table_with(gapped, ["5.1 likes _ _ 2:conj:and CxnElt=5.1:Gap.V"])
  expect removed(file, "5.1") == table_of(closed)
}

test "each row that refers to the node is listed once, in row order" {
  file = table_of([
    "0.1 e _ _ _ CopyOf=1.1",
    "1 a 0 root _ CopyOf=1.1|CxnElt=1.1:A,1.1:B",
    "1.1 f _ _ _ CopyOf=1.1",
    "1.2 g _ _ _ CxnElt=1.1:A",
    "2 b 1 dep _ Note=1.1|CopyOf=1.2",
    "3 c 1 dep _ CopyOf=1.1",
  ])
  expect removed(file, "1.1") fails :referred_to([empty(0, 1), :word(1), empty(1, 2), :word(3)])
}

test "a node inside a multiword token leaves the other rows as they were" {
  file = table_of(["1-2 del", "1 de 3 case", "1.1 e _ _ 3:dep", "2 el 3 det", "3 mar 0 root"])
  expect removed(file, "1.1") == table_of(["1-2 del", "1 de 3 case", "2 el 3 det", "3 mar 0 root"])
  expect Document.parse(removed(file, "1.1")).text(0) == "del mar"
  expect removed(file, "1-2") fails :no_such_empty_node("1-2")
}

test "a removal leaves the comments and the other sentences alone" {
  (comments, other) = ("# text = Sue  likes tea and Bill coffee\n# gap = 5.1\n", table_of(gapped))
  var document = Document.parse(other + comments + table_of(gapped) + other)
  document.remove(1, "5.1")
  expect document.write() == other + comments + table_of(closed) + other
}

test "a removal is refused if a node only hangs from the removed one" {
  file = table_of([
    "1 a 0 root 0:root",
    "1.1 e _ _ 1:x",
    "1.2 f _ _ 1.1:x",
    "2 b 1 dep 1.2:x",
    "3 c 1 dep 1.1:x",
  ])
  expect removed(file, "1.1") fails :cuts_off([empty(1, 2), :word(2)])
}

test "a removal is refused if a word's other links, or its basic one, don't lead to the root" {
  in_a_cycle = table_with(gapped, ["5 Bill 2 conj 5.1:nsubj|6:dep"])
  expect removed(in_a_cycle, "5.1") fails :cuts_off([:word(4), :word(5), :word(6)])

  under_no_links = table_with(gapped, ["5 Bill 2 conj _"])
  expect removed(under_no_links, "5.1") fails :cuts_off([:word(4), :word(6)])
}

test "a node that wasn't reached can be left with no links" {
  file = table_of(["1 a 0 root 0:root", "1.1 e", "1.2 f _ _ 1.1:x"])
  expect removed(file, "1.1") == table_of(["1 a 0 root 0:root", "1.1 f"])
}

test "the removed node isn't cut off, even if it's on a cycle" {
  file = table_with(gapped, ["5.1 likes _ _ 2:conj|5:dep|5.1:dep"])
  expect removed(file, "5.1") == table_of(closed)
}

test "a DEPREL with a bar can't become a label in DEPS" {
  file = table_with(gapped, ["4 and 5 cc|x 5.1:cc", "6 coffee 5 orphan|0:root 5.1:obj|5.1:dep"])
  expect removed(file, "5.1") fails :bar_in_relation([4, 6])
}

test "a DEPREL with a bar doesn't stop a removal if the word keeps a link, or had none" {
  sue = "1 Sue 2 a|b _"
  file = table_with(gapped, [sue, "4 and 5 cc|x 5:cc|5.1:cc"])
  expect removed(file, "5.1") == table_with(closed, [sue, "4 and 5 cc|x 5:cc"])
}

test "a removal is refused for references in MISC, then for a bar, and then for cut-off rows" {
  (sue, and_word, bill) =
    ("1 Sue 2 nsubj 2:nsubj CopyOf=5.1", "4 and 5 a|b 5.1:cc", "5 Bill 2 conj")
  expect removed(table_with(gapped, [sue, and_word, bill]), "5.1") fails :referred_to([:word(1)])
  expect removed(table_with(gapped, [and_word, bill]), "5.1") fails :bar_in_relation([4])
}

fn mention(node_misc: Str, word_misc: Str = "Entity=e1)") -> Text {
  table_of(["1 go 0", "1.1 he _ _ _ {node_misc}", "2 too 1 _ _ {word_misc}"])
}

test "a node with an Entity can't be removed, whatever its value" {
  misc = each("Entity=(e1-person-1", "Entity=(e1-person-1)", "A=|||Entity=", "Entity", "Entity|")
  expect removed(mention(misc), "1.1") fails :has_entity([empty(1, 1)])
}

test "a node can be removed once its Entity is taken out, and other rows keep their own" {
  var document = Document.parse(mention("Entity=(e1-person-1|EntityType=Entity"))
  document.correct(0, [Change { row: "1.1", column: :misc, value: "Entity", action: :remove }])
  document.remove(0, "1.1")
  expect document.write() == table_of(["1 go 0", "2 too 1 _ _ Entity=e1)"])
}

test "a removal is refused for an Entity after references, and before a bar or cut-off rows" {
  expect removed(mention("Entity=(e1-person-1", "Entity=e1)|CopyOf=1.1"), "1.1") fails :referred_to(
    [:word(2)]
  )

  other = each("4 and 5 a|b 5.1:cc", "5 Bill 2 conj")
  file = table_with(gapped, [other, "5.1 likes _ _ 2:conj Entity=(e1)"])
  expect removed(file, "5.1") fails :has_entity([empty(5, 1)])
}
