import ../conllu { Document }
import ../src/join { Join }
import ../src/row { Tags }
import ../src/split { Attachment, Piece, Split, SplitKind }
import ./support/edits { rows_in }
import ./support/tables { table_of }

fn main_piece(form: Str) -> Piece { Piece { form } }

fn piece(form: Str, head: Int, relation: Str = "dep") -> Piece {
  Piece { form, attachment: Attachment { head, relation } }
}

fn after_split(lines: [Str], word: Int, into: SplitKind, pieces: [Piece]) -> Text {
  var document = Document.parse(table_of(lines))
  document.split(0, Split { word, into, pieces })
  document.write()
}

test "pieces that touch become tokens with no space between them" {
  before = ["# text = I cannot go", "1 I 3 nsubj", "2 cannot 3 aux _ Gloss=x", "3 go 0 root"]
  expect after_split(before, 2, :tokens, [main_piece("can"), piece("not", 3, "advmod")])
    == table_of([
      "# text = I cannot go",
      "1 I 4 nsubj",
      "2 can 4 aux _ Gloss=x|SpaceAfter=No",
      "3 not 4 advmod",
      "4 go 0 root",
    ])
}

test "a space inside a form becomes a gap, and the outer spacing stays at the edges" {
  before = ["1 a~b~c 0 root _ SpacesBefore=x|A=1|SpaceAfter=No", "2 ! 1 punct"]
  expect after_split(before, 1, :tokens, [piece("a", 1), main_piece("b"), piece("c", 1)])
    == table_of([
      "1 a 2 dep _ SpacesBefore=x",
      "2 b 0 root _ A=1",
      "3 c 2 dep _ SpaceAfter=No",
      "4 ! 2 punct",
    ])
}

test "a gap that rows can't express is kept in a text comment" {
  expect after_split(["1 10\u{a0}000 0"], 1, :tokens, [main_piece("10"), piece("000", 1)])
    == table_of(["# text = 10\u{a0}000", "1 10 0", "2 000 1 dep"])
}

test "the text comment that a split adds comes last, and stays after a join" {
  comments: [Str] = ["# sent_id = 1", "# text_en = ten km"]
  word = "1 10\u{a0}km 0"
  with_text = comments + ["# text = 10\u{a0}km"]
  var document = Document.parse(table_of(comments + [word]))

  document.split(0, Split { word: 1, into: :tokens, pieces: [main_piece("10"), piece("km", 1)] })
  expect document.write() == table_of(with_text + ["1 10 0", "2 km 1 dep"])
  document.join(0, Join { first: 1, last: 2 })
  expect document.write() == table_of(with_text + [word])
}

test "a range row keeps the written form and its spacing" {
  before = ["1 del 2 case _ A=1|SpaceAfter=No", "2 mar 0 root"]
  expect after_split(before, 1, :multiword, [main_piece("de"), piece("el", 2, "det")])
    == table_of(["1-2 del _ _ _ SpaceAfter=No", "1 de 3 case _ A=1", "2 el 3 det", "3 mar 0 root"])
}

test "a multiword token grows when one of its words is split" {
  before = ["1-2 dámelo", "1 da 0 root", "2 melo 1 iobj"]
  expect after_split(before, 2, :multiword, [main_piece("me"), piece("lo", 1, "obj")])
    == table_of(["1-3 dámelo", "1 da 0 root", "2 me 1 iobj", "3 lo 1 obj"])

  expect after_split(before, 1, :tokens, [main_piece("d"), piece("a", 1)]) fails :inside_multiword
}

test "a word inside a multiword token doesn't lose what its MISC says about spacing" {
  before = ["1-2 abc", "1 a 0", "2 bc 1 _ _ SpacesBefore=x|A=1|SpacesAfter=y"]
  expect after_split(before, 2, :multiword, [main_piece("b"), piece("c", 1)])
    == table_of(["1-3 abc", "1 a 0", "2 b 1 _ _ SpacesBefore=x|A=1", "3 c 1 dep _ SpacesAfter=y"])
}

test "enhanced links, empty nodes and references in MISC follow their rows" {
  before = [
    "0.1 _ _ _ 1:nsubj",
    "1 ab 0 root 0:root",
    "1.1 _ _ _ 1:conj CopyOf=1",
    "2 c 1 obj 0.1:x|1:obj|1.1:obj Note=2|CxnElt=2:A,2.1:B",
    "2.1 _ _ _ 2:dep CopyOf=-1",
  ]

  expect after_split(before, 1, :tokens, [piece("a", 2), main_piece("b")]) == table_of([
    "0.1 _ _ _ 2:nsubj",
    "1 a 3 dep 3:dep SpaceAfter=No",
    "2 b 0 root 0:root",
    "2.1 _ _ _ 2:conj CopyOf=2",
    "3 c 2 obj 0.1:x|2:obj|2.1:obj Note=2|CxnElt=3:A,3.1:B",
    "3.1 _ _ _ 3:dep CopyOf=-1",
  ])
}

test "empty nodes follow the last of three pieces, whichever is the main one" {
  before = ["1 abc 0 root 0:root|1.1:x", "1.1 _ _ _ 1:conj"]
  expect after_split(before, 1, :multiword, [main_piece("a"), piece("b", 1), piece("c", 1)])
    == table_of([
      "1-3 abc",
      "1 a 0 root 0:root|3.1:x",
      "2 b 1 dep 1:dep",
      "3 c 1 dep 1:dep",
      "3.1 _ _ _ 1:conj",
    ])
}

test "the main piece keeps the word's tags unless it's given others" {
  given = each(none, some(Tags { lemma: "b" }))
  var document = Document.parse("1\tabc\tabc\tX\tY\tZ=1\t0\troot\t_\t_\n")
  pieces = [
    piece("a", 1),
    Piece { form: "b", tags: given },
    Piece { ..piece("c", 1), tags: Tags { upos: "C" } },
  ]
  document.split(0, Split { word: 1, into: :tokens, pieces })

  own = given else Tags { lemma: "abc", upos: "X", xpos: "Y", feats: "Z=1" }
  expect rows_in(document).map(row => row.tags) == [Tags {}, own, Tags { upos: "C" }]
}

test "tokens that don't spell the word are refused" {
  (first, second) = each(("a", "b"), ("a", "bcd"), ("b", "ac"), ("abc", "c"), ("A", "bc"))
  expect after_split(["1 abc 0"], 1, :tokens, [
    main_piece(first),
    piece(second, 1),
  ]) fails :changes_text
}

fn split_ab(pieces: [Piece]) -> Text { after_split(["1 ab 0"], 1, :multiword, pieces) }

test "a split that makes no sense is refused" {
  a = main_piece("a")
  expect split_ab([a]) fails :too_few_words
  expect split_ab([a, a]) fails :not_one_main_piece
  expect split_ab([piece("a", 1), piece("b", 1)]) fails :not_one_main_piece

  number = each(0, 2, Int.min_value(), Int.max_value())
  expect split_ab([a, piece("b", number)]) fails :no_such_word(_)
  expect after_split(["1 ab 0"], number, :tokens, [a, piece("b", 1)]) fails :no_such_word(_)
  expect after_split([], 1, :tokens, [a, piece("b", 1)]) fails :no_such_sentence
}

test "a value that would damage the file is refused" {
  a = main_piece("a")
  expect split_ab([a, piece(each("", " b", "b\tc", "b\n"), 1)]) fails :bad_value(:form)
  expect split_ab([a, piece("b", 1, each("", "a b", "a|b"))]) fails :bad_value(:relation)
  expect split_ab([Piece { ..a, tags: Tags { lemma: "" } }, piece("b", 1)]) fails :bad_value(:lemma)
}

test "a paragraph that starts at a word still starts at its first token" {
  before = ["1 I 0 root", "2 cannot 1 aux _ NewPar=Yes"]
  pieces = [piece("can", 2), main_piece("not")]
  expect after_split(before, 2, :tokens, pieces)
    == table_of(["1 I 0 root", "2 can 3 dep _ NewPar=Yes|SpaceAfter=No", "3 not 1 aux"])

  expect after_split(before, 2, :multiword, pieces)
    == table_of(["1 I 0 root", "2-3 cannot _ _ _ NewPar=Yes", "2 can 3 dep", "3 not 1 aux"])
}

test "a value that ends in bars is kept whole" {
  (before, pieces) = ("1 iti॥ 0 root _ Translit=iti||", [main_piece("iti"), piece("॥", 1)])
  expect after_split([before], 1, :multiword, pieces)
    == table_of(["1-2 iti॥", "1 iti 0 root _ Translit=iti||", "2 ॥ 1 dep"])
  expect after_split([before], 1, :tokens, pieces)
    == table_of(["1 iti 0 root _ Translit=iti|||SpaceAfter=No", "2 ॥ 1 dep"])
}

test "CorrectSpaceAfter stays at the word's end" {
  both = "CorrectSpaceAfter=Yes|SpaceAfter=No"
  (cannot, pieces) = ("1 cannot 0 root _ {both}", [main_piece("can"), piece("not", 1)])
  expect after_split([cannot, "2 go 1"], 1, :tokens, pieces)
    == table_of(["1 can 0 root _ SpaceAfter=No", "2 not 1 dep _ {both}", "3 go 1"])
  expect after_split([cannot, "2 go 1"], 1, :multiword, pieces)
    == table_of(["1-2 cannot _ _ _ {both}", "1 can 0 root", "2 not 1 dep", "3 go 1"])
}

test "a stray bar after a reference only goes if its own word is split" {
  before = ["1 ab 0", "2 cd 1 _ _ CopyOf=2||A=1"]
  expect after_split(before, 1, :multiword, [main_piece("a"), piece("b", 1)])
    == table_of(["1-2 ab", "1 a 0", "2 b 1 dep", "3 cd 1 _ _ CopyOf=3||A=1"])
  expect after_split(before, 2, :multiword, [main_piece("c"), piece("d", 2)])
    == table_of(["1 ab 0", "2-3 cd", "2 c 1 _ _ CopyOf=2|A=1", "3 d 2 dep"])
}
