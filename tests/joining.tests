import ../conllu { Document, refusal_message }
import ../src/join { Agreement, Join }
import ../src/row { Tags }
import ./support/edits { rows_in }
import ./support/tables { table_of }

fn after_join(lines: [Str], first: Int, last: Int, keep: Int? = none) -> Text {
  var document = Document.parse(table_of(lines))
  document.join(0, Join { first, last, keep })
  document.write()
}

fn after_lossy_join(lines: [Str], first: Int, last: Int) -> Text {
  var document = Document.parse(table_of(lines))
  document.join(0, Join { first, last, agreement: Agreement {} })
  document.write()
}

test "the joined word has the spaces between its tokens, and all their dependents" {
  before = [
    "# text = in New\u{a0}York's port",
    "1 in 2 case",
    "2 New 3 amod",
    "3 York 5 nmod _ SpaceAfter=No",
    "4 's 3 case",
    "5 port 0 root",
  ]

  expect after_join(before, 2, 3) == table_of([
    before[0],
    "1 in 2 case",
    "2 New\u{a0}York 4 nmod _ SpaceAfter=No",
    "3 's 2 case",
    "4 port 0 root",
  ])

  expect after_join(before, 1, 5) == table_of([before[0], "1 in~New\u{a0}York's~port 0 root"])
}

const two_heads: [Str] = ["1 a 0 root", "2 b 1 x", "3 c 4 y", "4 d 1 z"]

test "words that depend on different outside words need a choice" {
  expect after_join(two_heads, 2, 3) fails :different_heads([2, 3])
  expect after_join(two_heads, 2, 3, 2) == table_of(["1 a 0 root", "2 b~c 1 x", "3 d 1 z"])
  expect after_join(two_heads, 2, 3, 3) == table_of(["1 a 0 root", "2 b~c 3 y", "3 d 1 z"])
}

test "words that depend on the same outside word keep the leftmost link, or the chosen one" {
  expect after_join(two_heads, 2, 4) == table_of(["1 a 0 root", "2 b~c~d 1 x"])
  expect after_join(two_heads, 2, 4, 4) == table_of(["1 a 0 root", "2 b~c~d 1 z"])
}

test "only a link that leads out of the joined words can be chosen" {
  expect after_join(two_heads, 2, 4, each(3, 1, 0, Int.min_value())) fails :not_a_choice(_)
}

test "a link that would make a cycle isn't offered as a choice" {
  saw = ["1 Sue 2 nsubj", "2 saw 0 root", "3 the 4 det", "4 dog 2 obj"]
  expect after_join(saw, 2, 3) fails :different_heads([2])
  expect after_join(saw, 2, 3, 2) == table_of(["1 Sue 2 nsubj", "2 saw~the 0 root", "3 dog 2 obj"])
  expect after_join(saw, 2, 3, 3) fails :makes_cycle

  expect refusal_message(:different_heads([2]))
    == "the words depend on different outside words, so choose the link of word 2"
}

test "a join that takes in the root keeps the root's link" {
  expect after_join(two_heads, 1, 3) fails :different_heads([1])
  expect after_join(two_heads, 1, 3, 3) fails :makes_cycle
  expect after_join(two_heads, 1, 3, 1) == table_of(["1 a~b~c 0 root", "2 d 1 z"])
}

const give: [Str] = [
  "1-3 dámelo _ _ _ T=1|SpaceAfter=No",
  "1 da 0 root",
  "2 me 1 iobj",
  "3 lo 1 obj",
  "4 ! 1",
]

test "a multiword token shrinks, or becomes a plain word with its written form" {
  shorter = "1-2 dámelo _ _ _ T=1|SpaceAfter=No"
  expect after_join(give, 1, 2) == table_of([shorter, "1 dame 0 root", "2 lo 1 obj", "3 ! 1"])
  expect after_join(give, 2, 3) == table_of([shorter, "1 da 0 root", "2 melo 1 iobj", "3 ! 1"])
  expect after_join(give, 1, 3) == table_of(["1 dámelo 0 root _ T=1|SpaceAfter=No", "2 ! 1"])
  expect after_join(give, 1, 4) == table_of(["1 dámelo! 0 root _ T=1"])
}

test "a multiword token can't be cut" {
  expect after_join(give, 3, 4) fails :cuts_multiword
  expect after_join(["1 a 0", "2-3 bc", "2 b 1", "3 c 1"], 1, 2) fails :cuts_multiword
}

test "empty nodes are numbered again, and the links to them follow" {
  before = [
    "1 a 0 root 0:root",
    "1.1 x _ _ 2:conj CopyOf=2",
    "2 b 1 flat 1:flat|1.1:dep",
    "2.1 y _ _ 3:dep",
    "3 c 2 obj 1:obj|1.1:obj|2:obj|2.1:obj",
  ]

  expect after_join(before, 1, 2) == table_of([
    "1 a~b 0 root 0:root|1.1:dep",
    "1.1 x _ _ 1:conj CopyOf=1",
    "1.2 y _ _ 2:dep",
    "2 c 1 obj 1:obj|1.1:obj|1.2:obj",
  ])
}

test "an enhanced link that repeats a discarded basic link goes with it" {
  rest = ["2 b 4 y 3:extra|4:y", "3 c 0 root 0:root", "4 d 3 z 3:z"]
  others = ["2 c 0 root 0:root", "3 d 2 z 2:z"]
  expect after_join(["1 a 3 x 3:x"] + rest, 1, 2, 1) == table_of(["1 a~b 2 x 2:extra|2:x"] + others)

  // Here the joined word would otherwise have nothing in its place.
  expect after_join(["1 a 3 x 2:x"] + rest, 1, 2, 1) == table_of(["1 a~b 2 x 2:extra|3:y"] + others)
}

test "a link that repeats a discarded one stays if the joined word would be cut off without it" {
  (root, rest) = ("1 go 0 root 0:root", ["3 b 1 obl 1:obl", "4 c 3 nmod 3:nmod"])
  expect after_join([root, "2 a 1 obj 4:obj"] + rest, 2, 3)
    == table_of([root, "2 a~b 1 obj 1:obl|3:obj", "3 c 2 nmod 2:nmod"])
  expect after_join([root, "2 a 1 obj 1:obj"] + rest, 2, 3)
    == table_of([root, "2 a~b 1 obj 1:obj", "3 c 2 nmod 2:nmod"])
}

test "links that repeat discarded ones all stay to avoid a cut, but not for unreached words" {
  rest = ["3 b 1 y 1:y", "4 c 5 z 5:z", "4.1 _ _ _ 4:w", "5 d 1 w"]
  expect after_join(["1 go 0 root 0:root", "2 a 1 x 4.1:x"] + rest, 2, 4, 2)
    == table_of(["1 go 0 root 0:root", "2 a~b~c 1 x 1:y|2.1:x|3:z", "2.1 _ _ _ 2:w", "3 d 1 w"])
  expect after_join(["1 go 0 root", "2 a 1 x 4.1:x"] + rest, 2, 4, 2)
    == table_of(["1 go 0 root", "2 a~b~c 1 x 2.1:x", "2.1 _ _ _ 2:w", "3 d 1 w"])
}

test "a link that two joined words share is kept once" {
  expect after_join(["1 a 3 x 0:y|3:x", "2 b 1 x 0:y", "3 c 0 root"], 1, 2)
    == table_of(["1 a~b 2 x 0:y|2:x", "2 c 0 root"])
}

test "MISC is merged, and only the outer spacing stays" {
  before = [
    "1 a 2 _ _ A=1|B=1|SpacesBefore=x|SpacesAfter=x",
    "2 b 0 _ _ B=2|SpacesBefore=y|SpacesAfter=y",
  ]
  expect after_lossy_join(before, 1, 2)
    == table_of(["1 a~b 0 _ _ B=2|SpacesAfter=y|A=1|SpacesBefore=x"])
}

test "a paragraph's start isn't moved to an earlier word" {
  before = ["1 a 0", "2 b 1 _ _ NewPar=Yes", "3 c 2"]
  expect after_join(before, 2, 3) == table_of(["1 a 0", "2 b~c 1 _ _ NewPar=Yes"])
  expect after_lossy_join(before, 1, 2) == table_of(["1 a~b 0", "2 c 1"])
}

test "a name that's repeated goes to the kept word, and then to the leftmost" {
  before = ["1 a 2 _ _ A=1|B=1", "2 b 0 _ _ B=2", "3 c 2 _ _ A=3|B=3|C=3"]
  expect after_lossy_join(before, 1, 3) == table_of(["1 a~b~c 0 _ _ B=2|A=1|C=3"])
}

test "the joined word has the kept word's tags unless it's given others" {
  given = each(none, some(Tags { lemma: "a b" }))
  var document = Document.parse("1\ta\ta\tX\t_\t_\t2\tdep\t_\t_\n2\tb\tb\tY\t_\t_\t0\troot\t_\t_\n")
  expect document.join(0, Join { first: 1, last: 2, tags: Tags { upos: "a b" } }) fails :bad_value(
    :upos
  )

  document.join(0, Join { first: 1, last: 2, tags: given })
  expect rows_in(document).map(row => row.tags) == [given else Tags { lemma: "b", upos: "Y" }]
}

test "a join that makes no sense, or would damage the file, is refused" {
  expect after_join(two_heads, 2, each(1, 2)) fails :too_few_words
  expect after_join(two_heads, 4, 4) fails :too_few_words
  expect after_join(two_heads, 0, 2) fails :no_such_word(0)
  expect after_join(two_heads, 2, 5) fails :no_such_word(5)
  expect after_join([], 1, 2) fails :no_such_sentence
  expect after_join(["# text = a\tb", "1 a 0", "2 b 1"], 1, 2) fails :bad_value(:form)
}
