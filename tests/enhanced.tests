import ../conllu { Document }
import ../src/split { Attachment, Piece, Split }
import ./support/edits { rows_in }
import ./support/tables { error_in, table_of }

test "empty nodes and enhanced links are written as they were read" {
  input = table_of([
    "0.1 pro _ _ 1:nsubj",
    "1 likes 0 root 0:root",
    "1.1 _ _ _ 1:conj:and CopyOf=1",
    "1.2 _ _ _ _ CopyOf=-1",
    "2-3 du",
    "2 de 4 case 4:case",
    "2.1 _",
    "3 le 4 det 4:det",
    "4 vin 1 obj 1.1:obj|1:obj CxnElt=1:A.b,1.1:C.d",
    "4.1 _",
  ])

  document = Document.parse(input)
  expect document.write() == input and document.text(0) == "likes du vin"
}

test "an empty node has to be in its place" {
  expect error_in(["1 a 0", "2.1 _"]) == (2, :unexpected_id)
  expect error_in(["1 a 0", "1.0 _"]) == (2, :unexpected_id)
  expect error_in(["0.1 _", "1 a 0", "1.2 _"]) == (3, :unexpected_id)
  expect error_in(["1 a 0", "1.1 _", "1.1 _"]) == (3, :unexpected_id)
  expect error_in(["1-2 ab", "0.1 _", "1 a 0", "2 b 1"]) == (2, :unexpected_id)
  expect error_in(["0.1 _"]) == (1, :no_words)
}

test "an empty node has no basic link and no spacing" {
  expect error_in(["1 a 0", "1.1 _ 1"]) == (2, :bad_value(:head))
  expect error_in(["1 a 0", "1.1 _ _ conj"]) == (2, :bad_value(:relation))
  expect error_in(["1 a 0", "1.1 _ _ _ _ SpaceAfter=No"]) == (2, :misplaced_spacing)
}

test "DEPS has to be a list of links" {
  deps = each("0", "0:", ":root", "0:root|", "1-2:dep", "1.0:dep", "0:a~b")
  expect error_in(["1 a 0 root {deps}"]) == (1, :bad_value(:deps))
}

test "a reference to a row that isn't there is refused, since it couldn't be renumbered" {
  expect error_in(["1 a 0 root 2:dep"]) == (1, :missing_target(:deps))
  expect error_in(["1 a 0", "1.1 _ _ _ 1.2:dep"]) == (2, :missing_target(:deps))
  expect error_in(["1 a 0", "1.1 _ _ _ _ CopyOf=2"]) == (2, :missing_target(:misc))
  expect error_in(["1 a 0 _ _ CxnElt=1:A,3:B"]) == (1, :missing_target(:misc))
  expect error_in(["1-2 ab _ _ _ CopyOf=1", "1 a 0", "2 b 1"]) == (1, :bad_value(:misc))
}

test "an attribute that only looks like a reference is just text" {
  input = table_of(["1 a 0 _ _ {each("CopyOf=-2", "CopyOf=s2:4", "CxnElt=A#2,", "Copy=2")}"])
  expect Document.parse(input).write() == input
}

test "a reference in MISC that's miswritten is refused, since it wouldn't be renumbered" {
  misc =
    each("CxnElt=2:A,", "CxnElt=1:A,~2:B", "CxnElt=A,2:B", "CopyOf=02", "CopyOf=2:", "CopyOf=1-2")
  expect error_in(["1 a 0", "2 b 1 _ _ {misc}"]) == (2, :bad_value(:misc))
}

// The number that each item of an attribute's value starts with, for those that do.
fn leading_numbers(attribute: Str) -> List<Int> {
  (attribute.cut('=').1 else "").split(',').filter_map(item => {
    text = item.trim()
    text[..text.skip(0, ascii_set("0123456789"))].to_int()
  })
}

test "however a reference in MISC is written, it's refused or it follows its word" {
  name = each("CopyOf", "CxnElt")
  var values: List<Text> = [""]
  for _ in 0..4 {
    values = values.flat_map(
      value => ["", "0", "1", "2", "-", ".", ":", ",", "~", "A"].map(part => value + part)
    )
  }

  pieces = [
    Piece { form: "a", attachment: Attachment { head: 1, relation: "x" } },
    Piece { form: "b" },
  ]
  for value in values {
    attribute = "{name}={value}"
    var document = Document.parse(table_of(["1 ab 0", "1.1 _", "2 c 1 _ _ {attribute}"])) catch _ {
      continue
    }

    // Each word moves along by one.
    document.split(0, Split { word: 1, into: :tokens, pieces })
    after = rows_in(document).last()?.misc else panic("the sentence has rows")
    expect leading_numbers(after)
      == leading_numbers(attribute.replace("~", " "))
        .map(word => if word == 0 { 0 } else { word + 1 })
  }
}
