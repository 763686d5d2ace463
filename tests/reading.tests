import ../conllu { Document, check, error_message }
import ../src/problem { ReadError }
import ../src/row { Span }
import ./support/edits { rows_in }
import ./support/tables { error_in, table_of }

const beach: [Str] = ["# sent_id = 1", "1 Voy 0 root", "2-3 al", "2 a 4", "3 el 4", "4 mar 1 obl"]

test "a document is written as it was read" {
  input = table_of(beach) + table_of(["1 # 0 root"])
  document = Document.parse(input)
  expect document.sentence_count() == 2 and document.write() == input
}

test "a sentence's comments and rows can be read, for a screen" {
  document = Document.parse(table_of(beach))
  expect document.comments(0) == some(["# sent_id = 1"])

  rows = rows_in(document)
  expect rows.map(row => row.form) == ["Voy", "al", "a", "el", "mar"]
  expect rows[1].id == :multiword(Span { first: 2, last: 3 }) and rows[1].head is none
  expect rows[4].id == :word(4) and rows[4].head == 1 and rows[4].relation == "obl"

  missing = each(-1, 1)
  expect document.rows(missing) is none and document.comments(missing) is none
}

test "line endings and empty lines are made regular" {
  plain = table_of(beach)
  input =
    each(plain.replace("\n", "\r\n"), "\u{feff}{plain}", "\n\n{plain}\n", plain.trim_suffix("\n"))
  expect Document.parse(input).write() == plain
}

test "an empty file has no sentences" { expect Document.parse(each("", "\n\n")).write() == "" }

test "links that aren't a tree are refused at a word that's at fault" {
  expect error_in(["# a", "1 a 2", "2 b 1"]) == (2, :no_root)
  expect error_in(["1 a 0", "2-3 bc", "2 b 1", "3 c 0"]) == (4, :second_root)
  expect error_in(["1 a 0", "2 b 3"]) == (2, :missing_head)
  expect error_in(["1 a 0", "2 b 2"]) == (2, :cycle)
  expect error_in(["1 a 0", "2 b _"]) == (2, :bad_value(:head))
}

test "IDs have to count up from 1, and ranges have to fit them" {
  expect error_in(["0 a 0"]) == (1, :unexpected_id)
  expect error_in(["1 a 0", "3 b 1"]) == (2, :unexpected_id)
  expect error_in(["1 a 0", "1-2 ab", "2 b 1"]) == (2, :unexpected_id)
  expect error_in(["1-1 a", "1 a 0"]) == (1, :bad_range)
  expect error_in(["1-3 ab", "1 a 0", "2 b 1"]) == (1, :bad_range)
  expect error_in(["1-2 ab", "1 a 0", "2-3 bc", "2 b 1", "3 c 1"]) == (3, :bad_range)
}

test "a range row can't have what belongs to its words" {
  expect error_in(["1-2 ab 0", "1 a 0", "2 b 1"]) == (1, :bad_value(:head))
  expect error_in(["1-2 ab _ root", "1 a 0", "2 b 1"]) == (1, :bad_value(:relation))
  expect error_in(["1-2 ab _ _ 0:root", "1 a 0", "2 b 1"]) == (1, :bad_value(:deps))
}

test "lines that are out of place or damaged are refused" {
  expect error_in(["1 a 0", "# late"]) == (2, :late_comment)
  expect error_in(["1 a 0", "", "# alone"]) == (3, :no_words)
  expect error_in(["# a\rb", "1 a 0"]) == (1, :carriage_return)
  expect Document.parse(['#', '\n', '#', 0xff]) fails ReadError { line: 2, problem: :not_utf8 }
}

test "check reports every bad sentence" {
  input = table_of(["1 a 1", "", "1 a 0", "", "1 a 0 _ _ _ extra"])
  expect check(input).map(error_message)
    == ["line 1: no word has HEAD 0", "line 5: the row has 11 columns instead of 10"]

  expect check(table_of(beach)).is_empty()
}

const three_words = table_of(["1 a 0", "2 b 1 _ _ Gloss=hello", "3 c 1"])

// Returns `three_words`, up to the end of `last`.
fn cut_after(last: Str) -> Text { three_words.cut_text(last).0 + last }

fn cut_short_at(line: Int) -> Text {
  "line {line}: the file is cut short, as no line feed ends this row"
}

test "a file that ends inside a row is refused as cut short" {
  input = cut_after(each("Glos", "b\t_\t", "Gloss=hello"))
  expect check(input).map(error_message) == [cut_short_at(2)]
  expect Document.parse(input) fails ReadError { line: 2, .. }
}

test "a cut is reported whatever else is wrong with its sentence, and so are other bad sentences" {
  two_roots = table_of(["1 a 0", "2 b 0"])
  expect check(two_roots + cut_after("Glos")).map(error_message)
    == ["line 2: an earlier word has HEAD 0 too", cut_short_at(5)]

  start = each("# a\rb\n", "# a\n", "x\n")
  end: List<u8> = each([], ['\r'], [0xe0, 0xa5])
  expect check(concat([start, cut_after("Glos"), end])).map(error_message) == [cut_short_at(3)]
}

test "the last empty line is optional, and a comment isn't a row" {
  input = three_words.trim_suffix("\n").replace("\n", each("\n", "\r\n"))
  expect Document.parse(input).write() == three_words
  expect Document.parse(three_words + "# a") fails ReadError { line: 5, problem: :no_words }
}
