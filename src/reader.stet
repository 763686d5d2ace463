// Turns the lines of a file into sentences that have been checked.

import ./problem { Problem, ReadError }
import ./row { Column, Row, Span, blank }
import ./sentence { Annotation, Sentence }
import ./surface { Multiword, Role, Word }
import ./tree { Tree }

// Calls `visit` with each run of lines that aren't empty, and the number of the run's first line.
pub fn each_block<E>(input: [u8], visit: fn([[u8]], Size) fails E) fails E {
  lines = (input.strip_prefix("\u{feff}") else input).lines()
  var start = 0
  for end in 0..=lines.size {
    if end < lines.size and not lines[end].is_empty() { continue }
    if start < end { visit(lines[start..end], start + 1) }
    start = end + 1
  }
}

pub fn read_sentence(lines: [[u8]], first_line: Size) -> Sentence fails ReadError {
  var draft = Draft { first_line }
  for i, bytes in lines {
    line = first_line + i
    draft.add_line(bytes, line) catch problem { fail ReadError { line, problem } }
  }

  draft.finish()
}

// A multiword token whose words haven't all been read yet.
data OpenRange { line: Size, span: Span, token: Multiword }

// The part of a sentence that has been read. Its links can't be checked until it's complete.
type Draft {
  first_line: Size,
  comments: List<Text> = [],
  words: List<Word> = [],
  heads: List<Size> = [],
  annotations: List<Annotation> = [],
  word_lines: List<Size> = [],
  range: OpenRange? = none,
}

fn Draft.add_line(edit self, bytes: [u8], line: Size) fails Problem {
  text = bytes.utf8() else fail :not_utf8
  if text.has('\r') { fail :carriage_return }

  if text.starts_with("#") {
    if line > @first_line + @comments.size { fail :late_comment }
    return @comments.push(text)
  }

  row = Row.parse(text) catch bad {
    match bad {
      :column_count(count) => fail :column_count(count)
      :bad_value(column) => fail :bad_value(column)
    }
  }

  match row.id {
    :word(number) => @add_word(number, row, line)
    :multiword(span) => @open_range(span, row, line)
    :empty(_) => fail :unexpected_id
  }
}

fn Draft.add_word(edit self, number: Size, take row: Row, line: Size) fails Problem {
  if number != @words.size + 1 { fail :unexpected_id }
  head = row.head else fail :bad_value(:head)

  var role = Role.alone
  if @range is some(range) {
    role = if number == range.span.first { :opens(range.token) } else { :continues }
    if number == range.span.last { @range = none }
  }

  Row { form, tags, relation, deps, misc, .. } = take row
  @words.push(Word { form, role })
  @heads.push(head)
  @annotations.push(Annotation { tags, relation, deps, misc })
  @word_lines.push(line)
}

fn Draft.open_range(edit self, span: Span, row: Row, line: Size) fails Problem {
  if @range is not none or span.last <= span.first { fail :bad_range }
  if span.first != @words.size + 1 { fail :unexpected_id }

  // These belong to the token's words. An edit would have nowhere to keep them.
  if row.head is not none { fail :bad_value(:head) }
  expect_blank(:lemma, row.tags.lemma)
  expect_blank(:upos, row.tags.upos)
  expect_blank(:xpos, row.tags.xpos)
  expect_blank(:relation, row.relation)
  expect_blank(:deps, row.deps)

  token = Multiword { form: row.form, feats: row.tags.feats, misc: row.misc }
  @range = OpenRange { line, span, token }
}

fn expect_blank(column: Column, value: Str) fails Problem {
  if value != blank { fail :bad_value(column) }
}

fn Draft.finish(take self) -> Sentence fails ReadError {
  if @range is some(range) { fail ReadError { line: range.line, problem: :bad_range } }
  if @words.is_empty() { fail ReadError { line: @first_line, problem: :no_words } }

  tree = Tree.of(@heads) catch flaw {
    (word, problem) = match flaw {
      :no_root => (1, Problem.no_root)
      :second_root(word) => (word, Problem.second_root)
      :missing_head(word) => (word, Problem.missing_head)
      :cycle(word) => (word, Problem.cycle)
    }

    fail ReadError { line: @word_lines[word - 1], problem }
  }

  Sentence(@comments, @words, tree, @annotations)
}
