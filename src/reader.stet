// Turns the lines of a file into sentences that have been checked.

import ./links { Node, parse_deps }
import ./misc_checks
import ./problem { Problem, ReadError }
import ./row { Column, Row, Span, blank }
import ./sentence { Annotation, EmptyNode, Sentence, are_numbered, has_targets }
import ./spacing { StoredMisc, gap_after }
import ./surface { Multiword, Role, Word, are_whole_tokens, cut_gap, text_in }
import ./tree { Tree }

// No list has more items than this, so adding an index to one can't overflow.
pub type FirstLine = Int where 1 <= it <= 1 << 48

// A run of lines that aren't empty, which should be a sentence. Only a file's last line can lack
// its line feed.
pub data Block { first_line: FirstLine, lines: List<[u8]>, lacks_line_feed: Bool = false }
  where lines.all(line => not line.has('\n'))

pub fn find_blocks(input: [u8]) -> List<Block> {
  lines = (input.strip_prefix("\u{feff}") else input).lines()
  var blocks = List<Block>(), start = 0
  for end in 0..=lines.size {
    if end < lines.size and not lines[end].is_empty() { continue }
    if start < end {
      lacks_line_feed = end == lines.size and not input.ends_with("\n")
      blocks.push(Block { first_line: start + 1, lines: copy lines[start..end], lacks_line_feed })
    }

    start = end + 1
  }

  blocks
}

pub fn read_sentence(block: Block) -> Sentence fails ReadError {
  // This comes first, since any other fault may only be there because the rest is missing.
  if block.lacks_line_feed and block.lines.last() is some(last) and not last.starts_with("#") {
    fail ReadError { line: block.first_line + block.lines.size - 1, problem: :cut_short }
  }

  var draft = Draft { first_line: block.first_line }
  for i, bytes in block.lines {
    line = block.first_line + i
    draft.add_line(bytes, line) catch problem { fail ReadError { line, problem } }
  }

  draft.finish()
}

// A multiword token whose words haven't all been read yet.
data OpenRange { line: Size, span: Span, token: Multiword }

// The part of a sentence that has been read. Its links can't be checked until it's complete.
type Draft {
  first_line: FirstLine,
  comments: List<Text> = [],
  words: List<Word> = [],
  heads: List<Size> = [],
  annotations: List<Annotation> = [],
  empty_nodes: List<EmptyNode> = [],
  word_lines: List<Size> = [],
  token_lines: List<Size> = [],
  empty_lines: List<Size> = [],
  range: OpenRange? = none,
}
  claim @heads.size == @words.size and @annotations.size == @words.size
  claim @word_lines.size == @words.size and @token_lines.size == @words.size
  claim @empty_lines.size == @empty_nodes.size
  claim are_numbered(@empty_nodes, @words.size)
  claim has_whole_tokens(@words, @range)

// Only the token of a range that's still open may lack some of its words.
spec fn has_whole_tokens(words: [Word], range: OpenRange?) -> Bool {
  open = range else return are_whole_tokens(words)
  if not open.span.first < open.span.last
      or not open.span.first - 1 <= words.size < open.span.last {
    return false
  }

  are_whole_tokens(
    if words.size < open.span.first { words } else { words + [Word { form: "", role: :continues }] }
  )
}

fn Draft.add_line(edit self, bytes: [u8], line: Size) fails Problem {
  text = bytes.utf8() else fail :not_utf8
  if text.has('\r') { fail :carriage_return }

  if text.starts_with("#") {
    if line > @first_line + @comments.size { fail :late_comment }
    if text_in(text) is not none and @find_text() is not none { fail :second_text }
    return @comments.push(text)
  }

  row = Row.parse(text) catch bad {
    match bad {
      :column_count(count) => fail :column_count(count)
      :bad_value(column) => fail :bad_value(column)
    }
  }

  if not misc_checks.is_clear(row.misc) { fail :bad_value(:misc) }

  match row.id {
    :word(number) => @add_word(number, row, line)
    :multiword(span) => @open_range(span, row, line)
    :empty(_) => @add_empty_node(Node.of(row.id) else fail :unexpected_id, row, line)
  }
}

fn Draft.add_word(edit self, number: Size, row: Row, line: Size) fails Problem {
  if number != @words.size + 1 { fail :unexpected_id }
  head = row.head else fail :bad_value(:head)
  if @range is not none and spacing.forbids_space(row.misc) { fail :misplaced_spacing }
  annotation = annotation_of(row)

  var role = Role.alone(gap_after(row.misc))
  token_line = @range?.line else line
  if @range is some(range) {
    role = if number == range.span.first { :opens(range.token) } else { :continues }
    if number == range.span.last { @range = none }
  }

  @words.push(Word { form: row.form, role })
  @heads.push(head)
  @annotations.push(annotation)
  @word_lines.push(line)
  @token_lines.push(token_line)
}

fn Draft.open_range(edit self, span: Span, row: Row, line: Size) fails Problem {
  if @range is not none or span.last <= span.first { fail :bad_range }
  if span.first != @words.size + 1 { fail :unexpected_id }

  // These belong to the token's words. An edit would have nowhere to keep them.
  if row.head is not none { fail :bad_value(:head) }
  expect_blank(:lemma, row.tags.lemma)
  expect_blank(:upos, row.tags.upos)
  expect_blank(:xpos, row.tags.xpos)
  expect_blank(:relation, row.relation)
  expect_blank(:deps, row.deps)
  if not misc_checks.suits_row(row.id, row.misc) { fail :bad_value(:misc) }

  token = Multiword {
    form: row.form,
    gap: gap_after(row.misc),
    feats: row.tags.feats,
    misc: StoredMisc { text: row.misc },
  }

  @range = OpenRange { line, span, token }
}

fn Draft.add_empty_node(edit self, id: Node, row: Row, line: Size) fails Problem {
  previous = if @empty_nodes.last() is some(node) and node.id.word == id.word {
    node.id.empty
  } else {
    0
  }

  if id.word != @words.size or id.empty - 1 != previous { fail :unexpected_id }

  // A range's row comes directly before its first word.
  if @range is some(range) and range.span.first > @words.size { fail :unexpected_id }
  if row.head is not none { fail :bad_value(:head) }
  expect_blank(:relation, row.relation)
  if spacing.forbids_space(row.misc) { fail :misplaced_spacing }

  @empty_nodes.push(EmptyNode { id, form: row.form, annotation: annotation_of(row) })
  @empty_lines.push(line)
}

fn annotation_of(row: Row) -> Annotation fails Problem {
  deps = parse_deps(row.deps) else fail :bad_value(:deps)
  Annotation { tags: row.tags, relation: row.relation, deps, misc: StoredMisc { text: row.misc } }
}

fn expect_blank(column: Column, value: Str) fails Problem {
  if value != blank { fail :bad_value(column) }
}

fn Draft.finish(take self) -> Sentence fails ReadError {
  if @range is some(range) { fail ReadError { line: range.line, problem: :bad_range } }
  if @words.is_empty() { fail ReadError { line: @first_line, problem: :no_words } }

  tree = Tree.of(@heads) catch flaw {
    (word, problem) = match flaw {
      :no_root => (1, Problem.no_root)
      :second_root(word) => (word, Problem.second_root)
      :missing_head(word) => (word, Problem.missing_head)
      :cycle(word) => (word, Problem.cycle)
    }

    fail ReadError { line: @word_lines[word - 1], problem }
  }

  for i, annotation in @annotations { @check_targets(annotation, @word_lines[i]) }
  for i, node in @empty_nodes { @check_targets(node.annotation, @empty_lines[i]) }
  @match_text()

  // A whole corpus stays in memory, so the room that the lists had to grow in is given back.
  for edit annotation in @annotations { annotation.deps.shrink_to_fit() }
  @words.shrink_to_fit()
  @annotations.shrink_to_fit()
  @empty_nodes.shrink_to_fit()
  Sentence(@comments, @words, tree, @annotations, @empty_nodes)
}

fn Draft.check_targets(self, annotation: Annotation, line: Size) fails ReadError {
  if not has_targets(@words.size, @empty_nodes, annotation.deps) {
    fail ReadError { line, problem: :missing_target(:deps) }
  }

  if not misc_checks.finds_its_rows(@words.size, @empty_nodes, annotation.misc.text) {
    fail ReadError { line, problem: :missing_target(:misc) }
  }
}

// Returns the line of the text comment, and the text that it gives.
fn Draft.find_text(self) -> (Size, Text)? {
  for i, comment in @comments {
    if text_in(comment) is some(text) { return (@first_line + i, text) }
  }

  none
}

// Checks the tokens against the text comment, if there is one. The rows only say whether there's a
// gap, so this also takes each gap's exact whitespace from the comment.
fn Draft.match_text(edit self) fails ReadError {
  (text_line, text) = @find_text() else return

  var rest: Str = text
  for i in 0..@words.size {
    line = @token_lines[i]
    is_last = line == @token_lines.last()
    edit word = @words[i]
    rest = match edit word.role {
      :alone(gap) => match_token(rest, word.form, edit gap, is_last)
      :opens(token) => match_token(rest, token.form, edit token.gap, is_last)
      :continues => rest
    } catch problem {
      fail ReadError { line, problem }
    }
  }

  if not rest.is_empty() { fail ReadError { line: text_line, problem: :text_left_over } }
}

// Returns the text that's left after one token and its gap.
fn match_token(text: Str, form: Str, edit gap: Text, is_last: Bool) -> Str fails Problem {
  from text

  after_form = text.strip_prefix(form) else fail :form_not_in_text
  (spaces, rest) = cut_gap(after_form)

  // The last gap is between sentences, so the text doesn't show it.
  if is_last or rest.is_empty() { return rest }
  if spaces.is_empty() and not gap.is_empty() { fail :space_not_in_text }
  if gap.is_empty() and not spaces.is_empty() { fail :space_not_in_rows }
  gap = spaces
  rest
}
