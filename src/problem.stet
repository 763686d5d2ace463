// Why a file can't be read.

import ./row { Column }

pub type Problem =
  | not_utf8
  | carriage_return
  | late_comment
  | no_words
  | column_count(Size)
  | bad_value(Column)
  | unexpected_id
  | bad_range
  | no_root
  | second_root
  | missing_head
  | cycle
  | missing_target(Column)
  | misplaced_spacing
  | second_text
  | form_not_in_text
  | space_not_in_text
  | space_not_in_rows
  | text_left_over
  | cut_short

// Lines are counted from 1.
pub data ReadError { line: Size, problem: Problem }

Problem is Shown {
  fn text(self) -> Text {
    match self {
      :not_utf8 => "the line isn't UTF-8"
      :carriage_return => "the line has a carriage return inside it"
      :late_comment => "a comment has to come before its sentence's rows"
      :no_words => "the sentence has no words"
      :column_count(count) => "the row has {count.with_noun("column", "columns")} instead of 10"
      :bad_value(column) => "this row can't have that {column.label}"
      :unexpected_id => "the ID doesn't follow on from the rows above"
      :bad_range => "a range has to cover two or more words, which no other range covers"
      :no_root => "no word has HEAD 0"
      :second_root => "an earlier word has HEAD 0 too"
      :missing_head => "HEAD isn't a word of this sentence"
      :cycle => "following HEAD from this word leads back to it"
      :missing_target(column) => "{column.label} refers to a row that isn't in this sentence"
      :misplaced_spacing => "only a whole token can have SpaceAfter=No"
      :second_text => "the sentence already has a text comment"
      :form_not_in_text => "FORM isn't what comes next in the text comment"
      :space_not_in_text => "the text has no space after this token, but MISC lacks SpaceAfter=No"
      :space_not_in_rows => "the text has a space after this token, but MISC has SpaceAfter=No"
      :text_left_over => "the text comment goes on after the last token"
      :cut_short => "the file is cut short, as no line feed ends this row"
    }
  }
}

ReadError is Shown {
  fn text(self) -> Text { "line {@line}: {@problem}" }
}
