// What a sentence's rows have to say to someone who reads them. None of this runs.

part of writer

// A sentence in the file: its comments, its rows and an empty line.
pub spec fn table_of(comments: [Text], rows: [Row]) -> [u8] {
  comments.flat_map(comment => comment + "\n") + rows.flat_map(line_of) + "\n"
}

spec fn word_rows(rows: [Row]) -> [Row] { rows.filter(row => row.id is :word(_)) }

// The rows of the first `count` words count up from 1, and each has its word's form and links.
pub spec fn show_words(rows: [Row], sentence: Sentence, count: Int) -> Bool {
  opaque

  count <= sentence.words.size
    and word_rows(rows).size == count
    and every i, row in word_rows(rows) {
      row.id is :word(number)
        and number == i + 1
        and row.form == sentence.words[i].form
        and row.head == sentence.tree.heads[i]
        and row.relation == sentence.annotations[i].relation
    }
}

// The last word that the latest range row covers.
spec fn covered(rows: [Row]) -> Int {
  last = rows.last() else return 0
  if last.id is :multiword(span) { span.last } else { covered(rows[..rows.size - 1]) }
}

// The format's own rule. A token is a range, or a word that no range covers, and a space follows it
// unless its MISC says not.
pub spec fn text_of(rows: [Row]) -> [u8] {
  last = rows.last() else return []
  earlier = rows[..rows.size - 1]
  is_token = match last.id {
    :multiword(_) => true
    :word(number) => number > covered(earlier)
    :empty(_) => false
  }

  if not is_token { return text_of(earlier) }
  text_of(earlier) + last.form + if spacing.says_no_space(last.misc) { [] } else { [' '] }
}

// Rows can only say whether there's a gap, so this is the text with one space for each.
pub spec fn plain_spelling(words: [Word]) -> [u8] { words.flat_map(plain_share) }

spec fn plain_share(word: Word) -> List<u8> {
  match word.role {
    :alone(gap) => word.form + if gap.size == 0 { [] } else { [' '] }
    :opens(token) => token.form + if token.gap.size == 0 { [] } else { [' '] }
    :continues => []
  }
}

// If every gap is one space or none, that's the exact text.
pub proof fn usual_gaps_are_exact(words: [Word]) {
  require every word in words {
    match word.role {
      :alone(gap) => gap is "" | " "
      :opens(token) => token.gap is "" | " "
      :continues => true
    }
  }

  claim plain_spelling(words) == spelling(words)
}
