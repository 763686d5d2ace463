// The steps that prove the claims about the written rows. None of this runs.

part of writer

// The rows spell the first `count` words, and a range that's still open ends where its token does.
spec fn show_text(rows: [Row], words: [Word], count: Int) -> Bool {
  opaque

  end = max(covered(rows), count)
  0 <= count
    and end <= words.size
    and text_of(rows) == plain_spelling(words[..count])
    and (every i in count..end { words[i].role is :continues })
    and (end == words.size or words[end].role is not :continues)
}
