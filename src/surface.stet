// How a sentence's words are written: their forms, their tokens and the spacing between those.

import unicode
import ./spacing { StoredMisc }

// A written form that contains several words, as "del" contains "de" and "el". Its `gap` is the
// whitespace that follows it.
pub data Multiword { form: Text, gap: Text, feats: Text, misc: StoredMisc }

// A word that's a token by itself holds the gap that follows it. A multiword token is kept on its
// first word, so it has no numbers that an edit could leave stale.
pub type Role = alone(Text) | opens(Multiword) | continues

// The gap that the word's own row tells of. A multiword token's is on its range row.
pub fn Role.own_gap(self) -> Str? {
  if self is :alone(gap) { gap } else { none }
}

pub data Word { form: Text, role: Role }

// Each multiword token has two or more words, and each word that continues one has a token to
// continue.
pub spec fn are_whole_tokens(words: [Word]) -> Bool {
  opaque

  every i, word in words {
    (if word.role is :opens(_) { i + 1 < words.size and words[i + 1].role is :continues })
      and if word.role is :continues { i > 0 and words[i - 1].role is not :alone(_) }
  }
}

// What a word adds to the text.
pub spec fn share_of(word: Word) -> List<u8> {
  match word.role {
    :alone(gap) => word.form + gap
    :opens(token) => token.form + token.gap
    :continues => []
  }
}

// Every token's form and gap, in order. That's the text, and the space after it if there is one.
pub spec fn spelling(words: [Word]) -> [u8] { words.flat_map(share_of) }

pub proof fn same_shares_spell_alike(one: [Word], other: [Word]) {
  require one.size == other.size, every i, word in other { share_of(word) == share_of(one[i]) }
  claim spelling(one) == spelling(other)
  decreases one.size

  if one.size > 0 {
    same_shares_spell_alike(one[..one.size - 1], other[..other.size - 1])
  }
}

pub fn spell(words: [Word]) -> Text {
  claim result == spelling(words)

  var text = ""
  for word in words {
    match word.role {
      :alone(gap) => text.add(word.form + gap)
      :opens(token) => text.add(token.form + token.gap)
      :continues => {}
    }
  }

  text
}

// Puts `new_words` in place of those from `start` up to `end`. They have to spell the same thing.
pub fn replace_words(words: [Word], start: Size, end: Size, new_words: [Word]) -> List<Word> {
  require start <= end <= words.size
  proved require spelling(new_words) == spelling(words[start..end])
  claim spelling(result) == spelling(words)
  claim result.size == words.size - (end - start) + new_words.size

  prove words == words[..start] + words[start..end] + words[end..]
  words[..start] + new_words + words[end..]
}

// Returns the index of the last word in the token that has the word at `index`.
pub fn token_end(words: [Word], index: Size) -> Size {
  require index < words.size
  claim index <= result < words.size
  claim every i in index + 1..=result { words[i].role is :continues }
  claim result + 1 == words.size or words[result + 1].role is not :continues

  var end = index
  while end + 1 < words.size and words[end + 1].role is :continues { end += 1 }
  end
}

// Returns the whitespace that `text` starts with, and then the rest.
pub fn cut_gap(text: Str) -> (Str, Str) {
  claim result.0 + result.1 == text

  unicode.split_prefix_where(text, c => c.is_space())
}

// Returns the sentence's text, if this is the comment that gives it.
pub fn text_in(comment: Str) -> Str? {
  (name, value) = comment.trim_prefix("#").cut('=')
  if name.trim() == "text" { unicode.trim(try value) } else { none }
}
