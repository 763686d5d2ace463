// How a sentence's words are written: their forms, and the tokens that they belong to.

// A written form that contains several words, as "del" contains "de" and "el".
pub data Multiword { form: Text, feats: Text, misc: Text }

// A multiword token is kept on its first word, so it has no numbers that an edit could leave stale.
pub type Role = alone | opens(Multiword) | continues

pub data Word { form: Text, role: Role }

// Returns the index of the last word in the token that has the word at `index`.
pub fn token_end(words: [Word], index: Size) -> Size {
  require index < words.size
  claim index <= result < words.size

  var end = index
  while end + 1 < words.size and words[end + 1].role is :continues { end += 1 }
  end
}
