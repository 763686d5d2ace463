// Draws splits and joins for a sentence, most of which are good.

import random
import unicode
import ../../src/join { Agreement, Join }
import ../../src/split { Attachment, Piece, Split }
import ./edits { Edit }
import ./random_sentences { pick, random_bars, random_tags }

pub fn random_split_or_join(forms: [Text], edit rng: random.Rng) -> Edit {
  if forms.size == 1 or rng.below(2) == 0 { return :split(random_split(forms, edit rng)) }
  :join(random_join(forms.size, edit rng))
}

// Cuts a form into two to five parts. They spell it, unless there was nothing left for one of them.
pub fn random_parts(form: Str, edit rng: random.Rng) -> List<Text> {
  letters = form.char_list()
  var cuts = List.filled_by(letters.size - 1, i => i + 1)
  rng.shuffle(edit cuts)
  cuts.truncate(1 + rng.below(4))
  if cuts.is_empty() { cuts.push(rng.below(2)) }

  var parts = List<Text>.filled(cuts.size + 1, "")
  for i, letter in letters { parts[cuts.count(cut => cut <= i)].push_char(letter) }
  parts.map(part => if unicode.trim(part).is_empty() { "z" } else { unicode.trim(part) })
}

fn random_split(words: [Text], edit rng: random.Rng) -> Split {
  word = 1 + rng.below(words.size)
  var pieces = random_parts(words[word - 1], edit rng).map(form => Piece { form })
  main = rng.below(pieces.size)
  for i in 0..pieces.size {
    if rng.below(3) == 0 { pieces[i].tags = random_tags(edit rng) }
    if i == main { continue }
    pieces[i].attachment = Attachment { head: 1 + rng.below(words.size), relation: "new{i}" }
  }

  Split { word, into: if rng.below(3) == 0 { :multiword } else { :tokens }, pieces }
}

fn random_agreement(edit rng: random.Rng) -> Agreement {
  names = [
    "Gloss", "Note", "Entity", "Entity", "SpacesAfter", "CorrectSpaceAfter", "SpaceAfter", "CopyOf",
    "CxnElt", "CorrectForm", "Translit",
  ]
  values = List.filled_by([0, 0, 0, 1, 1, 2][rng.below(6)], _ => {
    pick(edit rng, names)
      + pick(edit rng, ["", "=own", "=own", "=a b=c", "=a|b"])
      + random_bars(edit rng)
  })

  Agreement { values }
}

fn random_join(word_count: Int, edit rng: random.Rng) -> Join {
  first = 1 + rng.below(word_count - 1)
  last = first + 1 + rng.below(min(word_count - first, 4))
  Join {
    first,
    last,
    keep: if rng.below(2) == 0 { none } else { first + rng.below(last - first + 1) },
    tags: if rng.below(3) == 0 { random_tags(edit rng) } else { none },
    agreement: if rng.below(3) == 0 { none } else { random_agreement(edit rng) },
  }
}
