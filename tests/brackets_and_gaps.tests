// Follows coreference brackets, paragraph marks and what's said of gaps through runs of edits.
// These tests only read the rows, so they don't depend on what the model does with an attribute.

import random
import ../conllu { Document }
import ../src/join { Agreement }
import ./support/edits { Edit, forms_in, make, refusal_of, rows_in }
import ./support/random_edits { random_split_or_join }
import ./support/random_sentences { pick, random_model }
import ./support/tables { name_in, values_in }

fn brackets_in(document: Document) -> List<Text> {
  rows_in(document).flat_map(row => values_in(row.misc)).filter(value => name_in(value) == "Entity")
}

test "no edit drops a coreference bracket without being told to" (seed: u32) {
  var rng = random.new(seed), document = Document.parse(random_model(edit rng).print())
  brackets = brackets_in(document).sorted()
  for _ in 0..12 {
    nodes = rows_in(document).filter(row => row.id is :empty(_)).map(row => "{row.id}")
    var request: Edit = if not nodes.is_empty() and rng.below(2) == 0 {
      :remove(pick(edit rng, nodes))
    } else {
      random_split_or_join(forms_in(document), edit rng)
    }

    if edit request is :join(join) { join.agreement = none }
    _ = refusal_of(() => make(edit document, request))
    expect brackets_in(document).sorted() == brackets
  }
}

// `at` is how many letters come before the token, not counting whitespace.
data TokenStart { at: Int, starts_paragraph: Bool }

fn token_starts(document: Document) -> List<TokenStart> {
  var starts = List<TokenStart>(), at = 0, covered = 0
  for row in rows_in(document) {
    if row.id is :multiword(span) { covered = span.last }
    if row.id is :empty(_) or (row.id is :word(number) and number <= covered) { continue }
    starts.push(TokenStart { at, starts_paragraph: row.misc.split('|').has("NewPar=Yes") })
    at += row.form.char_list().count(c => not c.is_space())
  }

  starts
}

test "a token starts a paragraph exactly if one started at that place before the edit" (seed: u32) {
  var rng = random.new(seed), document = Document.parse(random_model(edit rng).print())
  for _ in 0..12 {
    before = token_starts(document)
    request = random_split_or_join(forms_in(document), edit rng)
    _ = refusal_of(() => make(edit document, request))

    for start in token_starts(document) {
      expect start.starts_paragraph == before.has(TokenStart { ..start, starts_paragraph: true })
    }
  }
}

// Returns what the rows say of the gap after their token, with how many letters come before that.
fn marks_on_gaps(document: Document) -> List<(Int, Text)> {
  var marks = List<(Int, Text)>(), at = 0, covered = 0
  for row in rows_in(document) {
    if row.id is :empty(_) { continue }
    if row.id is :multiword(span) { covered = span.last }
    if not (row.id is :word(number) and number <= covered) {
      at += row.form.char_list().count(c => not c.is_space())
    }

    for value in values_in(row.misc) {
      if name_in(value) is "SpacesAfter" | "CorrectSpaceAfter" { marks.push((at, value)) }
    }
  }

  marks.sorted()
}

test "no edit moves what's said of a gap to another, and only an agreement drops it" (seed: u32) {
  var rng = random.new(seed), document = Document.parse(random_model(edit rng).print())
  for _ in 0..12 {
    before = marks_on_gaps(document)
    var request = random_split_or_join(forms_in(document), edit rng)
    if edit request is :join(join) and join.agreement is not none { join.agreement = Agreement {} }
    _ = refusal_of(() => make(edit document, request))

    after = marks_on_gaps(document)
    if request is :join(join) {
      expect after.all(mark => before.has(mark))
      expect join.agreement is not none or before.all(mark => after.has(mark))
    } else {
      expect after == before
    }
  }
}
