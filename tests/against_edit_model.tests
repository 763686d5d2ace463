// Compares long runs of splits, joins and removals with the plain model.

import random
import ../conllu { Document }
import ./support/edit_model { Model }
import ./support/edits { Edit, make, refusal_of }
import ./support/random_edits { random_split_or_join }
import ./support/random_sentences { add_gaps, pick, random_model }
import ./support/tables { table_of }

fn make_in_both(edit document: Document, sentence: Int, edit model: Model, request: Edit) {
  expect refusal_of(() => make(edit document, request, sentence))
    == refusal_of(() => model.make(request))
}

fn forms_of(model: Model) -> List<Text> { model.words().map(word => word.form) }

test "edits agree with the model, and what's written reads back" (seed: u32) {
  var rng = random.new(seed), model = random_model(edit rng)
  neighbor = table_of(["# other", "1 a 2 x 2:x", "2 b 0 root 0:root"])
  var document = Document.parse(neighbor + model.print() + neighbor)
  text = model.spell(model.words())

  for _ in 0..12 {
    request = random_split_or_join(forms_of(model), edit rng)
    make_in_both(edit document, 1, edit model, request)

    written = document.write()
    expect written == neighbor + model.print() + neighbor

    reread = Document.parse(written)
    expect reread.write() == written and reread.text(1) == text and document.text(1) == text
  }
}

test "removals agree with the model, between splits and joins" (seed: u32) {
  var rng = random.new(seed), model = random_model(edit rng)
  add_gaps(edit model, edit rng)
  var document = Document.parse(model.print())
  text = model.spell(model.words())

  for _ in 0..8 {
    nodes = model.entries.filter(entry => entry.token is none).map(entry => model.id(entry.key))
    id = pick(edit rng, nodes + nodes + [pick<Text>(edit rng, ["1", "1-2", "0.1", "1.1", "1.2"])])
    make_in_both(edit document, 0, edit model, :remove(id))

    written = document.write()
    expect written == model.print()
    expect Document.parse(written).text(0) == text and document.text(0) == text

    request = random_split_or_join(forms_of(model), edit rng)
    make_in_both(edit document, 0, edit model, request)
  }
}
