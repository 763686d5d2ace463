// Draws sentences that have every kind of row, gap and attribute.

import random
import ../../src/row { Tags }
import ./edit_model { Attribute, Edge, Entry, Model }
import ./tables { whitespace }

pub fn pick<T: Copy>(edit rng: random.Rng, options: [T]) -> T { options[rng.below(options.size)] }

const forms: [Str] = [
  "cat",
  "a",
  "_",
  "#1=2",
  "sea dog",
  "stuvwxyz",
  "in so far as",
  "10\u{a0}000",
  "東京\u{3000} 都",
]

// Only a text comment can give a gap other than one space.
fn random_gap(is_in_comment: Bool, edit rng: random.Rng) -> Text {
  if not is_in_comment or rng.below(2) == 0 { return pick(edit rng, ["", " ", " "]) }
  List.filled_by(1 + rng.below(3), _ => pick(edit rng, whitespace)).join("")
}

pub fn random_model(edit rng: random.Rng) -> Model {
  var model = Model {}
  has_text = rng.below(2) == 0
  token_count = 1 + rng.below(7)
  for i in 0..token_count {
    form = pick(edit rng, forms)
    token = model.new_token(form, random_gap(has_text and i < token_count - 1, edit rng))
    count = [1, 1, 2, 3][rng.below(4)]
    for _ in 0..count {
      model.entries.push(Entry {
        key: model.new_key(),
        form: if count == 1 { form } else { "pq" },
        token,
      })
    }
  }

  if rng.below(2) == 0 { model.comments.push("# sent_id = 2") }
  if has_text { model.add_text_comment() }
  if rng.below(2) == 0 { model.comments.push("# text_en = 1 word") }

  var keys = model.entries.map(entry => entry.key)
  rng.shuffle(edit keys)
  for i, key in keys {
    model.entries[key - 1].basic = Edge {
      to: if i == 0 { 0 } else { keys[rng.below(i)] },
      label: "r{key}",
    }
  }

  if rng.below(4) > 0 { add_enhanced_graph(edit model, edit rng) }
  if rng.below(4) > 0 { add_tags_and_misc(edit model, edit rng) }
  model
}

fn add_enhanced_graph(edit model: Model, edit rng: random.Rng) {
  for _ in 0..rng.below(5) {
    node = Entry { key: model.new_key(), form: "e{model.last_key}" }
    model.entries.insert(rng.below(model.entries.size + 1), node)
  }

  count = model.last_key
  for edit entry in model.entries {
    if entry.basic is some(edge) and rng.below(5) > 0 { entry.deps.push(edge) }
    for _ in 0..rng.below(3) {
      entry.deps.push(Edge { to: rng.below(count + 1), label: pick(edit rng, ["x", "obl:in"]) })
    }
  }
}

// Hangs some rows from one empty node alone, as in a sentence with a gap, and gives some words a
// DEPREL that can't be a label.
pub fn add_gaps(edit model: Model, edit rng: random.Rng) {
  nodes = model.entries.filter(entry => entry.token is none)
  if nodes.is_empty() { return }

  for edit entry in model.entries {
    if rng.below(5) == 0 {
      entry.deps = [Edge { to: pick(edit rng, nodes).key, label: "gap" }]
    }

    if edit entry.basic is some(edge) and rng.below(8) == 0 { edge.label = "a|0:b" }
  }
}

pub fn random_tags(edit rng: random.Rng) -> Tags {
  n = rng.below(100)
  Tags { lemma: "to be {n}", upos: "U{n}", xpos: "{n}", feats: "Person={n}|Mood=Ind" }
}

pub fn random_bars(edit rng: random.Rng) -> Text { pick(edit rng, ["", "", "", "", "|", "||"]) }

// There are few names, so that joined words often share one. None of these is a reference, though
// each has a number that could be.
fn random_attributes(edit rng: random.Rng) -> List<Attribute> {
  List.filled_by(rng.below(4), _ => Attribute {
    name: pick(edit rng, [
      "Gloss", "Note", "Entity", "CorrectSpaceAfter", "NotCopyOf", "CorrectForm", "Translit",
      "LTranslit",
    ]),
    rest: pick(edit rng, ["", "={rng.below(9)}", "={rng.below(9)}:a b=c", "="])
      + random_bars(edit rng),
  })
}

fn random_spacing(has_no_gap: Bool, edit rng: random.Rng) -> List<Attribute> {
  var spacing = List<Attribute>()
  if has_no_gap {
    spacing.push(Attribute { name: "SpaceAfter", rest: "=No", stray_bars: random_bars(edit rng) })
  }

  for name in ["SpacesBefore", "SpacesAfter"] {
    if rng.below(3) == 0 {
      spacing.push(Attribute { name, rest: "={rng.below(100)}{random_bars(edit rng)}" })
    }
  }

  spacing
}

fn random_paragraph_mark(edit rng: random.Rng) -> List<Attribute> {
  if rng.below(4) == 0 { [Attribute { name: "NewPar", rest: "=Yes" }] } else { [] }
}

fn random_reference(key_count: Int, edit rng: random.Rng) -> Attribute {
  edges =
    List.filled_by(1 + rng.below(3), i => Edge { to: 1 + rng.below(key_count), label: "C.{i}" })
  reference = pick(edit rng, [
    Attribute { name: "CxnElt", rest: "=", edges },
    Attribute { name: "CopyOf", rest: "=", edges: [Edge { to: edges[0].to, label: "" }] },
    Attribute { name: "CopyOf", rest: "=-1" },
    Attribute { name: "CxnElt", rest: "=A#{edges.size}" },
  ])

  Attribute { ..reference, stray_bars: random_bars(edit rng) }
}

fn add_tags_and_misc(edit model: Model, edit rng: random.Rng) {
  for i in 0..model.entries.size {
    var misc = random_attributes(edit rng)
    for _ in 0..rng.below(3) { misc.push(random_reference(model.last_key, edit rng)) }
    if model.entries[i].token is some(index) {
      has_no_gap = model.words_in(index) == 1 and model.tokens[index].gap.is_empty()
      misc += random_spacing(has_no_gap, edit rng)
      if model.words_in(index) == 1 { misc += random_paragraph_mark(edit rng) }
    }

    rng.shuffle(edit misc)
    model.entries[i].misc = misc
    model.entries[i].tags = random_tags(edit rng)
  }

  for i in 0..model.tokens.size {
    if model.words_in(i) == 1 { continue }
    edit token = model.tokens[i]
    token.feats = pick(edit rng, ["_", "_", "Typo=Yes", "Foreign=Yes|Typo=Yes"])
    token.misc = random_spacing(token.gap.is_empty(), edit rng) + random_attributes(edit rng)
    token.misc += random_paragraph_mark(edit rng)
  }
}
