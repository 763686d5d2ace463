// Compares long runs of edits with a plain model. The model never renumbers anything: its rows
// refer to each other by keys that don't change, and it only counts them when it's printed.

import random
import unicode
import ../conllu { Document }
import ../src/join { Join }
import ../src/refusal { Refusal }
import ../src/split { Attachment, Piece, Split }
import ./tables { table_of, whitespace }

data Edge { to: Int, label: Text }
data Token { form: Text, gap: Text }

// A word has a `token`, and an empty node doesn't. The key 0 is the root's head.
data Entry {
  key: Int,
  form: Text,
  token: Int? = none,
  basic: Edge? = none,
  deps: List<Edge> = [],
  copy_of: Int? = none,
}

data Model {
  comments: List<Text> = [],
  has_text: Bool = false,
  entries: List<Entry> = [],
  tokens: List<Token> = [],
  last_key: Int = 0,
}

fn Model.words(self) -> List<Entry> { @entries.filter(entry => entry.token is not none) }
fn Model.words_in(self, token: Int?) -> Int { @entries.count(entry => entry.token == token) }
fn Model.place(self, key: Int) -> Int { @entries.find_where(entry => entry.key == key) else -1 }
fn Entry.link(self) -> Edge { @basic else panic("it's a word") }
fn Entry.token_index(self) -> Int { @token else panic("it's a word") }

fn Model.new_key(edit self) -> Int {
  @last_key += 1
  @last_key
}

fn Model.new_token(edit self, form: Str, gap: Str) -> Int {
  @tokens.push(Token { form, gap })
  @tokens.size - 1
}

fn Model.id(self, key: Int) -> Text {
  var word = 0, empty = 0
  for entry in @entries[..@place(key) + 1] {
    (word, empty) = if entry.token is none { (word, empty + 1) } else { (word + 1, 0) }
  }

  if empty == 0 { "{word}" } else { "{word}.{empty}" }
}

fn Model.print(self) -> Text {
  var lines = copy @comments, shown = Set<Int>()
  for entry in @entries {
    var misc: Text = if entry.copy_of is some(key) { "CopyOf={@id(key)}" } else { "_" }
    if entry.token is some(index) and not shown.has(index) {
      shown.add(index)
      token = @tokens[index]
      misc = if token.gap.is_empty() { "SpaceAfter=No" } else { "_" }
      if @words_in(index) > 1 {
        first = @id(entry.key).to_int() else panic("it's a word")
        lines.push(
          "{first}-{first + @words_in(index) - 1} {token.form.replace(" ", "~")} _ _ _ {misc}"
        )
        misc = "_"
      }
    }

    var deps = entry.deps
      .sorted_by(edge => (@place(edge.to), edge.label[..]))
      .map(edge => "{@id(edge.to)}:{edge.label}")
    deps.dedup()
    if deps.is_empty() { deps.push("_") }
    basic = if entry.basic is some(edge) { "{@id(edge.to)} {edge.label}" } else { "_ _" }
    lines.push("{@id(entry.key)} {entry.form.replace(" ", "~")} {basic} {deps.join("|")} {misc}")
  }

  table_of(lines.map(line => line[..]))
}

fn Model.spell(self, words: [Entry]) -> Text {
  var indexes = words.map(word => word.token_index())
  indexes.dedup()
  unicode.trim(indexes.map(i => @tokens[i].form + @tokens[i].gap).join(""))
}

fn Model.add_text_comment(edit self) {
  @comments.push("# text = {@spell(@words())}")
  @has_text = true
}

fn pick<T: Copy>(edit rng: random.Rng, options: [T]) -> T { options[rng.below(options.size)] }

const forms: [Str] = [
  "cat",
  "a",
  "_",
  "#1=2",
  "sea dog",
  "stuvwxyz",
  "in so far as",
  "10\u{a0}000",
  "東京\u{3000} 都",
]

// Only a text comment can give a gap other than one space.
fn random_gap(is_in_comment: Bool, edit rng: random.Rng) -> Text {
  if not is_in_comment or rng.below(2) == 0 { return pick(edit rng, ["", " ", " "]) }
  List.filled_by(1 + rng.below(3), _ => pick(edit rng, whitespace)).join("")
}

fn random_model(edit rng: random.Rng) -> Model {
  var model = Model {}
  has_text = rng.below(2) == 0
  token_count = 1 + rng.below(7)
  for i in 0..token_count {
    form = pick(edit rng, forms)
    token = model.new_token(form, random_gap(has_text and i < token_count - 1, edit rng))
    count = [1, 1, 2, 3][rng.below(4)]
    for _ in 0..count {
      model.entries.push(Entry {
        key: model.new_key(),
        form: if count == 1 { form } else { "pq" },
        token,
      })
    }
  }

  if rng.below(2) == 0 { model.comments.push("# sent_id = 2") }
  if has_text { model.add_text_comment() }
  if rng.below(2) == 0 { model.comments.push("# text_en = 1 word") }

  var keys = model.entries.map(entry => entry.key)
  rng.shuffle(edit keys)
  for i, key in keys {
    model.entries[key - 1].basic = Edge {
      to: if i == 0 { 0 } else { keys[rng.below(i)] },
      label: "r{key}",
    }
  }

  if rng.below(4) > 0 { add_enhanced_graph(edit model, edit rng) }
  model
}

fn add_enhanced_graph(edit model: Model, edit rng: random.Rng) {
  for _ in 0..rng.below(5) {
    node = Entry {
      key: model.new_key(),
      form: "e{model.last_key}",
      copy_of: 1 + rng.below(model.last_key),
    }

    model.entries.insert(rng.below(model.entries.size + 1), node)
  }

  count = model.last_key
  for edit entry in model.entries {
    if entry.basic is some(edge) and rng.below(5) > 0 { entry.deps.push(edge) }
    if rng.below(2) == 0 {
      entry.deps.push(Edge { to: 1 + rng.below(count), label: "x" })
    }
  }
}

fn Model.split(edit self, request: Split) fails Refusal {
  words = @words()
  word = words[request.word - 1]
  token = @tokens[word.token_index()]

  var piece_tokens = List.filled(request.pieces.size, word.token_index())
  if request.into is :tokens {
    if @words_in(word.token) > 1 { fail :inside_multiword }

    var rest: Str = word.form
    for i, piece in request.pieces {
      after = rest.strip_prefix(piece.form) else fail :changes_text
      rest = unicode.trim(after)
      gap = if i == request.pieces.size - 1 { token.gap } else { after.trim_suffix(rest) }
      piece_tokens[i] = @new_token(piece.form, gap)
    }

    if not rest.is_empty() { fail :changes_text }
  }

  var entries = List<Entry>()
  for i, piece in request.pieces {
    var entry = Entry { ..word, form: piece.form, token: piece_tokens[i] }
    if piece.attachment is some(asked) {
      edge = Edge { to: words[asked.head - 1].key, label: asked.relation }
      entry = Entry {
        ..entry,
        key: @new_key(),
        basic: edge,
        deps: if word.deps.is_empty() { [] } else { [edge] },
      }
    }

    entries.push(entry)
  }

  at = @place(word.key)
  @entries.replace_range(at, at + 1, entries)
  if not @has_text and piece_tokens.any(i => @tokens[i].gap is not "" | " ") { @add_text_comment() }
}

fn Model.join(edit self, request: Join) fails Refusal {
  words = @words()
  span = words[request.first - 1..request.last]
  keys = span.map(word => word.key)

  is_whole =
    span.all(word => span.count(other => other.token == word.token) == @words_in(word.token))
  if not is_whole and span.any(word => word.token != span[0].token) { fail :cuts_multiword }
  if is_whole and @spell(span).has('\t') { fail :bad_value(:form) }

  choices = List
    .filled_by(span.size, i => Size(request.first + i))
    .filter(number => not keys.has(words[number - 1].link().to))
  number = request.keep else choices[0]
  if not choices.any(choice => choice == number) { fail :not_a_choice(number) }
  kept = words[number - 1]
  if request.keep is none and choices.any(choice => words[choice - 1].link().to != kept.link().to) {
    fail :different_heads(choices)
  }

  var above = kept.link().to
  while above != 0 {
    if keys.has(above) { fail :makes_cycle }
    above = @entries[@place(above)].link().to
  }

  var joined = Entry { ..kept, form: span.map(word => word.form).join("") }
  if is_whole {
    joined.form = @spell(span)
    joined.token = @new_token(joined.form, @tokens[span[span.size - 1].token_index()].gap)
  }

  has_own = kept.deps.any(edge => not keys.has(edge.to))
  joined.deps = span.flat_map(word => word.deps.filter(edge => {
    is_discarded = has_own and word.key != kept.key and edge.to == word.link().to
    not keys.has(edge.to) and not is_discarded
  }))

  at = @place(keys[0])
  @entries.retain(entry => not keys.has(entry.key))
  @entries.insert(at, joined)
  for edit entry in @entries {
    if edit entry.basic is some(edge) and keys.has(edge.to) { edge.to = kept.key }
    if entry.copy_of is some(key) and keys.has(key) { entry.copy_of = kept.key }
    for edit edge in entry.deps {
      if keys.has(edge.to) { edge.to = kept.key }
    }
  }
}

// Cuts a form into two to five parts. They spell it, unless there was nothing left for one of them.
fn random_parts(form: Str, edit rng: random.Rng) -> List<Text> {
  letters = form.char_list()
  var cuts = List.filled_by(letters.size - 1, i => i + 1)
  rng.shuffle(edit cuts)
  cuts.truncate(1 + rng.below(4))
  if cuts.is_empty() { cuts.push(rng.below(2)) }

  var parts = List<Text>.filled(cuts.size + 1, "")
  for i, letter in letters { parts[cuts.count(cut => cut <= i)].push_char(letter) }
  parts.map(part => if unicode.trim(part).is_empty() { "z" } else { unicode.trim(part) })
}

fn random_split(words: [Entry], edit rng: random.Rng) -> Split {
  word = 1 + rng.below(words.size)
  var pieces = random_parts(words[word - 1].form, edit rng).map(form => Piece { form })
  main = rng.below(pieces.size)
  for i in 0..pieces.size {
    if i == main { continue }
    pieces[i].attachment = Attachment { head: 1 + rng.below(words.size), relation: "new{i}" }
  }

  Split { word, into: if rng.below(3) == 0 { :multiword } else { :tokens }, pieces }
}

fn random_join(word_count: Int, edit rng: random.Rng) -> Join {
  first = 1 + rng.below(word_count - 1)
  last = first + 1 + rng.below(min(word_count - first, 4))
  Join {
    first,
    last,
    keep: if rng.below(2) == 0 { none } else { first + rng.below(last - first + 1) },
  }
}

fn refusal_of(attempt: fn() fails Refusal) -> Refusal? {
  attempt() catch refusal { return refusal }
  none
}

test "edits agree with the model, and what's written reads back" (seed: u32) {
  var rng = random.new(seed), model = random_model(edit rng)
  neighbor = table_of(["# other", "1 a 2 x 2:x", "2 b 0 root 0:root"])
  var document = Document.parse(neighbor + model.print() + neighbor)
  text = model.spell(model.words())

  for _ in 0..12 {
    words = model.words()
    if words.size == 1 or rng.below(2) == 0 {
      request = random_split(words, edit rng)
      expect refusal_of(() => document.split(1, request)) == refusal_of(() => model.split(request))
    } else {
      request = random_join(words.size, edit rng)
      expect refusal_of(() => document.join(1, request)) == refusal_of(() => model.join(request))
    }

    written = document.write()
    expect written == neighbor + model.print() + neighbor

    reread = Document.parse(written)
    expect reread.write() == written and reread.text(1) == text and document.text(1) == text
  }
}
