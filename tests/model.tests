// Compares long runs of edits with a plain model. The model never renumbers anything: its rows
// refer to each other by keys that don't change, and it only counts them when it's printed.

import random
import unicode
import ../conllu { Document }
import ../src/join { Agreement, Join }
import ../src/refusal { Refusal }
import ../src/row { EmptyId, Id, Span, Tags, Value }
import ../src/split { Attachment, Piece, Split }
import ./support/edits { forms_in, refusal_of, rows_in }
import ./support/tables { name_in, table_of, values_in, whitespace }

pub data Edge { to: Int, label: Text }

// An attribute in MISC. It's written as its name, and then either its edges or its `rest`. Any
// `stray_bars` come after that, and aren't part of it.
pub data Attribute { name: Text, rest: Text = "", edges: List<Edge> = [], stray_bars: Text = "" }

fn without_stray_bars(misc: [Attribute]) -> List<Attribute> {
  misc.map(each => Attribute { ..each, stray_bars: "" })
}

// Only a token of several words has `feats` and `misc`, which are its range row's.
pub data Token { form: Text, gap: Text, feats: Text = "_", misc: List<Attribute> = [] }

// A word has a `token`, and an empty node doesn't. The key 0 is the root's head.
pub data Entry {
  key: Int,
  form: Text,
  token: Int? = none,
  basic: Edge? = none,
  deps: List<Edge> = [],
  tags: Tags = Tags {},
  misc: List<Attribute> = [],
}

pub data Model {
  comments: List<Text> = [],
  has_text: Bool = false,
  entries: List<Entry> = [],
  tokens: List<Token> = [],
  last_key: Int = 0,
}

fn Model.words(self) -> List<Entry> { @entries.filter(entry => entry.token is not none) }
fn Model.words_in(self, token: Int?) -> Int { @entries.count(entry => entry.token == token) }
fn Model.place(self, key: Int) -> Int { @entries.find_where(entry => entry.key == key) else -1 }
fn Entry.link(self) -> Edge { @basic else panic("it's a word") }
fn Entry.token_index(self) -> Int { @token else panic("it's a word") }

fn Model.new_key(edit self) -> Int {
  @last_key += 1
  @last_key
}

fn Model.new_token(edit self, form: Str, gap: Str) -> Int {
  @tokens.push(Token { form, gap })
  @tokens.size - 1
}

fn Model.id(self, key: Int) -> Text {
  var word = 0, empty = 0
  for entry in @entries[..@place(key) + 1] {
    (word, empty) = if entry.token is none { (word, empty + 1) } else { (word + 1, 0) }
  }

  if empty == 0 { "{word}" } else { "{word}.{empty}" }
}

fn Model.print_edges(self, edges: [Edge], separator: Str) -> Text {
  edges
    .map(edge => @id(edge.to) + if edge.label.is_empty() { "" } else { ":{edge.label}" })
    .join(separator)
}

fn Model.print_misc(self, misc: [Attribute], has_no_gap: Bool) -> Text {
  var parts =
    misc.map(each => each.name + each.rest + @print_edges(each.edges, ",") + each.stray_bars)
  if has_no_gap and not misc.any(each => each.name == "SpaceAfter") { parts.push("SpaceAfter=No") }
  parts.join("|")
}

fn print_row(id: Str, form: Str, tags: Tags, rest: [Text]) -> Text {
  columns = [tags.lemma, tags.upos, tags.xpos, tags.feats] + rest
  "{id}\t{form}\t{columns.map(each => if each.is_empty() { "_" } else { each }).join("\t")}\n"
}

pub fn Model.print(self) -> Text {
  var out = @comments.map(comment => "{comment}\n").join(""), shown = Set<Int>()
  for entry in @entries {
    var has_no_gap = false
    if entry.token is some(index) and not shown.has(index) {
      shown.add(index)
      token = @tokens[index]
      if @words_in(index) == 1 {
        has_no_gap = token.gap.is_empty()
      } else {
        first = @id(entry.key).to_int() else panic("it's a word")
        id = "{first}-{first + @words_in(index) - 1}"
        misc = @print_misc(token.misc, token.gap.is_empty())
        out.add(print_row(id, token.form, Tags { feats: token.feats }, ["", "", "", misc]))
      }
    }

    out.add(print_row(@id(entry.key), entry.form, entry.tags, [
      entry.basic.map(edge => @id(edge.to)) else "",
      entry.basic?.label else "",
      @print_edges(entry.deps, "|"),
      @print_misc(entry.misc, has_no_gap),
    ]))
  }

  out + "\n"
}

fn Model.spell(self, words: [Entry]) -> Text {
  var indexes = words.map(word => word.token_index())
  indexes.dedup()
  unicode.trim(indexes.map(i => @tokens[i].form + @tokens[i].gap).join(""))
}

fn Model.add_text_comment(edit self) {
  @comments.push("# text = {@spell(@words())}")
  @has_text = true
}

pub fn pick<T: Copy>(edit rng: random.Rng, options: [T]) -> T { options[rng.below(options.size)] }

const forms: [Str] = [
  "cat",
  "a",
  "_",
  "#1=2",
  "sea dog",
  "stuvwxyz",
  "in so far as",
  "10\u{a0}000",
  "東京\u{3000} 都",
]

// Only a text comment can give a gap other than one space.
fn random_gap(is_in_comment: Bool, edit rng: random.Rng) -> Text {
  if not is_in_comment or rng.below(2) == 0 { return pick(edit rng, ["", " ", " "]) }
  List.filled_by(1 + rng.below(3), _ => pick(edit rng, whitespace)).join("")
}

pub fn random_model(edit rng: random.Rng) -> Model {
  var model = Model {}
  has_text = rng.below(2) == 0
  token_count = 1 + rng.below(7)
  for i in 0..token_count {
    form = pick(edit rng, forms)
    token = model.new_token(form, random_gap(has_text and i < token_count - 1, edit rng))
    count = [1, 1, 2, 3][rng.below(4)]
    for _ in 0..count {
      model.entries.push(Entry {
        key: model.new_key(),
        form: if count == 1 { form } else { "pq" },
        token,
      })
    }
  }

  if rng.below(2) == 0 { model.comments.push("# sent_id = 2") }
  if has_text { model.add_text_comment() }
  if rng.below(2) == 0 { model.comments.push("# text_en = 1 word") }

  var keys = model.entries.map(entry => entry.key)
  rng.shuffle(edit keys)
  for i, key in keys {
    model.entries[key - 1].basic = Edge {
      to: if i == 0 { 0 } else { keys[rng.below(i)] },
      label: "r{key}",
    }
  }

  if rng.below(4) > 0 { add_enhanced_graph(edit model, edit rng) }
  if rng.below(4) > 0 { add_tags_and_misc(edit model, edit rng) }
  model
}

fn add_enhanced_graph(edit model: Model, edit rng: random.Rng) {
  for _ in 0..rng.below(5) {
    node = Entry { key: model.new_key(), form: "e{model.last_key}" }
    model.entries.insert(rng.below(model.entries.size + 1), node)
  }

  count = model.last_key
  for edit entry in model.entries {
    if entry.basic is some(edge) and rng.below(5) > 0 { entry.deps.push(edge) }
    for _ in 0..rng.below(3) {
      entry.deps.push(Edge { to: rng.below(count + 1), label: pick(edit rng, ["x", "obl:in"]) })
    }
  }
}

fn random_tags(edit rng: random.Rng) -> Tags {
  n = rng.below(100)
  Tags { lemma: "to be {n}", upos: "U{n}", xpos: "{n}", feats: "Person={n}|Mood=Ind" }
}

pub fn random_bars(edit rng: random.Rng) -> Text { pick(edit rng, ["", "", "", "", "|", "||"]) }

// There are few names, so that joined words often share one. None of these is a reference, though
// each has a number that could be.
fn random_attributes(edit rng: random.Rng) -> List<Attribute> {
  List.filled_by(rng.below(4), _ => Attribute {
    name: pick(edit rng, [
      "Gloss", "Note", "Entity", "CorrectSpaceAfter", "NotCopyOf", "CorrectForm", "Translit",
      "LTranslit",
    ]),
    rest: pick(edit rng, ["", "={rng.below(9)}", "={rng.below(9)}:a b=c", "="])
      + random_bars(edit rng),
  })
}

fn random_spacing(has_no_gap: Bool, edit rng: random.Rng) -> List<Attribute> {
  var spacing = List<Attribute>()
  if has_no_gap {
    spacing.push(Attribute { name: "SpaceAfter", rest: "=No", stray_bars: random_bars(edit rng) })
  }

  for name in ["SpacesBefore", "SpacesAfter"] {
    if rng.below(3) == 0 {
      spacing.push(Attribute { name, rest: "={rng.below(100)}{random_bars(edit rng)}" })
    }
  }

  spacing
}

fn random_paragraph_mark(edit rng: random.Rng) -> List<Attribute> {
  if rng.below(4) == 0 { [Attribute { name: "NewPar", rest: "=Yes" }] } else { [] }
}

fn random_reference(key_count: Int, edit rng: random.Rng) -> Attribute {
  edges =
    List.filled_by(1 + rng.below(3), i => Edge { to: 1 + rng.below(key_count), label: "C.{i}" })
  reference = pick(edit rng, [
    Attribute { name: "CxnElt", rest: "=", edges },
    Attribute { name: "CopyOf", rest: "=", edges: [Edge { to: edges[0].to, label: "" }] },
    Attribute { name: "CopyOf", rest: "=-1" },
    Attribute { name: "CxnElt", rest: "=A#{edges.size}" },
  ])

  Attribute { ..reference, stray_bars: random_bars(edit rng) }
}

fn add_tags_and_misc(edit model: Model, edit rng: random.Rng) {
  for i in 0..model.entries.size {
    var misc = random_attributes(edit rng)
    for _ in 0..rng.below(3) { misc.push(random_reference(model.last_key, edit rng)) }
    if model.entries[i].token is some(index) {
      has_no_gap = model.words_in(index) == 1 and model.tokens[index].gap.is_empty()
      misc += random_spacing(has_no_gap, edit rng)
      if model.words_in(index) == 1 { misc += random_paragraph_mark(edit rng) }
    }

    rng.shuffle(edit misc)
    model.entries[i].misc = misc
    model.entries[i].tags = random_tags(edit rng)
  }

  for i in 0..model.tokens.size {
    if model.words_in(i) == 1 { continue }
    edit token = model.tokens[i]
    token.feats = pick(edit rng, ["_", "_", "Typo=Yes", "Foreign=Yes|Typo=Yes"])
    token.misc = random_spacing(token.gap.is_empty(), edit rng) + random_attributes(edit rng)
    token.misc += random_paragraph_mark(edit rng)
  }
}

// Which edge of its token an attribute is about, if either.
type Side = left | right | neither

table side_of(name: Str) -> Side {
  "SpacesBefore" or "NewPar" => :left
  "SpaceAfter" or "SpacesAfter" or "CorrectSpaceAfter" => :right
  else                       => :neither
}

fn Model.split(edit self, request: Split) fails Refusal {
  words = @words()
  word = Entry { ..words[request.word - 1], misc: without_stray_bars(words[request.word - 1].misc) }
  token = @tokens[word.token_index()]

  var piece_tokens = List.filled(request.pieces.size, word.token_index())
  if request.into is :tokens {
    if @words_in(word.token) > 1 { fail :inside_multiword }

    var rest: Str = word.form
    for i, piece in request.pieces {
      after = rest.strip_prefix(piece.form) else fail :changes_text
      rest = unicode.trim(after)
      gap = if i == request.pieces.size - 1 { token.gap } else { after.trim_suffix(rest) }
      piece_tokens[i] = @new_token(piece.form, gap)
    }

    if not rest.is_empty() { fail :changes_text }
  }

  gets_range = request.into is :multiword and @words_in(word.token) == 1
  if gets_range {
    @tokens[word.token_index()].misc = word.misc.filter(each => side_of(each.name) is not :neither)
  }

  var entries = List<Entry>()
  for i, piece in request.pieces {
    misc = word.misc.filter(each => match side_of(each.name) {
      :left => not gets_range and i == 0
      :right => not gets_range and i == request.pieces.size - 1
      :neither => piece.attachment is none
    })

    tags = piece.tags else if piece.attachment is none { word.tags } else { Tags {} }
    var entry = Entry { ..word, form: piece.form, token: piece_tokens[i], tags, misc }
    if piece.attachment is some(asked) {
      edge = Edge { to: words[asked.head - 1].key, label: asked.relation }
      entry = Entry {
        ..entry,
        key: @new_key(),
        basic: edge,
        deps: if word.deps.is_empty() { [] } else { [edge] },
      }
    }

    entries.push(entry)
  }

  at = @place(word.key)
  @entries.replace_range(at, at + 1, entries)
  if not @has_text and piece_tokens.any(i => @tokens[i].gap is not "" | " ") { @add_text_comment() }
}

fn Attribute.is_list(self) -> Bool { @name == "CxnElt" and not @edges.is_empty() }

fn with_one_list(misc: [Attribute]) -> List<Attribute> {
  var combined = List<Attribute>()
  for each in misc {
    if not each.is_list() {
      combined.push(each)
      continue
    }

    if not combined.any(other => other.is_list()) { combined.push(each) }
    edit list = combined.first_where(other => other.is_list()) else panic("it has one by now")
    var edges = List<Edge>()
    for edge in list.edges + each.edges { edges.push_unique(edge) }
    list.edges = edges
  }

  combined
}

// A row that a join replaces. It's at an edge if it starts or ends where the joined word will.
data Replaced { id: Id, feats: Text, misc: List<Attribute>, is_first: Bool, is_last: Bool }

fn Model.replaced_rows(self, request: Join, is_whole: Bool) -> List<Replaced> {
  words = @words()
  var rows = List<Replaced>()
  for number in request.first..=request.last {
    word = words[number - 1]
    (is_first, is_last) = (number == request.first, number == request.last)
    if is_whole and (is_first or words[number - 2].token != word.token) {
      token = @tokens[word.token_index()]
      span = Span { first: Size(number), last: Size(number + @words_in(word.token) - 1) }
      rows.push(Replaced {
        id: :multiword(span),
        feats: token.feats,
        misc: token.misc,
        is_first,
        is_last: span.last == request.last,
      })
    }

    rows.push(Replaced { id: :word(Size(number)), feats: "_", misc: word.misc, is_first, is_last })
  }

  rows.map(row => Replaced { ..row, misc: without_stray_bars(row.misc) })
}

fn Replaced.is_inner(self, attribute: Attribute) -> Bool {
  match side_of(attribute.name) {
    :left => not @is_first
    :right => not @is_last
    :neither => false
  }
}

// Returns the joined word's MISC, and what it loses. The kept word's row has the first say, and
// then the others in the file's order.
fn Model.merge_misc(self, rows: [Replaced], kept: Id) -> (List<Attribute>, List<Value>) {
  var misc = List<Attribute>(), losses = List.filled(rows.size, List<Value>())
  for i in List.filled_by(rows.size, i => i).sorted_by(i => rows[i].id != kept) {
    row = rows[i]
    if row.feats != "_" {
      losses[i] = row.feats.split('|').map(text => Value { row: row.id, column: :feats, text })
    }

    earlier = copy misc
    for each in row.misc {
      loss = Value { row: row.id, column: :misc, text: @print_misc([each], has_no_gap: false) }
      if row.is_inner(each) or each.name is "CorrectForm" | "Translit" {
        if each.name != "SpaceAfter" { losses[i].push(loss) }
      } else if not earlier.any(other => other.name == each.name) {
        misc.push(each)
      } else if each.is_list() and earlier.any(other => other.is_list()) {
        misc.push(each)
      } else if each.name == "Entity" or not earlier.has(each) {
        losses[i].push(loss)
      }
    }
  }

  (misc, losses.flat_map(each => each))
}

fn clashes(rows: [Replaced], name: Str) -> Bool {
  rows.any(
    row => rows.any(
      other => other.id != row.id and row.misc.any(one => {
        one.name == name
          and other.misc.any(two => two.name == name and (two != one or name == "Entity"))
      })
    )
  )
}

fn given_attributes(values: [Text], rows: [Replaced]) -> List<Attribute> fails Refusal {
  var given = List<Attribute>()
  for value in values {
    if values_in(value) != [value] { fail :bad_value(:misc) }
    name = name_in(value)
    is_open = if name is "CorrectForm" | "Translit" {
      rows.any(row => row.misc.any(each => each.name == name))
    } else {
      clashes(rows, name)
    }

    if name is "CopyOf" | "CxnElt" or not is_open or given.any(each => each.name == name) {
      fail :not_replaceable(name)
    }

    given.push(Attribute { name, rest: value[name.size..] })
  }

  given
}

fn Model.leads_to(self, keys: [Int], word: Entry) -> Bool {
  var above = word.link().to
  while above != 0 and not keys.has(above) { above = @entries[@place(above)].link().to }
  above != 0
}

fn Model.join(edit self, request: Join) fails Refusal {
  words = @words()
  span = words[request.first - 1..request.last]
  keys = span.map(word => word.key)

  is_whole =
    span.all(word => span.count(other => other.token == word.token) == @words_in(word.token))
  if not is_whole and span.any(word => word.token != span[0].token) { fail :cuts_multiword }
  if is_whole and @spell(span).has('\t') { fail :bad_value(:form) }

  rows = @replaced_rows(request, is_whole)
  given = given_attributes(request.agreement?.values else [], rows)

  choices = List
    .filled_by(span.size, i => Size(request.first + i))
    .filter(number => not keys.has(words[number - 1].link().to))
  number = request.keep else choices[0]
  if not choices.any(choice => choice == number) { fail :not_a_choice(number) }
  kept = words[number - 1]
  if request.keep is none and choices.any(choice => words[choice - 1].link().to != kept.link().to) {
    fail :different_heads(choices.filter(choice => not @leads_to(keys, words[choice - 1])))
  }

  if @leads_to(keys, kept) { fail :makes_cycle }

  (misc, losses) = @merge_misc(rows, :word(Size(number)))
  if request.agreement is none and not losses.is_empty() { fail :would_lose(losses) }

  var joined = Entry { ..kept, form: span.map(word => word.form).join(""), misc }
  joined.tags = request.tags else kept.tags

  // A spelling goes last in what's written.
  if given.any(own => own.name is "CorrectForm" | "Translit")
      and is_whole
      and @tokens[span[span.size - 1].token_index()].gap.is_empty() {
    joined.misc.push_unique(Attribute { name: "SpaceAfter", rest: "=No" })
  }

  for own in given {
    at = joined.misc.find_where(each => each.name == own.name) else joined.misc.size
    joined.misc.retain(each => each.name != own.name)
    joined.misc.insert(at, own)
  }

  if is_whole {
    joined.form = @spell(span)
    joined.token = @new_token(joined.form, @tokens[span[span.size - 1].token_index()].gap)
  }

  has_own = kept.deps.any(edge => not keys.has(edge.to))
  joined.deps = span.flat_map(word => word.deps.filter(edge => {
    is_discarded = has_own and word.key != kept.key and edge.to == word.link().to
    not keys.has(edge.to) and not is_discarded
  }))

  var trial = copy self
  trial.replace_words(keys, joined)
  still_reached = trial.reached()
  if @reached().any(key => not still_reached.has(if keys.has(key) { kept.key } else { key })) {
    joined.deps = span.flat_map(word => word.deps.filter(edge => not keys.has(edge.to)))
  }

  @replace_words(keys, joined)
}

// The keys of the rows that the enhanced links reach from 0.
fn Model.reached(self) -> List<Int> {
  var keys: List<Int> = [0]
  for _ in @entries {
    for entry in @entries {
      if entry.deps.any(edge => keys.has(edge.to)) { keys.push_unique(entry.key) }
    }
  }

  keys
}

fn Model.replace_words(edit self, keys: [Int], joined: Entry) {
  at = @place(keys[0])
  @entries.retain(entry => not keys.has(entry.key))
  @entries.insert(at, joined)
  for edit entry in @entries {
    if edit entry.basic is some(edge) and keys.has(edge.to) { edge.to = joined.key }
    for edit edge in entry.deps {
      if keys.has(edge.to) { edge.to = joined.key }
    }

    for edit attribute in entry.misc {
      for edit edge in attribute.edges {
        if keys.has(edge.to) { edge.to = joined.key }
      }
    }
  }

  @entries[at].misc = with_one_list(@entries[at].misc)
  @sort_deps_around(joined.key)
}

// Only the joined word's DEPS are sorted, and those that lead to it or to an empty node after it.
fn Model.sort_deps_around(edit self, key: Int) {
  for i in 0..@entries.size {
    var deps = copy @entries[i].deps
    if @entries[i].key == key or deps.any(edge => @id(edge.to).cut('.').0 == @id(key)) {
      deps.sort_by(edge => (@place(edge.to), edge.label[..]))
      deps.dedup()
      @entries[i].deps = deps
    }
  }
}

fn Model.row_id(self, entry: Entry) -> Id {
  (word, empty) = @id(entry.key).cut('.')
  after = Size(word.to_int() else panic("it's a number"))
  number = empty?.to_int() else return :word(after)
  :empty(EmptyId { after, number: Size(number) })
}

fn Model.remove(edit self, id: Str) fails Refusal {
  at = @entries.find_where(entry => entry.token is none and @id(entry.key) == id)
    else fail :no_such_empty_node(id)
  var after = copy self
  key = after.entries.remove(at).key

  referring =
    after.entries.filter(entry => entry.misc.any(each => each.edges.any(edge => edge.to == key)))
  if not referring.is_empty() { fail :referred_to(referring.map(entry => @row_id(entry))) }
  if @entries[at].misc.any(each => each.name == "Entity") {
    fail :has_entity([@row_id(@entries[at])])
  }

  for edit entry in after.entries {
    if not entry.deps.any(edge => edge.to == key) { continue }
    entry.deps.retain(edge => edge.to != key)
    entry.deps.sort_by(edge => (@place(edge.to), edge.label[..]))
    entry.deps.dedup()
    if entry.deps.is_empty() and entry.basic is some(edge) { entry.deps.push(edge) }
  }

  words = after.words()
  barred = List
    .filled_by(words.size, i => Size(i + 1))
    .filter(number => words[number - 1].deps.any(edge => edge.label.has('|')))
  if not barred.is_empty() { fail :bar_in_relation(barred) }

  (was_reached, is_reached) = (@reached(), after.reached())
  cut_off =
    after.entries.filter(entry => was_reached.has(entry.key) and not is_reached.has(entry.key))
  if not cut_off.is_empty() { fail :cuts_off(cut_off.map(entry => @row_id(entry))) }
  self = after
}

// Cuts a form into two to five parts. They spell it, unless there was nothing left for one of them.
pub fn random_parts(form: Str, edit rng: random.Rng) -> List<Text> {
  letters = form.char_list()
  var cuts = List.filled_by(letters.size - 1, i => i + 1)
  rng.shuffle(edit cuts)
  cuts.truncate(1 + rng.below(4))
  if cuts.is_empty() { cuts.push(rng.below(2)) }

  var parts = List<Text>.filled(cuts.size + 1, "")
  for i, letter in letters { parts[cuts.count(cut => cut <= i)].push_char(letter) }
  parts.map(part => if unicode.trim(part).is_empty() { "z" } else { unicode.trim(part) })
}

pub fn random_split(words: [Text], edit rng: random.Rng) -> Split {
  word = 1 + rng.below(words.size)
  var pieces = random_parts(words[word - 1], edit rng).map(form => Piece { form })
  main = rng.below(pieces.size)
  for i in 0..pieces.size {
    if rng.below(3) == 0 { pieces[i].tags = random_tags(edit rng) }
    if i == main { continue }
    pieces[i].attachment = Attachment { head: 1 + rng.below(words.size), relation: "new{i}" }
  }

  Split { word, into: if rng.below(3) == 0 { :multiword } else { :tokens }, pieces }
}

fn random_agreement(edit rng: random.Rng) -> Agreement {
  names = [
    "Gloss", "Note", "Entity", "Entity", "SpacesAfter", "CorrectSpaceAfter", "SpaceAfter", "CopyOf",
    "CxnElt", "CorrectForm", "Translit",
  ]
  values = List.filled_by([0, 0, 0, 1, 1, 2][rng.below(6)], _ => {
    pick(edit rng, names)
      + pick(edit rng, ["", "=own", "=own", "=a b=c", "=a|b"])
      + random_bars(edit rng)
  })

  Agreement { values }
}

pub fn random_join(word_count: Int, edit rng: random.Rng) -> Join {
  first = 1 + rng.below(word_count - 1)
  last = first + 1 + rng.below(min(word_count - first, 4))
  Join {
    first,
    last,
    keep: if rng.below(2) == 0 { none } else { first + rng.below(last - first + 1) },
    tags: if rng.below(3) == 0 { random_tags(edit rng) } else { none },
    agreement: if rng.below(3) == 0 { none } else { random_agreement(edit rng) },
  }
}

test "edits agree with the model, and what's written reads back" (seed: u32) {
  var rng = random.new(seed), model = random_model(edit rng)
  neighbor = table_of(["# other", "1 a 2 x 2:x", "2 b 0 root 0:root"])
  var document = Document.parse(neighbor + model.print() + neighbor)
  text = model.spell(model.words())

  for _ in 0..12 {
    words = model.words()
    if words.size == 1 or rng.below(2) == 0 {
      request = random_split(words.map(word => word.form), edit rng)
      expect refusal_of(() => document.split(1, request)) == refusal_of(() => model.split(request))
    } else {
      request = random_join(words.size, edit rng)
      expect refusal_of(() => document.join(1, request)) == refusal_of(() => model.join(request))
    }

    written = document.write()
    expect written == neighbor + model.print() + neighbor

    reread = Document.parse(written)
    expect reread.write() == written and reread.text(1) == text and document.text(1) == text
  }
}

// Hangs some rows from one empty node alone, as in a sentence with a gap, and gives some words a
// DEPREL that can't be a label.
fn add_gaps(edit model: Model, edit rng: random.Rng) {
  nodes = model.entries.filter(entry => entry.token is none)
  if nodes.is_empty() { return }

  for edit entry in model.entries {
    if rng.below(5) == 0 {
      entry.deps = [Edge { to: pick(edit rng, nodes).key, label: "gap" }]
    }

    if edit entry.basic is some(edge) and rng.below(8) == 0 { edge.label = "a|0:b" }
  }
}

test "removals agree with the model, between splits and joins" (seed: u32) {
  var rng = random.new(seed), model = random_model(edit rng)
  add_gaps(edit model, edit rng)
  var document = Document.parse(model.print())
  text = model.spell(model.words())

  for _ in 0..8 {
    nodes = model.entries.filter(entry => entry.token is none).map(entry => model.id(entry.key))
    id = pick(edit rng, nodes + nodes + [pick<Text>(edit rng, ["1", "1-2", "0.1", "1.1", "1.2"])])
    expect refusal_of(() => document.remove(0, id)) == refusal_of(() => model.remove(id))

    written = document.write()
    expect written == model.print()
    expect Document.parse(written).text(0) == text and document.text(0) == text

    words = model.words()
    if words.size == 1 or rng.below(2) == 0 {
      request = random_split(words.map(word => word.form), edit rng)
      expect refusal_of(() => document.split(0, request)) == refusal_of(() => model.split(request))
    } else {
      request = random_join(words.size, edit rng)
      expect refusal_of(() => document.join(0, request)) == refusal_of(() => model.join(request))
    }
  }
}

fn brackets_in(document: Document) -> List<Text> {
  rows_in(document).flat_map(row => values_in(row.misc)).filter(value => name_in(value) == "Entity")
}

test "no edit drops a coreference bracket without being told to" (seed: u32) {
  var rng = random.new(seed), document = Document.parse(random_model(edit rng).print())
  brackets = brackets_in(document).sorted()
  for _ in 0..12 {
    words = forms_in(document)
    nodes = rows_in(document).filter(row => row.id is :empty(_)).map(row => "{row.id}")

    if not nodes.is_empty() and rng.below(2) == 0 {
      _ = refusal_of(() => document.remove(0, pick(edit rng, nodes)))
    } else if words.size == 1 or rng.below(2) == 0 {
      _ = refusal_of(() => document.split(0, random_split(words, edit rng)))
    } else {
      request = Join { ..random_join(words.size, edit rng), agreement: none }
      _ = refusal_of(() => document.join(0, request))
    }

    expect brackets_in(document).sorted() == brackets
  }
}

// `at` is how many letters come before the token, not counting whitespace.
data TokenStart { at: Int, starts_paragraph: Bool }

// This only reads the rows, so it doesn't depend on what the model does with an attribute.
fn token_starts(document: Document) -> List<TokenStart> {
  var starts = List<TokenStart>(), at = 0, covered = 0
  for row in rows_in(document) {
    if row.id is :multiword(span) { covered = span.last }
    if row.id is :empty(_) or (row.id is :word(number) and number <= covered) { continue }
    starts.push(TokenStart { at, starts_paragraph: row.misc.split('|').has("NewPar=Yes") })
    at += row.form.char_list().count(c => not c.is_space())
  }

  starts
}

test "a token starts a paragraph exactly if one started at that place before the edit" (seed: u32) {
  var rng = random.new(seed), document = Document.parse(random_model(edit rng).print())
  for _ in 0..12 {
    before = token_starts(document)
    words = forms_in(document)

    if words.size == 1 or rng.below(2) == 0 {
      _ = refusal_of(() => document.split(0, random_split(words, edit rng)))
    } else {
      _ = refusal_of(() => document.join(0, random_join(words.size, edit rng)))
    }

    for start in token_starts(document) {
      expect start.starts_paragraph == before.has(TokenStart { ..start, starts_paragraph: true })
    }
  }
}

// Returns what the rows say of the gap after their token, with how many letters come before that.
fn marks_on_gaps(document: Document) -> List<(Int, Text)> {
  var marks = List<(Int, Text)>(), at = 0, covered = 0
  for row in rows_in(document) {
    if row.id is :empty(_) { continue }
    if row.id is :multiword(span) { covered = span.last }
    if not (row.id is :word(number) and number <= covered) {
      at += row.form.char_list().count(c => not c.is_space())
    }

    for value in values_in(row.misc) {
      if name_in(value) is "SpacesAfter" | "CorrectSpaceAfter" { marks.push((at, value)) }
    }
  }

  marks.sorted()
}

test "no edit moves what's said of a gap to another, and only an agreement drops it" (seed: u32) {
  var rng = random.new(seed), document = Document.parse(random_model(edit rng).print())
  for _ in 0..12 {
    before = marks_on_gaps(document)
    words = forms_in(document)

    if words.size == 1 or rng.below(2) == 0 {
      _ = refusal_of(() => document.split(0, random_split(words, edit rng)))
      expect marks_on_gaps(document) == before
    } else {
      var request = random_join(words.size, edit rng)
      if request.agreement is not none { request.agreement = Agreement {} }
      _ = refusal_of(() => document.join(0, request))

      after = marks_on_gaps(document)
      expect after.all(mark => before.has(mark))
      expect request.agreement is not none or before.all(mark => after.has(mark))
    }
  }
}
