// A plain model of splits, joins and removals, which shares no code with the library's. It never
// renumbers anything: its rows refer to each other by keys that don't change, and it only counts
// them when it's printed.

import unicode
import ../../src/join { Join }
import ../../src/refusal { Refusal }
import ../../src/row { EmptyId, Id, Span, Tags, Value }
import ../../src/split { Split }
import ./edits { Edit }
import ./tables { name_in, values_in }

pub data Edge { to: Int, label: Text }

// An attribute in MISC. It's written as its name, and then either its edges or its `rest`. Any
// `stray_bars` come after that, and aren't part of it.
pub data Attribute { name: Text, rest: Text = "", edges: List<Edge> = [], stray_bars: Text = "" }

fn without_stray_bars(misc: [Attribute]) -> List<Attribute> {
  misc.map(each => Attribute { ..each, stray_bars: "" })
}

// Only a token of several words has `feats` and `misc`, which are its range row's.
pub data Token { form: Text, gap: Text, feats: Text = "_", misc: List<Attribute> = [] }

// A word has a `token`, and an empty node doesn't. The key 0 is the root's head.
pub data Entry {
  key: Int,
  form: Text,
  token: Int? = none,
  basic: Edge? = none,
  deps: List<Edge> = [],
  tags: Tags = Tags {},
  misc: List<Attribute> = [],
}

pub data Model {
  comments: List<Text> = [],
  has_text: Bool = false,
  entries: List<Entry> = [],
  tokens: List<Token> = [],
  last_key: Int = 0,
}

pub fn Model.words(self) -> List<Entry> { @entries.filter(entry => entry.token is not none) }
pub fn Model.words_in(self, token: Int?) -> Int { @entries.count(entry => entry.token == token) }
fn Model.place(self, key: Int) -> Int { @entries.find_where(entry => entry.key == key) else -1 }
fn Entry.link(self) -> Edge { @basic else panic("it's a word") }
fn Entry.token_index(self) -> Int { @token else panic("it's a word") }

pub fn Model.new_key(edit self) -> Int {
  @last_key += 1
  @last_key
}

pub fn Model.new_token(edit self, form: Str, gap: Str) -> Int {
  @tokens.push(Token { form, gap })
  @tokens.size - 1
}

pub fn Model.id(self, key: Int) -> Text {
  var word = 0, empty = 0
  for entry in @entries[..@place(key) + 1] {
    (word, empty) = if entry.token is none { (word, empty + 1) } else { (word + 1, 0) }
  }

  if empty == 0 { "{word}" } else { "{word}.{empty}" }
}

fn Model.print_edges(self, edges: [Edge], separator: Str) -> Text {
  edges
    .map(edge => @id(edge.to) + if edge.label.is_empty() { "" } else { ":{edge.label}" })
    .join(separator)
}

fn Model.print_misc(self, misc: [Attribute], has_no_gap: Bool) -> Text {
  var parts =
    misc.map(each => each.name + each.rest + @print_edges(each.edges, ",") + each.stray_bars)
  if has_no_gap and not misc.any(each => each.name == "SpaceAfter") { parts.push("SpaceAfter=No") }
  parts.join("|")
}

fn print_row(id: Str, form: Str, tags: Tags, rest: [Text]) -> Text {
  columns = [tags.lemma, tags.upos, tags.xpos, tags.feats] + rest
  "{id}\t{form}\t{columns.map(each => if each.is_empty() { "_" } else { each }).join("\t")}\n"
}

pub fn Model.print(self) -> Text {
  var out = @comments.map(comment => "{comment}\n").join(""), shown = Set<Int>()
  for entry in @entries {
    var has_no_gap = false
    if entry.token is some(index) and not shown.has(index) {
      shown.add(index)
      token = @tokens[index]
      if @words_in(index) == 1 {
        has_no_gap = token.gap.is_empty()
      } else {
        first = @id(entry.key).to_int() else panic("it's a word")
        id = "{first}-{first + @words_in(index) - 1}"
        misc = @print_misc(token.misc, token.gap.is_empty())
        out.add(print_row(id, token.form, Tags { feats: token.feats }, ["", "", "", misc]))
      }
    }

    out.add(print_row(@id(entry.key), entry.form, entry.tags, [
      entry.basic.map(edge => @id(edge.to)) else "",
      entry.basic?.label else "",
      @print_edges(entry.deps, "|"),
      @print_misc(entry.misc, has_no_gap),
    ]))
  }

  out + "\n"
}

pub fn Model.spell(self, words: [Entry]) -> Text {
  var indexes = words.map(word => word.token_index())
  indexes.dedup()
  unicode.trim(indexes.map(i => @tokens[i].form + @tokens[i].gap).join(""))
}

pub fn Model.add_text_comment(edit self) {
  @comments.push("# text = {@spell(@words())}")
  @has_text = true
}

pub fn Model.make(edit self, request: Edit) fails Refusal {
  match request {
    :split(asked) => @split(asked)
    :join(asked) => @join(asked)
    :remove(id) => @remove(id)
    :correct(_) => panic("corrections have a model of their own")
  }
}

// Which edge of its token an attribute is about, if either.
type Side = left | right | neither

table side_of(name: Str) -> Side {
  "SpacesBefore" or "NewPar" => :left
  "SpaceAfter" or "SpacesAfter" or "CorrectSpaceAfter" => :right
  else                       => :neither
}

fn Model.split(edit self, request: Split) fails Refusal {
  words = @words()
  word = Entry { ..words[request.word - 1], misc: without_stray_bars(words[request.word - 1].misc) }
  token = @tokens[word.token_index()]

  var piece_tokens = List.filled(request.pieces.size, word.token_index())
  if request.into is :tokens {
    if @words_in(word.token) > 1 { fail :inside_multiword }

    var rest: Str = word.form
    for i, piece in request.pieces {
      after = rest.strip_prefix(piece.form) else fail :changes_text
      rest = unicode.trim(after)
      gap = if i == request.pieces.size - 1 { token.gap } else { after.trim_suffix(rest) }
      piece_tokens[i] = @new_token(piece.form, gap)
    }

    if not rest.is_empty() { fail :changes_text }
  }

  gets_range = request.into is :multiword and @words_in(word.token) == 1
  if gets_range {
    @tokens[word.token_index()].misc = word.misc.filter(each => side_of(each.name) is not :neither)
  }

  var entries = List<Entry>()
  for i, piece in request.pieces {
    misc = word.misc.filter(each => match side_of(each.name) {
      :left => not gets_range and i == 0
      :right => not gets_range and i == request.pieces.size - 1
      :neither => piece.attachment is none
    })

    tags = piece.tags else if piece.attachment is none { word.tags } else { Tags {} }
    var entry = Entry { ..word, form: piece.form, token: piece_tokens[i], tags, misc }
    if piece.attachment is some(asked) {
      edge = Edge { to: words[asked.head - 1].key, label: asked.relation }
      entry = Entry {
        ..entry,
        key: @new_key(),
        basic: edge,
        deps: if word.deps.is_empty() { [] } else { [edge] },
      }
    }

    entries.push(entry)
  }

  at = @place(word.key)
  @entries.replace_range(at, at + 1, entries)
  if not @has_text and piece_tokens.any(i => @tokens[i].gap is not "" | " ") { @add_text_comment() }
}

fn Attribute.is_list(self) -> Bool { @name == "CxnElt" and not @edges.is_empty() }

fn with_one_list(misc: [Attribute]) -> List<Attribute> {
  var combined = List<Attribute>()
  for each in misc {
    if not each.is_list() {
      combined.push(each)
      continue
    }

    if not combined.any(other => other.is_list()) { combined.push(each) }
    edit list = combined.first_where(other => other.is_list()) else panic("it has one by now")
    var edges = List<Edge>()
    for edge in list.edges + each.edges { edges.push_unique(edge) }
    list.edges = edges
  }

  combined
}

// A row that a join replaces. It's at an edge if it starts or ends where the joined word will.
data Replaced { id: Id, feats: Text, misc: List<Attribute>, is_first: Bool, is_last: Bool }

fn Model.replaced_rows(self, request: Join, is_whole: Bool) -> List<Replaced> {
  words = @words()
  var rows = List<Replaced>()
  for number in request.first..=request.last {
    word = words[number - 1]
    (is_first, is_last) = (number == request.first, number == request.last)
    if is_whole and (is_first or words[number - 2].token != word.token) {
      token = @tokens[word.token_index()]
      span = Span { first: Size(number), last: Size(number + @words_in(word.token) - 1) }
      rows.push(Replaced {
        id: :multiword(span),
        feats: token.feats,
        misc: token.misc,
        is_first,
        is_last: span.last == request.last,
      })
    }

    rows.push(Replaced { id: :word(Size(number)), feats: "_", misc: word.misc, is_first, is_last })
  }

  rows.map(row => Replaced { ..row, misc: without_stray_bars(row.misc) })
}

fn Replaced.is_inner(self, attribute: Attribute) -> Bool {
  match side_of(attribute.name) {
    :left => not @is_first
    :right => not @is_last
    :neither => false
  }
}

// Returns the joined word's MISC, and what it loses. The kept word's row has the first say, and
// then the others in the file's order.
fn Model.merge_misc(self, rows: [Replaced], kept: Id) -> (List<Attribute>, List<Value>) {
  var misc = List<Attribute>(), losses = List.filled(rows.size, List<Value>())
  for i in List.filled_by(rows.size, i => i).sorted_by(i => rows[i].id != kept) {
    row = rows[i]
    if row.feats != "_" {
      losses[i] = row.feats.split('|').map(text => Value { row: row.id, column: :feats, text })
    }

    earlier = copy misc
    for each in row.misc {
      loss = Value { row: row.id, column: :misc, text: @print_misc([each], has_no_gap: false) }
      if row.is_inner(each) or each.name is "CorrectForm" | "Translit" {
        if each.name != "SpaceAfter" { losses[i].push(loss) }
      } else if not earlier.any(other => other.name == each.name) {
        misc.push(each)
      } else if each.is_list() and earlier.any(other => other.is_list()) {
        misc.push(each)
      } else if each.name == "Entity" or not earlier.has(each) {
        losses[i].push(loss)
      }
    }
  }

  (misc, losses.flat_map(each => each))
}

fn clashes(rows: [Replaced], name: Str) -> Bool {
  rows.any(
    row => rows.any(
      other => other.id != row.id and row.misc.any(one => {
        one.name == name
          and other.misc.any(two => two.name == name and (two != one or name == "Entity"))
      })
    )
  )
}

fn given_attributes(values: [Text], rows: [Replaced]) -> List<Attribute> fails Refusal {
  var given = List<Attribute>()
  for value in values {
    if values_in(value) != [value] { fail :bad_value(:misc) }
    name = name_in(value)
    is_open = if name is "CorrectForm" | "Translit" {
      rows.any(row => row.misc.any(each => each.name == name))
    } else {
      clashes(rows, name)
    }

    if name is "CopyOf" | "CxnElt" or not is_open or given.any(each => each.name == name) {
      fail :not_replaceable(name)
    }

    given.push(Attribute { name, rest: value[name.size..] })
  }

  given
}

fn Model.leads_to(self, keys: [Int], word: Entry) -> Bool {
  var above = word.link().to
  while above != 0 and not keys.has(above) { above = @entries[@place(above)].link().to }
  above != 0
}

fn Model.join(edit self, request: Join) fails Refusal {
  words = @words()
  span = words[request.first - 1..request.last]
  keys = span.map(word => word.key)

  is_whole =
    span.all(word => span.count(other => other.token == word.token) == @words_in(word.token))
  if not is_whole and span.any(word => word.token != span[0].token) { fail :cuts_multiword }
  if is_whole and @spell(span).has('\t') { fail :bad_value(:form) }

  rows = @replaced_rows(request, is_whole)
  given = given_attributes(request.agreement?.values else [], rows)

  choices = List
    .filled_by(span.size, i => Size(request.first + i))
    .filter(number => not keys.has(words[number - 1].link().to))
  number = request.keep else choices[0]
  if not choices.any(choice => choice == number) { fail :not_a_choice(number) }
  kept = words[number - 1]
  if request.keep is none and choices.any(choice => words[choice - 1].link().to != kept.link().to) {
    fail :different_heads(choices.filter(choice => not @leads_to(keys, words[choice - 1])))
  }

  if @leads_to(keys, kept) { fail :makes_cycle }

  (misc, losses) = @merge_misc(rows, :word(Size(number)))
  if request.agreement is none and not losses.is_empty() { fail :would_lose(losses) }

  var joined = Entry { ..kept, form: span.map(word => word.form).join(""), misc }
  joined.tags = request.tags else kept.tags

  // A spelling goes last in what's written.
  if given.any(own => own.name is "CorrectForm" | "Translit")
      and is_whole
      and @tokens[span[span.size - 1].token_index()].gap.is_empty() {
    joined.misc.push_unique(Attribute { name: "SpaceAfter", rest: "=No" })
  }

  for own in given {
    at = joined.misc.find_where(each => each.name == own.name) else joined.misc.size
    joined.misc.retain(each => each.name != own.name)
    joined.misc.insert(at, own)
  }

  if is_whole {
    joined.form = @spell(span)
    joined.token = @new_token(joined.form, @tokens[span[span.size - 1].token_index()].gap)
  }

  has_own = kept.deps.any(edge => not keys.has(edge.to))
  joined.deps = span.flat_map(word => word.deps.filter(edge => {
    is_discarded = has_own and word.key != kept.key and edge.to == word.link().to
    not keys.has(edge.to) and not is_discarded
  }))

  var trial = copy self
  trial.replace_words(keys, joined)
  still_reached = trial.reached()
  if @reached().any(key => not still_reached.has(if keys.has(key) { kept.key } else { key })) {
    joined.deps = span.flat_map(word => word.deps.filter(edge => not keys.has(edge.to)))
  }

  @replace_words(keys, joined)
}

// The keys of the rows that the enhanced links reach from 0.
fn Model.reached(self) -> List<Int> {
  var keys: List<Int> = [0]
  for _ in @entries {
    for entry in @entries {
      if entry.deps.any(edge => keys.has(edge.to)) { keys.push_unique(entry.key) }
    }
  }

  keys
}

fn Model.replace_words(edit self, keys: [Int], joined: Entry) {
  at = @place(keys[0])
  @entries.retain(entry => not keys.has(entry.key))
  @entries.insert(at, joined)
  for edit entry in @entries {
    if edit entry.basic is some(edge) and keys.has(edge.to) { edge.to = joined.key }
    for edit edge in entry.deps {
      if keys.has(edge.to) { edge.to = joined.key }
    }

    for edit attribute in entry.misc {
      for edit edge in attribute.edges {
        if keys.has(edge.to) { edge.to = joined.key }
      }
    }
  }

  @entries[at].misc = with_one_list(@entries[at].misc)
  @sort_deps_around(joined.key)
}

// Only the joined word's DEPS are sorted, and those that lead to it or to an empty node after it.
fn Model.sort_deps_around(edit self, key: Int) {
  for i in 0..@entries.size {
    var deps = copy @entries[i].deps
    if @entries[i].key == key or deps.any(edge => @id(edge.to).cut('.').0 == @id(key)) {
      deps.sort_by(edge => (@place(edge.to), edge.label[..]))
      deps.dedup()
      @entries[i].deps = deps
    }
  }
}

fn Model.row_id(self, entry: Entry) -> Id {
  (word, empty) = @id(entry.key).cut('.')
  after = Size(word.to_int() else panic("it's a number"))
  number = empty?.to_int() else return :word(after)
  :empty(EmptyId { after, number: Size(number) })
}

fn Model.remove(edit self, id: Str) fails Refusal {
  at = @entries.find_where(entry => entry.token is none and @id(entry.key) == id)
    else fail :no_such_empty_node(id)
  var after = copy self
  key = after.entries.remove(at).key

  referring =
    after.entries.filter(entry => entry.misc.any(each => each.edges.any(edge => edge.to == key)))
  if not referring.is_empty() { fail :referred_to(referring.map(entry => @row_id(entry))) }
  if @entries[at].misc.any(each => each.name == "Entity") {
    fail :has_entity([@row_id(@entries[at])])
  }

  for edit entry in after.entries {
    if not entry.deps.any(edge => edge.to == key) { continue }
    entry.deps.retain(edge => edge.to != key)
    entry.deps.sort_by(edge => (@place(edge.to), edge.label[..]))
    entry.deps.dedup()
    if entry.deps.is_empty() and entry.basic is some(edge) { entry.deps.push(edge) }
  }

  words = after.words()
  barred = List
    .filled_by(words.size, i => Size(i + 1))
    .filter(number => words[number - 1].deps.any(edge => edge.label.has('|')))
  if not barred.is_empty() { fail :bar_in_relation(barred) }

  (was_reached, is_reached) = (@reached(), after.reached())
  cut_off =
    after.entries.filter(entry => was_reached.has(entry.key) and not is_reached.has(entry.key))
  if not cut_off.is_empty() { fail :cuts_off(cut_off.map(entry => @row_id(entry))) }
  self = after
}
