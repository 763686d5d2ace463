// One line of the table, with its ten columns.

import unicode

pub table Column | label: Str | allows_spaces: Bool {
  id             | "ID"       | false
  form           | "FORM"     | true
  lemma          | "LEMMA"    | true
  upos           | "UPOS"     | false
  xpos           | "XPOS"     | false
  feats          | "FEATS"    | false
  head           | "HEAD"     | false
  relation       | "DEPREL"   | false
  deps           | "DEPS"     | false
  misc           | "MISC"     | true
}

// What a column holds when it has no value.
pub const blank = "_"

// The columns that describe a word. The library gives them no meaning, and only looks inside one
// when a correction sets or removes a feature in FEATS.
pub data Tags { lemma: Text = blank, upos: Text = blank, xpos: Text = blank, feats: Text = blank }

// The words from `first` to `last`, including both.
pub data Span { first: Size, last: Size }

// The ID `5.2` is the second empty node after word 5.
pub data EmptyId { after: Size, number: Size }

pub type Id = word(Size) | multiword(Span) | empty(EmptyId)

Id is Shown {
  fn text(self) -> Text {
    match self {
      :word(number) => "{number}"
      :multiword(span) => "{span.first}-{span.last}"
      :empty(id) => "{id.after}.{id.number}"
    }
  }
}

// A row as it's written in the file. Only a word has a `head`.
pub data Row { id: Id, form: Text, tags: Tags, head: Size?, relation: Text, deps: Text, misc: Text }

// One feature in a row's FEATS, or one attribute in its MISC, such as `Gloss=sea`.
pub data Value { row: Id, column: Column, text: Text }

pub type BadRow = column_count(Size) | bad_value(Column)

// Whether `value` can be written in `column`, and be read back as it is.
pub fn Column.accepts(self, value: Str) -> Bool {
  if value.is_empty() or value.bytes.any(byte => byte is '\t' | '\n' | '\r') { return false }
  if self is :form {
    // A space at either end couldn't be told from the spacing between tokens.
    return unicode.trim(value).size == value.size
  }

  @allows_spaces or not value.has(' ')
}

pub fn Row.parse(line: Str) -> Row fails BadRow {
  values = line.split('\t').list()
  [id, form, lemma, upos, xpos, feats, head, relation, deps, misc] =
    values else fail :column_count(values.size)

  if Column.all.first_where(column => not column.accepts(values[Int(column)])) is some(column) {
    fail :bad_value(column)
  }

  Row {
    id: parse_id(id) else fail :bad_value(:id),
    form,
    tags: Tags { lemma, upos, xpos, feats },
    head: if head == blank { none } else { parse_number(head) else fail :bad_value(:head) },
    relation,
    deps,
    misc,
  }
}

pub fn parse_id(text: Str) -> Id? {
  if text.cut('-') is (first, some(last)) {
    return :multiword(Span { first: try parse_number(first), last: try parse_number(last) })
  }

  if text.cut('.') is (after, some(number)) {
    return :empty(EmptyId { after: try parse_number(after), number: try parse_number(number) })
  }

  :word(try parse_number(text))
}

// A leading zero is refused, since `1.01` and `1.1` would otherwise be the same ID.
pub fn parse_number(text: Str) -> Size? {
  if text.size > 1 and text[0] == '0' { return none }
  Size.of(try text.parse_digits(10))
}

spec fn id_cell(id: Id) -> [u8] {
  match id {
    :word(number) => signed_decimal(number)
    :multiword(span) => signed_decimal(span.first) + "-" + signed_decimal(span.last)
    :empty(empty) => signed_decimal(empty.after) + "." + signed_decimal(empty.number)
  }
}

// A row's line in the file. This repeats `Row.write` on purpose, to check it.
pub spec fn line_of(row: Row) -> [u8] {
  opaque

  head: [u8] = if row.head is some(number) { signed_decimal(number) } else { "_" }
  tags = row.tags.lemma + "\t" + row.tags.upos + "\t" + row.tags.xpos + "\t" + row.tags.feats
  links = head + "\t" + row.relation + "\t" + row.deps
  id_cell(row.id) + "\t" + row.form + "\t" + tags + "\t" + links + "\t" + row.misc + "\n"
}

pub fn Row.write(self, edit out: Text) {
  claim out == old out + line_of(self)

  head = if @head is some(number) { "{number}" } else { blank }
  out.add("{@id}\t{@form}\t{@tags.lemma}\t{@tags.upos}\t{@tags.xpos}\t{@tags.feats}\t")
  out.add("{head}\t{@relation}\t{@deps}\t{@misc}\n")
}
