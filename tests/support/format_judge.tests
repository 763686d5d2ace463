// A slow, plain judge of files, written from the format and NOTES.md. It shares no code with the
// library, so it can say what a file means to someone else who opens it.

import unicode

// A run of lines that aren't empty.
pub data Block { first_line: Int, lines: List<List<u8>>, has_last_line_feed: Bool = true }

pub fn blocks_of(file: [u8]) -> List<Block> {
  var blocks = List<Block>(), is_open = false
  lines = (file.strip_prefix("\u{feff}") else file).replace("\r\n", "\n")
  for i, line in lines.split('\n').list() {
    if not line.is_empty() {
      if not is_open { blocks.push(Block { first_line: i + 1, lines: [] }) }
      blocks[blocks.size - 1].lines.push(copy line)
    }

    is_open = not line.is_empty()
  }

  if is_open { blocks[blocks.size - 1].has_last_line_feed = false }
  blocks
}

data Cells { id: Text, form: Text, head: Text, deps: Text, misc: List<Text>, all: List<Text> }

// Returns the sentence's text, or none if the block isn't a good sentence.
pub fn Block.text(self) -> Text? {
  // A sentence ends with a row, and a row ends with a line feed.
  if not @has_last_line_feed { return none }

  var comments = List<Text>(), rows = List<Cells>()
  for bytes in @lines {
    line = try bytes.utf8()
    if line.has('\r') { return none }
    if line.starts_with("#") and rows.is_empty() {
      comments.push(line)
    } else {
      rows.push(try cells_of(line))
    }
  }

  if not (has_good_ids(rows) and is_tree(rows) and rows.all(row => has_good_links(row, rows))) {
    return none
  }

  spell(try tokens_of(rows), comments)
}

fn cells_of(line: Str) -> Cells? {
  all = line.split('\t').map(cell => copy cell)
  if all.size != 10 or all.any(cell => cell == "") { return none }
  if all[3..9].any(cell => cell.has(' ')) or unicode.trim(all[1]) != all[1] { return none }

  misc = all[9].split('|').map(attribute => copy attribute)
  if misc.any(each => each.cut('=').0 == "SpaceAfter" and each != "SpaceAfter=No") { return none }
  Cells { id: all[0], form: all[1], head: all[6], deps: all[8], misc, all }
}

fn Cells.is_range(self) -> Bool { @id.has('-') }
fn Cells.is_word(self) -> Bool { not @id.has('-') and not @id.has('.') }
fn Cells.is_blank(self, columns: [Int]) -> Bool { columns.all(i => @all[i] == "_") }
fn Cells.has_gap(self) -> Bool { not @misc.has("SpaceAfter=No") }

fn has_good_ids(rows: [Cells]) -> Bool {
  word_count = rows.count(row => row.is_word())
  var word = 0, empty = 0, covered = 0
  for i, row in rows {
    if row.is_word() {
      (word, empty) = (word + 1, 0)
      if row.id != "{word}" { return false }
    } else if row.is_range() {
      last = row.id.cut('-').1?.to_int() else return false
      if row.id != "{word + 1}-{last}" or not covered <= word or not word + 1 < last <= word_count {
        return false
      }

      if not rows[i + 1].is_word() or not row.is_blank([2, 3, 4, 6, 7, 8]) { return false }
      covered = last
    } else {
      empty += 1
      if row.id != "{word}.{empty}" or not row.is_blank([6, 7]) { return false }
    }
  }

  true
}

// There's one root, and it's reached from every word.
fn is_tree(rows: [Cells]) -> Bool {
  words = rows.filter(row => row.is_word())
  for word in words {
    var at = word.id
    for _ in words {
      if at != "0" {
        at = words.first_where(other => other.id == at)?.head else return false
      }
    }

    if at != "0" { return false }
  }

  words.count(word => word.head == "0") == 1
}

fn is_number(text: Str) -> Bool {
  text.to_int() is some(n) and 0 <= n <= 1 << 56 and text == "{n}"
}

fn is_link(text: Str) -> Bool {
  (id, label) = text.cut(':')
  (word, empty) = id.cut('.')
  label != "" and is_number(word) and is_number(empty else "1") and empty != "0"
}

fn has_good_links(row: Cells, rows: [Cells]) -> Bool {
  var links: List<Str> = if row.deps == "_" { [] } else { row.deps.split('|').list() }
  if not links.all(link => is_link(link) and link.has(':')) { return false }

  for attribute in row.misc {
    value = attribute.strip_prefix("CopyOf=") else attribute.strip_prefix("CxnElt=") else continue
    items = value.split(',').list()
    if items.all(is_link) {
      links += items
    } else if items.any(item => is_number(item.trim().first_bytes(1))) {
      return false
    }
  }

  links.all(link => {
    id = link.cut(':').0
    not row.is_range() and (id == "0" or rows.any(other => other.id == id))
  })
}

// Returns none if a row that isn't a token says that no space follows it.
fn tokens_of(rows: [Cells]) -> List<Cells>? {
  var tokens = List<Cells>(), covered = 0
  for row in rows {
    if row.is_range() { covered = try row.id.cut('-').1?.to_int() }
    if row.is_range() or (row.is_word() and (try row.id.to_int()) > covered) {
      tokens.push(row)
    } else if not row.has_gap() {
      return none
    }
  }

  tokens
}

fn spell(tokens: [Cells], comments: [Text]) -> Text? {
  texts = comments.filter_map(comment => {
    (name, value) = comment[1..].cut('=')
    if name.trim() == "text" { copy unicode.trim(try value) } else { none }
  })

  if texts.size > 1 { return none }
  from_rows = tokens.map(token => token.form + if token.has_gap() { " " } else { "" }).join("")
  text = texts.first() else from_rows.trim_suffix(" ")

  var rest: Str = text
  for i, token in tokens {
    after = try rest.strip_prefix(token.form)
    rest = unicode.trim(after)
    if i < tokens.size - 1 and (rest != after) != token.has_gap() { return none }
  }

  if rest.is_empty() { text } else { none }
}
