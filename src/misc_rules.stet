// Which attributes a MISC cell has, in the terms that the claims use. None of this runs.

part of misc

spec fn starts_item(cell: [u8], at: Int) -> Bool {
  1 <= at < cell.size and cell[at - 1] == '|' and cell[at] != '|'
}

// Any bars in `text` are at its end.
pub spec fn is_one_item(text: [u8]) -> Bool {
  every at in 1..text.size { not starts_item(text, at) }
}

// Where the last item that starts before `end` does.
spec fn last_start(cell: [u8], end: Int) -> Int {
  claim result == 0 or result < end and starts_item(cell, result)
  claim every at in result + 1..end { not starts_item(cell, at) }

  if end <= 1 {
    0
  } else if starts_item(cell, end - 1) {
    end - 1
  } else {
    last_start(cell, end - 1)
  }
}

pub spec fn items_in(cell: [u8]) -> [[u8]] {
  claim result.size > 0 and are_whole(result)

  start = last_start(cell, cell.size)
  if start == 0 { [cell] } else { items_in(cell[..start - 1]) + [cell[start..]] }
}

// Whether `text` is just one attribute. Its value may end in bars, unless the library reads it.
pub spec fn is_attribute(text: [u8]) -> Bool {
  text.cut('|').0 is not "" | "_" and is_one_item(text) and meaning_of(text) == text
}

pub spec fn meaning_of(item: [u8]) -> [u8] {
  bare = item.cut('|').0
  if bare.cut('=').0 is "SpaceAfter" | "CopyOf" | "CxnElt" { bare } else { item }
}

pub spec fn has_attribute(cell: [u8], text: [u8]) -> Bool { is_among(items_in(cell), text) }

pub spec fn is_among(items: [[u8]], text: [u8]) -> Bool {
  is_attribute(text) and any item in items { meaning_of(item) == text }
}

pub spec fn are_attributes(texts: [[u8]]) -> Bool {
  every text in texts { is_attribute(text) }
}
