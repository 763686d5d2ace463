// Cuts a MISC cell into items. A bar separates two items, unless it's at the end of one, so
// `Gloss=||A=1` has `Gloss=|` and `A=1`. Only the first item can be empty or start with a bar.

pub fn whole_items(cell: Str) -> List<Str> {
  claim result == items_in(cell)

  var items = List<Str>(), start = 0
  for i in 1..cell.size {
    invariant start == 0 or starts_item(cell, start)
    invariant start <= i and every at in start + 1..i { not starts_item(cell, at) }
    invariant items == if start == 0 { [] } else { items_in(cell[..start - 1]) }

    if cell[i - 1] == '|' and cell[i] != '|' {
      items.push(cell[start..i - 1])
      start = i
    }
  }

  items.push(cell[start..])
  items
}

spec fn starts_item(cell: [u8], at: Int) -> Bool {
  1 <= at < cell.size and cell[at - 1] == '|' and cell[at] != '|'
}

// Any bars in `text` are at its end.
pub spec fn is_one_item(text: [u8]) -> Bool {
  every at in 1..text.size { not starts_item(text, at) }
}

// Whether `text` is still an item of its own when it comes after a bar.
pub spec fn can_follow(text: [u8]) -> Bool { text.size > 0 and text[0] != '|' }

pub spec fn are_apart(items: [[u8]]) -> Bool {
  every i in 1..items.size { can_follow(items[i]) }
}

pub spec fn are_whole(items: [[u8]]) -> Bool {
  are_apart(items) and every item in items { is_one_item(item) }
}

// Where the last item that starts before `end` does.
spec fn last_start(cell: [u8], end: Int) -> Int {
  claim result == 0 or result < end and starts_item(cell, result)
  claim every at in result + 1..end { not starts_item(cell, at) }

  if end <= 1 {
    0
  } else if starts_item(cell, end - 1) {
    end - 1
  } else {
    last_start(cell, end - 1)
  }
}

pub spec fn items_in(cell: [u8]) -> [[u8]] {
  claim result.size > 0 and are_whole(result)

  start = last_start(cell, cell.size)
  if start == 0 { [cell] } else { items_in(cell[..start - 1]) + [cell[start..]] }
}

proof fn one_bar_separates(left: [u8], right: [u8]) {
  require can_follow(right)
  claim items_in(left + "|" + right) == items_in(left) + items_in(right)
  decreases right.size

  start = last_start(right, right.size)
  if start > 0 { one_bar_separates(left, right[..start - 1]) }
}

pub proof fn joining_keeps_items(items: [[u8]]) {
  claim if are_apart(items) {
    every item in items {
      if is_one_item(item) { items_in(items.join("|")).has(item) }
    }
  }

  claim if items.size > 0 and are_whole(items) { items_in(items.join("|")) == items }
  decreases items.size

  if items.size > 1 and are_apart(items) {
    joining_keeps_items(items[..items.size - 1])
    one_bar_separates(items[..items.size - 1].join("|"), items[items.size - 1])
  }
}
