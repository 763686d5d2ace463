// Why a MISC cell is cut into the items that were joined to make it. None of this runs.

part of misc

// Whether `text` is still an item of its own when it comes after a bar.
pub spec fn can_follow(text: [u8]) -> Bool { text.size > 0 and text[0] != '|' }

pub spec fn are_apart(items: [[u8]]) -> Bool {
  every i in 1..items.size { can_follow(items[i]) }
}

pub spec fn are_whole(items: [[u8]]) -> Bool {
  are_apart(items) and every item in items { is_one_item(item) }
}

proof fn one_bar_separates(left: [u8], right: [u8]) {
  require can_follow(right)
  claim items_in(left + "|" + right) == items_in(left) + items_in(right)
  decreases right.size

  start = last_start(right, right.size)
  if start > 0 { one_bar_separates(left, right[..start - 1]) }
}

pub proof fn joining_keeps_items(items: [[u8]]) {
  claim if are_apart(items) {
    every item in items {
      if is_one_item(item) { items_in(items.join("|")).has(item) }
    }
  }

  claim if items.size > 0 and are_whole(items) { items_in(items.join("|")) == items }
  decreases items.size

  if items.size > 1 and are_apart(items) {
    joining_keeps_items(items[..items.size - 1])
    one_bar_separates(items[..items.size - 1].join("|"), items[items.size - 1])
  }
}
