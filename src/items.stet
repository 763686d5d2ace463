// What FEATS and MISC have in common: a cell is a list of named items, with a bar between each two.
// They differ in how a cell is cut, so feats.stet and misc.stet each do that for themselves.

import ./row { blank }

pub fn name_of(item: Str) -> Str { item.cut('|').0.cut('=').0 }

pub fn is_blank_item(item: Str) -> Bool { item.cut('|').0 is "" | "_" }

pub fn join_items(items: [Str]) -> Text {
  if items.is_empty() { blank } else { items.join("|") }
}

// A blank item stays, but isn't worth keeping once the last named one has been removed.
pub fn without_names(items: [Str], removed: Set<Text>) -> List<Str> {
  from items

  kept = items.filter(item => not removed.has(name_of(item)))
  if kept.size < items.size and kept.all(is_blank_item) { [] } else { kept }
}

// Each given item takes the place of those with its name, or goes last if there are none.
pub fn with_given(items: [Str], given: [Text]) -> List<Str> {
  claim every item in result { is_wanted(items, given, item) }
  claim if have_own_names(given) {
    every text: Text {
      if is_wanted(items, given, text) { result.has(text) }
    }
  }

  claim keeps_first_item_first(items, given, result)

  by_name = Map.of(given, text => (name_of(text), text[..]))
  all = items + given.map(text => text[..])
  var after = List<Str>(), placed = Set<Str>()
  for i, text in all {
    invariant every item in after { is_wanted(items, given, item) }
    invariant after.size <= i and keeps_first_item_first(items, given, after)
    invariant every item in placed { after.has(item) }
    invariant if have_own_names(given) {
      every done in 0..i {
        if is_wanted(items, given, all[done]) { after.has(all[done]) }
      }
    }

    match by_name.get(name_of(text)) {
      some(own) => if placed.add(own) { after.push(own) }
      none => after.push(text)
    }
  }

  after
}

pub spec fn have_own_names(given: [Text]) -> Bool {
  every one in given {
    every other in given { one == other or name_of(one) != name_of(other) }
  }
}

// Whether `text` has a name that's neither set nor removed.
pub spec fn is_left(text: Str, given: [Text], removed: Set<Text>) -> Bool {
  not removed.has(name_of(text)) and every own in given { name_of(own) != name_of(text) }
}

pub spec fn is_wanted(items: [[u8]], given: [Text], text: Str) -> Bool {
  given.has(text) or items.has(text) and every own in given { name_of(own) != name_of(text) }
}

// A cell's first item may be empty, and in MISC that would add a bar to any value before it.
pub spec fn keeps_first_item_first(items: [[u8]], given: [Text], after: [[u8]]) -> Bool {
  every i in 1..after.size {
    given.has(after[i]) or any j in 1..items.size { items[j] == after[i] }
  }
}
