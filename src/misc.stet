// The attributes in a MISC cell, such as `Gloss=sea|SpaceAfter=No`. A bar separates two, unless
// it's at the end of one, so `Gloss=||A=1` has `Gloss=|` and `A=1`. spacing.stet and
// references.stet have what some of them mean.

part misc_rules, misc_proofs

import ./items {
  have_own_names, is_blank_item, is_left, join_items, name_of, with_given, without_names,
}
import ./row { blank }

// Cuts a cell into items, which keep the bars at their ends. Only the first can be empty or start
// with a bar.
pub fn whole_items(cell: Str) -> List<Str> {
  claim result == items_in(cell)

  var items = List<Str>(), start = 0
  for i in 1..cell.size {
    invariant start == 0 or starts_item(cell, start)
    invariant start <= i and every at in start + 1..i { not starts_item(cell, at) }
    invariant items == if start == 0 { [] } else { items_in(cell[..start - 1]) }

    if cell[i - 1] == '|' and cell[i] != '|' {
      items.push(cell[start..i - 1])
      start = i
    }
  }

  items.push(cell[start..])
  items
}

// Cuts a cell at every bar, which allocates nothing but drops the bars that a value ends in. So
// it's only for finding `SpaceAfter`, `CopyOf` and `CxnElt`, whose values never do.
pub inline fn bare_items(cell: Str) -> Parts { cell.split('|') }

pub fn attributes(cell: Str) -> List<Str> {
  claim every text in result { has_attribute(cell, text) }
  claim every text: Text {
    if has_attribute(cell, text) { result.has(text) }
  }

  whole_items(cell).filter(item => not is_blank_item(item)).map(attribute_in)
}

// The bars at an item's end are part of its value, unless that's one which the library reads.
pub fn attribute_in(item: Str) -> Str {
  claim result == meaning_of(item)

  if name_of(item) is "SpaceAfter" | "CopyOf" | "CxnElt" { item.cut('|').0 } else { item }
}

pub fn is_one_attribute(text: Str) -> Bool {
  claim result == is_attribute(text)

  attributes(text) == [text]
}

pub fn cell_of(attributes: [Str]) -> Text {
  claim if are_apart(attributes) {
    every text in attributes {
      if is_attribute(text) { has_attribute(result, text) }
    }
  }

  claim if are_whole(attributes) {
    every text: Text { has_attribute(result, text) == is_among(attributes, text) }
  }

  proof joining_keeps_items(attributes)
  join_items(attributes)
}

// Sets the `given` attributes, and takes out those with the `removed` names. A new one goes last.
pub fn change_attributes(cell: Str, given: [Text], removed: Set<Text>) -> Text {
  claim if are_attributes(given) and have_own_names(given) {
    every text: Text {
      has_attribute(result, text)
        == (given.has(text) or has_attribute(cell, text) and is_left(text, given, removed))
    }
  }

  with_attributes(items_without(cell, removed), given)
}

fn with_attributes(items: [Str], given: [Text]) -> Text {
  claim if are_whole(items) and are_attributes(given) and have_own_names(given) {
    every text: Text {
      has_attribute(result, text)
        == (given.has(text)
          or is_among(items, text) and every own in given { name_of(own) != name_of(text) })
    }
  }

  after = with_given(items, given)
  prove every item in items { meaning_of(item).cut('|').0.cut('=').0 == name_of(item) }
  cell_of(after)
}

// The bars at an item's end go with it, or they'd become part of the value before it.
fn items_without(cell: Str, removed: Set<Text>) -> List<Str> {
  from cell
  claim are_whole(result)
  claim every text: Text {
    is_among(result, text) == (has_attribute(cell, text) and not removed.has(name_of(text)))
  }

  if cell == blank { return [] }
  items = whole_items(cell)
  if removed.is_empty() { items } else { without_names(items, removed) }
}
