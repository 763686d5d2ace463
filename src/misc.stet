// The MISC column, which is a list of attributes such as `Gloss=sea|SpaceAfter=No`.

import ./items {
  are_apart, are_whole, can_follow, is_one_item, items_in, joining_keeps_items, whole_items,
}
import ./row { blank }

// Whether `text` is just one attribute. Its value may end in bars, unless the library reads it.
pub spec fn is_attribute(text: [u8]) -> Bool {
  text.cut('|').0 is not "" | "_" and is_one_item(text) and meaning_of(text) == text
}

pub spec fn meaning_of(item: [u8]) -> [u8] {
  bare = item.cut('|').0
  if bare.cut('=').0 is "SpaceAfter" | "CopyOf" | "CxnElt" { bare } else { item }
}

pub spec fn has_attribute(column: [u8], text: [u8]) -> Bool { is_among(items_in(column), text) }

pub spec fn is_among(items: [[u8]], text: [u8]) -> Bool {
  is_attribute(text) and any item in items { meaning_of(item) == text }
}

// In FEATS, every bar separates two items.
pub spec fn is_feature(text: [u8]) -> Bool { text.size > 0 and text != "_" and not text.has('|') }

pub spec fn has_feature(column: [u8], text: [u8]) -> Bool {
  is_feature(text) and column.parts('|').has(text)
}

pub fn attributes(column: Str) -> List<Str> {
  claim every text in result { has_attribute(column, text) }
  claim every text: Text {
    if has_attribute(column, text) { result.has(text) }
  }

  whole_items(column).filter(item => not is_blank_item(item)).map(attribute_in)
}

// Cuts a cell at every bar, which allocates nothing but drops the bars that a value ends in. So
// it's only for finding `SpaceAfter`, `CopyOf` and `CxnElt`, whose values never do.
pub inline fn bare_items(column: Str) -> Parts { column.split('|') }

pub fn is_blank_item(item: Str) -> Bool { item.cut('|').0 is "" | "_" }

// The bars at an item's end are part of its value, unless that's one which the library reads.
pub fn attribute_in(item: Str) -> Str {
  claim result == meaning_of(item)

  if name_of(item) is "SpaceAfter" | "CopyOf" | "CxnElt" { item.cut('|').0 } else { item }
}

pub fn is_one_attribute(text: Str) -> Bool {
  claim result == is_attribute(text)

  attributes(text) == [text]
}

pub fn column_of(attributes: [Str]) -> Text {
  claim if are_apart(attributes) {
    every text in attributes {
      if is_attribute(text) { has_attribute(result, text) }
    }
  }

  claim if are_whole(attributes) {
    every text: Text { has_attribute(result, text) == is_among(attributes, text) }
  }

  claim if have_no_bar(attributes) {
    every text: Text {
      has_feature(result, text) == (is_feature(text) and attributes.has(text))
    }
  }

  proof joining_keeps_parts(attributes)
  proof joining_keeps_items(attributes)
  if attributes.is_empty() { blank } else { attributes.join("|") }
}

proof fn joining_keeps_parts(parts: [[u8]]) {
  claim every part in parts { part.has('|') or parts.join("|").parts('|').has(part) }
  decreases parts.size

  if parts.size > 1 { joining_keeps_parts(parts[..parts.size - 1]) }
}

pub spec fn have_no_bar(items: [[u8]]) -> Bool {
  every item in items { not item.has('|') }
}

pub fn name_of(attribute: Str) -> Str { attribute.cut('|').0.cut('=').0 }

pub spec fn are_attributes(texts: [[u8]]) -> Bool {
  every text in texts { is_attribute(text) }
}

pub spec fn have_own_names(given: [Text]) -> Bool {
  every one in given {
    every other in given { one == other or name_of(one) != name_of(other) }
  }
}

pub spec fn is_wanted(attributes: [Text], given: [Text], text: Str) -> Bool {
  given.has(text) or attributes.has(text) and every own in given { name_of(own) != name_of(text) }
}

// Each given attribute takes the place of those with its name, or goes last if there are none.
pub fn with_given(attributes: [Text], given: [Text]) -> Text {
  claim if are_whole(attributes) and are_attributes(given) and have_own_names(given) {
    every text: Text {
      has_attribute(result, text)
        == (given.has(text)
          or is_among(attributes, text) and every own in given { name_of(own) != name_of(text) })
    }
  }

  claim if have_no_bar(attributes) and have_no_bar(given) and have_own_names(given) {
    every text: Text {
      has_feature(result, text) == (is_feature(text) and is_wanted(attributes, given, text))
    }
  }

  by_name = Map.of(given, text => (copy name_of(text), text))
  all = attributes + given
  var column = List<Str>(), placed = Set<Text>()
  for i, text in all {
    invariant every item in column { is_wanted(attributes, given, item) }
    invariant column.size <= i
      and if are_apart(attributes) and are_attributes(given) { are_apart(column) }
    invariant every item in placed { column.has(item) }
    invariant if have_own_names(given) {
      every done in 0..i {
        if is_wanted(attributes, given, all[done]) { column.has(all[done]) }
      }
    }

    match by_name.get(name_of(text)) {
      some(own) => if placed.add(own) { column.push(own) }
      none => column.push(text)
    }
  }

  column_of(column)
}
