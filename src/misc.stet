// The MISC column, which is a list of attributes such as `Gloss=sea|SpaceAfter=No`.

import ./items {
  are_apart, are_whole, can_follow, is_one_item, items_in, joining_keeps_items, whole_items,
}
import ./links { Link, Node, parse_links }
import ./row { blank }

pub const no_space = "SpaceAfter=No"

// Whether `text` is just one attribute. Its value may end in bars, unless the library reads it.
pub spec fn is_attribute(text: [u8]) -> Bool {
  text.cut('|').0 is not "" | "_" and is_one_item(text) and meaning_of(text) == text
}

spec fn meaning_of(item: [u8]) -> [u8] {
  bare = item.cut('|').0
  if bare.cut('=').0 is "SpaceAfter" | "CopyOf" | "CxnElt" { bare } else { item }
}

pub spec fn has_attribute(column: [u8], text: [u8]) -> Bool { is_among(items_in(column), text) }

pub spec fn is_among(items: [[u8]], text: [u8]) -> Bool {
  is_attribute(text) and any item in items { meaning_of(item) == text }
}

// In FEATS, every bar separates two items.
pub spec fn is_feature(text: [u8]) -> Bool { text.size > 0 and text != "_" and not text.has('|') }

pub spec fn has_feature(column: [u8], text: [u8]) -> Bool {
  is_feature(text) and column.parts('|').has(text)
}

// `after` has each attribute of `before`, apart from those that may refer to rows.
pub spec fn keeps_text(before: [u8], after: [u8]) -> Bool {
  opaque

  every text: Text {
    if has_attribute(before, text) and name_of(text) is not "CopyOf" | "CxnElt" {
      has_attribute(after, text)
    }
  }
}

pub fn attributes(column: Str) -> List<Str> {
  claim every text in result { has_attribute(column, text) }
  claim every text: Text {
    if has_attribute(column, text) { result.has(text) }
  }

  whole_items(column).filter(item => not is_blank_item(item)).map(attribute_in)
}

pub fn is_blank_item(item: Str) -> Bool { item.cut('|').0 is "" | "_" }

// The bars at an item's end are part of its value, unless that's one which the library reads.
fn attribute_in(item: Str) -> Str {
  claim result == meaning_of(item)

  if name_of(item) is "SpaceAfter" | "CopyOf" | "CxnElt" { item.cut('|').0 } else { item }
}

pub fn is_one_attribute(text: Str) -> Bool {
  claim result == is_attribute(text)

  attributes(text) == [text]
}

pub fn column_of(attributes: [Str]) -> Text {
  claim if are_apart(attributes) {
    every text in attributes {
      if is_attribute(text) { has_attribute(result, text) }
    }
  }

  claim if are_whole(attributes) {
    every text: Text { has_attribute(result, text) == is_among(attributes, text) }
  }

  claim if have_no_bar(attributes) {
    every text: Text {
      has_feature(result, text) == (is_feature(text) and attributes.has(text))
    }
  }

  proof joining_keeps_parts(attributes)
  proof joining_keeps_items(attributes)
  if attributes.is_empty() { blank } else { attributes.join("|") }
}

proof fn joining_keeps_parts(parts: [[u8]]) {
  claim every part in parts { part.has('|') or parts.join("|").parts('|').has(part) }
  decreases parts.size

  if parts.size > 1 { joining_keeps_parts(parts[..parts.size - 1]) }
}

pub spec fn have_no_bar(items: [[u8]]) -> Bool {
  every item in items { not item.has('|') }
}

pub fn name_of(attribute: Str) -> Str { attribute.cut('|').0.cut('=').0 }

pub spec fn says_no_space(column: [u8]) -> Bool {
  opaque

  any part in column.parts('|') { part == "SpaceAfter=No" }
}

pub fn forbids_space(column: Str) -> Bool {
  claim result == says_no_space(column)

  column.split('|').has(no_space)
}

// A value such as `SpaceAfter=no` would be read as a space, which is unlikely to be what was meant.
pub fn has_unclear_spacing(column: Str) -> Bool {
  column.split('|').any(attribute => name_of(attribute) == "SpaceAfter" and attribute != no_space)
}

// Makes the column agree with the `gap` after its token. It's left as it is if it already does.
pub fn with_spacing(column: Str, gap: Str) -> Text {
  claim says_no_space(result) == gap.is_empty()

  if forbids_space(column) == gap.is_empty() { return column }

  var kept = attributes(column).filter(attribute => not forbids_space(attribute))
  if gap.is_empty() { kept.push(no_space) }
  proof joining_keeps_spacing(kept)
  column_of(kept)
}

proof fn joining_keeps_spacing(items: [[u8]]) {
  claim says_no_space(items.join("|")) == any item in items { says_no_space(item) }
  decreases items.size

  if items.size > 1 { joining_keeps_spacing(items[..items.size - 1]) }
}

// `NewPar=Yes` says that there's a paragraph break before the token.
fn is_spacing_before(attribute: Str) -> Bool { name_of(attribute) is "SpacesBefore" | "NewPar" }

fn is_spacing_after(attribute: Str) -> Bool {
  name_of(attribute) is "SpaceAfter" | "SpacesAfter" | "CorrectSpaceAfter"
}

// Returns only the attributes about the spacing on the given sides of a token.
pub fn spacing_of(column: Str, before: Bool, after: Bool) -> Text {
  column_of(attributes(column).filter(attribute => {
    (before and is_spacing_before(attribute)) or (after and is_spacing_after(attribute))
  }))
}

// This is false only of an attribute about the spacing on a side that isn't given.
pub fn stays_with(attribute: Str, before: Bool, after: Bool) -> Bool {
  (before or not is_spacing_before(attribute)) and (after or not is_spacing_after(attribute))
}

pub fn keeping_spacing(column: Str, before: Bool, after: Bool) -> Text {
  column_of(attributes(column).filter(attribute => stays_with(attribute, before, after)))
}

// These spell their own row's form in another way, so they're wrong for a longer one.
pub fn is_spelling(attribute: Str) -> Bool { name_of(attribute) is "CorrectForm" | "Translit" }

// A coreference bracket may match one on another row. So one can't stand for another, even if
// they're written the same way.
pub fn is_bracket(attribute: Str) -> Bool { name_of(attribute) == "Entity" }

pub fn is_reference_name(name: Str) -> Bool { name is "CopyOf" | "CxnElt" }

// Returns an attribute's value, if it's one of those that refer to rows.
fn references_in(attribute: Str) -> Str? {
  (name, value) = attribute.cut('=')
  if is_reference_name(name) { value } else { none }
}

// Returns the rows that an attribute refers to. Any other attribute is just text, and so is one
// such as `CopyOf=-1`.
fn links_in(attribute: Str) -> List<Link>? { parse_links(try references_in(attribute), ',') }

// A value such as `CxnElt=2:A,` would be read as text, so its number would go stale at an edit.
pub fn has_unclear_reference(column: Str) -> Bool {
  column.split('|').any(attribute => {
    value = references_in(attribute) else return false
    links_in(attribute) is none
      and value.split(',').any(item => item.trim().get(0) is some('0'..='9'))
  })
}

// Whether this is a list of references in `CxnElt`, which can be combined with another.
pub fn is_element_list(attribute: Str) -> Bool {
  name_of(attribute) == "CxnElt" and links_in(attribute) is not none
}

// Gathers the items of all such lists in the first one, without repeats.
pub fn combine_element_lists(column: Str) -> Text {
  claim keeps_text(column, result)

  all = attributes(column)
  first = all.find_where(is_element_list) else return column
  links = Set.of(all.filter(is_element_list).flat_map(links_of))
  combined = "CxnElt={links.map(link => "{link}").join(",")}"
  kept = all[..first] + [combined[..]] + all[first..].filter(each => not is_element_list(each))
  prove every text in all { can_follow(text) }
  prove every text in kept { can_follow(text) }
  prove are_apart(kept)
  prove every text in all { is_element_list(text) or kept.has(text) }
  column_of(kept)
}

pub fn links_of(column: Str) -> List<Link> {
  attributes(column).flat_map(attribute => links_in(attribute) else [])
}

pub fn renumber(column: Str, new_id: fn(Node) -> Node) -> Text {
  claim keeps_text(column, result)

  items = whole_items(column).map(item => renumber_item(item, new_id))
  proof joining_keeps_items(items)
  prove are_apart(items)
  prove every item in items_in(column) {
    meaning_of(item).cut('=').0 is "CopyOf" | "CxnElt" or items.has(item)
  }

  items.join("|")
}

fn renumber_item(item: Str, new_id: fn(Node) -> Node) -> Text {
  claim result == item or can_follow(result) and meaning_of(item).cut('=').0 is "CopyOf" | "CxnElt"

  attribute = attribute_in(item)
  links = links_in(attribute) else return item
  values = links.map(link => "{Link { ..link, target: new_id(link.target) }}")
  "{name_of(attribute)}={values.join(",")}{item[attribute.size..]}"
}

pub spec fn are_attributes(texts: [[u8]]) -> Bool {
  every text in texts { is_attribute(text) }
}

pub spec fn have_own_names(given: [Text]) -> Bool {
  every one in given {
    every other in given { one == other or name_of(one) != name_of(other) }
  }
}

pub spec fn is_wanted(attributes: [Text], given: [Text], text: Str) -> Bool {
  given.has(text) or attributes.has(text) and every own in given { name_of(own) != name_of(text) }
}

// Each given attribute takes the place of those with its name, or goes last if there are none.
pub fn with_given(attributes: [Text], given: [Text]) -> Text {
  claim if are_whole(attributes) and are_attributes(given) and have_own_names(given) {
    every text: Text {
      has_attribute(result, text)
        == (given.has(text)
          or is_among(attributes, text) and every own in given { name_of(own) != name_of(text) })
    }
  }

  claim if have_no_bar(attributes) and have_no_bar(given) and have_own_names(given) {
    every text: Text {
      has_feature(result, text) == (is_feature(text) and is_wanted(attributes, given, text))
    }
  }

  by_name = Map.of(given, text => (copy name_of(text), text))
  all = attributes + given
  var column = List<Str>(), placed = Set<Text>()
  for i, text in all {
    invariant every item in column { is_wanted(attributes, given, item) }
    invariant column.size <= i
      and if are_apart(attributes) and are_attributes(given) { are_apart(column) }
    invariant every item in placed { column.has(item) }
    invariant if have_own_names(given) {
      every done in 0..i {
        if is_wanted(attributes, given, all[done]) { column.has(all[done]) }
      }
    }

    match by_name.get(name_of(text)) {
      some(own) => if placed.add(own) { column.push(own) }
      none => column.push(text)
    }
  }

  column_of(column)
}
