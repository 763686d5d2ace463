// The attributes in MISC that tie a row to others. `CopyOf` and `CxnElt` give those rows' IDs, so
// an edit renumbers them. `Entity` does it with brackets, which the library doesn't read.

import ./items { name_of }
import ./links { Link, Node, parse_links }
import ./misc {
  are_apart, attribute_in, attributes, bare_items, can_follow, cell_of, has_attribute, items_in,
  joining_keeps_items, meaning_of, whole_items,
}

// A coreference bracket may match one on another row. So one can't stand for another, even if
// they're written the same way.
pub fn is_bracket(attribute: Str) -> Bool { name_of(attribute) == "Entity" }

pub fn is_reference_name(name: Str) -> Bool { name is "CopyOf" | "CxnElt" }

// Returns an attribute's value, if it's one of those that refer to rows.
fn references_in(attribute: Str) -> Str? {
  (name, value) = attribute.cut('=')
  if is_reference_name(name) { value } else { none }
}

// Returns the rows that an attribute refers to. Any other attribute is just text, and so is one
// such as `CopyOf=-1`.
fn links_in_attribute(attribute: Str) -> List<Link>? {
  parse_links(try references_in(attribute), ',')
}

pub fn links_in_cell(cell: Str) -> List<Link> {
  var links = List<Link>()
  for attribute in bare_items(cell) {
    if links_in_attribute(attribute) is some(found) { links += found }
  }

  links
}

// A value such as `CxnElt=2:A,` would be read as text, so its number would go stale at an edit.
pub fn has_unclear_reference(cell: Str) -> Bool {
  bare_items(cell).any(attribute => {
    value = references_in(attribute) else return false
    links_in_attribute(attribute) is none
      and value.split(',').any(item => item.trim().get(0) is some('0'..='9'))
  })
}

// Whether this is a list of references in `CxnElt`, which can be combined with another.
pub fn is_element_list(attribute: Str) -> Bool {
  name_of(attribute) == "CxnElt" and links_in_attribute(attribute) is not none
}

// Gathers the items of all such lists in the first one, without repeats.
pub fn combine_element_lists(cell: Str) -> Text {
  claim keeps_text(cell, result)

  all = attributes(cell)
  first = all.find_where(is_element_list) else return cell
  links = Set.of(all.filter(is_element_list).flat_map(list => links_in_attribute(list) else []))
  combined = "CxnElt={links.map(link => "{link}").join(",")}"
  kept = all[..first] + [combined[..]] + all[first..].filter(each => not is_element_list(each))
  prove every text in all { can_follow(text) }
  prove every text in kept { can_follow(text) }
  prove are_apart(kept)
  prove every text in all { is_element_list(text) or kept.has(text) }
  cell_of(kept)
}

// `after` has each attribute of `before`, apart from those that may refer to rows.
pub spec fn keeps_text(before: [u8], after: [u8]) -> Bool {
  opaque

  every text: Text {
    if has_attribute(before, text) and name_of(text) is not "CopyOf" | "CxnElt" {
      has_attribute(after, text)
    }
  }
}

pub fn renumber(cell: Str, new_id: fn(Node) -> Node) -> Text {
  claim keeps_text(cell, result)

  items = whole_items(cell).map(item => renumber_item(item, new_id))
  proof joining_keeps_items(items)
  prove are_apart(items)
  prove every item in items_in(cell) {
    meaning_of(item).cut('=').0 is "CopyOf" | "CxnElt" or items.has(item)
  }

  items.join("|")
}

fn renumber_item(item: Str, new_id: fn(Node) -> Node) -> Text {
  claim result == item or can_follow(result) and meaning_of(item).cut('=').0 is "CopyOf" | "CxnElt"

  attribute = attribute_in(item)
  links = links_in_attribute(attribute) else return item
  values = links.map(link => "{Link { ..link, target: new_id(link.target) }}")
  "{name_of(attribute)}={values.join(",")}{item[attribute.size..]}"
}
