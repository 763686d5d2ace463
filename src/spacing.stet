// What MISC says about the gaps before and after a token.

import ./items { name_of }
import ./misc { attributes, bare_items, cell_of }

const no_space = "SpaceAfter=No"

// A row's MISC, as a sentence keeps it. Its `SpaceAfter=No` may be out of date, because whether a
// space follows a token is decided by the token's gap, and splits and joins only set that.
//
// So `text` only says where `SpaceAfter=No` stands among the attributes, if it has a place yet. One
// that an edit calls for has none until the cell is `written`, and then goes last. Adding it any
// sooner would change the order in which a later join gathers the attributes.
//
// Use `text` for the other attributes. Use `written` to show the cell, or to add something that has
// to come after its `SpaceAfter=No`.
pub data StoredMisc { text: Text }

// Returns the cell as the file would have it. Only a token's own row has a `gap`.
pub fn StoredMisc.written(self, gap: Str?) -> Text {
  if gap is some(spaces) { with_spacing(@text, spaces) } else { @text }
}

// Returns the gap that a written cell stands for.
pub fn gap_after(cell: Str) -> Str {
  if forbids_space(cell) { "" } else { " " }
}

pub spec fn says_no_space(cell: [u8]) -> Bool {
  opaque

  any part in cell.parts('|') { part == "SpaceAfter=No" }
}

pub fn forbids_space(cell: Str) -> Bool {
  claim result == says_no_space(cell)

  bare_items(cell).has(no_space)
}

// A value such as `SpaceAfter=no` would be read as a space, which is unlikely to be what was meant.
pub fn has_unclear_spacing(cell: Str) -> Bool {
  bare_items(cell).any(attribute => name_of(attribute) == "SpaceAfter" and attribute != no_space)
}

// Makes the cell agree with the `gap` after its token. It's left as it is if it already does.
fn with_spacing(cell: Str, gap: Str) -> Text {
  claim says_no_space(result) == gap.is_empty()

  if forbids_space(cell) == gap.is_empty() { return cell }

  var kept = attributes(cell).filter(attribute => not forbids_space(attribute))
  if gap.is_empty() { kept.push(no_space) }
  proof joining_keeps_spacing(kept)
  cell_of(kept)
}

proof fn joining_keeps_spacing(items: [[u8]]) {
  claim says_no_space(items.join("|")) == any item in items { says_no_space(item) }
  decreases items.size

  if items.size > 1 { joining_keeps_spacing(items[..items.size - 1]) }
}

// `NewPar=Yes` says that there's a paragraph break before the token.
fn is_spacing_before(attribute: Str) -> Bool { name_of(attribute) is "SpacesBefore" | "NewPar" }

fn is_spacing_after(attribute: Str) -> Bool {
  name_of(attribute) is "SpaceAfter" | "SpacesAfter" | "CorrectSpaceAfter"
}

// Returns only the attributes about the spacing on the given sides of a token.
pub fn StoredMisc.only_spacing(self, before: Bool, after: Bool) -> StoredMisc {
  kept = attributes(@text).filter(attribute => {
    (before and is_spacing_before(attribute)) or (after and is_spacing_after(attribute))
  })

  StoredMisc { text: cell_of(kept) }
}

// This is false only of an attribute about the spacing on a side that isn't given.
pub fn stays_with(attribute: Str, before: Bool, after: Bool) -> Bool {
  (before or not is_spacing_before(attribute)) and (after or not is_spacing_after(attribute))
}

pub fn StoredMisc.keeping_spacing(self, before: Bool, after: Bool) -> StoredMisc {
  kept = attributes(@text).filter(attribute => stays_with(attribute, before, after))
  StoredMisc { text: cell_of(kept) }
}
