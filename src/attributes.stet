// Sets and removes single attributes in FEATS or MISC.

import ./change { Change }
import ./misc { name_of, with_given }
import ./row { Column, blank }

// Each of `changes` sets or removes a different name. They're made together, so that a long cell
// isn't read again for each one.
pub fn change_attributes(column: Column, cell: Str, changes: [Change]) -> Text {
  given = changes.filter(change => change.action is :set).map(change => change.value)
  removed = Set.of(changes.filter(change => change.action is :remove).map(change => change.value))

  kept = items_without(cell, removed)
  with_given(if column is :feats { with_new_features(kept, given) } else { kept }, given)
}

// An empty item stays, since it may be the end of a value such as `Translit=|`. But it's not worth
// keeping once the last attribute has been removed.
fn items_without(cell: Str, removed: Set<Text>) -> List<Text> {
  if cell == blank { return [] }

  items = cell.split('|').map(item => copy item)
  kept = items.filter(item => not removed.has(name_of(item)))
  if kept.size < items.size and misc.attributes(kept.join("|")).is_empty() { [] } else { kept }
}

// Puts each given feature whose name is new before the first that sorts after it, or else last.
fn with_new_features(features: [Text], given: [Text]) -> List<Text> {
  names = Set.of(features.map(feature => copy name_of(feature)))
  new = given
    .filter(feature => not names.has(name_of(feature)))
    .map(feature => (sort_key(feature), feature))
    .sorted_by(each => each.0[..])

  var merged = List<Text>(), next = 0
  for feature in features {
    key = sort_key(feature)
    while next < new.size and new[next].0 < key {
      merged.push(new[next].1)
      next += 1
    }

    merged.push(feature)
  }

  merged + new[next..].map(each => each.1)
}

fn sort_key(feature: Str) -> Text { name_of(feature).lower_ascii() }
