// Sets and removes single attributes in FEATS or MISC.

import ./change { Change }
import ./items { are_whole, whole_items }
import ./misc {
  are_attributes, has_attribute, has_feature, have_no_bar, have_own_names, is_among, is_attribute,
  is_feature, name_of, with_given,
}
import ./row { Column, blank }

spec fn is_in(column: Column, cell: Str, text: Str) -> Bool {
  if column is :misc { has_attribute(cell, text) } else { has_feature(cell, text) }
}

// `after` has the attributes that are set, and those of `before` whose names no change has.
pub spec fn has_changed_attributes(
  column: Column,
  before: Str,
  changes: [Change],
  after: Str,
) -> Bool {
  opaque

  every text: Text {
    is_set = any change in changes { change.action is :set and change.value == text }
    is_left = every change in changes { name_of(change.value) != name_of(text) }
    is_in(column, after, text) == (is_set or is_left and is_in(column, before, text))
  }
}

pub spec fn are_single(column: Column, changes: [Change]) -> Bool {
  every one in changes {
    one.action is not :replace
      and (if column is :misc { is_attribute(one.value) } else { is_feature(one.value) })
      and every other in changes { one == other or name_of(one.value) != name_of(other.value) }
  }
}

// Each of `changes` sets or removes a different name. They're made together, so that a long cell
// isn't read again for each one.
pub fn change_attributes(column: Column, cell: Str, changes: [Change]) -> Text {
  proved require are_single(column, changes)
  claim has_changed_attributes(column, cell, changes, result)

  given = changes.filter(change => change.action is :set).map(change => change.value)
  removed = Set.of(
    changes.filter(change => change.action is :remove).map(change => copy name_of(change.value))
  )

  kept = items_without(column, cell, removed)
  prove have_own_names(given)
    and if column is :misc { are_attributes(given) } else { have_no_bar(given) }
  after = with_given(if column is :feats { with_new_features(kept, given) } else { kept }, given)
  prove every text: Text {
    given.has(text) == any change in changes { change.action is :set and change.value == text }
  }

  prove every text: Text {
    (not removed.has(name_of(text)) and every own in given { name_of(own) != name_of(text) })
      == every change in changes { name_of(change.value) != name_of(text) }
  }

  prove every text: Text {
    is_in(column, after, text)
      == (given.has(text)
        or is_in(column, cell, text)
          and not removed.has(name_of(text))
          and every own in given { name_of(own) != name_of(text) })
  } by {
    cases column is :misc
  }

  after
}

// In MISC, the bars at an item's end go with it, or they'd become part of the value before it. A
// blank item stays, but isn't worth keeping once the last attribute has been removed.
fn items_without(column: Column, cell: Str, removed: Set<Text>) -> List<Text> {
  claim if column is :misc { are_whole(result) } else { have_no_bar(result) }
  claim every text: Text {
    is_kept = if column is :misc {
      is_among(result, text)
    } else {
      is_feature(text) and result.has(text)
    }

    is_kept == (is_in(column, cell, text) and not removed.has(name_of(text)))
  }

  if cell == blank { return [] }

  items = if column is :misc { whole_items(cell) } else { cell.split('|').list() }
  kept = items.filter(item => not removed.has(name_of(item))).map(item => copy item)
  if kept.size < items.size and kept.all(item => misc.is_blank_item(item)) { [] } else { kept }
}

// Puts each given feature whose name is new before the first that sorts after it, or else last.
fn with_new_features(features: [Text], given: [Text]) -> List<Text> {
  claim every item in result { features.has(item) or given.has(item) }
  claim every item in features { result.has(item) }

  names = Set.of(features.map(feature => copy name_of(feature)))
  new = given
    .filter(feature => not names.has(name_of(feature)))
    .map(feature => (sort_key(feature), feature))
    .sorted_by(each => each.0[..])

  var merged = List<Text>(), next = 0
  for i, feature in features {
    key = sort_key(feature)
    while next < new.size and new[next].0 < key {
      invariant every item in merged { features.has(item) or given.has(item) }
      invariant every done in 0..i { merged.has(features[done]) }

      merged.push(new[next].1)
      next += 1
    }

    merged.push(feature)
  }

  merged + new[next..].map(each => each.1)
}

fn sort_key(feature: Str) -> Text { name_of(feature).lower_ascii() }
