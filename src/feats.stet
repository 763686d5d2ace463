// The features in a FEATS cell, such as `Case=Nom|Number=Sing`. Every bar separates two items.

import ./items { have_own_names, is_left, join_items, name_of, with_given, without_names }
import ./row { blank }

pub fn feature_items(cell: Str) -> List<Str> {
  if cell == blank { [] } else { cell.split('|').list() }
}

// Sets the `given` features, and takes out those with the `removed` names.
pub fn change_features(cell: Str, given: [Text], removed: Set<Text>) -> Text {
  claim if (every text in given { is_feature(text) }) and have_own_names(given) {
    every text: Text {
      has_feature(result, text)
        == (given.has(text) or has_feature(cell, text) and is_left(text, given, removed))
    }
  }

  cell_of(with_given(with_new_features(items_without(cell, removed), given), given))
}

fn items_without(cell: Str, removed: Set<Text>) -> List<Str> {
  from cell
  claim have_no_bar(result)
  claim every text: Text {
    (is_feature(text) and result.has(text))
      == (has_feature(cell, text) and not removed.has(name_of(text)))
  }

  without_names(feature_items(cell), removed)
}

// Puts each given feature whose name is new before the first that sorts after it, or else last.
fn with_new_features(features: [Str], given: [Text]) -> List<Str> {
  claim every item in result { features.has(item) or given.has(item) }
  claim every item in features { result.has(item) }

  names = Set.of(features.map(feature => copy name_of(feature)))
  new = given
    .map(feature => feature[..])
    .filter(feature => not names.has(name_of(feature)))
    .map(feature => (sort_key(feature), feature))
    .sorted_by(each => each.0[..])

  var merged = List<Str>(), next = 0
  for i, feature in features {
    key = sort_key(feature)
    while next < new.size and new[next].0 < key {
      invariant every item in merged { features.has(item) or given.has(item) }
      invariant every done in 0..i { merged.has(features[done]) }

      merged.push(new[next].1)
      next += 1
    }

    merged.push(feature)
  }

  merged + new[next..].map(each => each.1)
}

fn sort_key(feature: Str) -> Text { name_of(feature).lower_ascii() }

fn cell_of(features: [Str]) -> Text {
  claim if have_no_bar(features) {
    every text: Text {
      has_feature(result, text) == (is_feature(text) and features.has(text))
    }
  }

  join_items(features)
}

pub spec fn is_feature(text: [u8]) -> Bool { text.size > 0 and text != "_" and not text.has('|') }

pub spec fn has_feature(cell: [u8], text: [u8]) -> Bool {
  is_feature(text) and cell.parts('|').has(text)
}

spec fn have_no_bar(items: [[u8]]) -> Bool {
  every item in items { not item.has('|') }
}
