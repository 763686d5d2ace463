// What it means for the enhanced links to reach a row, in the terms that the claims use. None of
// this runs.

part of enhanced

pub spec fn last_row(sentence: Sentence) -> Int { sentence.words.size + sentence.empty_nodes.size }

// Whether `node` is the ID of `row`.
pub spec fn names(sentence: Sentence, node: Node, row: Int) -> Bool {
  if row <= sentence.words.size { return node.empty == 0 and node.word == row }
  row <= last_row(sentence) and sentence.empty_nodes[row - sentence.words.size - 1].id == node
}

// Whether one of `links` leads to `head`.
pub spec fn points_to(sentence: Sentence, links: [Link], head: Int) -> Bool {
  any link in links { names(sentence, link.target, head) }
}

// This repeats `links_of` on purpose, to check it.
pub spec fn deps_of(sentence: Sentence, row: Int) -> [Link] {
  if not 1 <= row <= last_row(sentence) { return [] }
  if row <= sentence.words.size { return sentence.annotations[row - 1].deps }
  sentence.empty_nodes[row - sentence.words.size - 1].annotation.deps
}

pub spec fn depends_on(sentence: Sentence, row: Int, head: Int) -> Bool {
  opaque

  points_to(sentence, deps_of(sentence, row), head)
}

// The rows from `first` to `last`, which a path mustn't touch.
pub spec data LeftOut { first: Int, last: Int }

pub spec fn none_left_out() -> LeftOut { LeftOut { first: 1, last: 0 } }

pub spec fn LeftOut.has(self, row: Int) -> Bool { @first <= row <= @last }

// Whether at most `steps` links lead from `row` to 0, without touching the rows that are left out.
pub spec fn is_within(sentence: Sentence, left_out: LeftOut, row: Int, steps: Int) -> Bool {
  decreases steps

  if row == 0 { return true }
  if steps <= 0 or left_out.has(row) { return false }
  any head in 0..=last_row(sentence) {
    depends_on(sentence, row, head) and is_within(sentence, left_out, head, steps - 1)
  }
}

// `any count: Int` would only cover 64 bits, so a proof couldn't always add a step to a path. The
// Int in a `spec data` has no limit.
pub spec data Steps { count: Int }

pub spec fn is_reached_around(sentence: Sentence, left_out: LeftOut, row: Int) -> Bool {
  opaque

  any steps: Steps { is_within(sentence, left_out, row, steps.count) }
}

pub spec fn is_reached(sentence: Sentence, row: Int) -> Bool {
  is_reached_around(sentence, none_left_out(), row)
}

spec fn is_cut_off(before: Sentence, after: Sentence, row: Int) -> Bool {
  is_reached(before, row) and not is_reached(after, row)
}

// Each row that was reached still is, after an edit that moves no row.
pub spec fn keeps_reach(before: Sentence, after: Sentence) -> Bool {
  opaque

  every row in 1..=last_row(before) { not is_cut_off(before, after, row) }
}

spec fn is_id_of(sentence: Sentence, id: Id, row: Int) -> Bool {
  match id {
    :word(word) => names(sentence, Node { word }, row)
    :empty(empty) => names(sentence, Node { word: empty.after, empty: empty.number }, row)
    :multiword(_) => false
  }
}

// `listed` has the ID of each row that's cut off, and no other.
pub spec fn are_cut_off(before: Sentence, after: Sentence, listed: [Id]) -> Bool {
  opaque

  (every id in listed {
    any row in 1..=last_row(before) { is_cut_off(before, after, row) and is_id_of(before, id, row) }
  })
    and every row in 1..=last_row(before) {
      if is_cut_off(before, after, row) {
        any id in listed { is_id_of(before, id, row) }
      }
    }
}
