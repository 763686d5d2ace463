// What it means for the enhanced links to reach a row, in the terms that the claims use. None of
// this runs.

part of enhanced

pub spec fn last_row(sentence: Sentence) -> Int { sentence.words.size + sentence.empty_nodes.size }

// Whether `node` is the ID of `row`.
pub spec fn names(sentence: Sentence, node: Node, row: Int) -> Bool {
  if row <= sentence.words.size { return node.empty == 0 and node.word == row }
  row <= last_row(sentence) and sentence.empty_nodes[row - sentence.words.size - 1].id == node
}

// Whether one of `links` leads to `head`.
pub spec fn points_to(sentence: Sentence, links: [Link], head: Int) -> Bool {
  any link in links { names(sentence, link.target, head) }
}

// This repeats `links_of` on purpose, to check it.
pub spec fn deps_of(sentence: Sentence, row: Int) -> [Link] {
  if not 1 <= row <= last_row(sentence) { return [] }
  if row <= sentence.words.size { return sentence.annotations[row - 1].deps }
  sentence.empty_nodes[row - sentence.words.size - 1].annotation.deps
}

pub spec fn depends_on(sentence: Sentence, row: Int, head: Int) -> Bool {
  opaque

  points_to(sentence, deps_of(sentence, row), head)
}

// Whether at most `steps` links lead from `row` to 0, without touching the words from `first` to
// `last`.
pub spec fn is_within(sentence: Sentence, first: Int, last: Int, row: Int, steps: Int) -> Bool {
  decreases steps

  if row == 0 { return true }
  if steps <= 0 or first <= row <= last { return false }
  any head in 0..=last_row(sentence) {
    depends_on(sentence, row, head) and is_within(sentence, first, last, head, steps - 1)
  }
}

pub spec data Steps { count: Int }

pub spec fn is_reached_around(sentence: Sentence, first: Int, last: Int, row: Int) -> Bool {
  opaque

  any steps: Steps { is_within(sentence, first, last, row, steps.count) }
}

// No word is left out here.
pub spec fn is_reached(sentence: Sentence, row: Int) -> Bool {
  is_reached_around(sentence, 1, 0, row)
}

// Whether one of `links` leads to a row that's reached without the words from `first` to `last`.
pub spec fn have_way_out(sentence: Sentence, first: Int, last: Int, links: [Link]) -> Bool {
  any head in 0..=last_row(sentence) {
    points_to(sentence, links, head) and is_reached_around(sentence, first, last, head)
  }
}

pub proof fn within_is_reached(sentence: Sentence, first: Int, last: Int, row: Int, count: Int) {
  require is_within(sentence, first, last, row, count)
  claim is_reached_around(sentence, first, last, row)
}

pub proof fn one_more_link(sentence: Sentence, first: Int, last: Int, row: Int, head: Int) {
  require not first <= row <= last, 0 <= head <= last_row(sentence)
  require depends_on(sentence, row, head), is_reached_around(sentence, first, last, head)
  claim is_reached_around(sentence, first, last, row)

  prove every steps: Steps {
    if is_within(sentence, first, last, head, steps.count) {
      is_reached_around(sentence, first, last, row)
    }
  } by {
    within_is_reached(sentence, first, last, row, max(steps.count, 0) + 1)
  }
}

// Whether a search is done with `head`, leaves it out or has it waiting.
spec fn is_covered(first: Int, last: Int, is_done: [Bool], waiting: [Size], head: Int) -> Bool {
  0 <= head < is_done.size and is_done[head]
    or first <= head <= last
    or any each in waiting { each == head }
}

// The search hasn't come to 0, and covers each row that a done one depends on.
spec fn is_closed(
  sentence: Sentence,
  first: Int,
  last: Int,
  is_done: [Bool],
  waiting: [Size],
) -> Bool {
  is_done.size == last_row(sentence) + 1 and not is_done[0] and every row in 0..is_done.size {
    every head in 0..is_done.size {
      if is_done[row] and depends_on(sentence, row, head) {
        is_covered(first, last, is_done, waiting, head)
      }
    }
  }
}

proof fn closed_is_cut_off(
  sentence: Sentence,
  first: Int,
  last: Int,
  is_done: [Bool],
  row: Int,
  steps: Int,
) {
  require first >= 1,
    is_closed(sentence, first, last, is_done, []),
    is_covered(first, last, is_done, [], row)
  claim not is_within(sentence, first, last, row, steps)
  decreases steps

  if steps > 0 and not first <= row <= last {
    prove every head in 0..=last_row(sentence) {
      if depends_on(sentence, row, head) { not is_within(sentence, first, last, head, steps - 1) }
    } by {
      closed_is_cut_off(sentence, first, last, is_done, head, steps - 1)
    }
  }
}

// Each link of the rows outside the words from `first` to `last` is still there after an edit,
// which takes each row to `moved(row)`.
pub spec fn carries_links(
  before: Sentence,
  after: Sentence,
  first: Int,
  last: Int,
  moved: fn(Int) -> Int,
) -> Bool {
  moved(0) == 0 and every head in 0..=last_row(before) {
    0 <= moved(head) <= last_row(after) and every row in 1..=last_row(before) {
      if not first <= row <= last and depends_on(before, row, head) {
        depends_on(after, moved(row), moved(head))
      }
    }
  }
}

pub proof fn path_is_carried(
  before: Sentence,
  after: Sentence,
  first: Int,
  last: Int,
  moved: fn(Int) -> Int,
  row: Int,
) {
  require carries_links(before, after, first, last, moved), 0 <= row <= last_row(before)
  claim if is_reached_around(before, first, last, row) { is_reached(after, moved(row)) }

  prove every steps: Steps {
    if is_within(before, first, last, row, steps.count) { is_reached(after, moved(row)) }
  } by {
    steps_are_carried(before, after, first, last, moved, row, steps.count)
  }
}

proof fn steps_are_carried(
  before: Sentence,
  after: Sentence,
  first: Int,
  last: Int,
  moved: fn(Int) -> Int,
  row: Int,
  steps: Int,
) {
  require carries_links(before, after, first, last, moved), 0 <= row <= last_row(before)
  require is_within(before, first, last, row, steps)
  claim is_reached(after, moved(row))
  decreases steps

  if row != 0 {
    prove every head in 0..=last_row(before) {
      if depends_on(before, row, head) and is_within(before, first, last, head, steps - 1) {
        is_reached(after, moved(row))
      }
    } by {
      steps_are_carried(before, after, first, last, moved, head, steps - 1)
      one_more_link(after, 1, 0, moved(row), moved(head))
    }
  }
}

// Whether a link of one of the words from `first` to `last` is a way out of them.
pub spec fn has_exit(sentence: Sentence, first: Int, last: Int) -> Bool {
  any word in first..=last { have_way_out(sentence, first, last, deps_of(sentence, word)) }
}

// A path to 0 either misses the joined words, or leaves them for the last time somewhere.
proof fn path_misses_or_exits(sentence: Sentence, first: Int, last: Int, row: Int, steps: Int) {
  require is_within(sentence, 1, 0, row, steps)
  claim is_reached_around(sentence, first, last, row) or has_exit(sentence, first, last)
  decreases steps

  if row != 0 {
    prove every head in 0..=last_row(sentence) {
      if depends_on(sentence, row, head) and is_within(sentence, 1, 0, head, steps - 1) {
        is_reached_around(sentence, first, last, row) or has_exit(sentence, first, last)
      }
    } by {
      path_misses_or_exits(sentence, first, last, head, steps - 1)
      if not first <= row <= last and is_reached_around(sentence, first, last, head) {
        one_more_link(sentence, first, last, row, head)
      }
    }
  }
}

// So if the joined words are reached after the edit whenever they had an exit, nothing is cut off.
pub proof fn nothing_is_cut_off(
  before: Sentence,
  after: Sentence,
  first: Int,
  last: Int,
  moved: fn(Int) -> Int,
  row: Int,
) {
  require carries_links(before, after, first, last, moved), 0 <= row <= last_row(before)
  require every word in first..=last {
    if has_exit(before, first, last) { is_reached(after, moved(word)) }
  }

  claim if is_reached(before, row) { is_reached(after, moved(row)) }

  prove every steps: Steps {
    if is_within(before, 1, 0, row, steps.count) { is_reached(after, moved(row)) }
  } by {
    steps_are_not_cut_off(before, after, first, last, moved, row, steps.count)
  }
}

proof fn steps_are_not_cut_off(
  before: Sentence,
  after: Sentence,
  first: Int,
  last: Int,
  moved: fn(Int) -> Int,
  row: Int,
  steps: Int,
) {
  require carries_links(before, after, first, last, moved), 0 <= row <= last_row(before)
  require every word in first..=last {
    if has_exit(before, first, last) { is_reached(after, moved(word)) }
  }

  require is_within(before, 1, 0, row, steps)
  claim is_reached(after, moved(row))
  decreases steps

  if row != 0 and first <= row <= last {
    path_misses_or_exits(before, first, last, row, steps)
  } else if row != 0 {
    prove every head in 0..=last_row(before) {
      if depends_on(before, row, head) and is_within(before, 1, 0, head, steps - 1) {
        is_reached(after, moved(row))
      }
    } by {
      steps_are_not_cut_off(before, after, first, last, moved, head, steps - 1)
      one_more_link(after, 1, 0, moved(row), moved(head))
    }
  }
}

// `dependents` has the rows before `end` that depend on each row.
spec fn are_dependents(sentence: Sentence, dependents: [List<Size>], end: Int) -> Bool {
  dependents.size == last_row(sentence) + 1 and every head in 0..dependents.size {
    (every row in dependents[head] { 1 <= row < end and depends_on(sentence, row, head) })
      and every row in 1..end {
        if depends_on(sentence, row, head) { dependents[head].has(row) }
      }
  }
}

// A search down from 0 covers 0, and each row that depends on a done one.
spec fn covers_dependents(sentence: Sentence, is_done: [Bool], waiting: [Size]) -> Bool {
  is_done.size == last_row(sentence) + 1
    and is_covered(1, 0, is_done, waiting, 0)
    and every row in 1..is_done.size {
      every head in 0..is_done.size {
        if is_done[head] and depends_on(sentence, row, head) {
          is_covered(1, 0, is_done, waiting, row)
        }
      }
    }
}

proof fn reached_is_done(sentence: Sentence, is_done: [Bool], row: Int, steps: Int) {
  require covers_dependents(sentence, is_done, []), 0 <= row < is_done.size
  require is_within(sentence, 1, 0, row, steps)
  claim is_done[row]
  decreases steps

  if row != 0 {
    prove every head in 0..=last_row(sentence) {
      if depends_on(sentence, row, head) and is_within(sentence, 1, 0, head, steps - 1) {
        is_done[row]
      }
    } by {
      reached_is_done(sentence, is_done, head, steps - 1)
    }
  }
}

spec fn is_cut_off(before: Sentence, after: Sentence, row: Int) -> Bool {
  is_reached(before, row) and not is_reached(after, row)
}

// Each row that was reached still is, after an edit that moves no row.
pub spec fn keeps_reach(before: Sentence, after: Sentence) -> Bool {
  opaque

  every row in 1..=last_row(before) { not is_cut_off(before, after, row) }
}

spec fn is_id_of(sentence: Sentence, id: Id, row: Int) -> Bool {
  match id {
    :word(word) => names(sentence, Node { word }, row)
    :empty(empty) => names(sentence, Node { word: empty.after, empty: empty.number }, row)
    :multiword(_) => false
  }
}

// `listed` has the ID of each row that's cut off, and no other.
pub spec fn are_cut_off(before: Sentence, after: Sentence, listed: [Id]) -> Bool {
  opaque

  (every id in listed {
    any row in 1..=last_row(before) { is_cut_off(before, after, row) and is_id_of(before, id, row) }
  })
    and every row in 1..=last_row(before) {
      if is_cut_off(before, after, row) {
        any id in listed { is_id_of(before, id, row) }
      }
    }
}
