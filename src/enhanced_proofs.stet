// The steps that prove the claims about reaching a row. None of this runs.

part of enhanced

pub spec fn joined_words(change: Contraction) -> LeftOut {
  LeftOut { first: change.first, last: change.last }
}

// Whether one of `links` leads to a row that's reached without those that are left out.
pub spec fn have_way_out(sentence: Sentence, left_out: LeftOut, links: [Link]) -> Bool {
  any head in 0..=last_row(sentence) {
    points_to(sentence, links, head) and is_reached_around(sentence, left_out, head)
  }
}

pub proof fn within_is_reached(sentence: Sentence, left_out: LeftOut, row: Int, count: Int) {
  require is_within(sentence, left_out, row, count)
  claim is_reached_around(sentence, left_out, row)
}

pub proof fn one_more_link(sentence: Sentence, left_out: LeftOut, row: Int, head: Int) {
  require not left_out.has(row), 0 <= head <= last_row(sentence)
  require depends_on(sentence, row, head), is_reached_around(sentence, left_out, head)
  claim is_reached_around(sentence, left_out, row)

  prove every steps: Steps {
    if is_within(sentence, left_out, head, steps.count) {
      is_reached_around(sentence, left_out, row)
    }
  } by {
    within_is_reached(sentence, left_out, row, max(steps.count, 0) + 1)
  }
}

// Whether a search is done with `head`, leaves it out or has it waiting.
spec fn is_covered(left_out: LeftOut, is_done: [Bool], waiting: [Size], head: Int) -> Bool {
  0 <= head < is_done.size and is_done[head]
    or left_out.has(head)
    or any each in waiting { each == head }
}

// The search hasn't come to 0, and covers each row that a done one depends on.
spec fn is_closed(sentence: Sentence, left_out: LeftOut, is_done: [Bool], waiting: [Size]) -> Bool {
  is_done.size == last_row(sentence) + 1 and not is_done[0] and every row in 0..is_done.size {
    every head in 0..is_done.size {
      if is_done[row] and depends_on(sentence, row, head) {
        is_covered(left_out, is_done, waiting, head)
      }
    }
  }
}

proof fn closed_is_cut_off(
  sentence: Sentence,
  left_out: LeftOut,
  is_done: [Bool],
  row: Int,
  steps: Int,
) {
  require left_out.first >= 1,
    is_closed(sentence, left_out, is_done, []),
    is_covered(left_out, is_done, [], row)
  claim not is_within(sentence, left_out, row, steps)
  decreases steps

  if steps > 0 and not left_out.has(row) {
    prove every head in 0..=last_row(sentence) {
      if depends_on(sentence, row, head) { not is_within(sentence, left_out, head, steps - 1) }
    } by {
      closed_is_cut_off(sentence, left_out, is_done, head, steps - 1)
    }
  }
}

// Each link of the rows that aren't left out is still there after an edit, which takes
// each row to `moved(row)`.
pub spec fn carries_links(
  before: Sentence,
  after: Sentence,
  left_out: LeftOut,
  moved: fn(Int) -> Int,
) -> Bool {
  moved(0) == 0 and every head in 0..=last_row(before) {
    0 <= moved(head) <= last_row(after) and every row in 1..=last_row(before) {
      if not left_out.has(row) and depends_on(before, row, head) {
        depends_on(after, moved(row), moved(head))
      }
    }
  }
}

pub proof fn path_is_carried(
  before: Sentence,
  after: Sentence,
  left_out: LeftOut,
  moved: fn(Int) -> Int,
  row: Int,
) {
  require carries_links(before, after, left_out, moved), 0 <= row <= last_row(before)
  claim if is_reached_around(before, left_out, row) { is_reached(after, moved(row)) }

  prove every steps: Steps {
    if is_within(before, left_out, row, steps.count) { is_reached(after, moved(row)) }
  } by {
    steps_are_carried(before, after, left_out, moved, row, steps.count)
  }
}

proof fn steps_are_carried(
  before: Sentence,
  after: Sentence,
  left_out: LeftOut,
  moved: fn(Int) -> Int,
  row: Int,
  steps: Int,
) {
  require carries_links(before, after, left_out, moved), 0 <= row <= last_row(before)
  require is_within(before, left_out, row, steps)
  claim is_reached(after, moved(row))
  decreases steps

  if row != 0 {
    prove every head in 0..=last_row(before) {
      if depends_on(before, row, head) and is_within(before, left_out, head, steps - 1) {
        is_reached(after, moved(row))
      }
    } by {
      steps_are_carried(before, after, left_out, moved, head, steps - 1)
      one_more_link(after, none_left_out(), moved(row), moved(head))
    }
  }
}

// Whether a link of one of the words that are left out is a way out of them.
pub spec fn has_exit(sentence: Sentence, left_out: LeftOut) -> Bool {
  any word in left_out.first..=left_out.last {
    have_way_out(sentence, left_out, deps_of(sentence, word))
  }
}

// A path to 0 either misses the joined words, or leaves them for the last time somewhere.
proof fn path_misses_or_exits(sentence: Sentence, left_out: LeftOut, row: Int, steps: Int) {
  require is_within(sentence, none_left_out(), row, steps)
  claim is_reached_around(sentence, left_out, row) or has_exit(sentence, left_out)
  decreases steps

  if row != 0 {
    prove every head in 0..=last_row(sentence) {
      if depends_on(sentence, row, head) and is_within(sentence, none_left_out(), head, steps - 1) {
        is_reached_around(sentence, left_out, row) or has_exit(sentence, left_out)
      }
    } by {
      path_misses_or_exits(sentence, left_out, head, steps - 1)
      if not left_out.has(row) and is_reached_around(sentence, left_out, head) {
        one_more_link(sentence, left_out, row, head)
      }
    }
  }
}

// So if the joined words are reached after the edit whenever they had an exit, nothing is cut off.
pub proof fn nothing_is_cut_off(
  before: Sentence,
  after: Sentence,
  left_out: LeftOut,
  moved: fn(Int) -> Int,
  row: Int,
) {
  require carries_links(before, after, left_out, moved), 0 <= row <= last_row(before)
  require every word in left_out.first..=left_out.last {
    if has_exit(before, left_out) { is_reached(after, moved(word)) }
  }

  claim if is_reached(before, row) { is_reached(after, moved(row)) }

  prove every steps: Steps {
    if is_within(before, none_left_out(), row, steps.count) { is_reached(after, moved(row)) }
  } by {
    steps_are_not_cut_off(before, after, left_out, moved, row, steps.count)
  }
}

proof fn steps_are_not_cut_off(
  before: Sentence,
  after: Sentence,
  left_out: LeftOut,
  moved: fn(Int) -> Int,
  row: Int,
  steps: Int,
) {
  require carries_links(before, after, left_out, moved), 0 <= row <= last_row(before)
  require every word in left_out.first..=left_out.last {
    if has_exit(before, left_out) { is_reached(after, moved(word)) }
  }

  require is_within(before, none_left_out(), row, steps)
  claim is_reached(after, moved(row))
  decreases steps

  if row != 0 and left_out.has(row) {
    path_misses_or_exits(before, left_out, row, steps)
  } else if row != 0 {
    prove every head in 0..=last_row(before) {
      if depends_on(before, row, head) and is_within(before, none_left_out(), head, steps - 1) {
        is_reached(after, moved(row))
      }
    } by {
      steps_are_not_cut_off(before, after, left_out, moved, head, steps - 1)
      one_more_link(after, none_left_out(), moved(row), moved(head))
    }
  }
}

// `dependents` has the rows before `end` that depend on each row.
spec fn are_dependents(sentence: Sentence, dependents: [List<Size>], end: Int) -> Bool {
  dependents.size == last_row(sentence) + 1 and every head in 0..dependents.size {
    (every row in dependents[head] { 1 <= row < end and depends_on(sentence, row, head) })
      and every row in 1..end {
        if depends_on(sentence, row, head) { dependents[head].has(row) }
      }
  }
}

// A search down from 0 covers 0, and each row that depends on a done one.
spec fn covers_dependents(sentence: Sentence, is_done: [Bool], waiting: [Size]) -> Bool {
  is_done.size == last_row(sentence) + 1
    and is_covered(none_left_out(), is_done, waiting, 0)
    and every row in 1..is_done.size {
      every head in 0..is_done.size {
        if is_done[head] and depends_on(sentence, row, head) {
          is_covered(none_left_out(), is_done, waiting, row)
        }
      }
    }
}

proof fn reached_is_done(sentence: Sentence, is_done: [Bool], row: Int, steps: Int) {
  require covers_dependents(sentence, is_done, []), 0 <= row < is_done.size
  require is_within(sentence, none_left_out(), row, steps)
  claim is_done[row]
  decreases steps

  if row != 0 {
    prove every head in 0..=last_row(sentence) {
      if depends_on(sentence, row, head) and is_within(sentence, none_left_out(), head, steps - 1) {
        is_done[row]
      }
    } by {
      reached_is_done(sentence, is_done, head, steps - 1)
    }
  }
}
