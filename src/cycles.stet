// The cycles in basic links that aren't a tree.

part of tree

// Whether following links from `word` leads back to it.
pub spec fn is_on_cycle(heads: [Size], word: Int) -> Bool {
  opaque

  1 <= word <= heads.size and any steps in 1..=heads.size { ancestor(heads, word, steps) == word }
}

pub spec fn has_cycle(heads: [Size]) -> Bool {
  any word in 1..=heads.size { is_on_cycle(heads, word) }
}

pub spec fn are_in_order(words: [Size]) -> Bool {
  every i in 1..words.size { words[i - 1] < words[i] }
}

// Returns every word that's on a cycle, in order. A climb with as many steps as there are words
// ends at 0 or on a cycle, and each word on a cycle is the end of such a climb.
pub fn words_on_cycles(heads: [Size]) -> List<Size> {
  proved require links_stay_inside(heads)
  claim every word: Size { result.has(word) == is_on_cycle(heads, word) }
  claim are_in_order(result)

  var ends: List<Size> = [0] + heads, steps = 1
  while steps < heads.size {
    // `ends` has where a climb of `steps` links from each word leads. Each pass doubles the climbs.
    invariant steps >= 1 and are_ends(heads, steps, ends)
    decreases heads.size - steps

    proof climbs_double(heads, steps, ends)
    ends = ends.map(end => ends[end])
    steps *= 2
  }

  proof ends_are_on_cycles(heads, steps, ends)
  var is_end = List.filled(ends.size, false)
  for i, end in ends {
    invariant every word in 0..is_end.size {
      is_end[word] == any done in 0..i { ends[done] == word }
    }

    is_end[end] = true
  }

  words_where(heads.size, word => is_end[word])
}

// Returns the words whose head is 0, in order.
pub fn roots_of(heads: [Size]) -> List<Size> {
  claim every word: Size {
    result.has(word) == (1 <= word <= heads.size and heads[word - 1] == 0)
  }

  claim are_in_order(result)

  words_where(heads.size, word => heads[word - 1] == 0)
}

inline fn words_where(count: Size, is_wanted: pure fn(Size) -> Bool) -> List<Size> {
  var words = List<Size>()
  for word in 1..count + 1 {
    invariant every done in words { 1 <= done < word and is_wanted(done) }
    invariant every done in 1..word {
      if is_wanted(done) { words.has(done) }
    }

    if is_wanted(word) { words.push(word) }
  }

  words
}

spec fn are_ends(heads: [Size], steps: Int, ends: [Size]) -> Bool {
  ends.size == heads.size + 1
    and every word, end in ends { end <= heads.size and end == ancestor(heads, word, steps) }
}

proof fn climbs_add_up(heads: [Size], word: Int, first: Int, second: Int) {
  require first >= 0, second >= 0
  claim ancestor(heads, word, first + second)
    == ancestor(heads, ancestor(heads, word, first), second)
  decreases first

  if first > 0 and 1 <= word <= heads.size {
    climbs_add_up(heads, heads[word - 1], first - 1, second)
  }
}

proof fn climb_stays_inside(heads: [Size], word: Int, steps: Int) {
  require links_stay_inside(heads), 0 <= word <= heads.size
  claim 0 <= ancestor(heads, word, steps) <= heads.size
  decreases steps

  if steps > 0 and word > 0 { climb_stays_inside(heads, heads[word - 1], steps - 1) }
}

proof fn climbs_double(heads: [Size], steps: Int, ends: [Size]) {
  require steps >= 0, are_ends(heads, steps, ends)
  claim every word, end in ends { ends[end] == ancestor(heads, word, steps * 2) } by {
    climbs_add_up(heads, word, steps, steps)
  }
}

proof fn ends_are_on_cycles(heads: [Size], steps: Int, ends: [Size]) {
  require links_stay_inside(heads), steps >= heads.size, are_ends(heads, steps, ends)
  claim every word, end in ends { end == 0 or is_on_cycle(heads, end) } by {
    long_climb_ends_on_cycle(heads, word, steps)
  }

  claim every word in 1..=heads.size {
    if is_on_cycle(heads, word) { ends.has(word) }
  } by {
    prove every length in 1..=heads.size {
      if ancestor(heads, word, length) == word { ends.has(word) }
    } by {
      cycle_has_a_start(heads, word, length, steps)
      prove every lead in 0..length {
        if ancestor(heads, word, lead + steps) == word { ends.has(word) }
      } by {
        climbs_add_up(heads, word, lead, steps)
      }
    }
  }
}

// A climb of any length ends at `word`, if it starts at the right place on the word's cycle.
proof fn cycle_has_a_start(heads: [Size], word: Int, length: Int, steps: Int) {
  require length >= 1, steps >= 0, ancestor(heads, word, length) == word
  claim any lead in 0..length { ancestor(heads, word, lead + steps) == word }
  decreases steps

  if steps > 0 {
    cycle_has_a_start(heads, word, length, steps - 1)
    prove every lead in 0..length {
      if ancestor(heads, word, lead + (steps - 1)) == word {
        any earlier in 0..length { ancestor(heads, word, earlier + steps) == word }
      }
    } by {
      climbs_add_up(heads, word, length, steps - 1)
    }
  }
}

// A climb that doesn't come to 0 has to pass some word twice.
proof fn long_climb_ends_on_cycle(heads: [Size], word: Int, steps: Int) {
  require links_stay_inside(heads), 0 <= word <= heads.size, steps >= heads.size
  claim ancestor(heads, word, steps) == 0 or is_on_cycle(heads, ancestor(heads, word, steps))

  spec end = ancestor(heads, word, steps)
  if end != 0 and not is_on_cycle(heads, end) {
    climb_stays_inside(heads, word, steps)
    prove every i in 0..=heads.size { 1 <= ancestor(heads, word, i) <= heads.size } by {
      climbs_add_up(heads, word, i, steps - i)
    }

    prove every j in 0..=heads.size {
      every i in 0..j { ancestor(heads, word, i) != ancestor(heads, word, j) }
    } by {
      climbs_add_up(heads, word, i, steps - i)
      climbs_add_up(heads, word, j, steps - i)
      climbs_add_up(heads, word, steps, j - i)
    }

    pigeonhole_in_range(
      range_list(0, heads.size + 1),
      i => ancestor(heads, word, i),
      1,
      heads.size + 1,
    )
  }
}

proof fn no_root_means_cycle(heads: [Size]) {
  require links_stay_inside(heads), heads.size > 0, not heads.has(0)
  claim has_cycle(heads)

  climb_misses_zero(heads, 1, heads.size)
  long_climb_ends_on_cycle(heads, 1, heads.size)
}

proof fn climb_misses_zero(heads: [Size], word: Int, steps: Int) {
  require links_stay_inside(heads), 1 <= word <= heads.size, not heads.has(0)
  claim 1 <= ancestor(heads, word, steps) <= heads.size
  decreases steps

  if steps > 0 { climb_misses_zero(heads, heads[word - 1], steps - 1) }
}

proof fn path_is_climb(heads: [Size], start: Int, path: [Size], end: Int) {
  require is_path(heads, start, path, end)
  claim ancestor(heads, start, path.size) == end
  decreases path.size

  if path.size > 0 { path_is_climb(heads, heads[start - 1], path[1..], end) }
}
