// The cycles in basic links that aren't a tree.

part of tree

// Returns every word that's on a cycle, in order. A climb with as many steps as there are words
// ends at 0 or on a cycle, and each word on a cycle is the end of such a climb.
pub fn words_on_cycles(heads: [Size]) -> List<Size> {
  proved require links_stay_inside(heads)

  // This has where the climb from each word has got to. Each pass doubles the climbs.
  var ends: List<Size> = [0] + heads, steps = 1
  while steps < heads.size {
    ends = ends.map(end => ends[end])
    steps *= 2
  }

  var is_end = List.filled(ends.size, false)
  for end in ends { is_end[end] = true }
  List.filled_by(heads.size, i => Size(i + 1)).filter(word => is_end[word])
}
