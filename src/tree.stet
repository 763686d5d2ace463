// The basic links of one sentence. Words are numbered from 1, as in the file, and the root's head
// is 0.

part cycles

// Why some links aren't a tree. Each case holds the number of a word that's at fault.
pub type Flaw = no_root | second_root(Int) | missing_head(Int) | cycle(Int)

// A word's rank only has to be above its head's, so it needn't be its exact depth.
spec data Rank { value: Int }

// `heads[0]` is the head of word 1. `ranks[0]` belongs to the 0 that the root depends on.
pub type Tree { pub readonly heads: List<Size>, root: Size, ranks: ProofOnly<List<Rank>> }
  claim links_stay_inside(@heads)
  claim is_only_root(@heads, @root)
  claim ranks_fall(@heads, @ranks)

pub spec fn links_stay_inside(heads: [Size]) -> Bool {
  every head in heads { head <= heads.size }
}

spec fn is_only_root(heads: [Size], root: Int) -> Bool {
  1 <= root <= heads.size and every i in 0..heads.size { (heads[i] == 0) == (i + 1 == root) }
}

pub spec fn has_two_roots(heads: [Size]) -> Bool {
  any j in 0..heads.size {
    any i in 0..j { heads[i] == 0 and heads[j] == 0 }
  }
}

// Every link leads to a lower rank, so no chain of links can come back to where it began.
spec fn ranks_fall(heads: [Size], ranks: [Rank]) -> Bool {
  ranks.size == heads.size + 1
    and links_stay_inside(heads)
    and (every rank in ranks { rank.value >= 0 })
    and every i in 0..heads.size { ranks[heads[i]].value < ranks[i + 1].value }
}

// Where following `steps` links from `word` leads. It stays at 0 once it has passed the root.
spec fn ancestor(heads: [Size], word: Int, steps: Int) -> Int {
  decreases steps

  if steps <= 0 or not 1 <= word <= heads.size { return word }
  ancestor(heads, heads[word - 1], steps - 1)
}

// **One root.**
pub proof fn has_one_root(tree: Tree) {
  claim any i in 0..tree.heads.size { tree.heads[i] == 0 }
  claim every j in 0..tree.heads.size {
    every i in 0..j { tree.heads[i] != 0 or tree.heads[j] != 0 }
  }

  prove tree.heads[tree.root - 1] == 0
}

// **No cycle.**
pub proof fn has_no_cycle(tree: Tree, word: Int, steps: Int) {
  require 1 <= word <= tree.heads.size, steps >= 1
  claim ancestor(tree.heads, word, steps) != word

  ancestors_rank_lower(tree.heads, tree.ranks, word, steps)
}

proof fn ancestors_rank_lower(heads: [Size], ranks: [Rank], word: Int, steps: Int) {
  require ranks_fall(heads, ranks), 1 <= word <= heads.size, steps >= 1
  claim 0 <= ancestor(heads, word, steps) <= heads.size
  claim ranks[ancestor(heads, word, steps)].value < ranks[word].value
  decreases steps

  head = heads[word - 1]
  if steps > 1 and head != 0 { ancestors_rank_lower(heads, ranks, head, steps - 1) }
}

pub fn Tree.of(take heads: List<Size>) -> Tree fails Flaw {
  claim if succeeds { result.heads == old heads }
  claim if fails :second_root(word) | :missing_head(word) | :cycle(word) {
    1 <= word <= (old heads).size
  }

  // Links to words that are there are only refused for a cycle or a second root.
  claim if fails and links_stay_inside(old heads) and (old heads).size > 0 {
    has_cycle(old heads) or has_two_roots(old heads)
  }

  if heads.find_where(head => head > heads.size) is some(i) { fail :missing_head(i + 1) }
  prove if heads.size > 0 and not heads.has(0) { has_cycle(heads) } by {
    no_root_means_cycle(heads)
  }

  root = find_root(heads)
  depths = find_depths(heads)
  Tree { heads, root, ranks: proof_only(depths.map(depth => Rank { value: depth })) }
}

fn find_root(heads: [Size]) -> Size fails Flaw {
  claim if succeeds { is_only_root(heads, result) }
  claim if fails { not heads.has(0) or has_two_roots(heads) }

  first = heads.find(0) else fail :no_root
  for i in first + 1..heads.size {
    if heads[i] == 0 { fail :second_root(i + 1) }
  }

  first + 1
}

const unknown = -1

// Returns each word's distance from 0, by the word's number. No word is climbed through twice, so
// this takes linear time even for one long chain.
fn find_depths(heads: [Size]) -> List<Int> fails Flaw {
  proved require links_stay_inside(heads)
  claim if succeeds {
    depths_agree(heads, result) and every depth in result { depth >= 0 }
  }

  claim if fails { has_cycle(heads) }

  var depths = List.filled(heads.size + 1, unknown), path = List<Size>()
  depths[0] = 0
  for start in 1..heads.size + 1 {
    invariant depths_agree(heads, depths) and every word in 0..start { depths[word] >= 0 }
    invariant stay_low(depths)

    var at: Size = start
    path.clear()
    while depths[at] < 0 {
      invariant at <= heads.size and is_path(heads, start, path, at)
      decreases heads.size - path.size

      // A climb with more steps than there are words is going around a cycle by now.
      if path.size >= heads.size {
        proof path_is_climb(heads, start, path, at)
        proof long_climb_ends_on_cycle(heads, start, path.size)
        fail :cycle(at)
      }

      path.push(at)
      at = heads[at - 1]
    }

    for i, word in reverse path {
      invariant depths_agree(heads, depths) and every done in 0..start { depths[done] >= 0 }
      invariant depths[if i < path.size { path[i] } else { at }] >= 0
      invariant stay_low(depths)

      depths[word] = depths[heads[word - 1]] + 1
    }
  }

  depths
}

spec fn depths_agree(heads: [Size], depths: [Int]) -> Bool {
  depths.size == heads.size + 1
    and links_stay_inside(heads)
    and depths[0] == 0
    and every i in 0..heads.size {
      if depths[i + 1] >= 0 {
        depths[heads[i]] >= 0 and depths[i + 1] == depths[heads[i]] + 1
      }
    }
}

// A word is no deeper than the number of words whose depths are known, so no depth overflows.
spec fn stay_low(depths: [Int]) -> Bool {
  every depth in depths { depth < depths.count(each => each >= 0) }
}

// `path` has the words that are passed on the way up from `start` to `end`.
spec fn is_path(heads: [Size], start: Int, path: [Size], end: Int) -> Bool {
  start == (if path.size > 0 { path[0] } else { end }) and every i in 0..path.size {
    1 <= path[i] <= heads.size
      and heads[path[i] - 1] == if i + 1 < path.size { path[i + 1] } else { end }
  }
}

// `word` becomes `count` pieces. The one at index `main` stands for it from then on.
pub data Expansion { word: Size, count: Size, main: Size }
  where word >= 1 and main < count <= 1 << 48

pub inline fn Expansion.renumber(self, number: Size) -> Size {
  if number < @word { return number }
  if number == @word { number + @main } else { number + @count - 1 }
}

// `piece_heads` has each piece's head, by the old numbers. Nothing depends on a piece other than
// the main one, so it can depend on any word without making a cycle.
pub fn Tree.split(self, change: Expansion, piece_heads: [Size]) -> Tree {
  require change.word <= @heads.size, piece_heads.size == change.count
  require piece_heads[change.main] == @heads[change.word - 1]
  require every i in 0..piece_heads.size { i == change.main or 1 <= piece_heads[i] <= @heads.size }

  claim result.heads.size == @heads.size + change.count - 1

  // **Links kept.**
  claim every word in 1..=@heads.size {
    result.heads[change.renumber(word) - 1] == change.renumber(@heads[word - 1])
  }

  claim every i, head in piece_heads { result.heads[change.word - 1 + i] == change.renumber(head) }

  spec piece_ranks = range_list(0, change.count).map(i => {
    if i == change.main {
      @ranks[change.word]
    } else {
      Rank { value: @ranks[piece_heads[i]].value + 1 }
    }
  })

  spec ranks = @ranks[..change.word] + piece_ranks + @ranks[change.word + 1..]

  old_heads = @heads[..change.word - 1] + piece_heads + @heads[change.word..]
  Tree {
    heads: old_heads.map(head => change.renumber(head)),
    root: change.renumber(@root),
    ranks: proof_only(ranks),
  }
}

// The words from `first` to `last` become one, which has the number `first`.
pub data Contraction { first: Size, last: Size } where 1 <= first < last

pub fn Contraction.has(self, number: Int) -> Bool { @first <= number <= @last }

pub fn Contraction.renumber(self, number: Size) -> Size {
  if number <= @last { min(number, @first) } else { number - (@last - @first) }
}

// Whether following links from `word` reaches one of the joined words.
pub spec fn Tree.hangs_from(self, change: Contraction, word: Int) -> Bool {
  decreases if 1 <= word <= @heads.size { @ranks[word].value } else { 0 }

  if not 1 <= word <= @heads.size { return false }
  change.has(word) or @hangs_from(change, @heads[word - 1])
}

// Returns the joined words whose links can be kept without making a cycle. No word is climbed
// through more than twice, so this takes linear time even if they all hang from one long chain.
pub fn Tree.safe_links(self, change: Contraction) -> List<Size> {
  require change.last <= @heads.size
  claim result.size > 0
  claim every word in result { change.has(word) }
  claim every word in change.first..=change.last {
    result.has(word) == not @hangs_from(change, @heads[word - 1])
  }

  var hangs: List<Bool?> = List.filled_by(@heads.size + 1, word => {
    if word == 0 or change.has(word) { some(word != 0) } else { none }
  })

  var safe = List<Size>()
  for word in change.first..change.last + 1 {
    invariant every done in safe { change.first <= done < word }
    invariant every done in change.first..word {
      safe.has(done) == not @hangs_from(change, @heads[done - 1])
    }

    if not @climb(change, @heads[word - 1], edit hangs) { safe.push(word) }
  }

  proof some_link_is_safe(self, change, change.first)
  safe
}

// `hangs` says whether each word hangs from the joined ones, where that's known yet.
spec fn Tree.agrees_with(self, change: Contraction, hangs: [Bool?]) -> Bool {
  hangs.size == @heads.size + 1 and every word in 0..hangs.size {
    if hangs[word] is some(known) {
      known == @hangs_from(change, word)
    } else {
      word != 0 and not change.has(word)
    }
  }
}

// Returns whether `start` hangs from the joined words, and records that for each word on the way.
fn Tree.climb(self, change: Contraction, start: Size, edit hangs: List<Bool?>) -> Bool {
  proved require start <= @heads.size and @agrees_with(change, hangs)
  claim result == @hangs_from(change, start) and @agrees_with(change, hangs)

  var at = start
  while hangs[at] is none {
    invariant at <= @heads.size and @hangs_from(change, at) == @hangs_from(change, start)
    decreases @ranks[at].value

    at = @heads[at - 1]
  }

  answer = hangs[at] == true
  at = start
  while hangs[at] is none {
    invariant at <= @heads.size
      and @hangs_from(change, at) == answer
      and @agrees_with(change, hangs)
    decreases @ranks[at].value

    hangs[at] = answer
    at = @heads[at - 1]
  }

  answer
}

// On the way up from `word`, the last of the joined words has a link that doesn't lead back.
pub proof fn some_link_is_safe(tree: Tree, change: Contraction, word: Int) {
  require change.last <= tree.heads.size,
    1 <= word <= tree.heads.size,
    tree.hangs_from(change, word)
  claim any kept in change.first..=change.last { not tree.hangs_from(change, tree.heads[kept - 1]) }
  decreases tree.ranks[word].value

  head = tree.heads[word - 1]
  if tree.hangs_from(change, head) { some_link_is_safe(tree, change, head) }
}

// The joined word gets the link of the word `kept`. Returns none if that would make a cycle.
pub fn Tree.join(self, change: Contraction, kept: Size) -> Tree? {
  require change.last <= @heads.size, change.has(kept)
  claim (result is none) == @hangs_from(change, @heads[kept - 1])

  // **Links kept.**
  claim if result is some(tree) {
    tree.heads.size == @heads.size - (change.last - change.first)
      and every word in 1..=@heads.size {
        if word == kept or not change.has(word) {
          tree.heads[change.renumber(word) - 1] == change.renumber(@heads[word - 1])
        }
      }
  }

  head = @heads[kept - 1]
  var at = head
  while at != 0 {
    invariant at <= @heads.size and @hangs_from(change, at) == @hangs_from(change, head)
    decreases @ranks[at].value

    if change.has(at) { return none }
    at = @heads[at - 1]
  }

  // A word that hangs from the joined one may have had a lower rank than `kept`, so it's lifted.
  spec lifted = range_list(0, @heads.size + 1).map(word => {
    lift = if @hangs_from(change, word) { @ranks[kept].value + 1 } else { 0 }
    Rank { value: @ranks[word].value + lift }
  })

  spec ranks = lifted[..change.first] + [@ranks[kept]] + lifted[change.last + 1..]

  // The joined word has the kept word's rank, and each other word has its lifted one.
  prove every word in 0..=@heads.size {
    ranks[change.renumber(word)] == if change.has(word) { @ranks[kept] } else { lifted[word] }
  }

  // Every word hangs from the root, so if that is joined, only its own link gets this far.
  prove if change.has(@root) { head == 0 }

  old_heads = @heads[..change.first - 1] + [head] + @heads[change.last..]
  Tree {
    heads: old_heads.map(each => change.renumber(each)),
    root: change.renumber(@root),
    ranks: proof_only(ranks),
  }
}

// If every link out of the joined words goes to `head`, keeping any of them makes no cycle.
pub proof fn only_head_is_safe(tree: Tree, change: Contraction, head: Int) {
  require change.last <= tree.heads.size, 0 <= head <= tree.heads.size
  require every word in change.first..=change.last {
    change.has(tree.heads[word - 1]) or tree.heads[word - 1] == head
  }

  claim not tree.hangs_from(change, head)

  hangers_rank_higher(tree, change, head, head)
}

proof fn hangers_rank_higher(tree: Tree, change: Contraction, head: Int, word: Int) {
  require change.last <= tree.heads.size, 0 <= head <= tree.heads.size, 0 <= word <= tree.heads.size
  require every each in change.first..=change.last {
    change.has(tree.heads[each - 1]) or tree.heads[each - 1] == head
  }

  claim if tree.hangs_from(change, word) { tree.ranks[word].value > tree.ranks[head].value }
  decreases tree.ranks[word].value

  if word != 0 {
    hangers_rank_higher(tree, change, head, tree.heads[word - 1])
  }
}
