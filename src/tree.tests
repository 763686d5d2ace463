test "each flaw names a word that's at fault" {
  expect Tree.of([]) fails :no_root
  expect Tree.of([2, 1]) fails :no_root
  expect Tree.of([0, 1, 0]) fails :second_root(3)
  expect Tree.of([0, 3]) fails :missing_head(2)
  expect Tree.of([0, 2]) fails :cycle(2)

  // Word 1 only hangs from the cycle.
  expect Tree.of([3, 0, 4, 3]) fails :cycle(3 | 4)
}

// Every way to give each of `size` words a head from 0 to `size`.
fn all_links(size: Size) -> List<List<Size>> {
  var found: List<List<Size>> = [[]]
  for _ in 0..size {
    found = found.flat_map(heads => List.filled_by(size + 1, head => heads + [Size(head)]))
  }

  found
}

fn is_plainly_a_tree(heads: [Size]) -> Bool {
  for word in 1..=heads.size {
    var at = word
    for _ in heads {
      if at != 0 { at = heads[at - 1] }
    }

    if at != 0 { return false }
  }

  heads.count(head => head == 0) == 1
}

test "all trees of up to five words are accepted, and nothing else" {
  size = each(1..=5)
  var accepted = 0
  for heads in all_links(size) {
    if is_plainly_a_tree(heads) {
      expect Tree.of(heads).heads == heads
      accepted += 1
    } else {
      expect Tree.of(heads) fails _
    }
  }

  // This is Cayley's count of rooted trees.
  expect accepted == size.pow(size - 1)
}

fn is_plainly_on_a_cycle(heads: [Size], word: Size) -> Bool {
  var at = word
  for _ in heads {
    if at != 0 { at = heads[at - 1] }
    if at == word { return true }
  }

  false
}

test "the words on cycles are listed, and not those that only hang from one" {
  size = each(1..=5)
  words = List.filled_by(size, i => Size(i + 1))
  for heads in all_links(size) {
    expect words_on_cycles(heads) == words.filter(word => is_plainly_on_a_cycle(heads, word))
  }
}

test "a long chain is accepted in either direction" {
  size = 100_000
  expect Tree.of(List.filled_by(size, i => Size(i))) succeeds
  expect Tree.of(List.filled_by(size, i => Size((i + 2) % (size + 1)))) succeeds
}

test "a split leaves the word's link and its dependents with the main piece" {
  // Word 2 becomes three. The first piece depends on the second, and the third on the old word 3.
  tree = Tree.of([2, 3, 0, 2]).split(Expansion { word: 2, count: 3, main: 1 }, [2, 3, 3])
  expect tree.heads == [3, 3, 5, 5, 0, 3]
}

test "a join gathers the dependents, and keeps the link that it's told to" {
  tree = Tree.of([2, 5, 6, 3, 0, 5])
  change = Contraction { first: 2, last: 3 }
  expect tree.join(change, 2)?.heads == some([2, 4, 2, 0, 4])
  expect tree.join(change, 3)?.heads == some([2, 5, 2, 0, 4])
}

test "a join can't keep a link that leads back to it" {
  // Word 1 depends on 3, which depends on 2.
  tree = Tree.of([3, 4, 2, 0])
  change = Contraction { first: 1, last: 2 }
  expect tree.join(change, 1) is none
  expect tree.join(change, 2)?.heads == some([3, 1, 0])
}
