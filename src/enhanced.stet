// The enhanced links of one sentence, as a graph. Its rows are numbered: 0 is the root's head, a
// word has its ID, and the empty nodes come after the last word.

import ./links { Link, Node }
import ./sentence { Sentence, dangling_reference }
import ./tree { Contraction }

fn row_of(sentence: Sentence, node: Node) -> Size {
  claim result <= sentence.words.size + sentence.empty_nodes.size

  if node.empty == 0 {
    if node.word > sentence.words.size { dangling_reference() }
    return node.word
  }

  at = sentence.empty_nodes.partition_point(each => each.id < node)
  if sentence.empty_nodes.get(at)?.id != node { dangling_reference() }
  sentence.words.size + 1 + at
}

fn links_of(sentence: Sentence, row: Size) -> [Link] {
  require 1 <= row <= sentence.words.size + sentence.empty_nodes.size

  if row <= sentence.words.size { return sentence.annotations[row - 1].deps }
  sentence.empty_nodes[row - sentence.words.size - 1].annotation.deps
}

// Whether following DEPS from any of `links` leads to 0, without passing through the joined words.
pub fn lead_to_root(sentence: Sentence, change: Contraction, links: [Link]) -> Bool {
  var is_done = List.filled(1 + sentence.words.size + sentence.empty_nodes.size, false)
  var waiting = links.map(link => row_of(sentence, link.target))
  while waiting.pop() is some(row) {
    invariant every each in waiting { each < is_done.size }
    decreases (is_done.count(done => not done), waiting.size)

    if row == 0 { return true }
    if is_done[row] or change.has(row) { continue }
    is_done[row] = true
    waiting += links_of(sentence, row).map(link => row_of(sentence, link.target))
  }

  false
}
