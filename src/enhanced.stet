// The enhanced links of one sentence, as a graph. Its rows are numbered: 0 is the root's head, a
// word has its ID, and the empty nodes come after the last word.

part enhanced_rules, enhanced_proofs

import ./links { Link, Node }
import ./row { Id }
import ./sentence { Sentence, dangling_reference, find_empty_node }
import ./tree { Contraction }

fn row_of(sentence: Sentence, node: Node) -> Size {
  claim result <= last_row(sentence)
  claim every row in 0..=last_row(sentence) { names(sentence, node, row) == (row == result) }

  if node.empty == 0 {
    if node.word > sentence.words.size { dangling_reference() }
    return node.word
  }

  at = find_empty_node(sentence.empty_nodes, node) else dangling_reference()
  sentence.words.size + 1 + at
}

fn heads_in(sentence: Sentence, links: [Link]) -> List<Size> {
  claim every head in result {
    head <= last_row(sentence) and points_to(sentence, links, head)
  }

  claim every head in 0..=last_row(sentence) {
    if points_to(sentence, links, head) { result.has(head) }
  }

  links.map(link => row_of(sentence, link.target))
}

fn links_of(sentence: Sentence, row: Size) -> [Link] {
  require 1 <= row <= sentence.words.size + sentence.empty_nodes.size

  if row <= sentence.words.size { return sentence.annotations[row - 1].deps }
  sentence.empty_nodes[row - sentence.words.size - 1].annotation.deps
}

// Whether following DEPS from any of `links` leads to 0, without passing through the joined words.
pub fn lead_to_root(sentence: Sentence, change: Contraction, links: [Link]) -> Bool {
  claim result == have_way_out(sentence, joined_words(change), links)

  spec joined = joined_words(change)
  var is_done = List.filled(1 + sentence.words.size + sentence.empty_nodes.size, false)
  var waiting = heads_in(sentence, links)
  while waiting.pop() is some(row) {
    invariant every each in waiting { each < is_done.size }
    invariant is_closed(sentence, joined, is_done, waiting)
    invariant every head in 0..is_done.size {
      if points_to(sentence, links, head) { is_covered(joined, is_done, waiting, head) }
    }

    invariant have_way_out(sentence, joined, links)
      or every each in waiting { not is_reached_around(sentence, joined, each) }
    decreases (is_done.count(done => not done), waiting.size)

    proof within_is_reached(sentence, joined, 0, 0)
    if row == 0 { return true }
    if is_done[row] or change.has(row) { continue }
    is_done[row] = true
    heads = heads_in(sentence, links_of(sentence, row))
    prove every head in heads {
      if is_reached_around(sentence, joined, head) { is_reached_around(sentence, joined, row) }
    } by {
      one_more_link(sentence, joined, row, head)
    }

    waiting += heads
  }

  prove every head in 0..is_done.size {
    if points_to(sentence, links, head) { not is_reached_around(sentence, joined, head) }
  } by {
    prove every steps: Steps { not is_within(sentence, joined, head, steps.count) } by {
      closed_is_cut_off(sentence, joined, is_done, head, steps.count)
    }
  }

  false
}

// Returns the rows that are reached from the root in `before` but not in `after`, in the file's
// order. The two sentences have the same rows.
pub fn find_cut_off(before: Sentence, after: Sentence) -> List<Id> {
  require before.words.size == after.words.size, before.empty_nodes.size == after.empty_nodes.size
  claim are_cut_off(before, after, result)
  claim (result.size == 0) == keeps_reach(before, after)

  (was_reached, is_still_reached) = (find_reached(before), find_reached(after))
  var nodes = List<Node>()
  for row in 1..was_reached.size {
    invariant every node in nodes {
      any done in 1..row {
        is_cut_off(before, after, done) and names(before, node, done)
      }
    }

    invariant every done in 1..row {
      if is_cut_off(before, after, done) {
        any node in nodes { names(before, node, done) }
      }
    }

    if was_reached[row] and not is_still_reached[row] { nodes.push(node_of(before, row)) }
  }

  nodes.sort()
  nodes.map(node => node.row_id())
}

fn node_of(sentence: Sentence, row: Size) -> Node {
  require row <= sentence.words.size + sentence.empty_nodes.size
  claim names(sentence, result, row)

  if row <= sentence.words.size { return Node { word: row } }
  sentence.empty_nodes[row - sentence.words.size - 1].id
}

// Returns whether the enhanced links reach each row from the root.
fn find_reached(sentence: Sentence) -> List<Bool> {
  claim result.size == last_row(sentence) + 1
  claim every row in 0..result.size { result[row] == is_reached(sentence, row) }

  dependents = find_dependents(sentence)
  var is_done = List.filled(dependents.size, false), waiting: List<Size> = [0]
  while waiting.pop() is some(head) {
    invariant every row in waiting { row < is_done.size and is_reached(sentence, row) }
    invariant every row in 0..is_done.size {
      if is_done[row] { is_reached(sentence, row) }
    }

    invariant covers_dependents(sentence, is_done, waiting)
    decreases (is_done.count(done => not done), waiting.size)

    if is_done[head] { continue }
    is_done[head] = true
    prove every row in dependents[head] { is_reached(sentence, row) } by {
      one_more_link(sentence, none_left_out(), row, head)
    }

    waiting += dependents[head]
  }

  prove every row in 0..is_done.size {
    if is_reached(sentence, row) { is_done[row] }
  } by {
    prove every steps: Steps {
      if is_within(sentence, none_left_out(), row, steps.count) { is_done[row] }
    } by {
      reached_is_done(sentence, is_done, row, steps.count)
    }
  }

  is_done
}

// Returns the rows whose DEPS lead to each row.
fn find_dependents(sentence: Sentence) -> List<List<Size>> {
  claim are_dependents(sentence, result, last_row(sentence) + 1)

  var dependents = List.filled(1 + sentence.words.size + sentence.empty_nodes.size, List<Size>())
  for row in 1..dependents.size {
    invariant are_dependents(sentence, dependents, row)

    add_dependent(edit dependents, row, heads_in(sentence, links_of(sentence, row)))
  }

  dependents
}

fn add_dependent(edit dependents: [List<Size>], row: Size, heads: [Size]) {
  proved require every head in heads { head < dependents.size }
  claim every head in 0..dependents.size {
    every other: Size {
      dependents[head].has(other)
        == ((old dependents)[head].has(other) or other == row and heads.has(head))
    }
  }

  for head in heads { dependents[head].push(row) }
}
