// Removes one empty node, and the enhanced links to it.

part remove_rules, remove_proofs

import ./enhanced {
  LeftOut, Steps, are_cut_off, depends_on, find_cut_off, is_reached, is_within, keeps_reach,
  last_row, names, none_left_out, nothing_is_cut_off, one_more_link,
}
import ./items { name_of }
import ./links { Link, Node, are_sorted_without_repeats, sort_deps }
import ./misc
import ./references
import ./refusal { Refusal }
import ./row { EmptyId, Id, parse_id }
import ./sentence {
  Annotation, EmptyNode, Sentence, are_numbered, find_empty_node, numbered_ids_rise,
  renumber_references,
}
import ./tree { are_in_order }

pub fn remove(sentence: Sentence, id: Str) -> Sentence fails Refusal {
  claim if succeeds {
    index_of(sentence, id) is some(at) and is_removed(sentence, at, result)
  }

  claim if succeeds {
    index_of(sentence, id) is some(at) and removal_keeps_reach(sentence, at, result)
  }

  claim if succeeds {
    index_of(sentence, id) is some(at) and is_safe_to_write(sentence, at)
  }

  claim if succeeds { result.words == sentence.words }
  claim if fails refusal { is_right_removal_refusal(sentence, id, refusal) }

  index = find_named(sentence, id) else fail :no_such_empty_node(id)
  gone = sentence.empty_nodes[index].id

  referring = find_referring(sentence, gone)
  if not referring.is_empty() { fail :referred_to(referring) }

  own = misc.attributes(sentence.empty_nodes[index].annotation.misc.text)
  if own.any(references.is_bracket) { fail :has_entity([gone.row_id()]) }

  barred = find_barred(sentence, gone)
  if not barred.is_empty() { fail :bar_in_relation(barred) }

  // The node keeps its own way to the root here, so it's never among those that are cut off.
  unlinked = unlink(sentence, gone)
  cut_off = find_cut_off(sentence, unlinked)
  proof node_is_not_cut_off(sentence, index, unlinked, cut_off)
  if not cut_off.is_empty() { fail :cuts_off(cut_off) }

  spec halfway = unlinked
  edited = without_node(unlinked, index)
  proof two_steps_remove(sentence, index, halfway, edited)
  proof removal_cuts_nothing_off(sentence, index, halfway, edited)
  edited
}

fn find_named(sentence: Sentence, id: Str) -> Size? {
  claim result == index_of(sentence, id)

  proof numbered_ids_rise(sentence.empty_nodes, sentence.words.size)
  find_empty_node(sentence.empty_nodes, try Node.of(try parse_id(id)))
}

// Returns the other rows whose MISC refers to `gone`, in the file's order.
fn find_referring(sentence: Sentence, gone: Node) -> List<Id> {
  claim are_referring(sentence, gone, result)

  var rows = List<Node>()
  for i, annotation in sentence.annotations {
    invariant every row: Node {
      rows.has(row) == (row.empty == 0 and row.word <= i and is_referring(sentence, gone, row))
    }

    if refers_to(annotation, gone) { rows.push(Node { word: i + 1 }) }
  }

  for i, node in sentence.empty_nodes {
    invariant every row in rows { is_referring(sentence, gone, row) }
    invariant every row: Node {
      if row.empty == 0 and is_referring(sentence, gone, row) { rows.has(row) }
    }

    invariant every done in sentence.empty_nodes[..i] {
      if done.id != gone and refers_to(done.annotation, gone) { rows.has(done.id) }
    }

    if node.id != gone and refers_to(node.annotation, gone) { rows.push(node.id) }
  }

  rows.sort()
  rows.map(row => row.row_id())
}

fn refers_to(annotation: Annotation, node: Node) -> Bool {
  references.links_in_cell(annotation.misc.text).any(link => link.target == node)
}

// Returns the words that would get their basic link as their DEPS, but whose DEPREL has a bar. In
// DEPS, a bar separates the links.
fn find_barred(sentence: Sentence, gone: Node) -> List<Size> {
  claim are_barred(sentence, gone, result)

  var words = List<Size>()
  for i, annotation in sentence.annotations {
    if only_links_to(annotation, gone) and annotation.relation.has('|') { words.push(i + 1) }
  }

  words
}

// Takes out the enhanced links to `gone`, but leaves its row, so each row still has its ID.
fn unlink(sentence: Sentence, gone: Node) -> Sentence {
  claim is_unlinked(sentence, gone, result)

  annotations = List.filled_by(
    sentence.words.size,
    i => unlink_word(sentence.annotations[i], sentence.tree.heads[i], gone),
  )

  empty_nodes = sentence.empty_nodes.map(node => {
    EmptyNode { ..node, annotation: unlink_row(node.annotation, gone) }
  })

  Sentence(sentence.comments, sentence.words, sentence.tree, annotations, empty_nodes)
}

fn unlink_word(before: Annotation, head: Size, gone: Node) -> Annotation {
  if not only_links_to(before, gone) { return unlink_row(before, gone) }
  Annotation { ..before, deps: [Link { target: Node { word: head }, label: before.relation }] }
}

fn only_links_to(annotation: Annotation, node: Node) -> Bool {
  not annotation.deps.is_empty() and annotation.deps.all(link => link.target == node)
}

fn unlink_row(before: Annotation, gone: Node) -> Annotation {
  claim has_same_cells(before, result) and is_unlinked_row(before.deps, gone, result.deps)

  if not before.deps.any(link => link.target == gone) { return before }

  var deps = before.deps.filter(link => link.target != gone)
  sort_deps(edit deps)
  Annotation { ..before, deps }
}

// Takes out the empty node at `index`, which no other row refers to.
fn without_node(take sentence: Sentence, index: Size) -> Sentence {
  require index < sentence.empty_nodes.size
  claim is_without(old sentence, index, result)

  var annotations = sentence.annotations, empty_nodes = sentence.empty_nodes
  gone = empty_nodes.remove(index).id
  renumber_references(edit annotations, edit empty_nodes, node => renumber(gone, node))
  Sentence(sentence.comments, sentence.words, sentence.tree, annotations, empty_nodes)
}

inline fn renumber(gone: Node, node: Node) -> Node {
  if node.word != gone.word or node.empty <= gone.empty { return node }
  Node { ..node, empty: node.empty - 1 }
}
