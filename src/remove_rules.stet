// What a removal has to do, in the terms that its claims use. None of this runs.

part of remove

// Which of the empty nodes has `id` in the file, if any does.
pub spec fn index_of(sentence: Sentence, id: Str) -> Size? {
  sentence.empty_nodes.find_where(node => {
    parse_id(id) == Id.empty(EmptyId { after: node.id.word, number: node.id.empty })
  })
}

// Where an item is once the one at `gone` has been taken out. That one goes to 0.
spec fn moved(gone: Int, at: Int) -> Int {
  if at == gone { 0 } else if at < gone { at } else { at - 1 }
}

// Whether `to` has the label of `from`, and leads to the same row. This takes the empty nodes
// before and after the one at `index` was removed, and goes by their order and not by their
// numbers.
spec fn is_same_link(
  before: [EmptyNode],
  index: Int,
  after: [EmptyNode],
  from: Link,
  to: Link,
) -> Bool {
  to.label == from.label
    and if from.target.empty == 0 {
      to.target == from.target
    } else {
      every i, node in before {
        if node.id == from.target { i != index and after.get(moved(index, i))?.id == to.target }
      }
    }
}

spec fn has_link_to(links: [Link], node: Node) -> Bool {
  any link in links { link.target == node }
}

spec fn loses_last_link(links: [Link], gone: Node) -> Bool {
  links.size > 0 and every link in links { link.target == gone }
}

// `to` has just the links of `from` that don't lead to the removed node. They're in the same order
// if that's all of them, and otherwise they're sorted, without repeats.
spec fn keeps_links(
  before: [EmptyNode],
  index: Int,
  after: [EmptyNode],
  from: [Link],
  to: [Link],
) -> Bool {
  opaque

  gone = before.get(index)?.id else return false
  if not has_link_to(from, gone) {
    return to.size == from.size
      and every i, link in from { is_same_link(before, index, after, link, to[i]) }
  }

  are_sorted_without_repeats(to)
    and (every link in from {
      link.target == gone or any now in to { is_same_link(before, index, after, link, now) }
    })
    and every now in to {
      any link in from {
        link.target != gone and is_same_link(before, index, after, link, now)
      }
    }
}

spec fn keeps_cells(from: Annotation, to: Annotation) -> Bool {
  to.tags == from.tags
    and to.relation == from.relation
    and references.keeps_text(from.misc.text, to.misc.text)
}

spec fn is_basic_link(sentence: Sentence, index: Int, links: [Link]) -> Bool {
  0 <= index < sentence.words.size
    and links.size == 1
    and links[0].target == Node { word: sentence.tree.heads[index] }
    and links[0].label == sentence.annotations[index].relation
}

// The empty node at `index` is gone, and so are the enhanced links to it. A word that had no others
// has its basic link. Everything else is as it was, apart from its number.
pub spec fn is_removed(before: Sentence, index: Int, after: Sentence) -> Bool {
  opaque

  (from, to) = (before.empty_nodes, after.empty_nodes)
  gone = from.get(index)?.id else return false
  after.comments == before.comments
    and after.words == before.words
    and after.tree.heads == before.tree.heads
    and to.size == from.size - 1
    and (every i, annotation in before.annotations {
      now = after.annotations[i]
      keeps_cells(annotation, now)
        and if loses_last_link(annotation.deps, gone) {
          is_basic_link(before, i, now.deps)
        } else {
          keeps_links(from, index, to, annotation.deps, now.deps)
        }
    })
    and every i, node in from {
      if i != index {
        now = to[moved(index, i)]
        now.id.word == node.id.word
          and now.form == node.form
          and keeps_cells(node.annotation, now.annotation)
          and keeps_links(from, index, to, node.annotation.deps, now.annotation.deps)
      }
    }
}

// Each other row that the enhanced links reached from the root is still reached.
pub spec fn removal_keeps_reach(before: Sentence, index: Int, after: Sentence) -> Bool {
  opaque

  gone = before.words.size + 1 + index
  every row in 0..=last_row(before) {
    if is_reached(before, row) { is_reached(after, moved(gone, row)) }
  }
}

// Whether `row` is another row than the node `gone`, and its MISC refers to that node.
spec fn is_referring(sentence: Sentence, gone: Node, row: Node) -> Bool {
  if row.empty == 0 {
    return sentence.annotations.get(row.word - 1) is some(word) and refers_to(word, gone)
  }

  row != gone
    and any node in sentence.empty_nodes { node.id == row and refers_to(node.annotation, gone) }
}

spec fn node_named(id: Id) -> Node {
  match id {
    :word(word) => Node { word }
    :empty(empty) => Node { word: empty.after, empty: empty.number }
    :multiword(_) => Node { word: 0 }
  }
}

// `listed` has each row that refers to `gone` and no other, in the file's order.
spec fn are_referring(sentence: Sentence, gone: Node, listed: [Id]) -> Bool {
  opaque

  (every id in listed { is_referring(sentence, gone, node_named(id)) })
    and (every row: Node {
      if is_referring(sentence, gone, row) { listed.has(row.row_id()) }
    })
    and every i in 1..listed.size { node_named(listed[i - 1]) <= node_named(listed[i]) }
}

// `listed` has just the words that would get a label with a bar, in order.
spec fn are_barred(sentence: Sentence, gone: Node, listed: [Size]) -> Bool {
  opaque

  are_in_order(listed) and every word: Size { listed.has(word) == is_barred(sentence, gone, word) }
}

spec fn is_barred(sentence: Sentence, gone: Node, word: Int) -> Bool {
  sentence.annotations.get(word - 1) is some(annotation)
    and loses_last_link(annotation.deps, gone)
    and annotation.relation.has('|')
}

spec fn has_entity(node: EmptyNode) -> Bool {
  any text: Text {
    misc.has_attribute(node.annotation.misc.text, text) and name_of(text) == "Entity"
  }
}

// The removal leaves no reference in MISC without its row, takes no coreference bracket with it,
// and leaves no label that can't be read back.
pub spec fn is_safe_to_write(sentence: Sentence, index: Int) -> Bool {
  gone = sentence.empty_nodes.get(index)?.id else return false
  are_referring(sentence, gone, [])
    and not has_entity(sentence.empty_nodes[index])
    and are_barred(sentence, gone, [])
}

spec fn is_unlinked_row(from: [Link], gone: Node, to: [Link]) -> Bool {
  opaque

  if not has_link_to(from, gone) { return to == from }
  are_sorted_without_repeats(to)
    and (every link in from { link.target == gone or to.has(link) })
    and every link in to { link.target != gone and from.has(link) }
}

spec fn has_same_cells(from: Annotation, to: Annotation) -> Bool {
  to.tags == from.tags and to.relation == from.relation and to.misc == from.misc
}

// `after` has the links that a removal would leave, but still has each row under its old ID. A
// refusal lists the rows that are cut off there.
spec fn is_unlinked(before: Sentence, gone: Node, after: Sentence) -> Bool {
  opaque

  after.comments == before.comments
    and after.words == before.words
    and after.tree.heads == before.tree.heads
    and after.empty_nodes.size == before.empty_nodes.size
    and (every i, annotation in before.annotations {
      now = after.annotations[i]
      has_same_cells(annotation, now)
        and if loses_last_link(annotation.deps, gone) {
          is_basic_link(before, i, now.deps)
        } else {
          is_unlinked_row(annotation.deps, gone, now.deps)
        }
    })
    and every i, node in before.empty_nodes {
      now = after.empty_nodes[i]
      now.id == node.id
        and now.form == node.form
        and has_same_cells(node.annotation, now.annotation)
        and is_unlinked_row(node.annotation.deps, gone, now.annotation.deps)
    }
}

// Whether the refusal's reason is the first that applies, and it names just what's at fault.
pub spec fn is_right_removal_refusal(before: Sentence, id: Str, refusal: Refusal) -> Bool {
  opaque

  index = index_of(before, id) else return refusal is :no_such_empty_node(given) and given == id
  gone = before.empty_nodes[index].id
  match refusal {
    :referred_to(rows) => rows.size > 0 and are_referring(before, gone, rows)
    :has_entity(rows) => {
      are_referring(before, gone, [])
        and has_entity(before.empty_nodes[index])
        and rows == [gone.row_id()]
    }
    :bar_in_relation(words) => {
      are_referring(before, gone, [])
        and not has_entity(before.empty_nodes[index])
        and words.size > 0
        and are_barred(before, gone, words)
    }
    :cuts_off(rows) => {
      is_safe_to_write(before, index)
        and rows.size > 0
        and not rows.has(gone.row_id())
        and any after: Sentence {
          is_unlinked(before, gone, after) and are_cut_off(before, after, rows)
        }
    }
    else => false
  }
}
