// The steps that prove the claims about a removal. None of this runs.

part of remove

spec fn is_renumbered_row(from: Annotation, gone: Node, to: Annotation) -> Bool {
  keeps_cells(from, to) and to.deps.size == from.deps.size and every i, link in from.deps {
    to.deps[i].label == link.label and to.deps[i].target == renumber(gone, link.target)
  }
}

// `after` is `before` without the empty node at `index`, and is renumbered.
spec fn is_without(before: Sentence, index: Int, after: Sentence) -> Bool {
  opaque

  gone = before.empty_nodes.get(index)?.id else return false
  after.comments == before.comments
    and after.words == before.words
    and after.tree.heads == before.tree.heads
    and after.empty_nodes.size == before.empty_nodes.size - 1
    and (every i, annotation in before.annotations {
      is_renumbered_row(annotation, gone, after.annotations[i])
    })
    and every i, node in before.empty_nodes {
      if i != index {
        now = after.empty_nodes[moved(index, i)]
        now.id == renumber(gone, node.id)
          and now.form == node.form
          and is_renumbered_row(node.annotation, gone, now.annotation)
      }
    }
}

// The code unlinks the node, and then takes its row out.
proof fn two_steps_remove(before: Sentence, index: Size, unlinked: Sentence, after: Sentence) {
  require index < before.empty_nodes.size
  require is_unlinked(before, before.empty_nodes[index].id, unlinked)
  require is_without(unlinked, index, after)
  claim is_removed(before, index, after)
}

// No link leads to the node once it's unlinked, so no way to the root goes with it.
proof fn removal_cuts_nothing_off(
  before: Sentence,
  index: Size,
  unlinked: Sentence,
  after: Sentence,
) {
  require index < before.empty_nodes.size
  require is_unlinked(before, before.empty_nodes[index].id, unlinked)
  require keeps_reach(before, unlinked), is_without(unlinked, index, after)
  claim removal_keeps_reach(before, index, after)

  gone = before.words.size + 1 + index
  prove every row in 0..=last_row(before) {
    if is_reached(before, row) { is_reached(after, moved(gone, row)) }
  } by {
    nothing_is_cut_off(
      unlinked,
      after,
      LeftOut { first: gone, last: gone },
      each => moved(gone, each),
      row,
    )
  }
}

proof fn id_names_one_row(sentence: Sentence, index: Size) {
  require index < sentence.empty_nodes.size, are_numbered(sentence.empty_nodes, sentence.words.size)
  claim every row in 0..=last_row(sentence) {
    names(sentence, sentence.empty_nodes[index].id, row) == (row == sentence.words.size + 1 + index)
  }
}

proof fn other_link_stays(before: Sentence, index: Size, after: Sentence, row: Int, head: Int) {
  require index < before.empty_nodes.size, is_unlinked(before, before.empty_nodes[index].id, after)
  require 0 <= head <= last_row(before), head != before.words.size + 1 + index
  require depends_on(before, row, head)
  claim last_row(after) == last_row(before) and depends_on(after, row, head)

  id_names_one_row(before, index)
}

// A way to the root either stays, or passes the node, which then has a shorter one.
proof fn way_stays_or_passes_node(
  before: Sentence,
  index: Size,
  after: Sentence,
  row: Int,
  steps: Int,
) {
  require index < before.empty_nodes.size, is_unlinked(before, before.empty_nodes[index].id, after)
  require 0 <= row <= last_row(before), is_within(before, none_left_out(), row, steps)
  claim is_reached(after, row) or is_reached(after, before.words.size + 1 + index)
  decreases steps

  gone = before.words.size + 1 + index
  if row != 0 {
    prove every head in 0..=last_row(before) {
      if depends_on(before, row, head) and is_within(before, none_left_out(), head, steps - 1) {
        is_reached(after, row) or is_reached(after, gone)
      }
    } by {
      way_stays_or_passes_node(before, index, after, head, steps - 1)
      if not is_reached(after, gone) {
        other_link_stays(before, index, after, row, head)
        one_more_link(after, none_left_out(), row, head)
      }
    }
  }
}

proof fn node_is_not_cut_off(before: Sentence, index: Size, after: Sentence, listed: [Id]) {
  require index < before.empty_nodes.size, is_unlinked(before, before.empty_nodes[index].id, after)
  require are_cut_off(before, after, listed)
  claim not listed.has(before.empty_nodes[index].id.row_id())

  gone = before.words.size + 1 + index
  prove every steps: Steps {
    if is_within(before, none_left_out(), gone, steps.count) { is_reached(after, gone) }
  } by {
    way_stays_or_passes_node(before, index, after, gone, steps.count)
  }

  id_names_one_row(before, index)
}
