// What a correction has to do, in the terms that its claims use. None of this runs.

part of correct

// Each cell that's named has what was asked for. Each other one is as it was, apart from the
// enhanced links that follow a HEAD or a DEPREL.
pub spec fn is_corrected(before: Sentence, changes: [Change], after: Sentence) -> Bool {
  opaque

  after.comments == before.comments
    and after.tree.heads == corrected_heads(before, changes)
    and after.words.size == before.words.size
    and after.empty_nodes.size == before.empty_nodes.size
    and (every i, word in after.words { is_right_word(changes, before.words, i, word) })
    and (every i, annotation in after.annotations {
      is_right_annotation(changes, before, i, after.tree.heads[i], annotation)
    })
    and every i, node in after.empty_nodes {
      is_right_empty_node(changes, before.empty_nodes[i], node)
    }
}

// The basic links that the changes ask for, which may not be a tree.
pub spec fn corrected_heads(sentence: Sentence, changes: [Change]) -> [Size] {
  range_list(0, sentence.words.size)
    .map(i => asked_head(changes, :word(i + 1), sentence.tree.heads[i]))
}

spec fn asked_head(changes: [Change], row: Id, before: Size) -> Size {
  change = changes.first_where(each => each.place() == (row, Column.head)) else return before
  parse_number(change.value) else before
}

spec fn is_right_text(changes: [Change], row: Id, column: Column, before: Str, after: Str) -> Bool {
  opaque

  own = changes.filter(change => change.place() == (row, column))
  if own.size == 0 { return after == before }
  every change in own {
    if change.action is :replace {
      after == change.value
    } else {
      has_changed_items(column, before, own, after)
    }
  }
}

spec fn is_in(column: Column, cell: Str, text: Str) -> Bool {
  if column is :misc { has_attribute(cell, text) } else { has_feature(cell, text) }
}

// `after` has the attributes that are set, and those of `before` whose names no change has.
spec fn has_changed_items(column: Column, before: Str, changes: [Change], after: Str) -> Bool {
  opaque

  every text: Text {
    is_set = any change in changes { change.action is :set and change.value == text }
    is_left = every change in changes { name_of(change.value) != name_of(text) }
    is_in(column, after, text) == (is_set or is_left and is_in(column, before, text))
  }
}

// A token's MISC is changed from what's written for it.
spec fn is_right_misc(
  changes: [Change],
  row: Id,
  before: StoredMisc,
  gap: Str?,
  after: StoredMisc,
) -> Bool {
  if gap is some(spaces) and is_named(changes, row, :misc) {
    return is_right_text(changes, row, :misc, before.written(spaces), after.text)
  }

  is_right_text(changes, row, :misc, before.text, after.text)
}

// These are the links that are `wanted`, sorted and without repeats unless they're as before.
spec fn are_sorted_if_changed(before: [Link], wanted: [Link], after: [Link]) -> Bool {
  opaque

  if wanted == before { return after == before }
  have_same_members(wanted, after) and are_sorted_without_repeats(after)
}

spec fn has_given_deps(changes: [Change], row: Id, before: [Link], after: [Link]) -> Bool {
  opaque

  every change in changes {
    if change.place() == (row, Column.deps) {
      parse_deps(change.value) is some(wanted) and are_sorted_if_changed(before, wanted, after)
    }
  }
}

// This leaves out what becomes of DEPS that isn't given.
spec fn has_right_cells(
  changes: [Change],
  row: Id,
  before: Annotation,
  gap: Str?,
  after: Annotation,
) -> Bool {
  opaque

  is_right_text(changes, row, :lemma, before.tags.lemma, after.tags.lemma)
    and is_right_text(changes, row, :upos, before.tags.upos, after.tags.upos)
    and is_right_text(changes, row, :xpos, before.tags.xpos, after.tags.xpos)
    and is_right_text(changes, row, :feats, before.tags.feats, after.tags.feats)
    and is_right_text(changes, row, :relation, before.relation, after.relation)
    and is_right_misc(changes, row, before.misc, gap, after.misc)
    and has_given_deps(changes, row, before.deps, after.deps)
}

// A word's form, and the range row that it opens, if it does. Its token's form and gap stay.
spec fn is_right_word(changes: [Change], words: [Word], index: Int, after: Word) -> Bool {
  opaque

  before = words.get(index) else return false
  is_right_text(changes, :word(index + 1), :form, before.form, after.form) and match before.role {
    :alone(_) => after == before
    :continues => after.role is :continues
    :opens(token) => {
      after.role is :opens(now)
        and now.form == token.form
        and now.gap == token.gap
        and every span: Span {
          if span.first == index + 1 and is_range(words, span) {
            is_right_text(changes, :multiword(span), :feats, token.feats, now.feats)
              and is_right_misc(changes, :multiword(span), token.misc, token.gap, now.misc)
          }
        }
    }
  }
}

spec fn is_right_annotation(
  changes: [Change],
  sentence: Sentence,
  index: Int,
  head: Size,
  after: Annotation,
) -> Bool {
  opaque

  before = sentence.annotations.get(index) else return false
  row = Id.word(index + 1)
  gap: Str? = if sentence.words[index].role is :alone(spaces) { spaces } else { none }
  followed = before.deps.map(link => {
    if link.target.empty > 0 or link.target.word != sentence.tree.heads[index] { return link }
    Link {
      target: Node { word: head },
      label: if after.relation != before.relation { after.relation } else { link.label },
    }
  })

  has_right_cells(changes, row, before, gap, after)
    and (is_named(changes, row, :deps) or are_sorted_if_changed(before.deps, followed, after.deps))
}

spec fn is_right_empty_node(changes: [Change], before: EmptyNode, after: EmptyNode) -> Bool {
  row = Id.empty(EmptyId { after: before.id.word, number: before.id.empty })
  after.id == before.id
    and is_right_text(changes, row, :form, before.form, after.form)
    and has_right_cells(changes, row, before.annotation, none, after.annotation)
    and (is_named(changes, row, :deps) or after.annotation.deps == before.annotation.deps)
}

// Whether the refusal's reason is the first that applies, and it names just what's at fault. Any
// sentence is a tree, so `after` shows that there would be no cycle and no second root.
pub spec fn is_right_refusal(before: Sentence, changes: [Change], refusal: Refusal) -> Bool {
  opaque

  if refusal is :bad_change(cell) { return is_earliest_bad(before, changes, cell) }

  heads = corrected_heads(before, changes)
  are_good(before, changes) and match refusal {
    :cuts_off(rows) => {
      rows.size > 0 and any after: Sentence {
        is_corrected(before, changes, after) and are_cut_off(before, after, rows)
      }
    }
    else => is_flaw_of(heads, refusal)
  }
}

spec fn is_flaw_of(heads: [Size], refusal: Refusal) -> Bool {
  opaque

  match refusal {
    :cycle(words) => {
      words.size > 0
        and are_in_order(words)
        and every word: Size { words.has(word) == is_on_cycle(heads, word) }
    }
    :several_roots(words) => {
      not has_cycle(heads) and has_two_roots(heads) and are_in_order(words) and every word: Size {
        words.has(word) == (1 <= word <= heads.size and heads[word - 1] == 0)
      }
    }
    else => false
  }
}
