// Corrects some of a sentence's cells, all at once.

part correct_rules, correct_proofs

import ./change {
  Change, Place, are_good, can_be_made, check_changes, good_can_be_made, is_earliest_bad, is_named,
  is_range,
}
import ./enhanced { are_cut_off, find_cut_off, keeps_reach }
import ./feats { change_features, has_feature, is_feature }
import ./items { have_own_names, is_left, name_of }
import ./links { Link, Node, are_sorted_without_repeats, have_same_members, parse_deps, sort_deps }
import ./misc { change_attributes, has_attribute, is_attribute }
import ./refusal { Refusal }
import ./row { Column, EmptyId, Id, Span, Tags, parse_number }
import ./sentence { Annotation, EmptyNode, Sentence }
import ./spacing { StoredMisc }
import ./surface { Word, are_whole_tokens, same_shares_spell_alike, share_of, spelling, token_end }
import ./tree {
  Tree, are_in_order, has_cycle, has_two_roots, is_on_cycle, links_stay_inside, roots_of,
  words_on_cycles,
}

pub fn correct(sentence: Sentence, changes: [Change]) -> Sentence fails Refusal {
  claim if succeeds {
    are_good(sentence, changes) and is_corrected(sentence, changes, result)
  }

  claim if succeeds { keeps_reach(sentence, result) }
  claim if succeeds { result.comments == sentence.comments }
  claim if succeeds { spelling(result.words) == spelling(sentence.words) }
  claim if fails refusal { is_right_refusal(sentence, changes, refusal) }

  check_changes(sentence, changes)
  edited = make_changes(sentence, changes)
  cut_off = find_cut_off(sentence, edited)
  if not cut_off.is_empty() { fail :cuts_off(cut_off) }
  edited
}

fn make_changes(sentence: Sentence, changes: [Change]) -> Sentence fails Refusal {
  proved require are_good(sentence, changes)
  claim if succeeds { is_corrected(sentence, changes, result) }
  claim if succeeds { spelling(result.words) == spelling(sentence.words) }
  claim if fails refusal { is_flaw_of(corrected_heads(sentence, changes), refusal) }

  proof good_can_be_made(sentence, changes)
  cells = Cells {
    changes: changes.group_by(change => change.place()),
    all: proof_only(changes),
    word_count: proof_only(sentence.words.size),
  }

  count = sentence.words.size
  tree = tree_of(List.filled_by(count, i => cells.head(:word(i + 1), sentence.tree.heads[i])))
  words = List.filled_by(count, i => cells.correct_word(sentence.words, i))
  proof right_words_keep_tokens(changes, sentence.words, words)
  annotations = List.filled_by(count, i => cells.correct_annotation(sentence, i, tree.heads[i]))
  empty_nodes = sentence.empty_nodes.map(node => cells.correct_empty_node(node))
  Sentence(sentence.comments, words, tree, annotations, empty_nodes)
}

// Links without a root always have a cycle, so that needs no reason of its own.
fn tree_of(heads: [Size]) -> Tree fails Refusal {
  proved require links_stay_inside(heads) and heads.size > 0
  claim if succeeds { result.heads == heads }
  claim if fails refusal { is_flaw_of(heads, refusal) }

  Tree.of(copy heads) catch _ {
    words = words_on_cycles(heads)
    if not words.is_empty() { fail :cycle(words) }
    fail :several_roots(roots_of(heads))
  }
}

// The changes to each cell, once they've been checked.
type Cells {
  changes: Map<Place, List<Change>>,
  all: ProofOnly<List<Change>>,
  word_count: ProofOnly<Size>,
}
  claim are_grouped(@all, @changes) and can_be_made(@all, @word_count)

// Returns what a cell holds after the correction.
fn Cells.text(self, row: Id, column: Column, before: Str) -> Text {
  claim is_right_text(@all, row, column, before, result)

  changes = @changes.get((row, column)) else return before
  if changes[0].action is :replace { return changes[0].value }
  change_items(column, before, changes)
}

// Each of `changes` sets or removes a different name. They're made together, so that a long cell
// isn't read again for each one.
fn change_items(column: Column, cell: Str, changes: [Change]) -> Text {
  proved require are_single(column, changes)
  claim has_changed_items(column, cell, changes, result)

  given = changes.filter(change => change.action is :set).map(change => change.value)
  removed = Set.of(
    changes.filter(change => change.action is :remove).map(change => copy name_of(change.value))
  )

  prove have_own_names(given)
  prove every text: Text {
    given.has(text) == any change in changes { change.action is :set and change.value == text }
  }

  prove every text: Text {
    is_left(text, given, removed)
      == every change in changes { name_of(change.value) != name_of(text) }
  }

  if column is :misc {
    change_attributes(cell, given, removed)
  } else {
    change_features(cell, given, removed)
  }
}

// Changes are to the cell as it's written.
fn Cells.misc(self, row: Id, before: StoredMisc, gap: Str?) -> StoredMisc {
  claim is_right_misc(@all, row, before, gap, result)

  if not @changes.has((row, :misc)) { return before }
  StoredMisc { text: @text(row, :misc, before.written(gap)) }
}

fn Cells.tags(self, row: Id, before: Tags) -> Tags {
  Tags {
    lemma: @text(row, :lemma, before.lemma),
    upos: @text(row, :upos, before.upos),
    xpos: @text(row, :xpos, before.xpos),
    feats: @text(row, :feats, before.feats),
  }
}

fn Cells.head(self, row: Id, before: Size) -> Size {
  claim result == asked_head(@all, row, before)
  claim result == before or result <= @word_count

  changes = @changes.get((row, :head)) else return before
  parse_number(changes[0].value) else panic("the change was checked")
}

fn Cells.deps(self, row: Id, before: [Link]) -> List<Link> {
  claim has_given_deps(@all, row, before, result)
  claim is_named(@all, row, :deps) or result == before

  changes = @changes.get((row, :deps)) else return copy before
  sorted_if_changed(before, parse_deps(changes[0].value) else panic("the change was checked"))
}

fn sorted_if_changed(before: [Link], take after: List<Link>) -> List<Link> {
  claim are_sorted_if_changed(before, old after, result)

  if after != before { sort_deps(edit after) }
  after
}

fn Cells.annotation(self, row: Id, before: Annotation, gap: Str?) -> Annotation {
  claim has_right_cells(@all, row, before, gap, result)
  claim is_named(@all, row, :deps) or result.deps == before.deps

  Annotation {
    tags: @tags(row, before.tags),
    relation: @text(row, :relation, before.relation),
    deps: @deps(row, before.deps),
    misc: @misc(row, before.misc, gap),
  }
}

// This covers the range row too, if the word at `index` opens one.
fn Cells.correct_word(self, words: [Word], index: Size) -> Word {
  require index < words.size
  proved require words[index].role is not :alone(_) or not is_named(@all, :word(index + 1), :form)
  claim is_right_word(@all, words, index, result)

  var word = copy words[index]
  if word.role is not :alone(_) { word.form = @text(:word(index + 1), :form, word.form) }
  if edit word.role is :opens(token) {
    row = Id.multiword(Span { first: index + 1, last: token_end(words, index) + 1 })
    token.feats = @text(row, :feats, token.feats)
    token.misc = @misc(row, token.misc, token.gap)
  }

  word
}

// `head` is the word's head after the correction. Its enhanced links to the old one move there,
// unless its DEPS is given.
fn Cells.correct_annotation(self, sentence: Sentence, index: Size, head: Size) -> Annotation {
  require index < sentence.words.size
  claim is_right_annotation(@all, sentence, index, head, result)

  row = Id.word(index + 1)
  before = sentence.annotations[index]
  after = @annotation(row, before, sentence.words[index].role.own_gap())
  if @changes.has((row, :deps)) { return after }

  moved = before.deps.map(link => {
    if link.target != Node { word: sentence.tree.heads[index] } { return link }
    label = if after.relation == before.relation { link.label } else { after.relation }
    Link { target: Node { word: head }, label }
  })

  Annotation { ..after, deps: sorted_if_changed(before.deps, moved) }
}

fn Cells.correct_empty_node(self, node: EmptyNode) -> EmptyNode {
  claim result.id == node.id
  claim if node.id.empty > 0 { is_right_empty_node(@all, node, result) }

  row = node.id.row_id()
  EmptyNode {
    id: node.id,
    form: @text(row, :form, node.form),
    annotation: @annotation(row, node.annotation, gap: none),
  }
}
