// Joins neighboring words into one.

part join_rules, join_proofs

import ./enhanced {
  LeftOut, carries_links, depends_on, has_exit, have_way_out, is_reached, is_reached_around,
  joined_words, last_row, lead_to_root, none_left_out, nothing_is_cut_off, one_more_link,
  path_is_carried, points_to,
}
import ./links { Link, Node, sort_deps }
import ./merge { are_at_risk, check_given, has_all_values, is_all_mergeable, is_spelling, merge }
import ./misc
import ./references
import ./refusal { Refusal, check_tags, check_value }
import ./row { Tags }
import ./sentence { Annotation, EmptyNode, Sentence, are_numbered, renumber_references }
import ./spacing { StoredMisc }
import ./surface { Word, are_whole_tokens, replace_words, spelling }
import ./tree { Contraction, Tree, only_head_is_safe, some_link_is_safe }

// Joins the words from `first` to `last`. `keep` names the one whose link survives, and is only
// needed if they depend on different outside words. The joined word has that word's relation, and
// its tags unless others are given. Without an `agreement`, a join that would lose a value is
// refused.
pub data Join {
  first: Int,
  last: Int,
  keep: Int? = none,
  tags: Tags? = none,
  agreement: Agreement? = none,
}

// The caller agrees to lose the values that the joined word has no room for. `values` are the
// caller's own attributes for names that clash, such as `Entity=(e1)`, or for a `CorrectForm` or a
// `Translit` that a replaced row has.
pub data Agreement { values: List<Text> = [] }

pub fn join(sentence: Sentence, request: Join) -> Sentence fails Refusal {
  claim (succeeds or fails :would_lose(_)) == is_good_join(sentence, request)
  claim if fails :would_lose(listed) {
    request.agreement is none
      and listed.size > 0
      and are_at_risk(sentence, request.first, request.last, listed)
  }

  claim if fails :different_heads(listed) { are_the_choices(sentence, request, listed) }
  claim if fails :different_heads(_) {
    request.keep is none and has_different_heads(sentence.tree.heads, request)
  }

  claim if fails :makes_cycle { request.keep is not none }
  claim if succeeds { join_keeps_links(sentence, request, result) }
  claim if succeeds { join_keeps_graph(sentence, request, result) }
  claim if succeeds { join_gathers_links(sentence, request, result) }
  claim if succeeds { join_keeps_reach(sentence, request, result) }
  claim if succeeds and request.agreement is none { join_keeps_values(sentence, request, result) }
  claim if succeeds { result.comments == sentence.comments }
  claim if succeeds { spelling(result.words) == spelling(sentence.words) }

  change = check_request(request, sentence.words.size)
  start = change.first - 1
  joined = join_forms(sentence.words, start, change.last)
  words = replace_words(sentence.words, start, change.last, [joined])

  check_given(sentence, change, request.agreement?.values else [])

  kept = choose_link(sentence.tree, change, request)
  tree = sentence.tree.join(change, kept) else fail :makes_cycle

  annotation = Annotation {
    tags: request.tags else sentence.annotations[kept - 1].tags,
    relation: sentence.annotations[kept - 1].relation,
    deps: join_deps(sentence, change, kept),
    misc: join_misc(sentence, change, kept, joined.role.own_gap(), request.agreement),
  }

  var annotations =
    sentence.annotations[..start] + [annotation] + sentence.annotations[change.last..]
  spec gathered = annotations[start]
  empty_nodes = renumber_rows(sentence, change, edit annotations, proof_only(request))
  spec renumbered = annotations[start].misc.text

  // Two references may only be the same now that they're renumbered.
  annotations[start].misc.text = references.combine_element_lists(annotations[start].misc.text)
  proof renumbering_keeps_gathered(
    sentence,
    request,
    kept,
    empty_nodes,
    gathered,
    annotations[start],
  )
  proof keeps_all_values(
    sentence,
    change,
    gathered.misc.text,
    renumbered,
    annotations[start].misc.text,
  )
  prove words.size == tree.heads.size and annotations.size == tree.heads.size
  edited = Sentence(sentence.comments, words, tree, annotations, empty_nodes)
  proof join_cuts_nothing_off(sentence, request, gathered, edited)
  edited
}

fn check_request(request: Join, word_count: Size) -> Contraction fails Refusal {
  if not 1 <= request.first <= word_count { fail :no_such_word(request.first) }
  if not 1 <= request.last <= word_count { fail :no_such_word(request.last) }
  if request.last <= request.first { fail :too_few_words }
  if request.tags is some(tags) { check_tags(tags) }

  Contraction { first: request.first, last: request.last }
}

// Returns the word whose link survives.
fn choose_link(tree: Tree, change: Contraction, request: Join) -> Size fails Refusal {
  proved require change.first == request.first and change.last == request.last <= tree.heads.size
  claim if succeeds { leaves(tree.heads, request, result) }
  claim if succeeds { is_kept(tree.heads, request, result) }
  claim (fails :different_heads(_))
    == (request.keep is none and has_different_heads(tree.heads, request))
  claim if succeeds and request.keep is none { not tree.hangs_from(change, tree.heads[result - 1]) }
  claim if fails :different_heads(listed) {
    listed.size > 0 and every word: Size { listed.has(word) == can_be_kept(tree, request, word) }
  }

  var choices = List<Size>()
  for word in change.first..change.last + 1 {
    invariant every choice in choices {
      leaves(tree.heads, request, choice) and choices[0] <= choice < word
    }

    invariant every done in change.first..word {
      leaves(tree.heads, request, done) == choices.has(done)
    }

    if not change.has(tree.heads[word - 1]) { choices.push(word) }
  }

  if request.keep is some(chosen) {
    return choices.first_where(word => word == chosen) else fail :not_a_choice(chosen)
  }

  proof some_link_is_safe(tree, change, change.first)
  leftmost = choices.first() else panic("a tree has a link out of any set of its words")
  head = tree.heads[leftmost - 1]
  if choices.any(word => tree.heads[word - 1] != head) {
    fail :different_heads(tree.safe_links(change))
  }

  proof only_head_is_safe(tree, change, head)
  leftmost
}

// Joins the words from index `start` up to `end`.
fn join_forms(words: [Word], start: Size, end: Size) -> Word fails Refusal {
  require start < end <= words.size
  claim if succeeds { spelling([result]) == spelling(words[start..end]) }
  claim if succeeds and are_whole_tokens(words) {
    are_whole_tokens(words[..start] + [result] + words[end..])
  }

  if is_between_tokens(words, start) and is_between_tokens(words, end) {
    return join_tokens(words[start..end])
  }

  // Nothing says which letters of a multiword token belong to which word, so it can't be cut.
  if words[start].role is :alone(_) { fail :cuts_multiword }

  var form = words[start].form
  for i in start + 1..end {
    if words[i].role is not :continues { fail :cuts_multiword }
    form.add(words[i].form)
  }

  Word { form, role: words[start].role }
}

fn is_between_tokens(words: [Word], index: Size) -> Bool {
  words.get(index)?.role is not some(:continues)
}

// The gaps between the tokens become part of the form.
fn join_tokens(words: [Word]) -> Word fails Refusal {
  claim if succeeds { spelling([result]) == spelling(words) }

  var form = "", last_gap: Str = ""
  for word in words {
    match word.role {
      :alone(gap) => {
        form.add(last_gap + word.form)
        last_gap = gap
      }
      :opens(token) => {
        form.add(last_gap + token.form)
        last_gap = token.gap
      }
      :continues => {}
    }
  }

  // A gap that came from a text comment may have a tab.
  check_value(:form, form)
  Word { form, role: :alone(last_gap) }
}

// Gathers the enhanced links that lead out of the joined words, by their old numbers. Those that
// repeat a discarded basic link go with it, as long as the kept word has one to take their place,
// and they aren't the only way to the root.
fn join_deps(sentence: Sentence, change: Contraction, kept: Size) -> List<Link> {
  require change.has(kept), change.last <= sentence.words.size
  claim are_gathered(sentence, change.first, change.last, kept, result)
  claim if has_exit(sentence, joined_words(change)) {
    have_way_out(sentence, joined_words(change), result)
  }

  var links = outside_links(sentence.annotations[kept - 1], change), repeats = List<Link>()
  has_own_link = not links.is_empty()

  for word in change.first..change.last + 1 {
    invariant every link in links { is_from(sentence, change.first, change.last, link) }
    invariant every link in repeats { is_from(sentence, change.first, change.last, link) }
    invariant every done in change.first..change.last + 1 {
      if done < word or done == kept {
        has_links_of(sentence, change.first, change.last, kept, done, links)
          and every link in sentence.annotations[done - 1].deps {
            links.has(link)
              or repeats.has(link)
              or link.target.empty == 0 and change.has(link.target.word)
          }
      }
    }

    if word == kept { continue }

    discarded = Node { word: sentence.tree.heads[word - 1] }
    others = outside_links(sentence.annotations[word - 1], change)
    links += others.filter(link => link.target != discarded or not has_own_link)
    repeats += others.filter(link => link.target == discarded and has_own_link)
  }

  prove every word in change.first..=change.last {
    not is_reached_around(sentence, joined_words(change), word)
  }

  prove if has_exit(sentence, joined_words(change)) {
    have_way_out(sentence, joined_words(change), links)
      or have_way_out(sentence, joined_words(change), repeats)
  }

  // A row can only be cut off if the joined word is, since no other row loses a link.
  if lead_to_root(sentence, change, repeats) and not lead_to_root(sentence, change, links) {
    links += repeats
  }

  sort_deps(edit links)
  links
}

fn outside_links(annotation: Annotation, change: Contraction) -> List<Link> {
  annotation.deps.filter(link => link.target.empty > 0 or not change.has(link.target.word))
}

// Returns the joined word's MISC, by the old numbers.
fn join_misc(
  sentence: Sentence,
  change: Contraction,
  kept: Size,
  gap: Str?,
  agreement: Agreement?,
) -> StoredMisc fails Refusal {
  require change.last <= sentence.words.size
  claim if succeeds and agreement is none {
    is_all_mergeable(sentence, change.first, change.last)
      and has_all_values(sentence, change.first, change.last, result.text)
  }

  claim succeeds or fails :would_lose(_)
  claim if fails :would_lose(listed) {
    agreement is none
      and listed.size > 0
      and are_at_risk(sentence, change.first, change.last, listed)
  }

  merged = merge(sentence, change, kept)
  if agreement is none and not merged.losses.is_empty() { fail :would_lose(merged.losses) }

  joined = StoredMisc { text: misc.cell_of(merged.attributes.map(text => text[..])) }
  given = agreement?.values else []
  if given.is_empty() { return joined }

  // A given spelling goes last in the cell as it's written.
  before = if given.any(text => is_spelling(text)) { joined.written(gap) } else { joined.text }
  StoredMisc { text: misc.change_attributes(before, given, removed: Set()) }
}

// Renumbers the references in `annotations`, and returns the sentence's empty nodes, renumbered
// too.
fn renumber_rows(
  sentence: Sentence,
  change: Contraction,
  edit annotations: [Annotation],
  request: ProofOnly<Join>,
) -> List<EmptyNode> {
  proved require change.first == request.first
    and change.last == request.last <= sentence.words.size
  claim are_numbered(result, sentence.words.size - (change.last - change.first))
  claim keeps_empty_nodes(request, sentence.empty_nodes, result)
  claim every i, annotation in annotations {
    has_same_links(request, sentence.empty_nodes, result, (old annotations)[i], annotation)
  }

  claim every i, annotation in annotations {
    references.keeps_text((old annotations)[i].misc.text, annotation.misc.text)
  }

  var empty_nodes = copy sentence.empty_nodes
  renumber_references(
    edit annotations,
    edit empty_nodes,
    node => renumber(change, sentence.empty_nodes, node),
  )

  for edit annotation in annotations { annotation.sort_deps_around(change.first) }
  for edit node in empty_nodes { node.annotation.sort_deps_around(change.first) }
  empty_nodes
}

// The empty nodes that followed any of the joined words now follow the new one, in the same order.
inline fn renumber(change: Contraction, empty_nodes: [EmptyNode], node: Node) -> Node {
  word = change.renumber(node.word)
  if node.empty == 0 or not change.has(node.word) { return Node { ..node, word } }

  earlier = empty_nodes.partition_point(each => each.id.word < node.word)
    - empty_nodes.partition_point(each => each.id.word < change.first)

  Node { word, empty: earlier + node.empty }
}
