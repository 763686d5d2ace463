// A sentence, as three lists with an item for each word: how it's written, what it depends on, and
// what else is said about it.

import ./links { Link, Node, have_same_members, sort_deps }
import ./references
import ./row { Tags }
import ./spacing { StoredMisc }
import ./surface { Word, are_whole_tokens, spell, spelling, text_in }
import ./tree { Tree }

pub data Annotation { tags: Tags, relation: Text, deps: List<Link>, misc: StoredMisc }

// A word that's understood but not written. Only enhanced links reach it.
pub data EmptyNode { id: Node, form: Text, annotation: Annotation }

pub type Sentence {
  pub readonly comments: List<Text>,
  pub readonly words: List<Word>,
  pub readonly tree: Tree,
  pub readonly annotations: List<Annotation>,
  pub readonly empty_nodes: List<EmptyNode>,
} where words.size == tree.heads.size and annotations.size == tree.heads.size
  claim are_whole_tokens(@words)
  claim are_numbered(@empty_nodes, @words.size)

// The empty nodes are in order, and each follows a word that's there or the sentence's start. Those
// after each word count up from 1.
pub spec fn are_numbered(nodes: [EmptyNode], word_count: Int) -> Bool {
  opaque

  every j, node in nodes {
    node.id.word <= word_count and 1 <= node.id.empty <= j + 1 and every i in 0..j {
      nodes[i].id.word <= node.id.word
        and (nodes[i].id.word == node.id.word) == (j - i < node.id.empty)
    }
  }
}

pub fn Sentence.new(
  take comments: List<Text>,
  take words: List<Word>,
  take tree: Tree,
  take annotations: List<Annotation>,
  take empty_nodes: List<EmptyNode>,
) -> Sentence {
  require words.size == tree.heads.size, annotations.size == tree.heads.size
  proved require are_whole_tokens(words) and are_numbered(empty_nodes, words.size)

  Sentence { comments, words, tree, annotations, empty_nodes }
}

pub fn Sentence.is_same_as(self, other: Sentence) -> Bool {
  @comments == other.comments
    and @words == other.words
    and @tree.heads == other.tree.heads
    and @annotations == other.annotations
    and @empty_nodes == other.empty_nodes
}

// The last token's gap is between this sentence and the next, so it's left off.
pub fn Sentence.text(self) -> Text {
  claim result == spelling(@words) or result + " " == spelling(@words)

  spell(@words).trim_suffix(" ")
}

spec fn have_rising_ids(nodes: [EmptyNode]) -> Bool {
  every j in 0..nodes.size {
    every i in 0..j { nodes[i].id < nodes[j].id }
  }
}

pub proof fn numbered_ids_rise(nodes: [EmptyNode], word_count: Int) {
  claim if are_numbered(nodes, word_count) { have_rising_ids(nodes) }

  if are_numbered(nodes, word_count) {
    // The nodes after one word all count from the same place.
    prove every j in 0..nodes.size {
      every i in 0..j { nodes[i].id < nodes[j].id }
    } by {
      start = j - nodes[j].id.empty
      prove start < 0 or nodes[start].id.word != nodes[j].id.word
    }
  }
}

// Returns the index of the empty node that has `id`.
pub fn find_empty_node(empty_nodes: [EmptyNode], id: Node) -> Size? {
  claim if result is some(at) { at < empty_nodes.size and empty_nodes[at].id == id }
  claim if have_rising_ids(empty_nodes) {
    every i, node in empty_nodes {
      if node.id == id { result == i }
    }
  }

  at = empty_nodes.partition_point(each => each.id < id)
  if empty_nodes.get(at)?.id == id { at } else { none }
}

// Whether a reference is to 0, or to a row that's there.
pub fn has_node(word_count: Size, empty_nodes: [EmptyNode], node: Node) -> Bool {
  claim if node.empty > 0 and are_numbered(empty_nodes, word_count) {
    result == any each in empty_nodes { each.id == node }
  }

  if node.empty == 0 { return node.word <= word_count }

  proof numbered_ids_rise(empty_nodes, word_count)
  find_empty_node(empty_nodes, node) is not none
}

pub fn has_targets(word_count: Size, empty_nodes: [EmptyNode], links: [Link]) -> Bool {
  links.all(link => has_node(word_count, empty_nodes, link.target))
}

// Returns a reference once it's known to be small enough to add to. No list has more items than
// this.
inline fn in_range(node: Node) -> Node {
  if node.word > 1 << 48 or node.empty > 1 << 48 { dangling_reference() }
  node
}

// Reading and corrections both refuse a reference to a row that isn't there, but that's only
// tested.
pub fn dangling_reference() -> never { panic("a reference is to a row of its own sentence") }

// Renumbers everything that isn't in the tree. The empty nodes' own IDs go through the same
// function as the references to them, so the two can't come to disagree.
pub fn renumber_references(
  edit annotations: [Annotation],
  edit empty_nodes: [EmptyNode],
  new_id: pure fn(Node) -> Node,
) {
  claim every i, annotation in annotations {
    is_renumbered((old annotations)[i], annotation, new_id)
  }

  claim every i, node in empty_nodes {
    before = (old empty_nodes)[i]
    node.id == new_id(before.id)
      and node.form == before.form
      and is_renumbered(before.annotation, node.annotation, new_id)
  }

  for edit annotation in annotations { annotation.renumber(new_id) }
  for edit node in empty_nodes {
    node.id = new_id(in_range(node.id))
    node.annotation.renumber(new_id)
  }
}

spec fn is_renumbered(before: Annotation, after: Annotation, new_id: fn(Node) -> Node) -> Bool {
  after.tags == before.tags
    and after.relation == before.relation
    and references.keeps_text(before.misc.text, after.misc.text)
    and after.deps.size == before.deps.size
    and every i, link in before.deps {
      after.deps[i].label == link.label and after.deps[i].target == new_id(link.target)
    }
}

fn Annotation.renumber(edit self, new_id: pure fn(Node) -> Node) {
  claim is_renumbered(old self, self, new_id)

  for edit link in @deps { link.target = new_id(in_range(link.target)) }
  @misc.text = references.renumber(@misc.text, node => new_id(in_range(node)))
}

spec fn keeps_its_links(before: Annotation, after: Annotation) -> Bool {
  after.relation == before.relation
    and after.misc == before.misc
    and have_same_members(before.deps, after.deps)
}

// After a join, a row's links to `word` and to its empty nodes may be repeated or out of order.
pub fn Annotation.sort_deps_around(edit self, word: Size) {
  claim keeps_its_links(old self, self)

  if @deps.any(link => link.target.word == word) { sort_deps(edit @deps) }
}

// Rows can only say that there's a space or none. So any other gap would be lost from the file,
// unless the sentence has a text comment.
pub fn Sentence.record_unusual_gaps(edit self) {
  if @comments.any(comment => text_in(comment) is not none) { return }
  if @words.any(word => word.role is :alone(gap) and gap is not "" | " ") {
    @comments.push("# text = {@text()}")
  }
}
