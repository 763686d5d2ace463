// A sentence, as three lists with an item for each word: how it's written, what it depends on, and
// what else is said about it.

import ./links { Link, Node }
import ./row { Tags }
import ./surface { Word, spell }
import ./tree { Tree }

pub data Annotation { tags: Tags, relation: Text, deps: List<Link>, misc: Text }

// A word that's understood but not written. Only enhanced links reach it.
pub data EmptyNode { id: Node, form: Text, annotation: Annotation }

pub type Sentence {
  pub readonly comments: List<Text>,
  pub readonly words: List<Word>,
  pub readonly tree: Tree,
  pub readonly annotations: List<Annotation>,
  pub readonly empty_nodes: List<EmptyNode>,
} where words.size == tree.heads.size and annotations.size == tree.heads.size

pub fn Sentence.new(
  take comments: List<Text>,
  take words: List<Word>,
  take tree: Tree,
  take annotations: List<Annotation>,
  take empty_nodes: List<EmptyNode>,
) -> Sentence {
  require words.size == tree.heads.size, annotations.size == tree.heads.size

  Sentence { comments, words, tree, annotations, empty_nodes }
}

// The last token's gap is between this sentence and the next, so it's left off.
pub fn Sentence.text(self) -> Text { spell(@words).trim_suffix(" ") }
