// A sentence, as three lists with an item for each word: how it's written, what it depends on, and
// what else is said about it.

import ./row { Tags }
import ./surface { Word, spell }
import ./tree { Tree }

pub data Annotation { tags: Tags, relation: Text, deps: Text, misc: Text }

pub type Sentence {
  pub readonly comments: List<Text>,
  pub readonly words: List<Word>,
  pub readonly tree: Tree,
  pub readonly annotations: List<Annotation>,
} where words.size == tree.heads.size and annotations.size == tree.heads.size

pub fn Sentence.new(
  take comments: List<Text>,
  take words: List<Word>,
  take tree: Tree,
  take annotations: List<Annotation>,
) -> Sentence {
  require words.size == tree.heads.size, annotations.size == tree.heads.size

  Sentence { comments, words, tree, annotations }
}

// The last token's gap is between this sentence and the next, so it's left off.
pub fn Sentence.text(self) -> Text { spell(@words).trim_suffix(" ") }
