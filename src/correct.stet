// Corrects some of a sentence's cells, all at once.

import ./change { Change, check_changes }
import ./refusal { Refusal }
import ./row { Column, EmptyId, Id, Span, Tags, parse_id }
import ./sentence { Annotation, EmptyNode, Sentence }
import ./surface { Multiword, Word, token_end }

pub fn correct(sentence: Sentence, changes: [Change]) -> Sentence fails Refusal {
  check_changes(sentence, changes)
  cells = Cells { changes: changes.group_by(change => (parse_id(change.row), change.column)) }

  count = sentence.words.size
  words = List.filled_by(count, i => cells.correct_word(sentence.words, i))
  annotations = List.filled_by(count, i => cells.correct_annotation(sentence, i))
  empty_nodes = sentence.empty_nodes.map(node => cells.correct_empty_node(node))
  Sentence(sentence.comments, words, sentence.tree, annotations, empty_nodes)
}

// The changes to each cell, once they've been checked.
type Cells { changes: Map<(Id?, Column), List<Change>> }

// Returns what a cell holds after the correction.
fn Cells.text(self, row: Id, column: Column, before: Str) -> Text {
  changes = @changes.get((row, column)) else return before
  changes[0].value
}

fn Cells.tags(self, row: Id, before: Tags) -> Tags {
  Tags {
    lemma: @text(row, :lemma, before.lemma),
    upos: @text(row, :upos, before.upos),
    xpos: @text(row, :xpos, before.xpos),
    feats: @text(row, :feats, before.feats),
  }
}

// This covers the range row too, if the word at `index` opens one.
fn Cells.correct_word(self, words: [Word], index: Size) -> Word {
  require index < words.size

  var word = copy words[index]
  if word.role is not :alone(_) { word.form = @text(:word(index + 1), :form, word.form) }
  if edit word.role is :opens(token) {
    row = Id.multiword(Span { first: index + 1, last: token_end(words, index) + 1 })
    token.feats = @text(row, :feats, token.feats)
    token.misc = @text(row, :misc, token.misc)
  }

  word
}

fn Cells.correct_annotation(self, sentence: Sentence, index: Size) -> Annotation {
  require index < sentence.words.size

  row = Id.word(index + 1)
  before = sentence.annotations[index]
  Annotation { ..before, tags: @tags(row, before.tags), misc: @text(row, :misc, before.misc) }
}

fn Cells.correct_empty_node(self, node: EmptyNode) -> EmptyNode {
  row = Id.empty(EmptyId { after: node.id.word, number: node.id.empty })
  before = node.annotation
  annotation = Annotation {
    ..before,
    tags: @tags(row, before.tags),
    misc: @text(row, :misc, before.misc),
  }

  EmptyNode { id: node.id, form: @text(row, :form, node.form), annotation }
}
