// Why an edit wasn't made.

import ./row { Column, Id, Tags, Value }

// A change's row and column, as the caller gave them.
pub data Cell { row: Text, column: Column }

pub type Refusal =
  | no_such_sentence
  | no_such_word(Int)
  | too_few_words
  | bad_value(Column)
  | not_one_main_piece
  | changes_text
  | inside_multiword
  | cuts_multiword
  // This has the words whose links the caller can choose, and never lacks one. A word isn't listed
  // if its link would make a cycle.
  | different_heads(List<Size>)
  | not_a_choice(Int)
  | makes_cycle
  // This has each value that would go, as it's written before the join, in the file's order. No
  // other refusal applies to the join.
  | would_lose(List<Value>)
  // A value was given for this name, which doesn't clash, refers to rows or already has one. A
  // `CorrectForm` or a `Translit` needn't clash, but a replaced row has to have it.
  | not_replaceable(Text)
  // This names the earliest bad change in a correction's list.
  | bad_change(Cell)
  // This has every word that would be on a cycle, in order.
  | cycle(List<Size>)
  // This has every word whose HEAD would be 0, in order.
  | several_roots(List<Size>)
  // This has the rows that the enhanced links would no longer reach, in the file's order.
  | cuts_off(List<Id>)
  // This has the ID as the caller gave it.
  | no_such_empty_node(Text)
  // This has the other rows whose `CopyOf` or `CxnElt` refers to the node, in the file's order.
  | referred_to(List<Id>)
  // This has the words whose DEPREL would become a label in DEPS but has a bar, in order.
  | bar_in_relation(List<Size>)
  // This has just the node's own row. Its `Entity` may be a bracket that another row's matches.
  | has_entity(List<Id>)

Refusal is Shown {
  fn text(self) -> Text {
    match self {
      :no_such_sentence => "there's no such sentence"
      :no_such_word(word) => "the sentence has no word {word}"
      :too_few_words => "it takes at least two words"
      :bad_value(column) => "that value can't be written in {column.label}"
      :not_one_main_piece => "exactly one piece has to take over the word's own link"
      :changes_text => "the pieces don't spell the word"
      :inside_multiword => "a word inside a multiword token can't be split into tokens"
      :cuts_multiword => "part of a multiword token can't be joined with a word outside it"
      :different_heads(words) => {
        choices = words.map(word => "{word}").join(" or ")
        "the words depend on different outside words, so choose the link of word {choices}"
      }
      :not_a_choice(word) => "word {word} has no link that leads out of the joined words"
      :makes_cycle => "that link leads back to the joined words"
      :would_lose(losses) => {
        lines = losses.map(loss => "\n  row {loss.row}, {loss.column.label}: {loss.text}")
        "the join would lose these values:{lines.join("")}"
      }
      :not_replaceable(name) => {
        "can't give {name} that value: a name that clashes takes just one, unless it refers to rows"
      }
      :bad_change(cell) => "can't make that change to row {cell.row}'s {cell.column.label}"
      :cycle(words) =>
        "following HEAD from each of these words would lead back to it: {list_of(words)}"
      :several_roots(words) => "only one of these words can have HEAD 0: {list_of(words)}"
      :cuts_off(rows) => "the enhanced links would no longer reach these rows: {list_of(rows)}"
      :no_such_empty_node(id) => "the sentence has no empty node {id}"
      :referred_to(rows) => "these rows refer to the node in CopyOf or CxnElt: {list_of(rows)}"
      :bar_in_relation(words) =>
        "these words' DEPREL has a |, so it can't go in DEPS: {list_of(words)}"
      :has_entity(rows) => "the node's Entity has to be taken out first: {list_of(rows)}"
    }
  }
}

fn list_of<T: Shown>(ids: [T]) -> Text { ids.map(id => "{id}").join(", ") }

pub fn check_value(column: Column, value: Str) fails Refusal {
  if not column.accepts(value) { fail :bad_value(column) }
}

pub fn check_tags(tags: Tags) fails Refusal {
  check_value(:lemma, tags.lemma)
  check_value(:upos, tags.upos)
  check_value(:xpos, tags.xpos)
  check_value(:feats, tags.feats)
}
