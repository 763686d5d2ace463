// Turns a sentence back into rows. The IDs of words and ranges come from the order of the words.

part writer_rules, writer_proofs

import ./links { deps_column }
import ./row { Id, Row, Span, Tags, blank, line_of }
import ./sentence { Annotation, Sentence }
import ./spacing
import ./surface { Multiword, Word, spelling, token_end }

pub fn write_sentence(sentence: Sentence, edit out: Text) {
  claim out == old out + table_of(sentence.comments, rows_of(sentence))

  for comment in sentence.comments { out.add("{comment}\n") }
  for row in rows_of(sentence) { row.write(edit out) }
  out.add("\n")
}

pub fn rows_of(sentence: Sentence) -> List<Row> {
  claim show_words(result, sentence, sentence.words.size)
  claim text_of(result) == plain_spelling(sentence.words)

  var rows = List<Row>(), done: Size = 0
  for node in sentence.empty_nodes {
    // An empty node's row adds no word and no text.
    invariant show_words(rows, sentence, done) and show_text(rows, sentence.words, done)

    add_words(sentence, done, node.id.word, edit rows)
    done = node.id.word
    rows.push(annotated_row(node.id.row_id(), node.form, none, node.annotation, gap: none))
  }

  add_words(sentence, done, sentence.words.size, edit rows)
  rows
}

fn add_words(sentence: Sentence, start: Size, end: Size, edit rows: List<Row>) {
  require start <= end <= sentence.words.size
  proved require show_words(rows, sentence, start) and show_text(rows, sentence.words, start)
  claim show_words(rows, sentence, end) and show_text(rows, sentence.words, end)

  for i in start..end {
    invariant show_words(rows, sentence, i) and show_text(rows, sentence.words, i)

    word = sentence.words[i]
    if word.role is :opens(token) {
      rows.push(range_row(Span { first: i + 1, last: token_end(sentence.words, i) + 1 }, token))
    }

    head = sentence.tree.heads[i]
    gap = word.role.own_gap()
    rows.push(annotated_row(:word(i + 1), word.form, head, sentence.annotations[i], gap))
  }
}

fn range_row(span: Span, token: Multiword) -> Row {
  Row {
    id: :multiword(span),
    form: token.form,
    tags: Tags { feats: token.feats },
    head: none,
    relation: blank,
    deps: blank,
    misc: token.misc.written(token.gap),
  }
}

fn annotated_row(id: Id, form: Str, head: Size?, annotation: Annotation, gap: Str?) -> Row {
  Row {
    id,
    form,
    tags: annotation.tags,
    head,
    relation: annotation.relation,
    deps: deps_column(annotation.deps),
    misc: annotation.misc.written(gap),
  }
}
