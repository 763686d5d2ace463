// Turns a sentence back into rows. Every ID is worked out here, from the order of the words.

import ./misc
import ./row { Row, Span, Tags, blank }
import ./sentence { Sentence }
import ./surface { Multiword, token_end }

pub fn write_sentence(sentence: Sentence, edit out: Text) {
  for comment in sentence.comments { out.add("{comment}\n") }
  for row in rows_of(sentence) { row.write(edit out) }
  out.add("\n")
}

pub fn rows_of(sentence: Sentence) -> List<Row> {
  var rows = List<Row>()
  for i, word in sentence.words {
    if word.role is :opens(token) {
      rows.push(range_row(Span { first: i + 1, last: token_end(sentence.words, i) + 1 }, token))
    }

    rows.push(word_row(sentence, i))
  }

  rows
}

fn range_row(span: Span, token: Multiword) -> Row {
  Row {
    id: :multiword(span),
    form: token.form,
    tags: Tags { feats: token.feats },
    head: none,
    relation: blank,
    deps: blank,
    misc: misc.with_spacing(token.misc, token.gap),
  }
}

fn word_row(sentence: Sentence, index: Size) -> Row {
  require index < sentence.words.size

  word = sentence.words[index]
  annotation = sentence.annotations[index]
  Row {
    id: :word(index + 1),
    form: word.form,
    tags: annotation.tags,
    head: sentence.tree.heads[index],
    relation: annotation.relation,
    deps: annotation.deps,
    misc: if word.role is :alone(gap) {
      misc.with_spacing(annotation.misc, gap)
    } else {
      annotation.misc
    },
  }
}
