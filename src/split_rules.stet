// What a split has to do, in the terms that its claims use. None of this runs.

part of split

// Where a word is after the split. This repeats `Expansion.renumber` on purpose, to check it.
spec fn moved(request: Split, word: Int) -> Int {
  if word > request.word { return word + request.pieces.size - 1 }
  main = request.pieces.find_where(piece => piece.attachment is none) else 0
  if word == request.word { word + main } else { word }
}

// Each other word is still there, and depends on the same word. The main piece has the split word's
// head, and each other piece has the one that was asked for.
pub spec fn split_keeps_links(before: Sentence, request: Split, after: Sentence) -> Bool {
  1 <= request.word <= before.words.size
    and request.pieces.size >= 2
    and after.words.size == before.words.size + request.pieces.size - 1
    and (every word in 1..=before.words.size {
      at = moved(request, word) - 1
      after.tree.heads[at] == moved(request, before.tree.heads[word - 1])
        and (word == request.word or after.words[at] == before.words[word - 1])
    })
    and every i, piece in request.pieces {
      at = request.word - 1 + i
      after.words[at].form == piece.form
        and if piece.attachment is some(asked) {
          after.tree.heads[at] == moved(request, asked.head)
        }
    }
}

// Whether `to` names the row that `from` did, given the empty nodes before and after the split.
spec fn is_same_row(
  request: Split,
  before: [EmptyNode],
  after: [EmptyNode],
  from: Node,
  to: Node,
) -> Bool {
  if from.empty == 0 {
    return to.empty == 0 and to.word == moved(request, from.word)
  }

  every i, node in before {
    if node.id == from { i < after.size and after[i].id == to }
  }
}

spec fn has_same_links(
  request: Split,
  before: [EmptyNode],
  after: [EmptyNode],
  from: Annotation,
  to: Annotation,
) -> Bool {
  to.relation == from.relation and to.deps.size == from.deps.size and every i, link in from.deps {
    to.deps[i].label == link.label
      and is_same_row(request, before, after, link.target, to.deps[i].target)
  }
}

// Each empty node is still there, after the same word or the last piece. Each row has the same
// relation, and its DEPS lead to the same rows.
pub spec fn split_keeps_graph(before: Sentence, request: Split, after: Sentence) -> Bool {
  (from, to) = (before.empty_nodes, after.empty_nodes)
  to.size == from.size
    and (every i, node in from {
      to[i].form == node.form
        and to[i].id.word
          == node.id.word + if node.id.word < request.word { 0 } else { request.pieces.size - 1 }
        and has_same_links(request, from, to, node.annotation, to[i].annotation)
    })
    and every i, annotation in before.annotations {
      after.annotations.get(moved(request, i + 1) - 1) is some(now)
        and has_same_links(request, from, to, annotation, now)
    }
}

// Each row that the enhanced links reached from the root is still reached.
pub spec fn split_keeps_reach(before: Sentence, request: Split, after: Sentence) -> Bool {
  opaque

  every row in 0..=last_row(before) {
    if is_reached(before, row) { is_reached(after, moved(request, row)) }
  }
}

// Tokens have to spell the word, and the words of a multiword token needn't.
pub spec fn is_good_split(sentence: Sentence, request: Split) -> Bool {
  1 <= request.word <= sentence.words.size
    and request.pieces.size >= 2
    and are_good_pieces(request.pieces, sentence.words.size)
    and (request.into is :multiword
      or as_tokens(sentence.words[request.word - 1], request.pieces) succeeds)
}

// Exactly one of them is the main piece.
spec fn are_good_pieces(pieces: [Piece], word_count: Int) -> Bool {
  opaque

  main = pieces.find_where(piece => piece.attachment is none) else return false
  every i, piece in pieces {
    is_good_piece(piece, word_count) and (piece.attachment is none) == (i == main)
  }
}

spec fn is_good_piece(piece: Piece, word_count: Int) -> Bool {
  Column.form.accepts(piece.form)
    and (if piece.tags is some(tags) { check_tags(tags) succeeds })
    and if piece.attachment is some(asked) {
      1 <= asked.head <= word_count
        and Column.relation.accepts(asked.relation)
        and not asked.relation.has('|')
    }
}
