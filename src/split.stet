// Splits one word into several.

part split_rules, split_proofs

import ./enhanced { is_reached, last_row, none_left_out, path_is_carried }
import ./links { Link, Node }
import ./refusal { Refusal, check_tags, check_value }
import ./row { Column, Tags, blank }
import ./sentence { Annotation, EmptyNode, Sentence, are_numbered, renumber_references }
import ./spacing { StoredMisc }
import ./surface { Multiword, Role, Word, cut_gap, replace_words, spelling }
import ./tree { Expansion }

// `head` is a word's ID from before the split. The split word's own ID means its main piece.
pub data Attachment { head: Int, relation: Text }

// The one piece without an `attachment` is the main piece, which takes over the word's link and its
// dependents. Without `tags`, the main piece keeps the word's, and any other has none.
pub data Piece { form: Text, tags: Tags? = none, attachment: Attachment? = none }

// `tokens` makes each piece a token, so together they have to spell the word, as "can" and "not"
// do. `multiword` keeps the written form in a range row, so the pieces can be "de" and "el" for
// "del".
pub type SplitKind = tokens | multiword

pub data Split { word: Int, into: SplitKind, pieces: List<Piece> }

pub fn split(sentence: Sentence, request: Split) -> Sentence fails Refusal {
  claim succeeds == is_good_split(sentence, request)
  claim if succeeds { split_keeps_links(sentence, request, result) }
  claim if succeeds { split_keeps_graph(sentence, request, result) }
  claim if succeeds { split_keeps_reach(sentence, request, result) }
  claim if succeeds { spelling(result.words) == spelling(sentence.words) }

  change = check_request(request, sentence.words.size)
  index = change.word - 1
  original = sentence.annotations[index]

  pieces = match request.into {
    :tokens => as_tokens(sentence.words[index], request.pieces)
    :multiword => as_multiword(sentence.words[index], request.pieces, original.misc)
  }

  words = replace_words(sentence.words, index, index + 1, pieces)

  own_head = sentence.tree.heads[index]
  piece_heads = request.pieces.map(piece => Size(piece.attachment?.head else own_head))
  tree = sentence.tree.split(change, piece_heads)

  gets_range = request.into is :multiword and sentence.words[index].role is :alone(_)
  var annotations = copy sentence.annotations
  annotations.replace_range(index, index + 1, annotate(request, original, gets_range))

  empty_nodes = renumber_rows(sentence, change, edit annotations)

  var edited = Sentence(sentence.comments, words, tree, annotations, empty_nodes)
  edited.record_unusual_gaps()
  proof split_cuts_nothing_off(sentence, request, edited)
  edited
}

fn check_request(request: Split, word_count: Size) -> Expansion fails Refusal {
  claim succeeds
    == (1 <= request.word <= word_count
      and request.pieces.size >= 2
      and are_good_pieces(request.pieces, word_count))
  claim if succeeds {
    result.word == request.word
      and result.count == request.pieces.size
      and request.pieces.find_where(piece => piece.attachment is none) == result.main
      and every i, piece in request.pieces {
        if piece.attachment is some(asked) {
          1 <= asked.head <= word_count
        } else {
          i == result.main
        }
      }
  }

  if not 1 <= request.word <= word_count { fail :no_such_word(request.word) }
  if request.pieces.size < 2 { fail :too_few_words }

  main = request.pieces.find_where(piece => piece.attachment is none) else fail :not_one_main_piece
  for i, piece in request.pieces {
    invariant every done in 0..i {
      is_good_piece(request.pieces[done], word_count)
        and (request.pieces[done].attachment is none) == (done == main)
    }

    check_value(:form, piece.form)
    if piece.tags is some(tags) { check_tags(tags) }
    if i != main {
      check_attachment(piece.attachment else fail :not_one_main_piece, word_count)
    }
  }

  Expansion { word: request.word, count: request.pieces.size, main }
}

fn check_attachment(attachment: Attachment, word_count: Size) fails Refusal {
  if not 1 <= attachment.head <= word_count { fail :no_such_word(attachment.head) }
  check_value(:relation, attachment.relation)

  // The relation may be copied to DEPS, where a bar separates the links.
  if attachment.relation.has('|') { fail :bad_value(:relation) }
}

// Whitespace inside the word's form becomes the gap between two pieces.
fn as_tokens(word: Word, pieces: [Piece]) -> List<Word> fails Refusal {
  proved require pieces.size > 0
  claim if succeeds {
    result.size == pieces.size and spelling(result) == spelling([word])
  }

  claim if succeeds {
    word.role is :alone(_)
      and every i, piece in pieces { result[i].form == piece.form and result[i].role is :alone(_) }
  }

  :alone(last_gap) = word.role else fail :inside_multiword

  var words = List<Word>(), rest: Str = word.form
  for i, piece in pieces[..pieces.size - 1] {
    invariant words.size == i and spelling(words) + rest == word.form

    (gap, next) = cut_gap(rest.strip_prefix(piece.form) else fail :changes_text)
    words.push(Word { form: piece.form, role: :alone(gap) })
    rest = next
  }

  if rest != pieces[pieces.size - 1].form { fail :changes_text }
  words.push(Word { form: rest, role: :alone(last_gap) })
  words
}

// If the word is already inside a multiword token, that token grows.
fn as_multiword(word: Word, pieces: [Piece], word_misc: StoredMisc) -> List<Word> {
  proved require pieces.size > 0
  claim result.size == pieces.size and spelling(result) == spelling([word])
  claim every i, piece in pieces { result[i].form == piece.form }
  claim result[0].role is not :alone(_) and every i, each in result {
    (each.role is :continues) == (i > 0 or word.role is :continues)
  }

  role: Role = match word.role {
    :alone(gap) => {
      misc = word_misc.only_spacing(before: true, after: true)
      :opens(Multiword { form: word.form, gap, feats: blank, misc })
    }
    :opens(_) | :continues => word.role
  }

  var words: List<Word> = [Word { form: pieces[0].form, role }]
  for i, piece in pieces[1..] {
    invariant words.size == i + 1 and spelling(words) == spelling([word])

    words.push(Word { form: piece.form, role: :continues })
  }

  words
}

// The annotations that this returns still use the old numbers.
fn annotate(request: Split, original: Annotation, gets_range: Bool) -> List<Annotation> {
  require every piece in request.pieces { Size.of(piece.attachment?.head else 0) is not none }
  claim result.size == request.pieces.size
  claim every i, piece in request.pieces {
    if piece.attachment is none {
      result[i].relation == original.relation and result[i].deps == original.deps
    }
  }

  var annotations = List<Annotation>()
  for i, piece in request.pieces {
    // What MISC says about spacing stays at the word's edges, unless a new range row has taken it.
    before = not gets_range and i == 0
    after = not gets_range and i == request.pieces.size - 1

    annotations.push(
      if piece.attachment is some(attachment) {
        // Where there's an enhanced graph, a new word has to be in it too.
        link = Link { target: Node { word: Size(attachment.head) }, label: attachment.relation }
        Annotation {
          tags: piece.tags else Tags {},
          relation: attachment.relation,
          deps: if original.deps.is_empty() { [] } else { [link] },
          misc: if before or after {
            original.misc.only_spacing(before, after)
          } else {
            StoredMisc { text: blank }
          },
        }
      } else {
        Annotation {
          ..original,
          tags: piece.tags else original.tags,
          misc: original.misc.keeping_spacing(before, after),
        }
      }
    )
  }

  annotations
}

// Renumbers the references in `annotations`, and returns the sentence's empty nodes, renumbered
// too.
fn renumber_rows(
  sentence: Sentence,
  change: Expansion,
  edit annotations: [Annotation],
) -> List<EmptyNode> {
  claim are_numbered(result, sentence.words.size + change.count - 1)

  var empty_nodes = copy sentence.empty_nodes
  renumber_references(edit annotations, edit empty_nodes, node => renumber(change, node))
  empty_nodes
}

// The empty nodes that followed the word now follow its last piece.
inline fn renumber(change: Expansion, node: Node) -> Node {
  if node.empty > 0 and node.word == change.word {
    return Node { ..node, word: node.word + change.count - 1 }
  }

  Node { ..node, word: change.renumber(node.word) }
}
