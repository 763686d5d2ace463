// Follows DEPS down from 0, before and after edits. This only reads the rows, so it doesn't depend
// on which links the model keeps.

import random
import ../conllu { Document }
import ../src/join { Agreement, Join }
import ../src/split { Split }
import ./support/edits { forms_in, rows_in }
import ./support/random_edits { random_split_or_join }
import ./support/random_sentences { random_model }

// Whether each word is reached, and whether each empty node is, in the file's order.
data Reached { words: List<Bool>, empty_nodes: List<Bool> }

fn reached_in(document: Document) -> Reached {
  rows = rows_in(document)
  var ids = Set<Text>.of(["0"])
  for _ in rows {
    for row in rows {
      if row.deps.split('|').any(link => ids.has(link.cut(':').0)) { ids.add("{row.id}") }
    }
  }

  Reached {
    words: rows.filter(row => row.id is :word(_)).map(row => ids.has("{row.id}")),
    empty_nodes: rows.filter(row => row.id is :empty(_)).map(row => ids.has("{row.id}")),
  }
}

// `place` gives a word's index after the edit.
fn expect_still_reached(before: Reached, after: Reached, place: fn(Int) -> Int) {
  for i, was_reached in before.words { expect after.words[place(i)] or not was_reached }
  for i, was_reached in before.empty_nodes { expect after.empty_nodes[i] or not was_reached }
}

fn try_join(edit document: Document, request: Join) {
  before = reached_in(document)
  document.join(0, request) catch _ { return }
  expect_still_reached(before, reached_in(document), i => {
    if i < request.last { min(i, request.first - 1) } else { i - request.last + request.first }
  })
}

fn try_split(edit document: Document, request: Split) {
  before = reached_in(document)
  document.split(0, request) catch _ { return }
  main = request.pieces.find_where(piece => piece.attachment is none) else panic("it was split")
  expect_still_reached(before, reached_in(document), i => {
    if i < request.word - 1 { return i }
    i + if i < request.word { main } else { request.pieces.size - 1 }
  })
}

test "a row that's reached from the root is still reached after any join" (seed: u32) {
  var rng = random.new(seed)
  document = Document.parse(random_model(edit rng).print())
  for last in 2..=reached_in(document).words.size {
    for first in max(1, last - 3)..last {
      for keep in first..=last {
        var edited = copy document
        try_join(edit edited, Join { first, last, keep, agreement: Agreement {} })
      }
    }
  }
}

test "a row that's reached from the root stays reached through a run of splits and joins" (
  seed: u32,
) {
  var rng = random.new(seed), document = Document.parse(random_model(edit rng).print())
  for _ in 0..12 {
    match random_split_or_join(forms_in(document), edit rng) {
      :split(request) => try_split(edit document, request)
      :join(request) => try_join(edit document, request)
      :correct(_) | :remove(_) => panic("it's a split or a join")
    }
  }
}
