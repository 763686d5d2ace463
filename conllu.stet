// Reads, checks, edits and writes sentences in CoNLL-U. A sentence is named by its index in the
// document, from 0, and a word by its ID, from 1.

must only panic explicitly

import ./src/change { Change, are_good }
import ./src/correct { is_corrected, is_right_refusal }
import ./src/enhanced { keeps_reach }
import ./src/join {
  Join, are_the_choices, has_different_heads, is_good_join, join_gathers_links, join_keeps_graph,
  join_keeps_links, join_keeps_reach, join_keeps_values,
}
import ./src/merge { are_at_risk }
import ./src/problem { ReadError }
import ./src/reader { Block }
import ./src/refusal { Refusal }
import ./src/remove {
  index_of, is_removed, is_right_removal_refusal, is_safe_to_write, removal_keeps_reach,
}
import ./src/row { Row }
import ./src/sentence { Sentence, dangling_reference }
import ./src/split { Split, is_good_split, split_keeps_graph, split_keeps_links, split_keeps_reach }
import ./src/surface { spelling }
import ./src/writer

pub type Document { sentences: List<Sentence> }

// Reads a whole file, or fails at its first bad sentence.
export fn Document.parse(input: [u8]) -> Document fails ReadError {
  claim never panics
  claim terminates

  blocks = find_blocks(input)
  var document = Document.with_room(blocks.size)
  for block in blocks { document.add(read_sentence(block)) }
  document
}

// This is the first step of `Document.parse`. A call from C that runs out of memory doesn't give
// back what it took, so a careful caller takes the steps itself, and then loses one sentence's
// worth at most.
export fn find_blocks(input: [u8]) -> List<Block> { reader.find_blocks(input) }

export fn read_sentence(block: Block) -> Sentence fails ReadError {
  claim never panics
  claim terminates

  reader.read_sentence(block)
}

// Returns an empty document, which needs no more memory to add `count` sentences.
export fn Document.with_room(count: Size) -> Document {
  var sentences = List<Sentence>()
  sentences.reserve_exact(count)
  Document { sentences }
}

export fn Document.add(edit self, take sentence: Sentence) { @sentences.push(sentence) }

// Returns one error for each bad sentence in a file. There are none if `Document.parse` accepts it.
export fn check(input: [u8]) -> List<ReadError> {
  claim never panics
  claim terminates

  var errors = List<ReadError>()
  for block in find_blocks(input) {
    _ = read_sentence(block) catch error { errors.push(error) }
  }

  errors
}

// Returns a message for a person, such as "line 3: no word has HEAD 0".
export fn error_message(error: ReadError) -> Text { "{error}" }

export fn Document.write(self) -> Text {
  claim never panics
  claim terminates

  // The file has just each sentence's comments and the rows that `rows` gives.
  claim result == @sentences.flat_map(each => writer.table_of(each.comments, writer.rows_of(each)))

  var out = ""
  for sentence in @sentences { writer.write_sentence(sentence, edit out) }
  out
}

export fn Document.sentence_count(self) -> Size { @sentences.size }

// Returns the text that a sentence's tokens spell, or none if there's no such sentence.
export fn Document.text(self, sentence: Int) -> Text? {
  // It's this sentence's tokens and gaps, less the space that follows the sentence.
  claim if @sentences.get(sentence) is some(shown) {
    result is some(text) and (text == spelling(shown.words) or text + " " == spelling(shown.words))
  }

  (try @sentences.get(sentence)).text()
}

// Returns a sentence's comment lines, each with its `#`, or none if there's no such sentence.
export fn Document.comments(self, sentence: Int) -> List<Text>? {
  (try @sentences.get(sentence)).comments
}

// Returns a sentence's rows as they'd be written, or none if there's no such sentence.
export fn Document.rows(self, sentence: Int) -> List<Row>? {
  // **Same tree and text.** The rows say what the sentence in memory does.
  claim if @sentences.get(sentence) is some(shown) {
    result is some(rows)
      and writer.show_words(rows, shown, shown.words.size)
      and writer.text_of(rows) == writer.plain_spelling(shown.words)
  }

  writer.rows_of(try @sentences.get(sentence))
}

// An edit that has been worked out, but not made. A call from C that runs out of memory loses what
// it was editing. So a careful caller makes a plan, which only reads the document, and then applies
// it, which needs no memory. `split`, `join`, `correct` and `remove` make just those two calls.
pub type Plan { index: Size, before: Sentence, edited: Sentence, is_used: Bool = false }
  claim spelling(@edited.words) == spelling(@before.words)

export fn Document.plan_split(self, sentence: Int, request: Split) -> Plan fails Refusal {
  before = @sentences.get(sentence) else fail :no_such_sentence
  Plan { index: sentence, before, edited: split.split(before, request) }
}

export fn Document.plan_join(self, sentence: Int, request: Join) -> Plan fails Refusal {
  before = @sentences.get(sentence) else fail :no_such_sentence
  Plan { index: sentence, before, edited: join.join(before, request) }
}

export fn Document.plan_correction(self, sentence: Int, changes: [Change]) -> Plan fails Refusal {
  before = @sentences.get(sentence) else fail :no_such_sentence
  Plan { index: sentence, before, edited: correct.correct(before, changes) }
}

export fn Document.plan_removal(self, sentence: Int, id: Str) -> Plan fails Refusal {
  before = @sentences.get(sentence) else fail :no_such_sentence
  Plan { index: sentence, before, edited: remove.remove(before, id) }
}

// Makes a planned edit. Returns false, and changes nothing, if the plan has been used, or the
// document doesn't have the sentence that it was made for. The plan is left with the old sentence,
// so that freeing it is a separate call.
export fn Document.apply(edit self, edit plan: Plan) -> Bool {
  claim if result {
    identical(@sentences[plan.index], old plan.edited)
  } else {
    identical(self, old self)
  }

  claim only_changes(old @sentences, @sentences, plan.index)
  claim @text(plan.index) == (old self).text(plan.index)

  if plan.is_used or plan.index >= @sentences.size { return false }
  if not @sentences[plan.index].is_same_as(plan.before) { return false }

  swap(edit @sentences[plan.index], edit plan.edited)
  plan.is_used = true
  true
}

// Splits a word into pieces, and renumbers the rest of its sentence.
export fn Document.split(edit self, sentence: Int, request: Split) fails Refusal {
  claim never panics except [dangling_reference]
  claim terminates
  claim if fails { identical(self, old self) }
  claim only_changes(old @sentences, @sentences, sentence)

  // **Same text.**
  claim @text(sentence) == (old self).text(sentence)

  // **Links kept.**
  claim if succeeds {
    split_keeps_links((old @sentences)[sentence], request, @sentences[sentence])
  }

  claim if succeeds {
    split_keeps_graph((old @sentences)[sentence], request, @sentences[sentence])
  }

  // **Still reached.**
  claim if succeeds {
    split_keeps_reach((old @sentences)[sentence], request, @sentences[sentence])
  }

  // A split may add a text comment, but changes none.
  claim if succeeds {
    @sentences[sentence].comments.starts_with((old @sentences)[sentence].comments)
  }

  // Every good split is accepted.
  claim succeeds
    == ((old @sentences).get(sentence) is some(before) and is_good_split(before, request))

  var plan = @plan_split(sentence, request)
  _ = @apply(edit plan)
}

// Joins neighboring words into one, and renumbers the rest of their sentence.
export fn Document.join(edit self, sentence: Int, request: Join) fails Refusal {
  claim never panics except [dangling_reference]
  claim terminates
  claim if fails { identical(self, old self) }
  claim only_changes(old @sentences, @sentences, sentence)

  // **Same text.**
  claim @text(sentence) == (old self).text(sentence)

  // **Links kept.**
  claim if succeeds {
    join_keeps_links((old @sentences)[sentence], request, @sentences[sentence])
  }

  claim if succeeds {
    join_keeps_graph((old @sentences)[sentence], request, @sentences[sentence])
  }

  claim if succeeds {
    join_gathers_links((old @sentences)[sentence], request, @sentences[sentence])
  }

  // **Still reached.**
  claim if succeeds {
    join_keeps_reach((old @sentences)[sentence], request, @sentences[sentence])
  }

  claim if succeeds {
    @sentences[sentence].comments == (old @sentences)[sentence].comments
  }

  // **No guessing.** A choice is asked for only where there's one to make.
  spec needs_choice = request.keep is none
    and (old @sentences).get(sentence) is some(before)
    and has_different_heads(before.tree.heads, request)

  claim if needs_choice { fails }
  claim if fails :different_heads(_) { needs_choice }
  claim if fails :makes_cycle { request.keep is not none }

  // **Real choices.** Every good join is accepted once any loss is agreed, and so is each choice
  // that's offered.
  claim (succeeds or fails :would_lose(_))
    == ((old @sentences).get(sentence) is some(before) and is_good_join(before, request))
  claim if fails :different_heads(listed) {
    are_the_choices((old @sentences)[sentence], request, listed)
  }

  // **No silent loss.**
  claim if succeeds and request.agreement is none {
    join_keeps_values((old @sentences)[sentence], request, @sentences[sentence])
  }

  // **No needless asking.**
  claim if fails :would_lose(listed) {
    request.agreement is none
      and listed.size > 0
      and are_at_risk((old @sentences)[sentence], request.first, request.last, listed)
  }

  var plan = @plan_join(sentence, request)
  _ = @apply(edit plan)
}

// Makes all of the changes to a sentence, or none of them.
export fn Document.correct(edit self, sentence: Int, changes: [Change]) fails Refusal {
  claim never panics except [dangling_reference]
  claim terminates
  claim if fails { identical(self, old self) }
  claim only_changes(old @sentences, @sentences, sentence)

  // **Same text.**
  claim @text(sentence) == (old self).text(sentence)

  // **What was asked, and nothing else.** That covers the comments.
  claim if succeeds { are_good((old @sentences)[sentence], changes) }
  claim if succeeds {
    is_corrected((old @sentences)[sentence], changes, @sentences[sentence])
  }

  // **Still reached.**
  claim if succeeds {
    keeps_reach((old @sentences)[sentence], @sentences[sentence])
  }

  // **No needless refusal.**
  claim if fails refusal {
    match (old @sentences).get(sentence) {
      some(before) => is_right_refusal(before, changes, refusal)
      none => refusal is :no_such_sentence
    }
  }

  var plan = @plan_correction(sentence, changes)
  _ = @apply(edit plan)
}

// Removes the empty node that has `id` in the file, and renumbers the later ones after its word.
export fn Document.remove(edit self, sentence: Int, id: Str) fails Refusal {
  claim never panics except [dangling_reference]
  claim terminates
  claim if fails { identical(self, old self) }
  claim only_changes(old @sentences, @sentences, sentence)

  // **Same text.**
  claim @text(sentence) == (old self).text(sentence)

  // **That node, and nothing else.** That covers the comments, the basic links and the enhanced
  // ones.
  claim if succeeds {
    before = (old @sentences)[sentence]
    index_of(before, id) is some(index) and is_removed(before, index, @sentences[sentence])
  }

  // **Still reached.**
  claim if succeeds {
    before = (old @sentences)[sentence]
    index_of(before, id) is some(index) and removal_keeps_reach(before, index, @sentences[sentence])
  }

  // **Nothing left dangling or unreadable.**
  claim if succeeds {
    before = (old @sentences)[sentence]
    index_of(before, id) is some(index) and is_safe_to_write(before, index)
  }

  // **No needless refusal.**
  claim if fails refusal {
    match (old @sentences).get(sentence) {
      some(before) => is_right_removal_refusal(before, id, refusal)
      none => refusal is :no_such_sentence
    }
  }

  var plan = @plan_removal(sentence, id)
  _ = @apply(edit plan)
}

// A request whose text isn't UTF-8 stops the call, as a bug would. This tells the two apart.
export fn is_utf8(text: [u8]) -> Bool { text.utf8() is not none }

// Returns a message for a person, such as "the pieces don't spell the word".
export fn refusal_message(refusal: Refusal) -> Text { "{refusal}" }

spec fn only_changes(before: [Sentence], after: [Sentence], sentence: Int) -> Bool {
  after.size == before.size
    and every i in 0..before.size { i == sentence or identical(after[i], before[i]) }
}
