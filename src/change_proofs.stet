// The steps that prove the claims about bad changes. None of this runs.

part of change

spec fn are_taken(changes: [Change], count: Int, taken: Taken) -> Bool {
  0 <= count <= changes.size
    and (every i in 0..count {
      taken.cells.has(changes[i].place())
        and taken.parts.has((changes[i].place(), changes[i].part()))
    })
    and (every place in taken.cells {
      any i in 0..count { changes[i].place() == place }
    })
    and every part in taken.parts {
      any i in 0..count { changes[i].place() == part.0 and changes[i].part() == part.1 }
    }
}

// What the code that makes the changes relies on, in a sentence of `word_count` words.
pub spec fn can_be_made(changes: [Change], word_count: Int) -> Bool {
  (every change in changes { has_usable_value(change, word_count) }) and every one in changes {
    every other in changes { one == other or not overlap(one, other) }
  }
}

pub spec fn has_usable_value(change: Change, word_count: Int) -> Bool {
  match change.column {
    :head =>
      parse_number(change.value) is some(head) and head <= word_count and change.action is :replace
    :deps => parse_deps(change.value) is not none and change.action is :replace
    :misc => change.action is :replace or misc.is_attribute(change.value)
    else => change.action is :replace or feats.is_feature(change.value)
  }
}

pub proof fn good_can_be_made(sentence: Sentence, changes: [Change]) {
  require are_good(sentence, changes)
  claim can_be_made(changes, sentence.words.size)
  claim every i, word in sentence.words {
    word.role is not :alone(_) or not is_named(changes, :word(i + 1), :form)
  }
}
