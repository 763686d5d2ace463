// Which changes are bad, in the terms that the claims use. None of this runs.

part of change

pub spec fn is_named(changes: [Change], row: Id?, column: Column) -> Bool {
  any change in changes { change.place() == (row, column) }
}

// Whether a multiword token has exactly the words in `span`.
pub spec fn is_range(words: [Word], span: Span) -> Bool {
  1 <= span.first <= span.last <= words.size
    and words[span.first - 1].role is :opens(_)
    and (every i in span.first..span.last { words[i].role is :continues })
    and (span.last == words.size or words[span.last].role is not :continues)
}

// Whether the row is there, and that column of it can change. This repeats `can_change` on purpose,
// to check it.
spec fn is_open_cell(sentence: Sentence, row: Id, column: Column) -> Bool {
  match row {
    :word(word) => {
      1 <= word <= sentence.words.size
        and column is not :id
        and (column is not :form or sentence.words[word - 1].role is not :alone(_))
    }
    :multiword(span) => is_range(sentence.words, span) and column is :feats | :misc
    :empty(id) => {
      column is not :id | :head | :relation and any node in sentence.empty_nodes {
        node.id.word == id.after and node.id.empty == id.number
      }
    }
  }
}

// Whether the row is a token that no space follows.
spec fn has_no_gap(words: [Word], row: Id) -> Bool {
  match row {
    :word(word) => words.get(word - 1)?.role is some(:alone(gap)) and gap.size == 0
    :multiword(span) =>
      words.get(span.first - 1)?.role is some(:opens(token)) and token.gap.size == 0
    :empty(_) => false
  }
}

spec fn changes_spacing(words: [Word], row: Id, change: Change) -> Bool {
  change.column is :misc and match change.action {
    :replace => spacing.says_no_space(change.value) != has_no_gap(words, row)
    :set => name_of(change.value) == "SpaceAfter"
      and spacing.says_no_space(change.value) != has_no_gap(words, row)
    :remove => name_of(change.value) == "SpaceAfter" and has_no_gap(words, row)
  }
}

spec fn is_good_alone(sentence: Sentence, change: Change) -> Bool {
  opaque

  parse_id(change.row) is some(row)
    and is_open_cell(sentence, row, change.column)
    and is_good_value(sentence, row, change)
    and not changes_spacing(sentence.words, row, change)
}

pub spec fn overlap(one: Change, other: Change) -> Bool {
  one.place() == other.place()
    and (one.action is :replace
      or other.action is :replace
      or name_of(one.value) == name_of(other.value))
}

spec fn is_bad(sentence: Sentence, changes: [Change], index: Int) -> Bool {
  change = changes.get(index) else return false
  not is_good_alone(sentence, change)
    or breaks_label(sentence, change) and not is_named(changes, change.place().0, :deps)
    or any earlier in 0..index { overlap(changes[earlier], change) }
}

pub spec fn are_good(sentence: Sentence, changes: [Change]) -> Bool {
  opaque

  every i in 0..changes.size { not is_bad(sentence, changes, i) }
}

pub spec fn is_earliest_bad(sentence: Sentence, changes: [Change], cell: Cell) -> Bool {
  opaque

  any i, change in changes {
    change.row == cell.row
      and change.column == cell.column
      and is_bad(sentence, changes, i)
      and every earlier in 0..i { not is_bad(sentence, changes, earlier) }
  }
}
