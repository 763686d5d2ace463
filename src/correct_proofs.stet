// The steps that prove the claims about a correction. None of this runs.

part of correct

// `groups` has the changes to each cell.
spec fn are_grouped(changes: [Change], groups: Map<Place, List<Change>>) -> Bool {
  (every change in changes {
    groups.get(change.place()) is some(group) and group.has(change)
  })
    and every place, group in groups {
      group.size > 0 and every change in group { changes.has(change) and change.place() == place }
    }
}

spec fn are_single(column: Column, changes: [Change]) -> Bool {
  every one in changes {
    one.action is not :replace
      and (if column is :misc { is_attribute(one.value) } else { is_feature(one.value) })
      and every other in changes { one == other or name_of(one.value) != name_of(other.value) }
  }
}

proof fn right_words_keep_tokens(changes: [Change], before: [Word], after: [Word]) {
  require after.size == before.size, are_whole_tokens(before)
  require every i, word in after { is_right_word(changes, before, i, word) }
  claim spelling(after) == spelling(before) and are_whole_tokens(after)

  same_shares_spell_alike(before, after)
}
