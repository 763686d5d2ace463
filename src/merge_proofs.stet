// The steps that prove the claims about a join's losses. None of this runs.

part of merge

spec fn all_have_owners(ranked: [Value], owners: Map<Text, Id>) -> Bool {
  every value in ranked {
    any owner in ranked {
      name_of(owner.text) == name_of(value.text) and is_owned(owner, owners)
    }
  }
}

// The steps of `merge`, whose locals these are.
proof fn losses_are_right(
  sentence: Sentence,
  change: Contraction,
  values: [Value],
  ranked: [Value],
  owners: Map<Text, Id>,
  has_list: Bool,
  surviving: Set<Text>,
  losses: [Value],
) {
  require every value in values { is_replaced(sentence, change.first, change.last, value) }
  require every value: Value {
    if is_replaced(sentence, change.first, change.last, value) { values.has(value) }
  }

  require every value in values { ranked.has(value) == has_room(value, change) }
  require every value in ranked { values.has(value) }
  require all_have_owners(ranked, owners)
  require every value in ranked {
    if is_owned(value, owners) {
      surviving.has(value.text) and (has_list or not is_element_list(value.text))
    }
  }

  require every value in ranked {
    if has_list and is_element_list(value.text) { surviving.has(value.text) }
  }

  require losses == values.filter(value => is_lost(value, change, owners, surviving))
  claim are_at_risk(sentence, change.first, change.last, losses)
  claim if losses.size == 0 { is_all_mergeable(sentence, change.first, change.last) }
  claim if losses.size == 0 {
    every value in values {
      name_of(value.text) == "SpaceAfter" or surviving.has(value.text)
    }
  }

  prove every value in values {
    if not has_room(value, change) and is_lost(value, change, owners, surviving) {
      value.column is :feats
        or spells_its_row(value)
        or lies_between(change.first, change.last, value)
    }
  }

  prove every value in ranked {
    if is_lost(value, change, owners, surviving) {
      any owner in ranked { do_clash(value, owner) }
    }
  }

  prove if losses.size == 0 {
    every value in values { not is_lost(value, change, owners, surviving) }
  }

  prove every value in values {
    is_lost(value, change, owners, surviving)
      or value.column is :misc
        and not spells_its_row(value)
        and not lies_between(change.first, change.last, value)
  }
}
