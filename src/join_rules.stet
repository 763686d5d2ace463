// What a join has to do, in the terms that its claims use. None of this runs.

part of join

// Whether `word` is one of the joined words, and depends on something outside them.
pub spec fn leaves(heads: [Size], request: Join, word: Int) -> Bool {
  request.first <= word <= request.last
    and 1 <= word <= heads.size
    and not request.first <= heads[word - 1] <= request.last
}

pub spec fn has_different_heads(heads: [Size], request: Join) -> Bool {
  any a in 1..=heads.size {
    any b in 1..=heads.size {
      leaves(heads, request, a) and leaves(heads, request, b) and heads[a - 1] != heads[b - 1]
    }
  }
}

// Where a word is after the join. This repeats `Contraction.renumber` on purpose, to check it.
spec fn moved(request: Join, word: Int) -> Int {
  if word < request.first { return word }
  if word <= request.last { request.first } else { word - request.last + request.first }
}

// Each other word is still there, and depends on the same word. The joined word depends on the
// chosen word's head. If there was no choice, every link that led out of it is still there.
pub spec fn join_keeps_links(before: Sentence, request: Join, after: Sentence) -> Bool {
  1 <= request.first < request.last <= before.words.size
    and after.words.size == before.words.size - request.last + request.first
    and (request.keep is none
      or request.keep is some(kept) and leaves(before.tree.heads, request, kept))
    and every word in 1..=before.words.size {
      at = moved(request, word) - 1
      has_link = after.tree.heads[at] == moved(request, before.tree.heads[word - 1])
      if request.first <= word <= request.last {
        has_link
          or not leaves(before.tree.heads, request, word)
          or (request.keep is some(kept) and kept != word)
      } else {
        has_link and after.words[at] == before.words[word - 1]
      }
    }
}

// Whether `to` is the link `from`, given the empty nodes before and after the join.
spec fn is_same_link(
  request: Join,
  before: [EmptyNode],
  after: [EmptyNode],
  from: Link,
  to: Link,
) -> Bool {
  if to.label != from.label { return false }
  if from.target.empty == 0 {
    return to.target.empty == 0 and to.target.word == moved(request, from.target.word)
  }

  every i, node in before {
    if node.id == from.target { i < after.size and after[i].id == to.target }
  }
}

// No link is lost or made up, though two may have become one.
spec fn has_same_links(
  request: Join,
  before: [EmptyNode],
  after: [EmptyNode],
  from: Annotation,
  to: Annotation,
) -> Bool {
  opaque

  to.relation == from.relation
    and (every link in from.deps {
      any now in to.deps { is_same_link(request, before, after, link, now) }
    })
    and every now in to.deps {
      any link in from.deps { is_same_link(request, before, after, link, now) }
    }
}

// Each empty node is still there, after the same word or the joined one.
spec fn keeps_empty_nodes(request: Join, before: [EmptyNode], after: [EmptyNode]) -> Bool {
  opaque

  after.size == before.size and every i, node in before {
    after[i].form == node.form
      and after[i].id.word == moved(request, node.id.word)
      and has_same_links(request, before, after, node.annotation, after[i].annotation)
  }
}

// Each row that wasn't joined has the same relation, and its DEPS lead to the same rows.
pub spec fn join_keeps_graph(before: Sentence, request: Join, after: Sentence) -> Bool {
  (from, to) = (before.empty_nodes, after.empty_nodes)
  keeps_empty_nodes(request, from, to) and every i, annotation in before.annotations {
    request.first <= i + 1 <= request.last
      or after.annotations.get(moved(request, i + 1) - 1) is some(now)
        and has_same_links(request, from, to, annotation, now)
  }
}

// Whether `word` is the chosen one, or without a choice, the leftmost whose link leads out.
spec fn is_kept(heads: [Size], request: Join, word: Int) -> Bool {
  if request.keep is some(chosen) { return word == chosen }
  leaves(heads, request, word)
    and every earlier in request.first..word { not leaves(heads, request, earlier) }
}

// An enhanced link of `word` may only go if it's to another of the joined words, or if it repeats a
// basic link that wasn't kept.
spec fn has_to_stay(heads: [Size], request: Join, word: Int, link: Link) -> Bool {
  link.target.empty > 0
    or not request.first <= link.target.word <= request.last
      and (is_kept(heads, request, word) or heads.get(word - 1) != link.target.word)
}

// The joined word has the kept word's relation. It has each of its words' enhanced links that has
// to stay, and none that they lacked.
pub spec fn join_gathers_links(before: Sentence, request: Join, after: Sentence) -> Bool {
  1 <= request.first < request.last <= before.words.size
    and after.annotations.get(request.first - 1) is some(joined)
    and gathers_links(before, request, after.empty_nodes, joined)
}

spec fn gathers_links(
  before: Sentence,
  request: Join,
  to: [EmptyNode],
  joined: Annotation,
) -> Bool {
  opaque

  from = before.empty_nodes
  (every i, annotation in before.annotations {
    if is_kept(before.tree.heads, request, i + 1) { joined.relation == annotation.relation }
  })
    and (every i, annotation in before.annotations {
      every link in annotation.deps {
        if request.first <= i + 1 <= request.last
            and has_to_stay(before.tree.heads, request, i + 1, link) {
          any now in joined.deps { is_same_link(request, from, to, link, now) }
        }
      }
    })
    and every now in joined.deps {
      any i, annotation in before.annotations {
        request.first <= i + 1 <= request.last
          and any link in annotation.deps { is_same_link(request, from, to, link, now) }
      }
    }
}

// The replaced rows have nothing that the joined word lacks room for, and it has their values.
pub spec fn join_keeps_values(before: Sentence, request: Join, after: Sentence) -> Bool {
  is_all_mergeable(before, request.first, request.last)
    and after.annotations.get(request.first - 1) is some(joined)
    and has_all_values(before, request.first, request.last, joined.misc.text)
}

// Each row that the enhanced links reached from the root is still reached. So is the joined word,
// if any of its words was.
pub spec fn join_keeps_reach(before: Sentence, request: Join, after: Sentence) -> Bool {
  opaque

  every row in 0..=last_row(before) {
    if is_reached(before, row) { is_reached(after, moved(request, row)) }
  }
}

// Whether the words can be written as one, whichever link it has. They have to be whole tokens that
// make a valid form, or be inside one multiword token.
spec fn can_be_joined(words: [Word], first: Int, last: Int, tags: Tags?) -> Bool {
  opaque

  if not 1 <= first < last <= words.size { return false }
  if tags is some(given) and not check_tags(given) succeeds { return false }

  (start, end) = (first - 1, last)
  if words[start].role is not :continues
      and (end == words.size or words[end].role is not :continues) {
    return join_tokens(words[start..end]) succeeds
  }

  words[start].role is not :alone(_) and every i in start + 1..end { words[i].role is :continues }
}

// Whether the link of `word` leads out of the joined words, and never comes back to them.
spec fn can_be_kept(tree: Tree, request: Join, word: Int) -> Bool {
  1 <= request.first < request.last <= tree.heads.size
    and leaves(tree.heads, request, word)
    and not tree.hangs_from(
      Contraction { first: request.first, last: request.last },
      tree.heads[word - 1],
    )
}

// The caller gives no values, or only ones that can be given.
spec fn are_good_values(sentence: Sentence, first: Int, last: Int, agreement: Agreement?) -> Bool {
  opaque

  given = agreement?.values else []
  given.size == 0
    or 1 <= first < last <= sentence.words.size
      and check_given(sentence, Contraction { first, last }, given) succeeds
}

pub spec fn is_good_join(sentence: Sentence, request: Join) -> Bool {
  can_be_joined(sentence.words, request.first, request.last, request.tags)
    and are_good_values(sentence, request.first, request.last, request.agreement)
    and match request.keep {
      some(kept) => can_be_kept(sentence.tree, request, kept)
      none => not has_different_heads(sentence.tree.heads, request)
    }
}

// There's a word to choose, and the join is good with any that's listed, and with no other.
pub spec fn are_the_choices(sentence: Sentence, request: Join, listed: [Size]) -> Bool {
  listed.size > 0 and every word: Size {
    listed.has(word) == is_good_join(sentence, Join { ..request, keep: word })
  }
}
