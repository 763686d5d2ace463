// The steps that prove the claims about a join. None of this runs.

part of join

spec fn is_from(sentence: Sentence, first: Int, last: Int, link: Link) -> Bool {
  any i, annotation in sentence.annotations { first <= i + 1 <= last and annotation.deps.has(link) }
}

spec fn has_links_of(
  sentence: Sentence,
  first: Int,
  last: Int,
  kept: Int,
  word: Int,
  links: [Link],
) -> Bool {
  1 <= word <= sentence.words.size and every link in sentence.annotations[word - 1].deps {
    links.has(link)
      or link.target.empty == 0
        and (first <= link.target.word <= last
          or word != kept and link.target.word == sentence.tree.heads[word - 1])
  }
}

spec fn are_gathered(sentence: Sentence, first: Int, last: Int, kept: Int, links: [Link]) -> Bool {
  opaque

  (every link in links { is_from(sentence, first, last, link) })
    and every word in first..=last { has_links_of(sentence, first, last, kept, word, links) }
}

proof fn renumbering_keeps_gathered(
  sentence: Sentence,
  request: Join,
  kept: Int,
  to: [EmptyNode],
  gathered: Annotation,
  joined: Annotation,
) {
  require leaves(sentence.tree.heads, request, kept), is_kept(sentence.tree.heads, request, kept)
  require gathered.relation == sentence.annotations[kept - 1].relation
  require are_gathered(sentence, request.first, request.last, kept, gathered.deps)
  require has_same_links(request, sentence.empty_nodes, to, gathered, joined)
  claim gathers_links(sentence, request, to, joined)
}

proof fn keeps_all_values(
  sentence: Sentence,
  change: Contraction,
  merged: [u8],
  renumbered: [u8],
  combined: [u8],
) {
  require references.keeps_text(merged, renumbered), references.keeps_text(renumbered, combined)
  claim if has_all_values(sentence, change.first, change.last, merged) {
    has_all_values(sentence, change.first, change.last, combined)
  }
}

spec fn span_of(request: Join) -> LeftOut { LeftOut { first: request.first, last: request.last } }

// `gathered` is the joined word, before it was renumbered.
proof fn join_cuts_nothing_off(
  before: Sentence,
  request: Join,
  gathered: Annotation,
  after: Sentence,
) {
  require join_keeps_links(before, request, after), join_keeps_graph(before, request, after)
  require has_same_links(
    request,
    before.empty_nodes,
    after.empty_nodes,
    gathered,
    after.annotations[request.first - 1],
  )
  require if has_exit(before, span_of(request)) {
    have_way_out(before, span_of(request), gathered.deps)
  }

  claim join_keeps_reach(before, request, after)

  spec joined = span_of(request)
  prove every head in 0..=last_row(before) {
    every row in 1..=last_row(before) {
      if not joined.has(row) and depends_on(before, row, head) {
        depends_on(after, moved(request, row), moved(request, head))
      }
    }
  }

  prove carries_links(before, after, joined, each => moved(request, each))

  prove every head in 0..=last_row(before) {
    if points_to(before, gathered.deps, head) and is_reached_around(before, joined, head) {
      is_reached(after, request.first)
    }
  } by {
    path_is_carried(before, after, joined, each => moved(request, each), head)
    prove depends_on(after, request.first, moved(request, head))
    one_more_link(after, none_left_out(), request.first, moved(request, head))
  }

  prove every row in 0..=last_row(before) {
    if is_reached(before, row) { is_reached(after, moved(request, row)) }
  } by {
    nothing_is_cut_off(before, after, joined, each => moved(request, each), row)
  }
}
