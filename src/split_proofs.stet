// The steps that prove the claims about a split. None of this runs.

part of split

proof fn split_cuts_nothing_off(before: Sentence, request: Split, after: Sentence) {
  require split_keeps_links(before, request, after), split_keeps_graph(before, request, after)
  claim split_keeps_reach(before, request, after)

  prove every row in 0..=last_row(before) {
    if is_reached(before, row) { is_reached(after, moved(request, row)) }
  } by {
    path_is_carried(before, after, none_left_out(), each => moved(request, each), row)
  }
}
