// References to rows outside the HEAD column: the enhanced links in DEPS, and those in MISC.

import ./row { EmptyId, Id, blank, parse_id }

// A word, or if `empty` isn't 0, one of the empty nodes after it. Nodes sort in the file's order.
pub data Node { word: Size, empty: Size = 0 }

pub Node is Ordered

pub Node is Shown {
  fn text(self) -> Text {
    if @empty == 0 { "{@word}" } else { "{@word}.{@empty}" }
  }
}

// Returns none for an ID that no link can lead to: a range's, or one such as `5.0`.
pub fn Node.of(id: Id) -> Node? {
  match id {
    :word(word) => Node { word }
    :empty(empty) if empty.number > 0 => Node { word: empty.after, empty: empty.number }
    :empty(_) | :multiword(_) => none
  }
}

pub fn Node.row_id(self) -> Id {
  if @empty == 0 { :word(@word) } else { :empty(EmptyId { after: @word, number: @empty }) }
}

// This is written as `4:obj`. Only one in MISC can have an empty label, and is then just `4`.
pub data Link { target: Node, label: Text }

pub Link is Ordered

pub Link is Shown {
  fn text(self) -> Text {
    if @label.is_empty() { "{@target}" } else { "{@target}:{@label}" }
  }
}

pub fn parse_links(text: Str, separator: Ascii) -> List<Link>? {
  var links = List<Link>()
  for part in text.split(separator) { links.push(try parse_link(part)) }
  links
}

fn parse_link(text: Str) -> Link? {
  (id, label) = text.cut(':')
  if label == "" { return none }
  Link { target: try Node.of(try parse_id(id)), label: label else "" }
}

pub fn parse_deps(column: Str) -> List<Link>? {
  if column == blank { return [] }

  links = try parse_links(column, '|')
  if links.any(link => link.label.is_empty()) { none } else { links }
}

// Puts a DEPS in order, and drops its repeats.
pub fn sort_deps(edit links: List<Link>) {
  claim have_same_members(old links, links) and are_sorted_without_repeats(links)

  links.sort()
  links.dedup()
}

pub spec fn have_same_members(one: [Link], other: [Link]) -> Bool {
  (every link in one { other.has(link) }) and every link in other { one.has(link) }
}

pub spec fn are_sorted_without_repeats(links: [Link]) -> Bool {
  every i in 1..links.size { links[i - 1] < links[i] }
}

pub fn deps_column(links: [Link]) -> Text {
  if links.is_empty() { blank } else { links.map(link => "{link}").join("|") }
}
