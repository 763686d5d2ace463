// What reading asks of a row's MISC. A correction asks the same, so that its file can be read
// again.

import ./references { has_unclear_reference, links_in_cell }
import ./row { Id }
import ./sentence { EmptyNode, has_targets }
import ./spacing { has_unclear_spacing }

// The reader makes these checks one at a time. Their places among its others decide which fault it
// reports, and the last has to wait for the sentence's end.
pub fn passes_all(word_count: Size, empty_nodes: [EmptyNode], row: Id, cell: Str) -> Bool {
  is_clear(cell) and suits_row(row, cell) and finds_its_rows(word_count, empty_nodes, cell)
}

pub fn is_clear(cell: Str) -> Bool {
  not has_unclear_spacing(cell) and not has_unclear_reference(cell)
}

// No edit renumbers a range row's MISC, so it can't have a reference.
pub fn suits_row(row: Id, cell: Str) -> Bool {
  row is not :multiword(_) or links_in_cell(cell).is_empty()
}

pub fn finds_its_rows(word_count: Size, empty_nodes: [EmptyNode], cell: Str) -> Bool {
  has_targets(word_count, empty_nodes, links_in_cell(cell))
}
