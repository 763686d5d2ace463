// Short ways to write a table in a test.

import ../../conllu { Document }
import ../../src/problem { Problem }

// All of Unicode's whitespace, apart from what ends a line of the file.
pub const whitespace: List<Text> = (en_to_hair + other_spaces).char_list().map(space => "{space}")

const en_to_hair =
  "\u{2000}\u{2001}\u{2002}\u{2003}\u{2004}\u{2005}\u{2006}\u{2007}\u{2008}\u{2009}\u{200a}"

const other_spaces = " \t\u{b}\u{c}\u{85}\u{a0}\u{1680}\u{2028}\u{2029}\u{202f}\u{205f}\u{3000}"

// Makes a sentence from lines of the form "ID FORM HEAD DEPREL DEPS MISC". The last columns can be
// left out, and ~ stands for a space. Comments and empty lines stay as they are.
pub fn table_of(lines: [Str]) -> Text {
  var out = ""
  for line in lines {
    if line.is_empty() or line.starts_with("#") {
      out.add("{line}\n")
      continue
    }

    var values = line.split(' ').map(value => value.replace("~", " "))
    values.grow_to(6, "_")
    out.add("{values[0]}\t{values[1]}\t_\t_\t_\t_\t{values[2..].join("\t")}\n")
  }

  out + "\n"
}

// Cuts a MISC cell at its bars, and adds each empty item to the end of the one before it.
pub fn whole_items(cell: Str) -> List<Text> {
  var items = List<Text>()
  for item in cell.split('|') {
    if item == "" and not items.is_empty() {
      items[items.size - 1].add("|")
    } else {
      items.push(item)
    }
  }

  items
}

pub fn name_in(item: Str) -> Text { item.cut('|').0.cut('=').0 }

// Returns the attributes in a MISC cell. Three names' values never end in a bar.
pub fn values_in(cell: Str) -> List<Text> {
  whole_items(cell).filter(item => item.cut('|').0 is not "" | "_").map(item => {
    if name_in(item) is "SpaceAfter" | "CopyOf" | "CxnElt" { copy item.cut('|').0 } else { item }
  })
}

// Returns the line and the reason, if the table is refused.
pub fn error_in(lines: [Str]) -> (Size, Problem)? {
  _ = Document.parse(table_of(lines)) catch error { return (error.line, error.problem) }
  none
}
