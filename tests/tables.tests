// Short ways to write a table in a test.

import ../conllu { Document }
import ../src/problem { Problem }

// Makes a sentence from lines of the form "ID FORM HEAD DEPREL DEPS MISC". The last columns can be
// left out, and ~ stands for a space. Comments and empty lines stay as they are.
pub fn table_of(lines: [Str]) -> Text {
  var out = ""
  for line in lines {
    if line.is_empty() or line.starts_with("#") {
      out.add("{line}\n")
      continue
    }

    var values = line.split(' ').map(value => value.replace("~", " "))
    values.grow_to(6, "_")
    out.add("{values[0]}\t{values[1]}\t_\t_\t_\t_\t{values[2..].join("\t")}\n")
  }

  out + "\n"
}

// Returns the line and the reason, if the table is refused.
pub fn error_in(lines: [Str]) -> (Size, Problem)? {
  _ = Document.parse(table_of(lines)) catch error { return (error.line, error.problem) }
  none
}
