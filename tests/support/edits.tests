// Short ways to edit a document in a test, and to see what came of it.

import ../../conllu { Document }
import ../../src/change { Change }
import ../../src/join { Join }
import ../../src/refusal { Refusal }
import ../../src/row { Row }
import ../../src/split { Split }

pub type Edit = split(Split) | join(Join) | correct(List<Change>) | remove(Text)

pub fn make(edit document: Document, request: Edit, sentence: Int = 0) fails Refusal {
  match request {
    :split(asked) => document.split(sentence, asked)
    :join(asked) => document.join(sentence, asked)
    :correct(changes) => document.correct(sentence, changes)
    :remove(id) => document.remove(sentence, id)
  }
}

// Returns the file after an edit, which has to read back with the same text. If the edit is
// refused, the file has to be as it was.
pub fn after(file: Str, request: Edit) -> Text fails Refusal {
  var document = parse(file)
  text = document.text(0)
  make(edit document, request) catch refusal {
    expect document.write() == file
    fail refusal
  }

  written = document.write()
  expect parse(written).text(0) == text
  written
}

fn parse(file: Str) -> Document {
  Document.parse(file) catch error { panic("the file can't be read: {error}") }
}

pub fn refusal_of(attempt: fn() fails Refusal) -> Refusal? {
  attempt() catch refusal { return refusal }
  none
}

// Returns the first sentence's rows.
pub fn rows_in(document: Document) -> List<Row> { document.rows(0) else panic("it has a sentence") }

// Returns the forms of the first sentence's words.
pub fn forms_in(document: Document) -> List<Text> {
  rows_in(document).filter(row => row.id is :word(_)).map(row => row.form)
}
