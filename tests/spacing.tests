import ../conllu { Document }
import ./support/tables { error_in, table_of, whitespace }

const rows: [Str] = [
  "1 Voy 0",
  "2-3 al",
  "2 a 4",
  "3 el 4",
  "4 mar 1 obl _ SpaceAfter=No|Gloss=sea",
  "5 . 1",
]

fn text_of(lines: [Str]) -> Text? { Document.parse(table_of(lines)).text(0) }

test "the text is made of tokens, and not of the words inside them" {
  expect text_of(rows) == "Voy al mar."
  expect text_of(["1-2 du _ _ _ SpaceAfter=No", "1 de 0", "2 le 1", "3 ! 1"]) == "du!"
  expect text_of(["1 New~York 0 _ _ SpaceAfter=No"]) == "New York"
  expect Document.parse(table_of(rows)).text(1) is none
}

test "a text comment that agrees is accepted, and written as it was" {
  comment = each("# text = Voy al mar.", "#text=Voy al mar. ")
  input = table_of(["# text_en = I go to the sea.", comment] + rows)
  document = Document.parse(input)
  expect document.text(0) == "Voy al mar." and document.write() == input
}

test "the text comment says what whitespace a gap is made of" {
  expect text_of(["# text = Voy  al\u{a0}mar."] + rows) == "Voy  al\u{a0}mar."
}

test "any whitespace can be a gap, after a word or after a multiword token" {
  gap = whitespace[each(0..whitespace.size)].repeat(each(1, 2, 300))
  text = "Voy{gap}al{gap}mar."
  expect text_of(["# text = {text}"] + rows) == text
}

test "a text comment that disagrees is refused at the token where it does" {
  expect error_in(["# text = Voy a el mar."] + rows) == (3, :form_not_in_text)
  expect error_in(["# text = Voy almar."] + rows) == (3, :space_not_in_text)
  expect error_in(["# text = Voy al mar ."] + rows) == (6, :space_not_in_rows)
  expect error_in(["# text = Voy al mar"] + rows) == (7, :form_not_in_text)
  expect error_in(["# text ="] + rows) == (2, :form_not_in_text)
  expect error_in(["# text = Voy al mar.."] + rows) == (1, :text_left_over)
  expect error_in(["# text = Voy al mar.", "# text = Voy"] + rows) == (2, :second_text)
}

test "spacing that's unclear is refused" {
  expect error_in(["1-2 du", "1 de 0", "2 le 1 _ _ SpaceAfter=No"]) == (3, :misplaced_spacing)
  expect error_in(["1 a 0 _ _ SpaceAfter=no"]) == (1, :bad_value(:misc))
}
