test parse_id {
  "12"                   => some(:word(12))
  "3-4"                  => some(:multiword(Span { first: 3, last: 4 }))
  "0.10"                 => some(:empty(EmptyId { after: 0, number: 10 }))
  "-1"                   => none
  "+1"                   => none
  "01"                   => none
  "1."                   => none
  "1-2-3"                => none
  "1.1-2"                => none
  "99999999999999999999" => none
}

test "a row is written as it was read" {
  line = each(
    "2\tNew York\tNew York\tPROPN\tNNP\tNumber=Sing\t0\troot\t0:root\tGloss=a city",
    "1-2\tdel\t_\t_\t_\t_\t_\t_\t_\t_",
    "8.1\t_\t_\tVERB\t_\t_\t_\t_\t2:conj\t_",
  )
  var out = ""
  Row.parse(line).write(edit out)
  expect out == "{line}\n"
}

test "a bad row is refused with the column that's at fault" {
  expect Row.parse("1 a a X _ _ 0 root _ _") fails :column_count(1)
  expect Row.parse("1\ta\ta\tX\t_\t_\t0\troot\t_\t_\t") fails :column_count(11)
  expect Row.parse("a\ta\ta\tX\t_\t_\t0\troot\t_\t_") fails :bad_value(:id)
  expect Row.parse("1\ta\u{a0}\ta\tX\t_\t_\t0\troot\t_\t_") fails :bad_value(:form)
  expect Row.parse("1\ta\t\tX\t_\t_\t0\troot\t_\t_") fails :bad_value(:lemma)
  expect Row.parse("1\ta\ta\tX Y\t_\t_\t0\troot\t_\t_") fails :bad_value(:upos)
  expect Row.parse("1\ta\ta\tX\t_\t_\t1.1\troot\t_\t_") fails :bad_value(:head)
  expect Row.parse("1\ta\ta\tX\t_\t_\t0\troot\t_\ta\rb") fails :bad_value(:misc)
}
