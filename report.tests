import ./helpers { expect_names, note_on, tricks }

fn expect_discrepancies_name(id: Str) {
  expect_names("{Discrepancy.reported_twice(id)}", "plot ", id, " was reported more than once")
  expect_names(
    "{Discrepancy.not_selected(id)}",
    "plot ",
    id,
    " was reported, but the key doesn't select it{note_on(id)}",
  )
  expect_names("{Discrepancy.not_reported(id)}", "plot ", id, " is selected, but wasn't reported")
  expect_names(
    "{Discrepancy.dropped_and_reported(id)}",
    "plot ",
    id,
    " was both dropped and reported",
  )
}

test "a discrepancy's text names any plot, and is safe to print" (start: Text) {
  for trick in tricks { expect_discrepancies_name(start + trick) }
}

test "a long identifier can't push the rest of the text off the screen" {
  expect_discrepancies_name(each("x", " ", "é").repeat(each(500, 1000, 1001, 70_000)))
}

test "a character that the cut splits is still safe to print" {
  expect_discrepancies_name("a".repeat(each(997..1000)) + each("é", "\u{2028}", "\u{1f600}"))
}
