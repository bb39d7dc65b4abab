test "a discrepancy's text has the identifier just as it was given" (id: Text) {
  plot = "plot \"{id}\""
  expect "{Discrepancy.reported_twice(id)}" == "{plot} was reported more than once"
  expect "{Discrepancy.not_selected(id)}" == "{plot} was reported, but the key doesn't select it"
  expect "{Discrepancy.not_reported(id)}" == "{plot} is selected, but wasn't reported"
}
