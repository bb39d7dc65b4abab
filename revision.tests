import ./helpers { expect_names, note_on, tricks }

test "a refusal's text names any plot or stratum, and is safe to print" (start: Text) {
  for trick in tricks {
    name = start + trick
    expect_names(
      "{DropError.not_listed(name)}",
      "plot ",
      name,
      " was dropped, but isn't on the plot list{note_on(name)}",
    )
    expect_names("{DropError.dropped_twice(name)}", "plot ", name, " was dropped more than once")
    expect_names(
      "{DropError.turn_never_came(name)}",
      "plot ",
      name,
      " was dropped, but its turn never came",
    )

    quota = Quota { stratum: name, count: 2, reserves: 3 }
    excess = DropError.too_many_drops(Excess { quota, dropped: 4 })
    expect_names("{excess}", "stratum ", name, " has 4 drops, but only 3 reserves")
  }
}

test "a bad reason's text says why it's bad, and is safe to print" (start: Text) {
  (flaw, why) = each(
    (NameFlaw.empty, " is empty"),
    (NameFlaw.stray_space, " has a stray space"),
    (NameFlaw.hidden_character('\u{1b}'), " has the hidden character U+001B"),
  )

  for trick in tricks {
    drop = Drop { id: start + trick, reason: trick }
    expect_names(
      "{DropError.bad_reason(BadReason { drop, flaw })}",
      "the reason for dropping plot ",
      drop.id,
      why,
    )
  }
}

test "a long identifier is cut, but the fault isn't" {
  id = "x".repeat(70_000)
  fault = DropError.bad_reason(BadReason { drop: Drop { id, reason: "" }, flaw: :empty })
  expect_names("{fault}", "the reason for dropping plot ", id, " is empty")
}
