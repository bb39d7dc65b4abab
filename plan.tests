import ./helpers { expect_names, tricks }

const plots: List<Plot> = [
  Plot { id: "W1", stratum: "wetland" },
  Plot { id: "S1", stratum: "slope" },
  Plot { id: "W2", stratum: "wetland" },
]

fn quotas(counts: [(Str, Size)]) -> List<Quota> {
  counts.map(((stratum, count)) => Quota { stratum, count })
}

fn rejection(listed: [Plot], counts: [(Str, Size)]) -> Text {
  _ = ids_by_stratum(listed, quotas(counts)) catch e { return "{e}" }
  "accepted"
}

test "plots are grouped in the order of the quotas" {
  groups = ids_by_stratum(plots, quotas([("slope", 1), ("meadow", 0), ("wetland", 2)]))
  expect groups.map(ids => ids.join(" ")) == ["S1", "", "W1 W2"]
}

test "a quota larger than its stratum is rejected" {
  expect rejection(plots, [("wetland", 2), ("slope", 2)])
    == "stratum slope has a quota of 2, but only 1 plot"
  expect rejection([], [("meadow", 1)]) == "stratum meadow has a quota of 1, but only 0 plots"
  expect rejection([], [("meadow", 1 << 56)]).ends_with("but only 0 plots")
}

test "reserves that don't fit beside the quota are rejected" {
  expect ids_by_stratum(plots[..1], [Quota { stratum: "wetland", count: 1, reserves: 1 }]) fails e
    and "{e}" == "stratum wetland has a quota of 1 and 1 reserve, but only 1 plot"
}

test "a plot that's listed twice is rejected, in its own stratum or another" {
  listed = plots + [Plot { id: "W1", stratum: each("wetland", "slope") }]
  expect rejection(listed, [("wetland", 0), ("slope", 0)]) == "plot W1 is listed more than once"
}

test "a stratum needs exactly one quota" {
  expect rejection(plots, [("wetland", 1), ("Slope", 0)])
    == "plot S1 is in stratum slope, which has no quota"
  expect rejection(plots, [("wetland", 1), ("slope", 1), ("wetland", 1)])
    == "stratum wetland has more than one quota"
}

fn name_rejection(id: Str, stratum: Str) -> Text {
  rejection([Plot { id, stratum }], [(stratum, 1)])
}

test name_rejection {
  "", "fen"           => `plot "" has an empty name`
  "F1", ""            => `stratum "" has an empty name`
  "F1 ", "fen"        => `plot "F1 " has a stray space in its name`
  "F1", "wet  fen"    => `stratum "wet  fen" has a stray space in its name`
  "F1", "fen\t"       => `stratum "fen\x09" has the hidden character U+0009 in its name`
  "F\u{200b}1", "fen" => "plot \"F\u{200b}1\" has the hidden character U+200B in its name"
  "F\u{e0fff}", "fen" => "plot \"F\u{e0fff}\" has the hidden character U+E0FFF in its name"
}

test "a long name is cut, but the reason isn't" {
  id = "x".repeat(70_000) + "\u{ad}"
  expect_names(
    name_rejection(id, "fen"),
    "plot ",
    id,
    " has the hidden character U+00AD in its name",
  )
}

test "a rejection's text names any plot or stratum, and is safe to print" (start: Text) {
  for trick in tricks {
    name = start + trick
    expect_names("{PlanError.repeated_stratum(name)}", "stratum ", name, " has more than one quota")
    expect_names("{PlanError.repeated_plot(name)}", "plot ", name, " is listed more than once")

    for kind in NameKind.all {
      spaced = PlanError.bad_name(BadName { kind, name, flaw: :stray_space })
      expect_names("{spaced}", "{kind} ", name, " has a stray space in its name")

      marked = PlanError.bad_name(BadName { kind, name, flaw: :hidden_character('\u{1b}') })
      expect_names("{marked}", "{kind} ", name, " has the hidden character U+001B in its name")
    }

    odd_id = PlanError.no_quota(Plot { id: name, stratum: "dry slope" })
    expect_names("{odd_id}", "plot ", name, ` is in stratum "dry slope", which has no quota`)

    odd_stratum = PlanError.no_quota(Plot { id: "S 1", stratum: name })
    expect_names("{odd_stratum}", `plot "S 1" is in stratum `, name, ", which has no quota")

    shortfall = Shortfall { quota: Quota { stratum: name, count: 7 }, available: 2 }
    too_large = PlanError.quota_too_large(shortfall)
    expect_names("{too_large}", "stratum ", name, " has a quota of 7, but only 2 plots")

    quota = Quota { stratum: name, count: 2, reserves: 5 }
    too_many = PlanError.too_many_reserves(Shortfall { quota, available: 6 })
    expect_names(
      "{too_many}",
      "stratum ",
      name,
      " has a quota of 2 and 5 reserves, but only 6 plots",
    )
  }
}

expect rejection([], []) == "accepted"

// If this gave up on ordinary lists, every answer would still be right, but slower.
expect hashes_all_differ(plots)
