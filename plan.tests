import ./cross_checks { expect_rejected, outcome }
import ./fixtures { Plan, ids_of, known_key, plan_of, season, six_plots, stratum_plan }
import ./helpers { expect_names, tricks }
import ./quadrat { SurveyKey, check_plan, select }

const three_plots: List<Plot> = [
  Plot { id: "W1", stratum: "wetland" },
  Plot { id: "S1", stratum: "slope" },
  Plot { id: "W2", stratum: "wetland" },
]

// Whatever is at fault below is neither first nor last, in its list or by name.
const sound_plan = Plan {
  plots: [
    Plot { id: "M1", stratum: "meadow" },
    Plot { id: "S1", stratum: "slope" },
    Plot { id: "S2", stratum: "slope" },
    Plot { id: "W1", stratum: "wetland" },
  ],
  quotas: [
    Quota { stratum: "wetland", count: 1 },
    Quota { stratum: "slope", count: 2 },
    Quota { stratum: "meadow", count: 0 },
  ],
}

fn quotas_of(counts: [(Str, Size)]) -> List<Quota> {
  counts.map(((stratum, count)) => Quota { stratum, count })
}

fn rejection(listed: [Plot], counts: [(Str, Size)]) -> Text {
  _ = ids_by_stratum(listed, quotas_of(counts)) catch e { return "{e}" }
  "accepted"
}

test "plots are grouped in the order of the quotas" {
  groups = ids_by_stratum(three_plots, quotas_of([("slope", 1), ("meadow", 0), ("wetland", 2)]))
  expect groups.map(ids => ids.join(" ")) == ["S1", "", "W1 W2"]
}

expect rejection([], []) == "accepted"

test "a quota larger than its stratum is rejected" {
  expect rejection(three_plots, [("wetland", 2), ("slope", 2)])
    == "stratum slope has a quota of 2, but only 1 plot"
  expect rejection([], [("meadow", 1)]) == "stratum meadow has a quota of 1, but only 0 plots"
  expect rejection([], [("meadow", 1 << 56)]).ends_with("but only 0 plots")
}

test "one quota that's too large rejects the whole plan" (key: SurveyKey, numbers: List<u8>) {
  var Plan { plots, quotas } = plan_of(numbers, [255; 3])
  expect check_plan(plots, quotas) succeeds
  expect select(key, plots, quotas).size == plots.size

  quotas[each(0..3)].count += 1
  expect check_plan(plots, quotas) fails :quota_too_large(_)
  expect select(key, plots, quotas) fails :quota_too_large(_)
}

test "a rejection names the quota that's too large, and how many plots there are" {
  var faulty = sound_plan
  faulty.quotas[1].count = each(3, 1 << 56)
  expect_rejected(faulty, :quota_too_large(Shortfall { quota: faulty.quotas[1], available: 2 }))
}

test "reserves that don't fit beside the quota are rejected" {
  quotas = [Quota { stratum: "wetland", count: 1, reserves: 1 }]
  expect ids_by_stratum(three_plots[..1], quotas) fails e
    and "{e}" == "stratum wetland has a quota of 1 and 1 reserve, but only 1 plot"
}

test "a plan is refused if a quota and its reserves exceed the stratum" {
  plan = season(reserves: each(5, 1 << 56))
  expect_rejected(plan, :too_many_reserves(Shortfall { quota: plan.quotas[0], available: 6 }))
}

test "a stratum with no plots may have a quota of 0, but no reserves" {
  plan = six_plots().beside(stratum_plan("fen", [], 0))
  expect ids_of(select(known_key, plan.plots, plan.quotas)) == ["W2", "W1"]
  expect outcome(six_plots().beside(stratum_plan("fen", [], 0, reserves: 1)), [])
    == "stratum fen has a quota of 0 and 1 reserve, but only 0 plots"
}

test "a quota that's too large by itself is blamed, and not its reserves" {
  plan = season(count: each(7, 1 << 56), reserves: each(1, 1 << 56))
  expect_rejected(plan, :quota_too_large(Shortfall { quota: plan.quotas[0], available: 6 }))
}

test "a plot that's listed twice is rejected, in its own stratum or another" {
  listed = three_plots + [Plot { id: "W1", stratum: each("wetland", "slope") }]
  expect rejection(listed, [("wetland", 0), ("slope", 0)]) == "plot W1 is listed more than once"
}

test "a rejection names the plot that's listed twice" {
  var faulty = sound_plan
  faulty.plots.insert(each(1..4), Plot { id: "S1", stratum: each("slope", "meadow") })
  expect_rejected(faulty, :repeated_plot("S1"))
}

test "a stratum needs exactly one quota" {
  expect rejection(three_plots, [("wetland", 1), ("Slope", 0)])
    == "plot S1 is in stratum slope, which has no quota"
  expect rejection(three_plots, [("wetland", 1), ("slope", 1), ("wetland", 1)])
    == "stratum wetland has more than one quota"
}

test "a rejection names the stratum that has two quotas" {
  var faulty = sound_plan
  faulty.quotas.insert(each(1..3), Quota { stratum: "slope", count: each(0, 2) })
  expect_rejected(faulty, :repeated_stratum("slope"))
}

test "a rejection names the plot whose stratum has no quota" {
  var faulty = sound_plan
  stray = Plot { id: "R1", stratum: each("ridge", "Slope", "slo pe") }
  faulty.plots.insert(each(1..4), stray)
  expect_rejected(faulty, :no_quota(stray))
}

test "a rejection's text names any plot or stratum, and is safe to print" (start: Text) {
  for trick in tricks {
    name = start + trick
    expect_names("{PlanError.repeated_stratum(name)}", "stratum ", name, " has more than one quota")
    expect_names("{PlanError.repeated_plot(name)}", "plot ", name, " is listed more than once")

    for kind in NameKind.all {
      spaced = PlanError.bad_name(BadName { kind, name, flaw: :stray_space })
      expect_names("{spaced}", "{kind} ", name, " has a stray space in its name")

      marked = PlanError.bad_name(BadName { kind, name, flaw: :hidden_character('\u{1b}') })
      expect_names("{marked}", "{kind} ", name, " has the hidden character U+001B in its name")
    }

    odd_id = PlanError.no_quota(Plot { id: name, stratum: "dry slope" })
    expect_names("{odd_id}", "plot ", name, ` is in stratum "dry slope", which has no quota`)

    odd_stratum = PlanError.no_quota(Plot { id: "S 1", stratum: name })
    expect_names("{odd_stratum}", `plot "S 1" is in stratum `, name, ", which has no quota")

    shortfall = Shortfall { quota: Quota { stratum: name, count: 7 }, available: 2 }
    too_large = PlanError.quota_too_large(shortfall)
    expect_names("{too_large}", "stratum ", name, " has a quota of 7, but only 2 plots")

    quota = Quota { stratum: name, count: 2, reserves: 5 }
    too_many = PlanError.too_many_reserves(Shortfall { quota, available: 6 })
    expect_names(
      "{too_many}",
      "stratum ",
      name,
      " has a quota of 2 and 5 reserves, but only 6 plots",
    )
  }
}

// If this gave up on ordinary lists, every answer would still be right, but slower.
expect hashes_all_differ(three_plots)
