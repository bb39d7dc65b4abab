import ./cross_checks { audited, outcome, verdict }
import ./fixtures { Plan, drops_of, flooded, ids_of, known_key, plan_of, season, six_plots }
import ./helpers { expect_names, note_on, tricks }
import ./plain { plain_faults, plain_replacements, plain_select }
import ./quadrat { Replacement, audit_with_drops, revised_selection }

const three_drops: List<Drop> = [
  Drop { id: "W4", reason: "access refused" },
  Drop { id: "S4", reason: "landslip" },
  Drop { id: "W1", reason: "flooded" },
]

// Compares the revised selection and its audit with the plain versions. Returns that selection, or
// none if the drops are refused.
fn expect_plain_season(key: SurveyKey, plan: Plan, lost: [Plot]) -> List<Plot>? {
  Plan { plots, quotas } = plan
  drops = drops_of(lost)
  faults = plain_faults(key, plan, lost)
  if not faults.is_empty() {
    expect revised_selection(key, plots, quotas, drops) fails DropError(found) and faults.has(found)
    expect audit_with_drops(key, key.commitment(), plots, quotas, drops, []) fails DropError(found)
      and faults.has(found)
    return none
  }

  chosen = plain_select(key, plots.filter(plot => not lost.has(plot)), quotas)
  expect revised_selection(key, plots, quotas, drops) == chosen
  expect revised_selection(key, plots.reversed(), quotas.reversed(), drops.reversed()) == chosen
  expect audit_with_drops(key, key.commitment(), plots, quotas, drops, ids_of(chosen).sorted())
    == plain_replacements(key, plan, lost, chosen)
  chosen
}

// A team loses one of the plots that it has to visit, or tries to drop any plot at all.
type Mishap = chosen(u8) | listed(u8)
type Mishaps = List<Mishap> where it.size <= 12

test outcome {
  season(), []                                => "S4 W2 W1"
  season(), flooded(["W1"])                   => "S4 W2 W4"
  season(), flooded(["W2", "W1", "W4"])       => "S4 W5 W6"
  season(), flooded(["W4"])                   => "plot W4 was dropped, but its turn never came"
  season(), flooded(["W1", "W5"])             => "plot W5 was dropped, but its turn never came"
  season(0, 2), flooded(["W2"])               => "plot W2 was dropped, but its turn never came"
  season(), flooded(["W9"])                   => "plot W9 was dropped, but isn't on the plot list"
  season(), flooded(["w1"]), :exact           => "plot w1 was dropped, but isn't on the plot list"
  season(), flooded(["W1 "])                  => `plot "W1 " was dropped, but isn't on the plot list: its identifier has a stray space`
  season(), flooded(["W2", "W1", "W4", "W5"]) => "stratum wetland has 4 drops, but only 3 reserves"
  season(), flooded(["S4", "S2"])             => "stratum slope has 2 drops, but only 1 reserve"
  season(2, 0), flooded(["W1"])               => "stratum wetland has 1 drop, but only 0 reserves"
}

test "a reserve that has come in can be dropped too, in any order of the lists" {
  var plan = season(), drops = three_drops
  drops.swap(0, each(0..3))
  drops.swap(1, each(1..3))
  plan.plots.swap(0, each(0, 3, 9))
  plan.quotas.swap(0, each(0, 1))
  expect outcome(plan, drops) == "S2 W2 W5"
  expect audited(plan, drops, ["W5", "S2", "W2"]) == [
    Replacement { stratum: "slope", dropped: [three_drops[1]], surveyed: ["S2"] },
    Replacement { stratum: "wetland", dropped: [three_drops[2], three_drops[0]], surveyed: ["W5"] },
  ]
}

test "drops may use up every plot of a stratum, but go no further" {
  plan = six_plots(reserves: 4)
  drops = flooded(["W5", "W4", "W1", "W2"])
  expect verdict(plan, drops, ["W3", "W6"])
    == `confirmed; stratum wetland: dropped W2 ("flooded"), W1 ("flooded"), W4 ("flooded"), `
      + `W5 ("flooded"), and surveyed W6, W3`
  expect outcome(plan, drops + flooded(["W6"]))
    == "stratum wetland has 5 drops, but only 4 reserves"
}

test "a plot that's dropped twice doesn't count as two drops" {
  drops = flooded(["S4"]) + [Drop { id: "S4", reason: each("landslip", "flooded") }]
  expect outcome(season(), drops) == "plot S4 was dropped more than once"
}

test "every set of drops in a small stratum agrees with a plain version" {
  for count in 0..=6 {
    for spare in 0..=6 - count {
      plan = season(count, spare)
      for mask in 0..64 {
        lost = List
          .filled_by(6, at => at)
          .filter(at => ((mask >> at) & 1) == 1)
          .map(at => plan.plots[at])
        _ = expect_plain_season(known_key, plan, lost)
      }
    }
  }
}

test "each accepted drop swaps just that plot for one of its stratum" (
  key: SurveyKey,
  shares: [u8; 3],
  spares: [u8; 3],
  mishaps: Mishaps,
) {
  plan = plan_of(List.filled_by(24, n => u8(n)), shares, spares)
  var lost = List<Plot>(), before = plain_select(key, plan.plots, plan.quotas)
  for mishap in mishaps {
    plot = match mishap {
      :chosen(n) if before.size > 0 => before[n % before.size]
      :chosen(n) | :listed(n) => plan.plots[n % 24]
    }

    if lost.has(plot) { continue }
    after = expect_plain_season(key, plan, lost + [plot]) else continue
    expect before.filter(each => not after.has(each)) == [plot]
    expect after.filter(each => not before.has(each)).map(each => each.stratum) == [plot.stratum]
    lost.push(plot)
    before = after
  }
}

test "a refusal's text names any plot or stratum, and is safe to print" (start: Text) {
  for trick in tricks {
    name = start + trick
    expect_names(
      "{DropError.not_listed(name)}",
      "plot ",
      name,
      " was dropped, but isn't on the plot list{note_on(name)}",
    )
    expect_names("{DropError.dropped_twice(name)}", "plot ", name, " was dropped more than once")
    expect_names(
      "{DropError.turn_never_came(name)}",
      "plot ",
      name,
      " was dropped, but its turn never came",
    )

    quota = Quota { stratum: name, count: 2, reserves: 3 }
    excess = DropError.too_many_drops(Excess { quota, dropped: 4 })
    expect_names("{excess}", "stratum ", name, " has 4 drops, but only 3 reserves")
  }
}

test "a bad reason's text says why it's bad, and is safe to print" (start: Text) {
  (flaw, why) = each(
    (NameFlaw.empty, " is empty"),
    (NameFlaw.stray_space, " has a stray space"),
    (NameFlaw.hidden_character('\u{1b}'), " has the hidden character U+001B"),
  )

  for trick in tricks {
    drop = Drop { id: start + trick, reason: trick }
    expect_names(
      "{DropError.bad_reason(BadReason { drop, flaw })}",
      "the reason for dropping plot ",
      drop.id,
      why,
    )
  }
}

test "a long identifier is cut, but the fault isn't" {
  id = "x".repeat(70_000)
  fault = DropError.bad_reason(BadReason { drop: Drop { id, reason: "" }, flaw: :empty })
  expect_names("{fault}", "the reason for dropping plot ", id, " is empty")
}
