import ./cross_checks { audited, outcome }
import ./fixtures {
  Plan, flooded, ids_of, known_key, plan_of, season, tied_first, tied_second, wetland_plan,
}
import ./plain { plain_reserves }
import ./quadrat { Discrepancy, check_plan, reserves, select }

fn season_reserves(count: Size, spare: Size) -> List<Text> {
  Plan { plots, quotas } = season(count, spare)
  ids_of(reserves(known_key, plots, quotas))
}

test season_reserves {
  2, 3 => ["S2", "W4", "W5", "W6"]
  2, 4 => ["S2", "W4", "W5", "W6", "W3"]
  2, 0 => ["S2"]
  0, 2 => ["S2", "W2", "W1"]
}

test "the reserves agree with a plain version, in any order" (
  key: SurveyKey,
  numbers: List<u8>,
  shares: [u8; 3],
  spares: [u8; 3],
) {
  Plan { plots, quotas } = plan_of(numbers, shares, spares)
  expected = plain_reserves(key, plots, quotas)
  expect reserves(key, plots, quotas) == expected
  expect reserves(key, plots.reversed(), quotas.reversed()) == expected
  expect select(key, plots, quotas) == select(key, plots, plan_of(numbers, shares).quotas)
}

test "reserves don't change the selection or its audit" {
  plan = season(reserves: each(0..=4))
  expect check_plan(plan.plots, plan.quotas) succeeds
  expect ids_of(select(known_key, plan.plots, plan.quotas)) == ["S4", "W2", "W1"]
  expect audited(plan, [], ["S4", "W2", "W1"]) succeeds
  expect audited(plan, [], ["S4", "W2", "W4"]) fails Discrepancy(found)
    and found == :not_selected("W4")
}

test "a tie between reserves goes to the lower identifier" {
  ids: List<Str> =
    each([tied_first, tied_second, "W1", "W2"], ["W2", "W1", tied_second, tied_first])
  plan = wetland_plan(ids, 2, reserves: 2)
  expect ids_of(reserves(known_key, plan.plots, plan.quotas)) == [tied_first, tied_second]
  expect outcome(plan, flooded(["W1"])) == "W2 {tied_first}"
  expect outcome(plan, flooded(["W1", tied_first])) == "W2 {tied_second}"
  expect outcome(plan, flooded(["W1", tied_second]))
    == "plot {tied_second} was dropped, but its turn never came"
}
