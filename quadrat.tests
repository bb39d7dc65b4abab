// Tests the calls as a whole. Those on one subject are beside its module, as in reasons.tests.

import ./cross_checks { audited, revised }
import ./fixtures { Plan, flooded, ids_of, known_key, season, wetland_plan }

test "a plan with no plots selects none, and only an empty report passes" {
  plan = Plan { plots: [], quotas: [] }
  expect select(known_key, [], []) == []
  expect reserves(known_key, [], []) == []
  expect revised(plan, []) == []
  expect audited(plan, [], []) == []
  expect audited(plan, [], ["W1"]) fails Discrepancy(found) and found == :not_selected("W1")
  expect revised(plan, flooded(["W1"])) fails DropError(found) and found == :not_listed("W1")
}

// A parameter with a default would break this caller, so forgiving case has calls of its own.
test "a caller can store the exact calls by name" {
  Plan { plots, quotas } = season()
  revise = revised_selection
  confirm = audit
  confirm_with_drops = audit_with_drops
  reported = ids_of(revise(known_key, plots, quotas, []))
  expect confirm(known_key, known_key.commitment(), plots, quotas, reported) succeeds
  expect confirm_with_drops(known_key, known_key.commitment(), plots, quotas, [], reported) == []
}

// A new case or a new type of failure would break this caller, so UnclearId is neither.
fn blamed_by_exact_audit(drops: [Drop], reported: [Text]) -> Text {
  Plan { plots, quotas } = wetland_plan(["Ab", "aB", "W3"], 2, reserves: 1)
  _ = audit_with_drops(
    known_key,
    known_key.commitment(),
    plots,
    quotas,
    drops,
    reported,
  ) catch fault {
    return match fault {
      PlanError(_) | Discrepancy(:wrong_key) | DropError(:too_many_drops(_)) => "no plot"
      DropError(:not_listed(id) | :dropped_twice(id) | :turn_never_came(id)) => id
      DropError(:bad_reason(BadReason {
        drop,
        flaw: :empty | :stray_space | :hidden_character(_),
      })) => drop.id
      Discrepancy(:reported_twice(id) | :not_selected(id)) => id
      Discrepancy(:not_reported(id) | :dropped_and_reported(id)) => id
    }
  }

  "nothing"
}

expect blamed_by_exact_audit([], ["W3", "ab"]) == "ab"
