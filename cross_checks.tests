// Each helper here makes all the public calls that can do its job, and expects them to agree.

import ./fixtures { Plan, flooded, ids_of, known_key }
import ./quadrat { Discrepancy, Drop, DropError, PlanError, Replacement, SurveyKey, UnclearId }

// Which calls to make. With `:both`, forgiving case has to make no difference.
pub type Matching = exact | forgiving | both

// Audits a season against the known key's commitment. If there are no drops, the audit that takes
// none has to agree.
pub fn audited(
  plan: Plan,
  drops: [Drop],
  reported: [Text],
  matching: Matching = :both,
  key: SurveyKey = known_key,
) -> List<Replacement> {
  Plan { plots, quotas } = plan
  commitment = known_key.commitment()
  ending = ending_by(
    matching,
    () => quadrat.audit_with_drops(key, commitment, plots, quotas, drops, reported),
    () => quadrat.audit_with_drops_forgiving_case(key, commitment, plots, quotas, drops, reported),
  )

  if drops.is_empty() {
    without_drops = ending_by(
      matching,
      () => quadrat.audit(key, commitment, plots, quotas, reported),
      () => quadrat.audit_forgiving_case(key, commitment, plots, quotas, reported),
    )

    expect ending == if without_drops is :failed(fault) { :failed(fault) } else { :returned([]) }
  }

  result_of(ending)
}

// Returns the revised selection's identifiers under the known key. The audit has to pass them in
// any order, or else fail in the same way.
pub fn revised(plan: Plan, drops: [Drop], matching: Matching = :both) -> List<Text> {
  Plan { plots, quotas } = plan
  ending = ending_by(
    matching,
    () => ids_of(quadrat.revised_selection(known_key, plots, quotas, drops)),
    () => ids_of(quadrat.revised_selection_forgiving_case(known_key, plots, quotas, drops)),
  )

  match ending {
    :returned(ids) => {
      expect audited(plan, drops, ids, matching) == audited(plan, drops, ids.reversed(), matching)
    }
    :failed(fault) => expect ending_of(() => audited(plan, drops, [], matching)) == :failed(fault)
  }

  result_of(ending)
}

// Puts an audit into words: its fault, or else "confirmed" and the text of each replacement.
pub fn verdict(
  plan: Plan,
  drops: [Drop],
  reported: [Text],
  matching: Matching = :both,
  key: SurveyKey = known_key,
) -> Text {
  found = audited(plan, drops, reported, matching, key) catch fault { return "{fault}" }
  "confirmed" + found.map(each => "; {each}").join("")
}

// Puts a revised selection into words: its fault, or else its identifiers.
pub fn outcome(plan: Plan, drops: [Drop], matching: Matching = :both) -> Text {
  ids = revised(plan, drops, matching) catch fault { return "{fault}" }
  ids.join(" ")
}

// Expects every call that takes a plan to refuse this one for `fault`.
pub fn expect_rejected(plan: Plan, fault: PlanError, reported: [Text] = []) {
  Plan { plots, quotas } = plan
  expect quadrat.check_plan(plots, quotas) fails found and found == fault
  expect quadrat.select(known_key, plots, quotas) fails found and found == fault
  expect quadrat.reserves(known_key, plots, quotas) fails found and found == fault
  expect audited(plan, [], reported) fails PlanError(found) and found == fault

  // The plan's fault comes before that of a drop.
  drops = flooded(["W9"])
  expect revised(plan, drops) fails PlanError(found) and found == fault
  expect audited(plan, drops, reported) fails PlanError(found) and found == fault
}

// How a call ended, as a value that can be compared with another call's.
pub type Ending<T> = returned(T) | failed(Fault)
pub type Fault = plan(PlanError) | drops(DropError) | report(Discrepancy) | spelling(UnclearId)

pub fn ending_of<T: Owned>(
  call: fn() -> T fails PlanError | DropError | Discrepancy | UnclearId,
) -> Ending<T> {
  value = call() catch failure {
    return :failed(match failure {
      PlanError(fault) => :plan(fault)
      DropError(fault) => :drops(fault)
      Discrepancy(fault) => :report(fault)
      UnclearId(fault) => :spelling(fault)
    })
  }

  :returned(value)
}

fn ending_by<T: Owned + Equal>(
  matching: Matching,
  exact: fn() -> T fails PlanError | DropError | Discrepancy | UnclearId,
  forgiving: fn() -> T fails PlanError | DropError | Discrepancy | UnclearId,
) -> Ending<T> {
  if matching == :forgiving { return ending_of(forgiving) }
  ending = ending_of(exact)
  if matching == :both { expect ending_of(forgiving) == ending }
  ending
}

// Ends as the call did.
fn result_of<T: Owned>(take ending: Ending<T>) -> T {
  match take ending {
    :returned(value) => value
    :failed(:plan(fault)) => fail fault
    :failed(:drops(fault)) => fail fault
    :failed(:report(fault)) => fail fault
    :failed(:spelling(fault)) => fail fault
  }
}
