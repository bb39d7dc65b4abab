// Chooses ecology survey plots by keyed hash rank within each stratum, so that anyone can audit the
// choice once the key is revealed.

pub module

must be proved
must not panic
must terminate

import sha256
import siphash
import ./keys
import ./names
import ./plan
import ./ranking
import ./replacements
import ./report
import ./reserving
import ./revision
import ./rules
import ./selection
import ./spelling

pub type SurveyKey = keys.SurveyKey
pub type Commitment = keys.Commitment
pub type Plot = plan.Plot
pub type Quota = plan.Quota
pub type PlanError = plan.PlanError
pub type BadName = plan.BadName
pub type NameKind = plan.NameKind
pub type NameFlaw = names.NameFlaw
pub type Shortfall = plan.Shortfall
pub type Drop = revision.Drop
pub type DropError = revision.DropError
pub type BadReason = revision.BadReason
pub type Excess = revision.Excess
pub type Replacement = replacements.Replacement
pub type Discrepancy = report.Discrepancy
pub type UnclearId = spelling.UnclearId
pub type IdSource = spelling.IdSource

// Fails just when `select` would. It needs no key, so a plan can be checked before it's published.
pub fn check_plan(plots: [Plot], quotas: [Quota]) fails PlanError {
  claim never panics
  claim terminates
  claim succeeds == plan.is_valid(plots, quotas)
  claim if fails fault { plan.has_fault(plots, quotas, fault) }
  claim (fails :bad_name(_)) == not plan.has_good_names(plots, quotas)

  _ = plan.ids_by_stratum(plots, quotas)
}

// Returns a plot's rank, which is SipHash-2-4 of its identifier. The lowest ranks are chosen.
pub fn rank(key: SurveyKey, id: Str) -> u64 {
  claim result == siphash.siphash(key.bytes, id.bytes)

  ranking.rank(key, id)
}

// Returns the lowest-ranked plots of each stratum, as many as its quota. They're listed by the name
// of the stratum, and then from the lowest rank up.
pub fn select(key: SurveyKey, plots: [Plot], quotas: [Quota]) -> List<Plot> fails PlanError {
  claim never panics
  claim terminates
  claim succeeds == plan.is_valid(plots, quotas)
  claim if fails fault { plan.has_fault(plots, quotas, fault) }
  claim (fails :bad_name(_)) == not plan.has_good_names(plots, quotas)
  claim if succeeds { rules.meets_quotas(result, quotas) }
  claim if succeeds { rules.is_drawn_from(result, plots) }
  claim if succeeds { rules.skips_none(key, result, plots) }
  claim if succeeds { rules.is_in_order(key, result) }

  by_name = plan.in_name_order(quotas)
  selection.choose(key, plan.ids_by_stratum(plots, by_name), by_name, proof_only(plots))
}

// Returns the plots that rank next after each stratum's selection, as many as its reserves. They're
// listed by the name of the stratum, and then in the order that they'd be used.
pub fn reserves(key: SurveyKey, plots: [Plot], quotas: [Quota]) -> List<Plot> fails PlanError {
  claim never panics
  claim terminates
  claim succeeds == plan.is_valid(plots, quotas)
  claim if fails fault { plan.has_fault(plots, quotas, fault) }
  claim (fails :bad_name(_)) == not plan.has_good_names(plots, quotas)
  claim if succeeds { reserving.are_reserves(key, result, plots, quotas) }
  claim if succeeds { rules.is_in_order(key, result) }

  by_name = plan.in_name_order(quotas)
  reserving.list(key, plan.ids_by_stratum(plots, by_name), by_name, proof_only(plots))
}

// Returns each stratum's lowest-ranked plots that aren't dropped, as many as its quota, in the same
// order as `select`. `drops` are all of the season's drops so far, in any order.
pub fn revised_selection(
  key: SurveyKey,
  plots: [Plot],
  quotas: [Quota],
  drops: [Drop],
) -> List<Plot> fails PlanError | DropError {
  spec left = revision.undropped(plots, drops)

  claim never panics
  claim terminates
  claim succeeds == (plan.is_valid(plots, quotas) and revision.are_valid(key, plots, quotas, drops))
  claim if fails PlanError(fault) { plan.has_fault(plots, quotas, fault) }
  claim if fails DropError(fault) { revision.has_fault(key, plots, quotas, drops, fault) }

  // The plan's faults come first.
  claim (fails PlanError(_)) == not plan.is_valid(plots, quotas)
  claim (fails PlanError(:bad_name(_))) == not plan.has_good_names(plots, quotas)

  // The rules for a selection hold among the plots that are left.
  claim if succeeds { rules.meets_quotas(result, quotas) }
  claim if succeeds { rules.is_drawn_from(result, left) }
  claim if succeeds { rules.skips_none(key, result, left) }
  claim if succeeds { rules.is_in_order(key, result) }

  by_name = plan.in_name_order(quotas)
  revision.choose(key, plan.ids_by_stratum(plots, by_name), by_name, plots, drops)
}

// Confirms that the revealed key is the one that was committed to, and that `reported` has the
// identifiers of just the plots that it selects, in any order. The commitment, the plots and the
// quotas have to be those that were published before the season.
pub fn audit(
  key: SurveyKey,
  commitment: Commitment,
  plots: [Plot],
  quotas: [Quota],
  reported: [Text],
) fails PlanError | Discrepancy {
  spec is_committed_key = commitment.digest == sha256.sha256(key.bytes)

  claim never panics
  claim terminates
  claim if succeeds { is_committed_key and plan.is_valid(plots, quotas) }
  claim if succeeds {
    select(key, plots, quotas) returns chosen and report.names_exactly(reported, chosen)
  }

  // An honest survey always passes.
  claim if is_committed_key and select(key, plots, quotas) returns chosen {
    if report.names_exactly(reported, chosen) { succeeds }
  }

  // A team is never blamed for what it didn't do.
  claim (fails Discrepancy(:wrong_key)) == not is_committed_key
  claim if fails PlanError(fault) { plan.has_fault(plots, quotas, fault) }
  claim if is_committed_key and fails Discrepancy(fault) {
    select(key, plots, quotas) returns chosen and report.has_fault(reported, chosen, [], fault)
  }

  // Only a wrong key comes before a bad name.
  claim (fails PlanError(:bad_name(_)))
    == (is_committed_key and not plan.has_good_names(plots, quotas))

  if key.commitment() != commitment { fail Discrepancy.wrong_key }
  report.compare(reported, select(key, plots, quotas), [])
}

// Audits a season in which the team dropped plots, so `reported` has to match the revised
// selection. Returns the replacements in each stratum that has a drop, for the reviewer to judge.
pub fn audit_with_drops(
  key: SurveyKey,
  commitment: Commitment,
  plots: [Plot],
  quotas: [Quota],
  drops: [Drop],
  reported: [Text],
) -> List<Replacement> fails PlanError | DropError | Discrepancy {
  spec is_committed_key = commitment.digest == sha256.sha256(key.bytes)
  spec is_good_plan = plan.is_valid(plots, quotas)
  spec are_good_drops = revision.are_valid(key, plots, quotas, drops)

  claim never panics
  claim terminates
  claim if succeeds { is_committed_key and is_good_plan and are_good_drops }
  claim if succeeds {
    revised_selection(key, plots, quotas, drops) returns chosen
      and report.names_exactly(reported, chosen)
  }

  claim if succeeds {
    replacements.are_right(key, result, plots, quotas, drops, reported)
  }

  // An honest survey always passes.
  claim if is_committed_key and revised_selection(key, plots, quotas, drops) returns chosen {
    if report.names_exactly(reported, chosen) { succeeds }
  }

  // A team is never blamed for what it didn't do.
  claim if fails PlanError(fault) { plan.has_fault(plots, quotas, fault) }
  claim if fails DropError(fault) { revision.has_fault(key, plots, quotas, drops, fault) }
  claim if is_committed_key and fails Discrepancy(fault) {
    revised_selection(key, plots, quotas, drops) returns chosen
      and report.has_fault(reported, chosen, drops, fault)
  }

  // The key comes first, then the plan, the drops and the report.
  claim (fails Discrepancy(:wrong_key)) == not is_committed_key
  claim (fails PlanError(_)) == (is_committed_key and not is_good_plan)
  claim (fails DropError(_)) == (is_committed_key and is_good_plan and not are_good_drops)
  claim (fails PlanError(:bad_name(_)))
    == (is_committed_key and not plan.has_good_names(plots, quotas))

  if key.commitment() != commitment { fail Discrepancy.wrong_key }

  by_name = plan.in_name_order(quotas)
  groups = plan.ids_by_stratum(plots, by_name)
  report.compare(reported, revision.choose(key, groups, by_name, plots, drops), drops)
  replacements.list(key, groups, by_name, proof_only(plots), drops, reported)
}

// Each call below respells its identifiers as they're listed, and makes the exact call. In the
// claims, `dropped` and `visited` are the drops and the report once they're respelled.
//
// An unclear identifier is left as it was given, so the exact call refuses it as naming no plot.
// It's only checked after that, so that any fault before it is still given first, and so that the
// check, which reads the whole list, runs at most once.

// Like `revised_selection`, but a drop's identifier may differ from its plot's in the case of the
// letters A to Z. The result and the faults spell a plot as it's listed. An identifier that fits
// several plots, and isn't one of them exactly, fails with an UnclearId.
pub fn revised_selection_forgiving_case(
  key: SurveyKey,
  plots: [Plot],
  quotas: [Quota],
  drops: [Drop],
) -> List<Plot> fails PlanError | DropError | UnclearId {
  spec dropped = spelling.drops_as_listed(plots, drops)

  claim never panics
  claim terminates
  claim if succeeds {
    revised_selection(key, plots, quotas, dropped) returns same and same == result
  }

  claim if fails PlanError(fault) {
    revised_selection(key, plots, quotas, dropped) fails PlanError(same) and same == fault
  }

  claim if fails DropError(fault) {
    revised_selection(key, plots, quotas, dropped) fails DropError(same) and same == fault
  }

  // An identifier that may stand for the right plot is never blamed as a wrong one.
  claim if fails DropError(:not_listed(id)) { not spelling.is_unclear(plots, id) }
  claim if fails UnclearId(fault) {
    spelling.has_fault(plots, fault)
      and fault.source == :drop
      and revised_selection(key, plots, quotas, dropped) fails DropError(:not_listed(id))
      and id == fault.id
  }

  revised_selection(key, plots, quotas, spelling.respell_drops(plots, drops)) catch fault {
    if fault is DropError(:not_listed(id)) { spelling.check_clear(plots, :drop, id) }
    fail fault
  }
}

// Like `audit`, but forgives the case of the letters A to Z in the report's identifiers.
pub fn audit_forgiving_case(
  key: SurveyKey,
  commitment: Commitment,
  plots: [Plot],
  quotas: [Quota],
  reported: [Text],
) fails PlanError | Discrepancy | UnclearId {
  spec visited = spelling.report_as_listed(plots, reported)

  claim never panics
  claim terminates
  claim if succeeds { audit(key, commitment, plots, quotas, visited) succeeds }
  claim if fails PlanError(fault) {
    audit(key, commitment, plots, quotas, visited) fails PlanError(same) and same == fault
  }

  claim if fails Discrepancy(fault) {
    audit(key, commitment, plots, quotas, visited) fails Discrepancy(same) and same == fault
  }

  // An identifier that may stand for the right plot is never blamed as a wrong one.
  claim if fails Discrepancy(:not_selected(id)) { not spelling.is_unclear(plots, id) }
  claim if fails UnclearId(fault) {
    spelling.has_fault(plots, fault)
      and fault.source == :report
      and audit(key, commitment, plots, quotas, visited) fails Discrepancy(:not_selected(id))
      and id == fault.id
  }

  audit(key, commitment, plots, quotas, spelling.respell_report(plots, reported)) catch fault {
    if fault is Discrepancy(:not_selected(id)) { spelling.check_clear(plots, :report, id) }
    fail fault
  }
}

// Like `audit_with_drops`, but forgives the case of the letters A to Z in the identifiers of both
// the drops and the report.
pub fn audit_with_drops_forgiving_case(
  key: SurveyKey,
  commitment: Commitment,
  plots: [Plot],
  quotas: [Quota],
  drops: [Drop],
  reported: [Text],
) -> List<Replacement> fails PlanError | DropError | Discrepancy | UnclearId {
  spec dropped = spelling.drops_as_listed(plots, drops)
  spec visited = spelling.report_as_listed(plots, reported)

  claim never panics
  claim terminates
  claim if succeeds {
    audit_with_drops(key, commitment, plots, quotas, dropped, visited) returns same
      and same == result
  }

  claim if fails PlanError(fault) {
    audit_with_drops(key, commitment, plots, quotas, dropped, visited) fails PlanError(same)
      and same == fault
  }

  claim if fails DropError(fault) {
    audit_with_drops(key, commitment, plots, quotas, dropped, visited) fails DropError(same)
      and same == fault
  }

  claim if fails Discrepancy(fault) {
    audit_with_drops(key, commitment, plots, quotas, dropped, visited) fails Discrepancy(same)
      and same == fault
  }

  // An identifier that may stand for the right plot is never blamed as a wrong one.
  claim if fails DropError(:not_listed(id)) { not spelling.is_unclear(plots, id) }
  claim if fails Discrepancy(:not_selected(id)) { not spelling.is_unclear(plots, id) }
  claim if fails UnclearId(fault) {
    spelling.has_fault(plots, fault) and match fault.source {
      :drop => {
        audit_with_drops(key, commitment, plots, quotas, dropped, visited) fails DropError(same)
          and same == :not_listed(fault.id)
      }
      :report => {
        audit_with_drops(key, commitment, plots, quotas, dropped, visited) fails Discrepancy(same)
          and same == :not_selected(fault.id)
      }
    }
  }

  audit_with_drops(
    key,
    commitment,
    plots,
    quotas,
    spelling.respell_drops(plots, drops),
    spelling.respell_report(plots, reported),
  ) catch fault {
    if fault is DropError(:not_listed(id)) { spelling.check_clear(plots, :drop, id) }
    if fault is Discrepancy(:not_selected(id)) { spelling.check_clear(plots, :report, id) }
    fail fault
  }
}
