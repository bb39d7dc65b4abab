// Chooses ecology survey plots by keyed hash rank within each stratum, so that anyone can audit the
// choice once the key is revealed.

pub module

must be proved
must only panic explicitly

import ./keys
import ./plan
import ./ranking

pub type SurveyKey = keys.SurveyKey
pub type Commitment = keys.Commitment
pub type Plot = plan.Plot
pub type Quota = plan.Quota
pub type PlanError = plan.PlanError
pub type Shortfall = plan.Shortfall

// Fails just when `select` would. It needs no key, so a plan can be checked before it's published.
pub fn check_plan(plots: [Plot], quotas: [Quota]) fails PlanError {
  claim succeeds == plan.is_valid(plots, quotas)

  _ = plan.ids_by_stratum(plots, quotas)
}

// Returns a plot's rank, which is SipHash-2-4 of its identifier. The lowest ranks are chosen.
pub fn rank(key: SurveyKey, id: Str) -> u64 { ranking.rank(key, id) }
