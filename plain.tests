// Slow, obvious versions of the rules, which the tests compare the package with. They mustn't use
// any of its code, or one slip could change both.

import siphash
import ./fixtures { Plan, drops_of, ids_of }
import ./quadrat { DropError, Excess, IdSource, Plot, Quota, Replacement, SurveyKey, UnclearId }

fn in_rank_order(key: SurveyKey, plots: [Plot]) -> List<Plot> {
  plots.sorted_by(plot => (siphash.siphash(key.bytes, plot.id.bytes), plot.id[..]))
}

// The selection in SPEC.md's words.
pub fn plain_select(key: SurveyKey, plots: [Plot], quotas: [Quota]) -> List<Plot> {
  ranked = in_rank_order(key, plots)
  var chosen = List<Plot>()
  for quota in quotas.sorted_by(quota => quota.stratum[..]) {
    chosen.extend(ranked.filter(plot => plot.stratum == quota.stratum)[..quota.count])
  }

  chosen
}

// The reserves in README.md's words.
pub fn plain_reserves(key: SurveyKey, plots: [Plot], quotas: [Quota]) -> List<Plot> {
  chosen = plain_select(key, plots, quotas)
  spares = quotas.map(quota => Quota { stratum: quota.stratum, count: quota.reserves })
  plain_select(key, plots.filter(plot => not chosen.has(plot)), spares)
}

// Every fault that README.md gives for dropping these plots, which are on the list and distinct.
pub fn plain_faults(key: SurveyKey, plan: Plan, lost: [Plot]) -> List<DropError> {
  var faults = List<DropError>()
  for quota in plan.quotas {
    own = plan.plots.filter(plot => plot.stratum == quota.stratum)
    var filled = 0
    for plot in in_rank_order(key, own) {
      if not lost.has(plot) {
        filled += 1
      } else if filled >= quota.count {
        faults.push(:turn_never_came(plot.id))
      }
    }

    dropped = own.count(plot => lost.has(plot))
    if dropped > quota.reserves { faults.push(:too_many_drops(Excess { quota, dropped })) }
  }

  faults
}

// The replacements in README.md's words.
pub fn plain_replacements(
  key: SurveyKey,
  plan: Plan,
  lost: [Plot],
  chosen: [Plot],
) -> List<Replacement> {
  first_choice = plain_select(key, plan.plots, plan.quotas)
  ranked = in_rank_order(key, lost)
  Set.of(lost.map(plot => plot.stratum)).keys().sorted().map(stratum => Replacement {
    stratum,
    dropped: drops_of(ranked.filter(plot => plot.stratum == stratum)),
    surveyed: ids_of(chosen.filter(plot => plot.stratum == stratum and not first_choice.has(plot))),
  })
}

// The plots that an identifier could be, in README.md's words.
fn plain_fits(plots: [Plot], id: Str) -> List<Text> {
  if plots.any(plot => plot.id == id) { return [id] }
  ids_of(plots).filter(listed => listed.bytes.equals_no_case_ascii(id)).sorted()
}

pub fn plain_spelling(plots: [Plot], id: Str) -> Text {
  if plain_fits(plots, id) is [only] { only } else { id }
}

pub fn plain_check_clear(plots: [Plot], source: IdSource, id: Str) {
  if plain_fits(plots, id) is [first, second, ..] { fail UnclearId { source, id, first, second } }
}
