// Checks the plots that a team dropped, and finds those that it has to survey instead.

import ./keys { SurveyKey }
import ./names { NameFlaw }
import ./plan { Plot, Quota }
import ./proofs/lists
import ./ranking
import ./reasons
import ./reserving
import ./rules
import ./selection
import ./wording { counted }

// A plot that couldn't be reached, and why, such as "flooded".
pub data Drop { id: Text, reason: Text }

// Why a team's drops were refused. A case that holds a Text holds a plot's identifier.
pub type DropError =
  | not_listed(Text)
  | dropped_twice(Text)
  | bad_reason(BadReason)
  | turn_never_came(Text)
  | too_many_drops(Excess)

// A drop whose reason has nothing to read, or holds a character that could break its line.
pub data BadReason { drop: Drop, flaw: NameFlaw }

// A stratum with more plots dropped than it has reserves.
pub data Excess { quota: Quota, dropped: Size }

// An audit shows this to a reviewer, so it's a LogLine, which escapes the team's names.
pub DropError is Shown {
  fn text(self) -> LogLine {
    match self {
      :not_listed(id) => "plot {id} was dropped, but isn't on the plot list{wording.note_on(id)}"
      :dropped_twice(id) => "plot {id} was dropped more than once"
      :bad_reason(BadReason { drop, flaw }) => {
        "the reason for dropping plot {drop.id} {wording.describe(flaw)}"
      }
      :turn_never_came(id) => "plot {id} was dropped, but its turn never came"
      :too_many_drops(Excess { quota, dropped }) => {
        allowed = counted(quota.reserves, "reserve")
        "stratum {quota.stratum} has {counted(dropped, "drop")}, but only {allowed}"
      }
    }
  }
}

pub spec fn is_dropped(drops: [Drop], id: Str) -> Bool {
  any drop in drops { drop.id == id }
}

pub spec fn undropped(plots: [Plot], drops: [Drop]) -> [Plot] {
  plots.filter(plot => not is_dropped(drops, plot.id))
}

pub spec fn dropped_count(plots: [Plot], drops: [Drop], stratum: Str) -> Int {
  plots.count(plot => plot.stratum == stratum and is_dropped(drops, plot.id))
}

// Whether a team may make these drops.
pub spec fn are_valid(key: SurveyKey, plots: [Plot], quotas: [Quota], drops: [Drop]) -> Bool {
  are_well_formed(plots, drops) and every quota in quotas { fit_quota(key, plots, quota, drops) }
}

// Whether each drop is of a different plot on the list, and has a good reason.
pub spec fn are_well_formed(plots: [Plot], drops: [Drop]) -> Bool {
  drops.all_distinct(drop => drop.id) and every drop in drops {
    reasons.is_good(drop.reason) and any plot in plots { plot.id == drop.id }
  }
}

// Whether the stratum has a reserve for each of its drops, and none was dropped before its turn.
pub spec fn fit_quota(key: SurveyKey, plots: [Plot], quota: Quota, drops: [Drop]) -> Bool {
  dropped_count(plots, drops, quota.stratum) <= quota.reserves
    and every plot in plots { not is_dropped_early(key, plots, quota, drops, plot) }
}

// Whether this plot of the stratum is dropped, though the undropped ones before it fill the quota.
pub spec fn is_dropped_early(
  key: SurveyKey,
  plots: [Plot],
  quota: Quota,
  drops: [Drop],
  plot: Plot,
) -> Bool {
  plot.stratum == quota.stratum
    and is_dropped(drops, plot.id)
    and reserving.place(key, undropped(plots, drops), plot) >= quota.count
}

// Whether the drops really have this fault, in the plot or the stratum that it names.
pub spec fn has_fault(
  key: SurveyKey,
  plots: [Plot],
  quotas: [Quota],
  drops: [Drop],
  fault: DropError,
) -> Bool {
  has_fault_of_form(plots, drops, fault)
    or any quota in quotas { has_fault_of_fit(key, plots, quota, drops, fault) }
}

spec fn has_fault_of_form(plots: [Plot], drops: [Drop], fault: DropError) -> Bool {
  match fault {
    :not_listed(id) => is_dropped(drops, id) and every plot in plots { plot.id != id }
    :dropped_twice(id) => drops.count(drop => drop.id == id) > 1
    :bad_reason(BadReason { drop, flaw }) => drops.has(drop) and reasons.has_flaw(drop.reason, flaw)
    :turn_never_came(_) | :too_many_drops(_) => false
  }
}

spec fn has_fault_of_fit(
  key: SurveyKey,
  plots: [Plot],
  quota: Quota,
  drops: [Drop],
  fault: DropError,
) -> Bool {
  match fault {
    :turn_never_came(id) => any plot in plots {
      plot.id == id and is_dropped_early(key, plots, quota, drops, plot)
    }
    :too_many_drops(excess) => {
      excess.quota == quota
        and excess.dropped == dropped_count(plots, drops, quota.stratum)
        and excess.dropped > quota.reserves
    }
    :not_listed(_) | :dropped_twice(_) | :bad_reason(_) => false
  }
}

// Checks the drops, and returns the revised selection. `groups` are the plots of each quota's
// stratum, in a plan that's been accepted.
pub fn choose(
  key: SurveyKey,
  groups: [List<Str>],
  by_name: [Quota],
  plots: [Plot],
  drops: [Drop],
) -> List<Plot> fails DropError {
  spec left = undropped(plots, drops)

  proved require plan.is_valid(plots, by_name), plan.lists_strata(groups, plots, by_name)
  proved require by_name.strictly_sorted((a, b) => a.stratum < b.stratum)
  claim succeeds == are_valid(key, plots, by_name, drops)
  claim if fails fault { has_fault(key, plots, by_name, drops, fault) }
  claim if succeeds { rules.meets_quotas(result, by_name) }
  claim if succeeds { rules.is_drawn_from(result, left) }
  claim if succeeds { rules.skips_none(key, result, left) }
  claim if succeeds { rules.is_in_order(key, result) }

  selection.choose(key, ids_left(key, groups, by_name, plots, drops), by_name, proof_only(left))
}

// Checks the drops, and returns the identifiers that are left in each of `groups`.
fn ids_left(
  key: SurveyKey,
  groups: [List<Str>],
  quotas: [Quota],
  plots: [Plot],
  drops: [Drop],
) -> List<List<Str>> fails DropError {
  proved require plan.is_valid(plots, quotas), plan.lists_strata(groups, plots, quotas)
  claim succeeds == are_valid(key, plots, quotas, drops)
  claim if fails fault { has_fault(key, plots, quotas, drops, fault) }
  claim if succeeds { plan.can_fill(result, undropped(plots, drops), quotas) }

  dropped = dropped_ids(plots, drops)

  var left = List<List<Str>>()
  for at, quota in quotas {
    invariant left.size == at
    invariant every i in 0..at {
      plan.lists_stratum(left[i], undropped(plots, drops), quotas[i].stratum)
    }

    invariant every i in 0..at { quotas[i].count <= left[i].size }
    invariant every done in quotas[..at] { fit_quota(key, plots, done, drops) }

    kept = left_in_stratum(key, groups[at], quota, dropped, proof_only(plots), proof_only(drops))
    left.push(kept)
  }

  left
}

// Checks all that doesn't depend on a stratum's quota, and returns the dropped identifiers.
fn dropped_ids(plots: [Plot], drops: [Drop]) -> Set<Str> fails DropError {
  claim succeeds == are_well_formed(plots, drops)
  claim if fails fault { has_fault_of_form(plots, drops, fault) }
  claim if succeeds {
    every plot in plots { result.has(plot.id) == is_dropped(drops, plot.id) }
  }

  listed = Set.of(plots.map(plot => plot.id[..]))
  var seen = Set<Str>()
  for at, drop in drops {
    invariant every id in seen { drops[..at].count(each => each.id == id) > 0 }
    invariant every i in 0..at { seen.has(drops[i].id) }
    invariant are_well_formed(plots, drops[..at])

    if not listed.has(drop.id) { fail :not_listed(drop.id) }
    if not seen.add(drop.id) { fail :dropped_twice(drop.id) }
    if reasons.find_flaw(drop.reason) is some(flaw) { fail :bad_reason(BadReason { drop, flaw }) }
  }

  seen
}

// Checks the drops among `ids`, which are the plots of the quota's stratum, and returns the rest.
// The whole lists are only there for the claims.
fn left_in_stratum(
  key: SurveyKey,
  ids: [Str],
  quota: Quota,
  dropped: Set<Str>,
  plots: ProofOnly<List<Plot>>,
  drops: ProofOnly<List<Drop>>,
) -> List<Str> fails DropError {
  proved require plan.lists_stratum(ids, plots, quota.stratum)
  proved require every plot in plots { dropped.has(plot.id) == is_dropped(drops, plot.id) }
  claim succeeds == fit_quota(key, plots, quota, drops)
  claim if fails fault { has_fault_of_fit(key, plots, quota, drops, fault) }
  claim if succeeds {
    plan.lists_stratum(result, undropped(plots, drops), quota.stratum)
  }

  claim if succeeds { result.size >= ids.size - quota.reserves }

  dropped_here = ids.filter(id => dropped.has(id))
  kept = ids.filter(id => not dropped.has(id))
  proof split_by_drops(ids, plots, quota.stratum, drops, dropped)
  proof reserving.places_in_stratum(key, undropped(plots, drops), kept, quota.stratum)
  prove every plot in plots {
    if plot.stratum == quota.stratum and is_dropped(drops, plot.id) { dropped_here.has(plot.id) }
  }

  prove every id in dropped_here {
    any plot in plots {
      plot.id == id and plot.stratum == quota.stratum and is_dropped(drops, id)
    }
  }

  if dropped_here.size > quota.reserves {
    fail :too_many_drops(Excess { quota, dropped: dropped_here.size })
  }

  if ranking.too_late(key, dropped_here, kept, quota.count) is some(id) {
    fail :turn_never_came(id)
  }

  kept
}

// Splitting a stratum's identifiers by `dropped` is the same as splitting its plots by `drops`.
proof fn split_by_drops(ids: [Str], plots: [Plot], stratum: Str, drops: [Drop], dropped: Set<Str>) {
  require plan.lists_stratum(ids, plots, stratum)
  require every plot in plots { dropped.has(plot.id) == is_dropped(drops, plot.id) }
  claim ids.filter(id => dropped.has(id)).size == dropped_count(plots, drops, stratum)
  claim plan.lists_stratum(ids.filter(id => not dropped.has(id)), undropped(plots, drops), stratum)

  own = plots.filter(plot => plot.stratum == stratum)
  prove ids.filter(id => dropped.has(id)).size == own.count(plot => dropped.has(plot.id))
  filter_ids(ids, own, id => not dropped.has(id))
  filter_same(own, plot => not dropped.has(plot.id), plot => not is_dropped(drops, plot.id))
  lists.filters_commute(
    plots,
    plot => plot.stratum == stratum,
    plot => not is_dropped(drops, plot.id),
  )
}

proof fn filter_ids(ids: [Str], plots: [Plot], keep: fn(Str) -> Bool) {
  require ids == plots.map(plot => plot.id[..])
  claim ids.filter(keep) == plots.filter(plot => keep(plot.id)).map(plot => plot.id[..])

  if plots.size > 0 {
    filter_ids(ids[..ids.size - 1], plots[..plots.size - 1], keep)
  }
}
