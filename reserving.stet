// Finds each stratum's reserves, which are the plots that rank next after its selection.

import ./keys { SurveyKey }
import ./plan { Plot, Quota }
import ./ranking { precedes }
import ./rules

// How many plots of the same stratum come before this one.
pub spec fn place(key: SurveyKey, plots: [Plot], plot: Plot) -> Int {
  plots.count(other => other.stratum == plot.stratum and precedes(key, other.id, plot.id))
}

// Whether the plot is among the next in rank after this quota's selection.
pub spec fn is_reserve(key: SurveyKey, plots: [Plot], quota: Quota, plot: Plot) -> Bool {
  plot.stratum == quota.stratum
    and quota.count <= place(key, plots, plot) < quota.count + quota.reserves
}

// Whether `found` has all the reserves of these quotas, and no other plot.
pub spec fn are_reserves(key: SurveyKey, found: [Plot], plots: [Plot], quotas: [Quota]) -> Bool {
  (every plot in found {
    plots.has(plot) and any quota in quotas { is_reserve(key, plots, quota, plot) }
  })
    and every quota in quotas {
      every plot in plots {
        if is_reserve(key, plots, quota, plot) { found.has(plot) }
      }
    }
}

// Whether `ids` are the identifiers of all the quota's reserves, in rank order, and no other.
pub spec fn lists_reserves(key: SurveyKey, ids: [Str], plots: [Plot], quota: Quota) -> Bool {
  ranking.is_in_order(key, ids)
    and (every id in ids {
      any plot in plots { plot.id == id and is_reserve(key, plots, quota, plot) }
    })
    and every plot in plots {
      if is_reserve(key, plots, quota, plot) { ids.has(plot.id) }
    }
}

// `groups` are the plots of each quota's stratum. The whole list is only there for the claims.
pub fn list(
  key: SurveyKey,
  groups: [List<Str>],
  by_name: [Quota],
  plots: ProofOnly<List<Plot>>,
) -> List<Plot> {
  proved require plan.is_valid(plots, by_name), plan.lists_strata(groups, plots, by_name)
  proved require by_name.strictly_sorted((a, b) => a.stratum < b.stratum)
  claim are_reserves(key, result, plots, by_name)
  claim rules.is_in_order(key, result)

  var waiting = List<Plot>()
  for at, quota in by_name {
    invariant are_reserves(key, waiting, plots, by_name[..at])

    // The strata come in order of name, so appending one keeps the order.
    invariant rules.is_in_order(key, waiting)

    ids = in_stratum(key, groups[at], quota, plots)
    waiting.append(ids.map(id => Plot { id, stratum: quota.stratum }))
  }

  waiting
}

// Returns the reserves among `ids`, which are the plots of the quota's stratum, in rank order. The
// whole list is only there for the claims.
pub fn in_stratum(
  key: SurveyKey,
  ids: [Str],
  quota: Quota,
  plots: ProofOnly<List<Plot>>,
) -> List<Str> {
  proved require plan.lists_stratum(ids, plots, quota.stratum),
    quota.count + quota.reserves <= ids.size
  proved require plots.all_distinct(plot => plot.id)
  claim lists_reserves(key, result, plots, quota)

  proof places_in_stratum(key, plots, ids, quota.stratum)
  ranking.next_lowest(key, ids, quota.count, quota.reserves)
}

// A plot's place is the same among all the plots as among its own stratum's identifiers.
pub proof fn places_in_stratum(key: SurveyKey, plots: [Plot], ids: [Str], stratum: Str) {
  require plan.lists_stratum(ids, plots, stratum)
  claim every plot: Plot {
    if plot.stratum == stratum { place(key, plots, plot) == ranking.place(key, ids, plot.id) }
  }
}
