// What SPEC.md asks of a selection. These definitions are only for claims, and are never compiled.

import ./keys { SurveyKey }
import ./plan { Plot, Quota }
import ./ranking { precedes }

// Each stratum yields exactly its quota.
pub spec fn meets_quotas(chosen: [Plot], quotas: [Quota]) -> Bool {
  every quota in quotas {
    chosen.count(plot => plot.stratum == quota.stratum) == quota.count
  }
}

// Each chosen plot is on the list under the same stratum, and none is chosen twice.
pub spec fn is_drawn_from(chosen: [Plot], plots: [Plot]) -> Bool {
  chosen.all_distinct(plot => plot.id) and every plot in chosen { plots.has(plot) }
}

// A plot is only left out if all those chosen from its stratum come before it.
pub spec fn skips_none(key: SurveyKey, chosen: [Plot], plots: [Plot]) -> Bool {
  every plot in plots {
    chosen.has(plot) or every taken in chosen {
      if taken.stratum == plot.stratum { precedes(key, taken.id, plot.id) }
    }
  }
}

// A selection is listed by the name of the stratum, and within one from the lowest rank up.
pub spec fn is_listed_before(key: SurveyKey, a: Plot, b: Plot) -> Bool {
  a.stratum < b.stratum or (a.stratum == b.stratum and precedes(key, a.id, b.id))
}

pub spec fn is_in_order(key: SurveyKey, chosen: [Plot]) -> Bool {
  every j in 0..chosen.size {
    every i in 0..j { is_listed_before(key, chosen[i], chosen[j]) }
  }
}

// How many plots of the same stratum come before this one.
pub spec fn place(key: SurveyKey, plots: [Plot], plot: Plot) -> Int {
  plots.count(other => other.stratum == plot.stratum and precedes(key, other.id, plot.id))
}

// Whether the plot is among the next in rank after this quota's selection.
pub spec fn is_reserve(key: SurveyKey, plots: [Plot], quota: Quota, plot: Plot) -> Bool {
  plot.stratum == quota.stratum
    and quota.count <= place(key, plots, plot) < quota.count + quota.reserves
}

// Whether `found` has all the reserves of these quotas, and no other plot.
pub spec fn are_reserves(key: SurveyKey, found: [Plot], plots: [Plot], quotas: [Quota]) -> Bool {
  (every plot in found {
    plots.has(plot) and any quota in quotas { is_reserve(key, plots, quota, plot) }
  })
    and every quota in quotas {
      every plot in plots {
        if is_reserve(key, plots, quota, plot) { found.has(plot) }
      }
    }
}

// A plot's place is the same among all the plots as among its own stratum's identifiers.
pub proof fn place_in_stratum(key: SurveyKey, plots: [Plot], ids: [Str], plot: Plot) {
  require plan.lists_stratum(ids, plots, plot.stratum)
  claim place(key, plots, plot) == ranking.place(key, ids, plot.id)
}
