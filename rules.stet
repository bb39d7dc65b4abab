// What SPEC.md asks of a selection. These definitions are only for claims, and are never compiled.

import ./keys { SurveyKey }
import ./plan { Plot, Quota }
import ./ranking { precedes }

// Each stratum yields exactly its quota.
pub spec fn meets_quotas(chosen: [Plot], quotas: [Quota]) -> Bool {
  every quota in quotas {
    chosen.count(plot => plot.stratum == quota.stratum) == quota.count
  }
}

// Each chosen plot is on the list under the same stratum, and none is chosen twice.
pub spec fn is_drawn_from(chosen: [Plot], plots: [Plot]) -> Bool {
  chosen.all_distinct(plot => plot.id) and every plot in chosen { plots.has(plot) }
}

// A plot is only left out if all those chosen from its stratum come before it.
pub spec fn skips_none(key: SurveyKey, chosen: [Plot], plots: [Plot]) -> Bool {
  every plot in plots {
    chosen.has(plot) or every taken in chosen {
      if taken.stratum == plot.stratum { precedes(key, taken.id, plot.id) }
    }
  }
}

// A selection is listed by the name of the stratum, and within one from the lowest rank up.
pub spec fn is_listed_before(key: SurveyKey, a: Plot, b: Plot) -> Bool {
  a.stratum < b.stratum or (a.stratum == b.stratum and precedes(key, a.id, b.id))
}

pub spec fn is_in_order(key: SurveyKey, chosen: [Plot]) -> Bool {
  every j in 0..chosen.size {
    every i in 0..j { is_listed_before(key, chosen[i], chosen[j]) }
  }
}
