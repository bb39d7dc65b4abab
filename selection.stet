// Takes the lowest-ranked plots of each stratum, as many as its quota.

import ./keys { SurveyKey }
import ./plan { Plot, Quota }
import ./ranking
import ./rules

// `groups` are the plots of each quota's stratum. The whole list is only there for the claims.
pub fn choose(
  key: SurveyKey,
  groups: [List<Str>],
  by_name: [Quota],
  plots: ProofOnly<List<Plot>>,
) -> List<Plot> {
  proved require plan.can_fill(groups, plots, by_name)
  proved require by_name.strictly_sorted((a, b) => a.stratum < b.stratum)
  proved require plots.all_distinct(plot => plot.id)
  claim rules.meets_quotas(result, by_name)
  claim rules.is_drawn_from(result, plots)
  claim rules.skips_none(key, result, plots)
  claim rules.is_in_order(key, result)

  var chosen = List<Plot>()
  for at, quota in by_name {
    // Each rule holds for the strata that are done.
    invariant every plot in chosen {
      any done in by_name[..at] { done.stratum == plot.stratum }
    }

    invariant rules.meets_quotas(chosen, by_name[..at])
    invariant rules.is_drawn_from(chosen, plots)
    invariant rules.skips_none(key, chosen, plots)

    // The strata come in order of name, so appending one keeps the order.
    invariant rules.is_in_order(key, chosen)

    picks = choose_in_stratum(key, groups[at], quota, plots)

    // Each stratum is filled just once. Without these steps, proving the quotas takes a long
    // search.
    prove chosen.count(plot => plot.stratum == quota.stratum) == 0
    prove every done in by_name[..at] { picks.count(plot => plot.stratum == done.stratum) == 0 }

    chosen.append(picks)
  }

  chosen
}

// `ids` are the plots of the quota's stratum. The whole list is only there for the claims.
fn choose_in_stratum(
  key: SurveyKey,
  ids: [Str],
  quota: Quota,
  plots: ProofOnly<List<Plot>>,
) -> List<Plot> {
  proved require plan.lists_stratum(ids, plots, quota.stratum), quota.count <= ids.size
  proved require plots.all_distinct(plot => plot.id)
  claim result.size == quota.count and every plot in result { plot.stratum == quota.stratum }
  claim rules.is_drawn_from(result, plots)
  claim rules.skips_none(key, result, plots)
  claim rules.is_in_order(key, result)

  ranking.lowest(key, ids, quota.count).map(id => Plot { id, stratum: quota.stratum })
}
