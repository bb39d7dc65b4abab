// What an audit shows its reviewer of each stratum's drops, since only a person can judge a reason.

import ./keys { SurveyKey }
import ./plan { Plot, PlanError, Quota }
import ./ranking
import ./revision { Drop }

// A stratum's drops, and the identifiers of the reserves that were surveyed. Both are in rank
// order.
pub data Replacement { stratum: Text, dropped: List<Drop>, surveyed: List<Text> }

// Returns a Replacement for each stratum that has a drop, by name.
pub fn list(
  key: SurveyKey,
  plots: [Plot],
  quotas: [Quota],
  drops: [Drop],
  reported: [Text],
) -> List<Replacement> fails PlanError {
  by_name = quotas.sorted_by(quota => quota.stratum[..])
  groups = plan.ids_by_stratum(plots, by_name)
  reasons = Map.of(drops, drop => (drop.id[..], drop.reason[..]))
  visited = Set.of(reported.map(id => id[..]))

  var found = List<Replacement>()
  for at, quota in by_name {
    dropped = drops_among(key, groups[at], reasons)
    if dropped.is_empty() { continue }
    surveyed = ranking.next_lowest(key, groups[at], quota.count, quota.reserves)
      .filter(id => visited.has(id))
    found.push(Replacement {
      stratum: quota.stratum,
      dropped,
      surveyed: surveyed.map(id => Text(id)),
    })
  }

  found
}

fn drops_among(key: SurveyKey, ids: [Str], reasons: Map<Str, Str>) -> List<Drop> {
  lost = ids.filter(id => reasons.has(id))
  ranking.lowest(key, lost, lost.size).map(id => Drop { id, reason: reasons[id] })
}
