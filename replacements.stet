// What an audit shows its reviewer of each stratum's drops, since only a person can judge a reason.

import ./keys { SurveyKey }
import ./plan { Plot, Quota }
import ./ranking
import ./reserving
import ./revision { Drop }

// A stratum's drops, and the identifiers of the reserves that were surveyed. Both are in rank
// order.
pub data Replacement { stratum: Text, dropped: List<Drop>, surveyed: List<Text> }

// The errors' texts are LogLines, but one of those would cut a reason off after 1,000 bytes.
pub Replacement is Shown {
  fn text(self) -> Text {
    drops = @dropped.map(drop => "{show_name(drop.id)} ({quote(drop.reason)})").join(", ")
    reserves = @surveyed.map(id => show_name(id)).join(", ")
    "stratum {show_name(@stratum)}: dropped {drops}, and surveyed {reserves}"
  }
}

// Writes a name as an error does. Without the space, a LogLine would quote even a plain one.
fn show_name(name: Str) -> Text {
  line: LogLine = " {name}"
  Str(line).trim_prefix(" ")
}

// Puts the whole reason in quotes, with the same escapes as a name.
fn quote(reason: Str) -> Text {
  // No reason can close its own quotes, or send a line feed or an escape to a terminal.
  claim result.size >= 2 and result[0] == '"' and result[result.size - 1] == '"'
  claim every i in 1..result.size - 1 { result[i] != '"' and result[i] >= ' ' }

  var quoted = "\""
  for c in reason.chars {
    invariant quoted.size >= 1 and quoted[0] == '"'
    invariant every i in 1..quoted.size { quoted[i] != '"' and quoted[i] >= ' ' }

    if c is '"' | '\\' or c.is_unsafe_to_print() {
      for byte in "{c}".bytes { quoted.add("\\x{byte.hex(2)}") }
    } else {
      quoted.push_char(c)
    }
  }

  quoted + "\""
}

// Whether `found` has a Replacement for just the strata that have a drop, by name, and each is
// right.
pub spec fn are_right(
  key: SurveyKey,
  found: [Replacement],
  plots: [Plot],
  quotas: [Quota],
  drops: [Drop],
  reported: [Text],
) -> Bool {
  found.strictly_sorted((a, b) => a.stratum < b.stratum)
    and (every plot in plots {
      if revision.is_dropped(drops, plot.id) {
        any each in found { each.stratum == plot.stratum }
      }
    })
    and every each in found {
      each.dropped.size > 0
        and lists_drops(key, each.dropped, plots, each.stratum, drops)
        and any quota in quotas {
          quota.stratum == each.stratum
            and lists_surveyed(key, each.surveyed, plots, quota, reported)
        }
    }
}

// Whether `listed` has all of the stratum's drops with their own reasons, in rank order, and no
// other.
spec fn lists_drops(
  key: SurveyKey,
  listed: [Drop],
  plots: [Plot],
  stratum: Str,
  drops: [Drop],
) -> Bool {
  listed.strictly_sorted((a, b) => ranking.precedes(key, a.id, b.id))
    and (every drop in listed { drops.has(drop) and is_in_stratum(plots, stratum, drop.id) })
    and every drop in drops {
      if is_in_stratum(plots, stratum, drop.id) { listed.has(drop) }
    }
}

// Whether `listed` has all of the quota's reserves that were reported, in rank order, and no other.
spec fn lists_surveyed(
  key: SurveyKey,
  listed: [Text],
  plots: [Plot],
  quota: Quota,
  reported: [Text],
) -> Bool {
  listed.strictly_sorted((a, b) => ranking.precedes(key, a, b))
    and (every id in listed {
      reported.has(id) and any plot in plots {
        plot.id == id and reserving.is_reserve(key, plots, quota, plot)
      }
    })
    and every plot in plots {
      if reserving.is_reserve(key, plots, quota, plot) and reported.has(plot.id) {
        listed.has(plot.id)
      }
    }
}

spec fn is_in_stratum(plots: [Plot], stratum: Str, id: Str) -> Bool {
  any plot in plots { plot.id == id and plot.stratum == stratum }
}

// Returns a Replacement for each stratum that has a drop, by name. `groups` are the plots of each
// quota's stratum, in a plan that's been accepted. The whole list is only there for the claims.
pub fn list(
  key: SurveyKey,
  groups: [List<Str>],
  by_name: [Quota],
  plots: ProofOnly<List<Plot>>,
  drops: [Drop],
  reported: [Text],
) -> List<Replacement> {
  proved require plan.is_valid(plots, by_name), plan.lists_strata(groups, plots, by_name)
  proved require by_name.strictly_sorted((a, b) => a.stratum < b.stratum)
  proved require drops.all_distinct(drop => drop.id)
  claim are_right(key, result, plots, by_name, drops, reported)

  reason_by_id = Map.of(drops, drop => (drop.id[..], drop.reason[..]))
  reported_ids = Set.of(reported.map(id => id[..]))

  prove every drop in drops { reason_by_id.get(drop.id) == drop.reason }
  prove every id, _ in reason_by_id {
    any drop in drops { drop.id == id }
  }

  var found = List<Replacement>()
  for at, quota in by_name {
    invariant found.strictly_sorted((a, b) => a.stratum < b.stratum)
    invariant every plot in plots {
      every done in by_name[..at] {
        if done.stratum == plot.stratum and revision.is_dropped(drops, plot.id) {
          any each in found { each.stratum == plot.stratum }
        }
      }
    }

    invariant every each in found {
      each.dropped.size > 0 and lists_drops(key, each.dropped, plots, each.stratum, drops)
    }

    invariant every each in found {
      any done in by_name[..at] {
        done.stratum == each.stratum and lists_surveyed(key, each.surveyed, plots, done, reported)
      }
    }

    proof plan.stratum_is_distinct(groups[at], plots, quota.stratum)
    dropped = drops_among(key, groups[at], reason_by_id)
    proof drops_are_listed(key, dropped, groups[at], reason_by_id, plots, quota.stratum, drops)
    if dropped.is_empty() { continue }

    waiting = reserving.in_stratum(key, groups[at], quota, plots)
    surveyed = waiting.filter(id => reported_ids.has(id)).map(id => Text(id))
    proof surveyed_are_listed(key, surveyed, waiting, reported_ids, plots, quota, reported)
    found.push(Replacement { stratum: quota.stratum, dropped, surveyed })
  }

  found
}

fn drops_among(key: SurveyKey, ids: [Str], reason_by_id: Map<Str, Str>) -> List<Drop> {
  proved require ids.all_distinct(id => id)
  claim result.strictly_sorted((a, b) => ranking.precedes(key, a.id, b.id))
  claim every drop in result {
    ids.has(drop.id) and reason_by_id.get(drop.id) == drop.reason
  }

  claim every id in ids {
    if reason_by_id.has(id) {
      any drop in result { drop.id == id }
    }
  }

  dropped_here = ids.filter(id => reason_by_id.has(id))
  ranked = ranking.lowest(key, dropped_here, dropped_here.size)
  proof pigeonhole(ranked, id => id, dropped_here)
  ranked.map(id => Drop { id, reason: reason_by_id[id] })
}

proof fn drops_are_listed(
  key: SurveyKey,
  listed: [Drop],
  ids: [Str],
  reason_by_id: Map<Str, Str>,
  plots: [Plot],
  stratum: Str,
  drops: [Drop],
) {
  require plan.lists_stratum(ids, plots, stratum)
  require every drop in drops { reason_by_id.get(drop.id) == drop.reason }
  require every id, _ in reason_by_id {
    any drop in drops { drop.id == id }
  }

  require listed.strictly_sorted((a, b) => ranking.precedes(key, a.id, b.id))
  require every drop in listed {
    ids.has(drop.id) and reason_by_id.get(drop.id) == drop.reason
  }

  require every id in ids {
    if reason_by_id.has(id) {
      any drop in listed { drop.id == id }
    }
  }

  claim lists_drops(key, listed, plots, stratum, drops)

  prove every drop in drops {
    if is_in_stratum(plots, stratum, drop.id) { ids.has(drop.id) }
  }
}

proof fn surveyed_are_listed(
  key: SurveyKey,
  listed: [Text],
  waiting: [Str],
  reported_ids: Set<Str>,
  plots: [Plot],
  quota: Quota,
  reported: [Text],
) {
  require reserving.lists_reserves(key, waiting, plots, quota)
  require every id in waiting { reported_ids.has(id) == reported.has(id) }
  require listed == waiting.filter(id => reported_ids.has(id)).map(id => Text(id))
  claim lists_surveyed(key, listed, plots, quota, reported)
}
