// Checks the plots that a team dropped, and finds those that it has to survey instead.

import ./keys { SurveyKey }
import ./names { NameFlaw }
import ./plan { Plot, Quota, counted }
import ./ranking

// A plot that couldn't be reached, and why, such as "flooded".
pub data Drop { id: Text, reason: Text }

// Why a team's drops were refused. A case that holds a Text holds a plot's identifier.
pub type DropError =
  | not_listed(Text)
  | dropped_twice(Text)
  | bad_reason(BadReason)
  | turn_never_came(Text)
  | too_many_drops(Excess)

// A drop whose reason is bad by the rule for names.
pub data BadReason { drop: Drop, flaw: NameFlaw }

// A stratum with more plots dropped than it has reserves.
pub data Excess { quota: Quota, dropped: Size }

// An audit shows this to a reviewer, so it's a LogLine, which escapes the team's names.
pub DropError is Shown {
  fn text(self) -> LogLine {
    match self {
      :not_listed(id) => "plot {id} was dropped, but isn't on the plot list"
      :dropped_twice(id) => "plot {id} was dropped more than once"
      :bad_reason(BadReason { drop, flaw }) => {
        subject: LogLine = "the reason for dropping plot {drop.id}"
        match flaw {
          :empty => "{subject} is empty"
          :stray_space => "{subject} has a stray space"
          :hidden_character(c) =>
            "{subject} has the hidden character U+{Int(c).hex(4).upper_ascii()}"
        }
      }
      :turn_never_came(id) => "plot {id} was dropped, but its turn never came"
      :too_many_drops(Excess { quota, dropped }) => {
        allowed = counted(quota.reserves, "reserve")
        "stratum {quota.stratum} has {counted(dropped, "drop")}, but only {allowed}"
      }
    }
  }
}

pub spec fn is_dropped(drops: [Drop], id: Str) -> Bool {
  any drop in drops { drop.id == id }
}

// Checks all that doesn't depend on a stratum's quota, and returns the dropped identifiers.
pub fn dropped_ids(plots: [Plot], drops: [Drop]) -> Set<Str> fails DropError {
  listed = Set.of(plots.map(plot => plot.id[..]))
  var seen = Set<Str>()
  for drop in drops {
    if not listed.has(drop.id) { fail :not_listed(drop.id) }
    if not seen.add(drop.id) { fail :dropped_twice(drop.id) }
    if names.find_flaw(drop.reason) is some(flaw) { fail :bad_reason(BadReason { drop, flaw }) }
  }

  seen
}

// Checks the drops among `ids`, which are the plots of the quota's stratum, and returns its
// lowest-ranked plots that aren't dropped.
pub fn revise_stratum(key: SurveyKey, ids: [Str], quota: Quota, dropped: Set<Str>) -> List<Plot>
    fails DropError {
  lost = ids.filter(id => dropped.has(id))
  if lost.size > quota.reserves { fail :too_many_drops(Excess { quota, dropped: lost.size }) }

  picks = ranking.lowest(key, ids.filter(id => not dropped.has(id)), quota.count)

  // The last pick fills the quota, so only the plots before it ever had a turn.
  for id in lost {
    had_turn = picks.last() is some(last) and ranking.comes_before(key, id, last)
    if not had_turn { fail :turn_never_came(id) }
  }

  picks.map(id => Plot { id, stratum: quota.stratum })
}
