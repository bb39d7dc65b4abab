// Compares the plots that a team reports with those that its key selects.

import ./plan { Plot }
import ./revision { Drop }
import ./wording

// Why an audit failed. All but the first hold a plot's identifier.
pub type Discrepancy =
  | wrong_key
  | reported_twice(Text)
  | not_selected(Text)
  | not_reported(Text)
  | dropped_and_reported(Text)

// The team under audit chose these identifiers. A LogLine escapes them, so that one can't rewrite
// the verdict on a reviewer's screen.
pub Discrepancy is Shown {
  fn text(self) -> LogLine {
    match self {
      :wrong_key => "the revealed key isn't the one that was committed to"
      :reported_twice(id) => "plot {id} was reported more than once"
      :not_selected(id) =>
        "plot {id} was reported, but the key doesn't select it{wording.note_on(id)}"
      :not_reported(id) => "plot {id} is selected, but wasn't reported"
      :dropped_and_reported(id) => "plot {id} was both dropped and reported"
    }
  }
}

// Whether `reported` names each chosen plot once, and nothing else.
pub spec fn names_exactly(reported: [Text], chosen: [Plot]) -> Bool {
  reported.all_distinct(id => id)
    and (every id in reported {
      any plot in chosen { plot.id == id }
    })
    and every plot in chosen { reported.has(plot.id) }
}

// Whether the report really has this fault, in the plot that it names.
pub spec fn has_fault(reported: [Text], chosen: [Plot], drops: [Drop], fault: Discrepancy) -> Bool {
  match fault {
    :wrong_key => false
    :reported_twice(id) => reported.count(each => each == id) > 1
    :not_selected(id) => {
      reported.has(id)
        and not revision.is_dropped(drops, id)
        and every plot in chosen { plot.id != id }
    }
    :not_reported(id) => not reported.has(id) and any plot in chosen { plot.id == id }
    :dropped_and_reported(id) => reported.has(id) and revision.is_dropped(drops, id)
  }
}

// Fails with the first discrepancy that it finds.
pub fn compare(reported: [Text], chosen: [Plot], drops: [Drop]) fails Discrepancy {
  claim succeeds == names_exactly(reported, chosen)
  claim if fails fault { has_fault(reported, chosen, drops, fault) }

  selected = Set.of(chosen.map(plot => plot.id[..]))
  var seen = Set<Str>()
  for at, id in reported {
    // `seen` holds just the identifiers so far, which are all different and all selected.
    invariant every earlier in seen { reported[..at].count(each => each == earlier) > 0 }
    invariant every i in 0..at { seen.has(reported[i]) and selected.has(reported[i]) }
    invariant reported[..at].all_distinct(each => each)

    if not selected.has(id) {
      if drops.any(drop => drop.id == id) { fail :dropped_and_reported(id) }
      fail :not_selected(id)
    }

    if not seen.add(id) { fail :reported_twice(id) }
  }

  for plot in chosen {
    if not seen.has(plot.id) { fail :not_reported(plot.id) }
  }
}
