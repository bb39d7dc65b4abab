// Finds the plot that an identifier from field notes stands for, when letter case is forgiven.

import ./plan { Plot }
import ./revision { Drop }

// An identifier, as it was given, that isn't on the list and fits several plots. `first` and
// `second` are the lowest two of those by their bytes. This isn't a case of DropError or
// Discrepancy, since a program that doesn't forgive case would then have to cover it in its
// matches.
pub data UnclearId { source: IdSource, id: Text, first: Text, second: Text }

// Where a team wrote an identifier.
pub type IdSource = drop | report

// An audit shows this to a reviewer, so it's a LogLine, which escapes the team's names.
pub UnclearId is Shown {
  fn text(self) -> LogLine {
    subject: LogLine = match @source {
      :drop => "plot {@id} was dropped"
      :report => "plot {@id} was reported"
    }

    "{subject}, but could be {@first} or {@second}, so spell it as it's listed"
  }
}

// Whether these are the same, apart from the case of the letters A to Z.
pub spec fn are_alike(a: Str, b: Str) -> Bool { a.lower_ascii() == b.lower_ascii() }

// The listed spelling of the one plot that `id` is like, or else `id` as it was given. A plan may
// list both "W1" and "w1", and then neither is ever taken for the other.
pub spec fn as_listed(plots: [Plot], id: Str) -> Str {
  alike = plots.filter(plot => are_alike(plot.id, id))
  if alike.size == 1 { alike[0].id } else { id }
}

// Whether `id` isn't on the list, and could stand for any of several plots.
pub spec fn is_unclear(plots: [Plot], id: Str) -> Bool {
  (every plot in plots { plot.id != id }) and plots.count(plot => are_alike(plot.id, id)) > 1
}

// Whether the identifier really is unclear, and the fault gives the first two plots that it fits.
pub spec fn has_fault(plots: [Plot], fault: UnclearId) -> Bool {
  UnclearId { id, first, second, .. } = fault
  is_unclear(plots, id)
    and first < second
    and (any plot in plots { plot.id == first and are_alike(first, id) })
    and (any plot in plots { plot.id == second and are_alike(second, id) })
    and every plot in plots {
      if are_alike(plot.id, id) { plot.id == first or plot.id >= second }
    }
}

pub spec fn report_as_listed(plots: [Plot], reported: [Text]) -> [Text] {
  reported.map(id => Text(as_listed(plots, id)))
}

pub spec fn drops_as_listed(plots: [Plot], drops: [Drop]) -> [Drop] {
  drops.map(drop => Drop { id: as_listed(plots, drop.id), reason: drop.reason })
}

// Returns the report with each plot spelled as it's listed.
pub fn respell_report(plots: [Plot], reported: [Text]) -> List<Text> {
  claim result == report_as_listed(plots, reported)

  listed = spellings(plots)
  reported.map(id => respell(listed, id))
}

// Returns the drops with each plot spelled as it's listed.
pub fn respell_drops(plots: [Plot], drops: [Drop]) -> List<Drop> {
  claim result == drops_as_listed(plots, drops)

  listed = spellings(plots)
  drops.map(drop => Drop { id: respell(listed, drop.id), reason: drop.reason })
}

// Fails if `id` is unclear. This reads the whole list, so it's only for an identifier that's
// already been refused.
pub fn check_clear(plots: [Plot], source: IdSource, id: Str) fails UnclearId {
  proved require plots.all_distinct(plot => plot.id)
  claim fails == is_unclear(plots, id)
  claim if fails fault {
    fault.source == source and fault.id == id and has_fault(plots, fault)
  }

  lower = id.lower_ascii()
  alike = plots.filter(plot => plot.id.lower_ascii() == lower).map(plot => plot.id).sorted()
  if alike.size > 1 and not alike.has(id) {
    fail UnclearId { source, id, first: alike[0], second: alike[1] }
  }
}

// The plots that share an identifier once it's in lowercase.
type Spelling = only(Str) | several

spec fn spelling_of(plots: [Plot], lower: Str) -> Spelling? {
  alike = plots.filter(plot => plot.id.lower_ascii() == lower)
  match alike.size {
    0 => none
    1 => :only(alike[0].id)
    else => :several
  }
}

// Maps each identifier, in lowercase, to how it's listed.
fn spellings(plots: [Plot]) -> Map<Text, Spelling> {
  claim every lower: Text { result.get(lower) == spelling_of(plots, lower) }

  var listed = Map<Text, Spelling>()
  for plot in plots {
    own = plot.id.lower_ascii()
    spelling: Spelling = if listed.has(own) { :several } else { :only(plot.id) }
    listed[own] = spelling
  }

  listed
}

fn respell(listed: Map<Text, Spelling>, id: Str) -> Text {
  if listed.get(id.lower_ascii()) is some(:only(spelling)) { spelling } else { id }
}
