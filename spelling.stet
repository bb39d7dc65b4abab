// Finds the plot that an identifier from field notes stands for, when letter case is forgiven.

import ./plan { Plot }
import ./revision { Drop }

// Whether an identifier in a report or a drop may differ from its plot's in the case of A to Z.
pub type LetterCase = exact | forgiven

// Whether these are the same, apart from the case of the letters A to Z.
pub spec fn are_alike(a: Str, b: Str) -> Bool { a.lower_ascii() == b.lower_ascii() }

// The listed spelling of the one plot that `id` is like, or else `id` as it was given. A plan may
// list both "W1" and "w1", and then neither is ever taken for the other.
pub spec fn as_listed(plots: [Plot], id: Str) -> Str {
  alike = plots.filter(plot => are_alike(plot.id, id))
  if alike.size == 1 { alike[0].id } else { id }
}

// The report that's audited.
pub spec fn report_as_read(plots: [Plot], reported: [Text], letter_case: LetterCase) -> [Text] {
  if letter_case is :exact { reported } else { reported.map(id => Text(as_listed(plots, id))) }
}

// The drops that are checked. Their reasons are never changed.
pub spec fn drops_as_read(plots: [Plot], drops: [Drop], letter_case: LetterCase) -> [Drop] {
  if letter_case is :exact { return drops }
  drops.map(drop => Drop { id: as_listed(plots, drop.id), reason: drop.reason })
}

// Returns the report with each plot spelled as it's listed.
pub fn respell_report(plots: [Plot], reported: [Text]) -> List<Text> {
  claim result == report_as_read(plots, reported, :forgiven)

  listed = spellings(plots)
  reported.map(id => respell(listed, id))
}

// Returns the drops with each plot spelled as it's listed.
pub fn respell_drops(plots: [Plot], drops: [Drop]) -> List<Drop> {
  claim result == drops_as_read(plots, drops, :forgiven)

  listed = spellings(plots)
  drops.map(drop => Drop { id: respell(listed, drop.id), reason: drop.reason })
}

// The plots that share an identifier once it's in lowercase.
type Spelling = only(Str) | several

// Maps each identifier, in lowercase, to how it's listed.
fn spellings(plots: [Plot]) -> Map<Text, Spelling> {
  var listed = Map<Text, Spelling>()
  for plot in plots {
    lower = plot.id.lower_ascii()
    spelling: Spelling = if listed.has(lower) { :several } else { :only(plot.id) }
    listed[lower] = spelling
  }

  listed
}

fn respell(listed: Map<Text, Spelling>, id: Str) -> Text {
  if listed.get(id.lower_ascii()) is some(:only(spelling)) { spelling } else { id }
}
