import unicode
import ./cross_checks { audited, expect_rejected, outcome, revised, verdict }
import ./fixtures { Plan, flooded, known_key, six_plots, stratum_plan, wetland_plan, zero_key }
import ./helpers { NamePiece, expect_names, name_of, survives_printing, what_is_unseen }
import ./quadrat {
  BadName, Discrepancy, Drop, DropError, NameKind, PlanError, Plot, Quota, audit, check_plan, rank,
  select,
}

fn bad_plot(name: Str, flaw: NameFlaw) -> PlanError {
  :bad_name(BadName { kind: :plot, name, flaw })
}

fn bad_stratum(name: Str, flaw: NameFlaw) -> PlanError {
  :bad_name(BadName { kind: :stratum, name, flaw })
}

// Wherever a team can put a name.
type Slot = plot | stratum | quota | drop | report

// The list is the controls, the whitespace and the default ignorable characters of Unicode 17, and
// the blank Braille pattern. If a later version adds to those, leave its additions out of this
// test.
test "the list has every character that Unicode doesn't show, and no other" {
  for code in 0..=0x10ffff {
    c = Char.of(u32(code)) else continue
    is_unseen = unicode.category(c) == :control
      or (c.is_space() and c != ' ')
      or unicode.is_default_ignorable(c)
      or c == '\u{2800}'
    expect (code, is_hidden(c)) == (code, is_unseen)
  }
}

test "an identifier that's empty, or has a stray space or a hidden character, is refused" {
  (id, flaw) = each(
    ("", NameFlaw.empty),
    (" ", NameFlaw.stray_space),
    (" W1", NameFlaw.stray_space),
    ("W  1", NameFlaw.stray_space),
    ("W1\r", NameFlaw.hidden_character('\r')),
    ("W1\u{0}", NameFlaw.hidden_character('\u{0}')),
    ("W\u{a0}1", NameFlaw.hidden_character('\u{a0}')),
    ("W1\u{200f}", NameFlaw.hidden_character('\u{200f}')),
    ("W1\u{e0fff}", NameFlaw.hidden_character('\u{e0fff}')),
  )

  expect_rejected(wetland_plan([id], 1), bad_plot(id, flaw), reported: [id])
}

test "an inner space, or a character just outside the list, is accepted" {
  id = each("W 1", "W\u{a1}1", "W\u{2010}1", "W\u{3001}1", "W1\u{e1000}")
  Plan { plots, quotas } = wetland_plan([id], 1)
  expect check_plan(plots, quotas) succeeds
  expect select(known_key, plots, quotas) == plots
  expect audit(known_key, known_key.commitment(), plots, quotas, [id]) succeeds
}

test "good names in any script are selected as they were given" {
  plots = ["A 1", "a 1", "\u{e9}2", "沼3"].map(id => Plot { id, stratum: "wet meadow" })
  chosen = select(known_key, plots, [Quota { stratum: "wet meadow", count: 3 }])
  expect chosen.map(plot => plot.id) == ["沼3", "a 1", "A 1"]
}

test "a plan is accepted just when its printed list can be typed back in" (
  pieces: List<NamePiece>,
) {
  name = name_of(pieces)
  (kind, id, stratum) = each((NameKind.plot, name, "fen"), (NameKind.stratum, "F1", name))
  plan = Plan { plots: [Plot { id, stratum }], quotas: [Quota { stratum, count: each(0, 1) }] }
  check_plan(plan.plots, plan.quotas) catch fault {
    expect not survives_printing(name)
    expect fault is :bad_name(bad) and bad.kind == kind and bad.name == name
    expect_rejected(plan, fault, reported: [id])
    return
  }

  expect survives_printing(name)
}

test "a stray space can't get a plot chosen twice" {
  plan = wetland_plan(["W1", "W1 ", "W2"], 3)
  expect_rejected(plan, bad_plot("W1 ", :stray_space), reported: ["W1", "W1 ", "W2"])
}

test "a byte order mark can't make a plan select other plots than its printed list does" {
  Plan { plots, quotas } = wetland_plan(["W1", "W2", "W3", "W4"], 2)
  expect select(known_key, plots, quotas).map(plot => plot.id) == ["W2", "W1"]

  marked = wetland_plan(["\u{feff}W1", "W2", "W3", "W4"], 2)
  fault = bad_plot("\u{feff}W1", :hidden_character('\u{feff}'))
  expect_rejected(marked, fault, reported: ["W2", "W4"])
  expect "{fault}".contains("U+FEFF")
}

test "a stratum's bad name is blamed, whether its quota is 0 or missing" {
  plots = [Plot { id: "S1", stratum: "slope" }, Plot { id: "S2", stratum: "slope " }]
  quotas = [Quota { stratum: "slope", count: 1 }, Quota { stratum: "slope ", count: 0 }]
  expect_rejected(Plan { plots, quotas: quotas[..each(2, 1)] }, bad_stratum("slope ", :stray_space))
}

test "a bad name is blamed on a quota that has no plots" {
  plots = [Plot { id: "S1", stratum: "slope" }]
  quotas = [Quota { stratum: "slope", count: 1 }, Quota { stratum: "fen\t", count: 0 }]
  fault = bad_stratum("fen\t", :hidden_character('\t'))
  expect_rejected(Plan { plots, quotas }, fault)
  expect "{fault}".contains("U+0009")
}

test "a bad name comes before a plan's other faults, but after a wrong key" {
  var ids: List<Str> = ["W1", "W1"]
  ids.insert(each(0..3), "W2 ")
  plan = wetland_plan(ids, 9)
  expect_rejected(plan, bad_plot("W2 ", :stray_space))

  expect audited(plan, [], [], key: zero_key) fails Discrepancy(:wrong_key)
}

test "the rule on names doesn't apply to a report, or to `rank`" {
  plan = wetland_plan(["W1", "W2", "W3", "W4"], 2)
  expect audited(plan, [], ["W2", "W1", "W1 "]) fails Discrepancy(found)
    and found == :not_selected("W1 ")
  expect rank(known_key, "W1 ") == 13591807372394876973
}

fn name_rejection(id: Str, stratum: Str) -> Text { outcome(stratum_plan(stratum, [id], 1), []) }

test name_rejection {
  "", "fen"           => `plot "" has an empty name`
  "F1", ""            => `stratum "" has an empty name`
  "F1 ", "fen"        => `plot "F1 " has a stray space in its name`
  "F1", "wet  fen"    => `stratum "wet  fen" has a stray space in its name`
  "F1", "fen\t"       => `stratum "fen\x09" has the hidden character U+0009 in its name`
  "F\u{200b}1", "fen" => "plot \"F\u{200b}1\" has the hidden character U+200B in its name"
  "F\u{e0fff}", "fen" => "plot \"F\u{e0fff}\" has the hidden character U+E0FFF in its name"
}

test "a long name is cut, but its flaw isn't" {
  id = "x".repeat(70_000) + "\u{ad}"
  expect_names(
    name_rejection(id, "fen"),
    "plot ",
    id,
    " has the hidden character U+00AD in its name",
  )
}

test "an error says what's wrong with an identifier that looks like a plot's" {
  (id, shown, why) = each(
    ("\u{feff}W1", "\"\u{feff}W1\"", ": its identifier has the hidden character U+FEFF"),
    ("W1\u{200b}", "\"W1\u{200b}\"", ": its identifier has the hidden character U+200B"),
    ("W1\u{a0}", "\"W1\u{a0}\"", ": its identifier has the hidden character U+00A0"),
    ("W1 ", `"W1 "`, ": its identifier has a stray space"),
    ("", `""`, ": its identifier is empty"),
    ("W9", "W9", ""),
  )

  expect audited(six_plots(), [], ["W2", id]) fails Discrepancy(found)
    and found == :not_selected(id)
    and "{found}" == "plot {shown} was reported, but the key doesn't select it{why}"
  expect revised(six_plots(), flooded([id])) fails DropError(found)
    and found == :not_listed(id)
    and "{found}" == "plot {shown} was dropped, but isn't on the plot list{why}"
}

test "whichever error a name causes, it tells the reviewer what the screen won't show" (
  before: List<NamePiece>,
  after: List<NamePiece>,
) {
  name = name_of(before) + each("W1", "w1", "") + name_of(after)
  unseen = what_is_unseen(name) else return
  var plan = six_plots(), drops = List<Drop>(), reported: List<Text> = ["W2", "W1"]
  match each(Slot.all) {
    :plot => plan.plots[0].id = name
    :stratum => plan.plots[0].stratum = name
    :quota => plan.quotas[0].stratum = name
    :drop => drops = flooded([name])
    :report => reported[1] = name
  }

  text = verdict(plan, drops, reported)
  expect text.contains(unseen) or (name.is_empty() and text.ends_with("has an empty name"))
}
