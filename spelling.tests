import ./cross_checks { audited, ending_of, outcome, revised, verdict }
import ./fixtures {
  Plan, drops_of, flooded, ids_of, known_key, season, stratum_plan, wetland_plan, zero_key,
}
import ./helpers { expect_names, tricks }
import ./plain { plain_check_clear, plain_select, plain_spelling }
import ./quadrat {
  BadReason, Discrepancy, DropError, PlanError, Replacement, SurveyKey, audit_with_drops,
  audit_with_drops_forgiving_case, select,
}

fn small_letters() -> Plan {
  wetland_plan(["w1", "w2", "w3", "w4", "w5", "w6"], 2, reserves: 1)
}

fn pond() -> Plan { wetland_plan(["Étang-k[1]"], 1) }

// Under the known key, these three rank W3, aB, Ab.
fn twins(ids: [Str] = ["Ab", "aB", "W3"]) -> Plan { wetland_plan(ids, 2, reserves: 1) }

// `ids` are the whole plot list.
fn respelled(ids: [Str], given: Str) -> Text {
  respell_report(ids.map(id => Plot { id, stratum: "fen" }), [given])[0]
}

test respelled {
  ["W1", "s4"], "w1"           => "W1"
  ["W1", "s4"], "S4"           => "s4"
  ["W1", "s4"], "W1"           => "W1"
  ["W1", "s4"], "w9"           => "w9"
  ["W1", "s4"], "w1 "          => "w1 "
  ["W1", "s4"], ""             => ""
  [], "w1"                     => "w1"
  ["W1", "w1", "W2"], "w1"     => "w1"
  ["W1", "w1", "W2"], "W1"     => "W1"
  ["W1", "w1", "W2"], "w2"     => "W2"
  ["Ab", "aB"], "ab"           => "ab"
  ["Ab", "aB", "AB"], "ab"     => "ab"
  ["ab", "aB", "AB"], "Ab"     => "Ab"
  ["Straße", "I1"], "STRASSE"  => "STRASSE"
  ["Straße", "I1"], "\u{131}1" => "\u{131}1"
  ["S1"], "\u{17f}1"           => "\u{17f}1"
}

test "only the letters A to Z are forgiven" {
  capitals = "ABCDEFGHIJKLMNOPQRSTUVWXYZ".char_list()
  smalls = "abcdefghijklmnopqrstuvwxyz".char_list()
  for a in 0..256 {
    for b in 0..256 {
      pair = (Char(u8(a)), Char(u8(b)))
      is_forgiven = any at in 0..26 {
        pair == (capitals[at], smalls[at]) or pair == (smalls[at], capitals[at])
      }

      listed = "1{pair.0}"
      given = "1{pair.1}"
      expect respelled([listed], given) == if is_forgiven { listed } else { given }
    }
  }
}

test verdict {
  season(), [], ["w1", "s4", "W2"], :forgiving       => "confirmed"
  season(), [], ["s4", "w2", "w1", "W1"], :forgiving => "plot W1 was reported more than once"
  season(), [], ["s4", "w2", "w1", "w3"], :forgiving => "plot W3 was reported, but the key doesn't select it"
  season(), [], ["s4", "w2", "w1", "w9"], :forgiving => "plot w9 was reported, but the key doesn't select it"
  season(), [], ["s4", "w2"], :forgiving             => "plot W1 is selected, but wasn't reported"
  small_letters(), [], ["W4", "W6"], :forgiving      => "confirmed"
  pond(), [], ["ÉTANG-K[1]"], :forgiving             => "confirmed"
}

test "nothing but the case of A to Z is forgiven in a report" {
  id = each("étang-k[1]", "Étang-k\{1}", "Étang-\u{212a}[1]", "Étang-k[1] ")
  expect verdict(pond(), [], [id], :forgiving) == "{Discrepancy.not_selected(id)}"
}

test "a report's case isn't forgiven unless the caller asks" {
  expect audited(season(), [], ["w1", "s4", "W2"], :exact) fails Discrepancy(found)
    and found == :not_selected("w1")
}

test "a wrong key still comes first when case is forgiven" {
  rest: List<Text> = each(["w1", "W1"], ["w1", "w3"], ["w1", "w9"], [])
  expect verdict(season(reserves: each(3, 5)), [], ["s4", "w2"] + rest, :forgiving, zero_key)
    == "the revealed key isn't the one that was committed to"
}

test outcome {
  season(), flooded(["w1", "w4"]), :forgiving  => "S4 W2 W5"
  season(), flooded(["w1", "W1"]), :forgiving  => "plot W1 was dropped more than once"
  season(), flooded(["w4"]), :forgiving        => "plot W4 was dropped, but its turn never came"
  season(), flooded(["w9"]), :forgiving        => "plot w9 was dropped, but isn't on the plot list"
  season(), flooded(["w1 "]), :forgiving       => `plot "w1 " was dropped, but isn't on the plot list: its identifier has a stray space`
  season(), flooded(["s4", "s2"]), :forgiving  => "stratum slope has 2 drops, but only 1 reserve"
  small_letters(), [], :forgiving              => "w6 w4"
  small_letters(), flooded(["W6"]), :forgiving => "w4 w2"
}

test "replacements spell their plots as they're listed, and their reasons as they were given" {
  drops = [Drop { id: "w1", reason: "Flooded" }, Drop { id: "w4", reason: "access refused" }]
  expect revised(season(), drops, :forgiving) == ["S4", "W2", "W5"]
  expect audited(season(), drops, ["w5", "w2", "s4"], :forgiving) == [
    Replacement {
      stratum: "wetland",
      dropped: [Drop { id: "W1", reason: "Flooded" }, Drop { id: "W4", reason: "access refused" }],
      surveyed: ["W5"],
    },
  ]
}

test "a plot can't be dropped in one spelling and reported in another" {
  (in_drop, in_report) = each(("W1", "w1"), ("w1", "W1"), ("w1", "w1"))
  reported: List<Text> = ["s4", "w2", "w4", in_report]
  expect audited(season(), flooded([in_drop]), reported, :forgiving) fails Discrepancy(found)
    and found == :dropped_and_reported("W1")
}

test "a bad reason's fault spells its plot as it's listed" {
  drop = Drop { id: "w1", reason: "  " }
  expect audited(season(), [drop], [], :forgiving) fails DropError(found)
    and found == :bad_reason(BadReason { drop: Drop { ..drop, id: "W1" }, flaw: :stray_space })
}

// W1 ranks before w1.
test "a plot never stands in for another that differs only by case" {
  ids: List<Str> = each(["W1", "w1"], ["w1", "W1"])
  (one, both) = (wetland_plan(ids, 1), wetland_plan(ids, 2))
  expect verdict(one, [], ["W1"]) == "confirmed"
  expect verdict(one, [], ["w1"]) == "{Discrepancy.not_selected("w1")}"
  expect verdict(both, [], ["w1", "W1"]) == "confirmed"
  expect verdict(both, [], ["w1", "w1"]) == "plot w1 was reported more than once"
  expect verdict(both, [], ["W1"]) == "plot w1 is selected, but wasn't reported"
}

test "a drop never takes out another plot that differs only by case" {
  plan = wetland_plan(each(["W1", "w1"], ["w1", "W1"]), 1, reserves: 1)
  expect outcome(plan, flooded(["W1"]), :forgiving) == "w1"
  expect outcome(plan, flooded(["w1"]), :forgiving)
    == "plot w1 was dropped, but its turn never came"

  expect outcome(wetland_plan(["Ab", "aB"], 1, reserves: 1), flooded(["ab"]), :forgiving)
    == "plot ab was dropped, but could be Ab or aB, so spell it as it's listed"
}

test "plots that differ only by case are kept apart across strata" {
  plan = wetland_plan(["W1", "W2", "W4"], 2, reserves: 1)
    .beside(stratum_plan("slope", ["w1", "w3"], 1, reserves: 1))
  expect ids_of(select(known_key, plan.plots, plan.quotas)) == ["w1", "W2", "W1"]
  expect outcome(plan, flooded(["w1"])) == "w3 W2 W1"
  expect outcome(plan, flooded(["W1"])) == "w1 W2 W4"
  expect audited(plan, flooded(["w1", "W1"]), ["W3", "w2", "w4"], :forgiving) == [
    Replacement { stratum: "slope", dropped: flooded(["w1"]), surveyed: ["w3"] },
    Replacement { stratum: "wetland", dropped: flooded(["W1"]), surveyed: ["W4"] },
  ]
}

test "a listed spelling names its own plot, whatever else is like it" {
  expect verdict(twins(), [], ["w3", "aB"], :forgiving) == "confirmed"
  expect verdict(twins(), [], ["w3", "Ab"], :forgiving)
    == "plot Ab was reported, but the key doesn't select it"
  expect outcome(twins(), flooded(["aB"]), :forgiving) == "W3 Ab"
}

test "a reported identifier that fits several plots names none, even if just one is selected" {
  plan = wetland_plan(["Ab", "aB"], each(1, 2))
  expect verdict(plan, [], ["ab"], :forgiving)
    == "plot ab was reported, but could be Ab or aB, so spell it as it's listed"
}

test "a plot makes an identifier unclear even if its stratum's quota is 0" {
  plan = stratum_plan("slope", ["aB"], 1).beside(wetland_plan(["Ab"], 0))
  expect verdict(plan, [], ["aB"]) == "confirmed"
  expect verdict(plan, [], ["ab"], :forgiving)
    == "plot ab was reported, but could be Ab or aB, so spell it as it's listed"
}

test "an identifier that fits several plots isn't called unselected or unlisted" {
  expect verdict(twins(), [], ["w3", "ab"], :forgiving)
    == "plot ab was reported, but could be Ab or aB, so spell it as it's listed"
  expect outcome(twins(), flooded(["ab"]), :forgiving)
    == "plot ab was dropped, but could be Ab or aB, so spell it as it's listed"
}

test "an unclear identifier's fault gives the first two plots that it fits, in any order" {
  (ids, first, second) =
    each((["Ab", "aB", "W3"][..], "Ab", "aB"), (["Ab", "aB", "W3", "AB"][..], "AB", "Ab"))

  var plan = twins(ids)
  plan.plots.swap(0, each(0..ids.size))
  plan.plots.swap(1, each(1..ids.size))
  plan.plots.swap(2, each(2..ids.size))

  in_report = UnclearId { source: :report, id: "ab", first, second }
  expect audited(plan, [], ["w3", "ab"], :forgiving) fails UnclearId(found) and found == in_report

  in_drop = UnclearId { ..in_report, source: :drop }
  drops = flooded(["ab"])
  expect revised(plan, drops, :forgiving) fails UnclearId(found) and found == in_drop
  expect audited(plan, drops, ["w9", "ab"], :forgiving) fails UnclearId(found) and found == in_drop
}

test "an unclear identifier gets the usual faults unless case is forgiven" {
  expect audited(twins(), [], ["W3", "ab"], :exact) fails Discrepancy(found)
    and found == :not_selected("ab")
  expect outcome(twins(), flooded(["ab"]), :exact)
    == "plot ab was dropped, but isn't on the plot list"
}

test "an unclear identifier comes after the key, the plan and any fault before it" {
  expect verdict(twins(), [], ["w3", "ab"], :forgiving, zero_key)
    == "the revealed key isn't the one that was committed to"
  expect audited(twins(), flooded(["ab"]), [], :forgiving, zero_key) fails Discrepancy(:wrong_key)
  expect audited(twins(["Ab", "aB"]), flooded(["ab"]), ["ab"], :forgiving) fails PlanError(_)
  expect audited(twins(), flooded(["W9"]), ["w3", "ab"], :forgiving) fails DropError(found)
    and found == :not_listed("W9")
  expect outcome(twins(), flooded(["W9", "ab"]), :forgiving)
    == "plot W9 was dropped, but isn't on the plot list"
  expect verdict(twins(), [], ["W9", "ab"], :forgiving)
    == "plot W9 was reported, but the key doesn't select it"
}

test "an unclear identifier's text names any plots, and is safe to print" (start: Text) {
  (source, verb) = each((IdSource.drop, "dropped"), (IdSource.report, "reported"))
  plain = UnclearId { source, id: "ab", first: "Ab", second: "aB" }
  but = " was {verb}, but could be "
  advice = ", so spell it as it's listed"
  for trick in tricks {
    name = start + trick
    expect_names("{UnclearId { ..plain, id: name }}", "plot ", name, "{but}Ab or aB{advice}")
    expect_names("{UnclearId { ..plain, first: name }}", "plot ab{but}", name, " or aB{advice}")
    expect_names("{UnclearId { ..plain, second: name }}", "plot ab{but}Ab or ", name, advice)
  }
}

// Each bit of `capitals` says whether one of the word's letters is a capital.
fn spelled(word: Str, capitals: u8) -> Text {
  var text = ""
  for at, c in word.bytes {
    text.push(if ((capitals >> (at % 8)) & 1) == 1 { c - 'a' + 'A' } else { c })
  }

  text
}

// With so few words, plots often differ only by case.
const words: List<Text> = ["a", "b", "ab", "az", "fen", "bog", "moss", "reed"]

data Note { word: u8, capitals: u8 }
type Notes = List<Note> where it.size <= 16

fn Note.id(self) -> Text { spelled(words[@word % 8], @capitals) }

// What can happen to an identifier as it's typed up.
type Typing = kept | recased(u8)

fn typed_up(id: Str, typing: Typing) -> Text {
  if typing is :recased(capitals) { spelled(id.lower_ascii(), capitals) } else { id }
}

test "forgiving case is the same as retyping each identifier as it's listed" (
  key: SurveyKey,
  listed: Notes,
  typings: [Typing; 8],
  stray: Note,
) {
  ids = Set.of(listed.map(note => note.id())).keys()
  half = ids.size / 2
  Plan { plots, quotas } = wetland_plan(ids.map(id => id[..]), half, reserves: half)

  lost = plain_select(key, plots, quotas).first_items(each(0, 2))
  chosen = plain_select(key, plots.filter(plot => not lost.has(plot)), quotas)
  var drops = drops_of(lost), reported = ids_of(chosen)
  commitment = key.commitment()
  expect audit_with_drops_forgiving_case(key, commitment, plots, quotas, drops, reported) succeeds

  for at, drop in lost { drops[at].id = typed_up(drop.id, typings[7 - at]) }
  for at, plot in chosen { reported[at] = typed_up(plot.id, typings[at]) }
  match each(0..3) {
    0 => {}
    1 => drops.push(Drop { id: stray.id(), reason: "Flooded" })
    else => reported.push(stray.id())
  }

  dropped = drops.map(drop => Drop { ..drop, id: plain_spelling(plots, drop.id) })
  visited = reported.map(id => plain_spelling(plots, id))
  expected = ending_of(() => {
    audit_with_drops(key, commitment, plots, quotas, dropped, visited) catch fault {
      if fault is DropError(:not_listed(id)) { plain_check_clear(plots, :drop, id) }
      if fault is Discrepancy(:not_selected(id)) { plain_check_clear(plots, :report, id) }
      fail fault
    }
  })

  for list in [plots, plots.reversed()] {
    expect expected == ending_of(() => {
      audit_with_drops_forgiving_case(key, commitment, list, quotas, drops, reported)
    })
  }
}
