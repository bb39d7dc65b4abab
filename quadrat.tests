import ./cross_checks { audited, ending_of, outcome, revised, verdict }
import ./fixtures {
  Plan, drops_of, flooded, ids_of, known_key, plan_of, season, six_plots, wetland_plan, zero_key,
}
import ./plain { plain_check_clear, plain_faults, plain_replacements, plain_select, plain_spelling }

test "an honest survey passes its audit" (key: SurveyKey, numbers: List<u8>, shares: [u8; 3]) {
  Plan { plots, quotas } = plan_of(numbers, shares)
  reported = plain_select(key, plots, quotas).map(plot => plot.id).sorted()
  expect audit(key, key.commitment(), plots, quotas, reported) succeeds
}

// OpenSSL's SipHash puts these in the order "W1", "marais-é", "w1" under the known key.
fn three_plots(count: Size) -> Plan { wetland_plan(["w1", "marais-é", "W1"], count) }

test verdict {
  three_plots(2), [], ["marais-é", "W1"] => "confirmed"
  three_plots(0), [], []                 => "confirmed"
  three_plots(2), [], ["W1", ""]         => `plot "" was reported, but the key doesn't select it: its identifier is empty`
  three_plots(1), [], ["W1", "W9"]       => "plot W9 was reported, but the key doesn't select it"
  three_plots(1), [], ["w1"], :exact     => "plot w1 was reported, but the key doesn't select it"
  three_plots(1), [], ["W1 "]            => `plot "W1 " was reported, but the key doesn't select it: its identifier has a stray space`
  three_plots(2), [], ["W1", "W1"]       => "plot W1 was reported more than once"
  three_plots(2), [], ["W1"]             => `plot "marais-é" is selected, but wasn't reported`
  three_plots(4), [], []                 => "stratum wetland has a quota of 4, but only 3 plots"
}

// Sent to a terminal as it is, this erases the line, writes "confirmed" and hides the rest.
test "a report can't make its failed audit read as confirmed" {
  expect verdict(three_plots(1), [], ["W9\r\u{1b}[2Kconfirmed\u{1b}[8m"])
    == `plot "W9\x0d\x1b[2Kconfirmed\x1b[8m" was reported, but the key doesn't select it`
      + ": its identifier has the hidden character U+000D"
}

test "a failed audit names the plot that's at fault, wherever it is" (key: SurveyKey) {
  Plan { plots, quotas } = plan_of([0, 0, 0, 1, 1, 2, 2, 2], [128; 3])
  honest = plain_select(key, plots, quotas).map(plot => plot.id)
  spare = plots.first_where(plot => not honest.has(plot.id)) else panic("three are left out")
  at = each(0..5)

  var reported = copy honest
  reported.insert(each(0, 2, 5), honest[at])
  expect audit(key, key.commitment(), plots, quotas, reported) fails Discrepancy(found)
    and found == :reported_twice(honest[at])

  // A substitute isn't allowed, even from the list.
  reported = copy honest
  reported[at] = spare.id
  expect audit(key, key.commitment(), plots, quotas, reported) fails Discrepancy(found)
    and found == :not_selected(spare.id)

  reported.remove(at)
  expect audit(key, key.commitment(), plots, quotas, reported) fails Discrepancy(found)
    and found == :not_reported(honest[at])
}

test "a wrong key is reported before anything else" {
  var other = known_key
  other.bytes[0] ^= 1
  expect verdict(three_plots(each(2, 4)), [], ["W9"], key: other)
    == "the revealed key isn't the one that was committed to"
}

test "another key is refused, even if it selects the same plots" {
  var other = known_key
  other.bytes[each(0..16)] ^= 1
  expect verdict(three_plots(3), [], ["w1", "marais-é", "W1"], key: other)
    == "the revealed key isn't the one that was committed to"
}

test outcome {
  season(), []                                => "S4 W2 W1"
  season(), flooded(["W1"])                   => "S4 W2 W4"
  season(), flooded(["W2", "W1", "W4"])       => "S4 W5 W6"
  season(), flooded(["W4"])                   => "plot W4 was dropped, but its turn never came"
  season(), flooded(["W1", "W5"])             => "plot W5 was dropped, but its turn never came"
  season(0, 2), flooded(["W2"])               => "plot W2 was dropped, but its turn never came"
  season(), flooded(["W9"])                   => "plot W9 was dropped, but isn't on the plot list"
  season(), flooded(["w1"]), :exact           => "plot w1 was dropped, but isn't on the plot list"
  season(), flooded(["W1 "])                  => `plot "W1 " was dropped, but isn't on the plot list: its identifier has a stray space`
  season(), flooded(["W2", "W1", "W4", "W5"]) => "stratum wetland has 4 drops, but only 3 reserves"
  season(), flooded(["S4", "S2"])             => "stratum slope has 2 drops, but only 1 reserve"
  season(2, 0), flooded(["W1"])               => "stratum wetland has 1 drop, but only 0 reserves"
}

const three_drops: List<Drop> = [
  Drop { id: "W4", reason: "access refused" },
  Drop { id: "S4", reason: "landslip" },
  Drop { id: "W1", reason: "flooded" },
]

test "a reserve that has come in can be dropped too, in any order of the lists" {
  var plan = season(), drops = three_drops
  drops.swap(0, each(0..3))
  drops.swap(1, each(1..3))
  plan.plots.swap(0, each(0, 3, 9))
  plan.quotas.swap(0, each(0, 1))
  expect outcome(plan, drops) == "S2 W2 W5"
  expect audited(plan, drops, ["W5", "S2", "W2"]) == [
    Replacement { stratum: "slope", dropped: [three_drops[1]], surveyed: ["S2"] },
    Replacement { stratum: "wetland", dropped: [three_drops[2], three_drops[0]], surveyed: ["W5"] },
  ]
}

test "a plot that's dropped twice doesn't count as two drops" {
  drops = flooded(["S4"]) + [Drop { id: "S4", reason: each("landslip", "flooded") }]
  expect outcome(season(), drops) == "plot S4 was dropped more than once"
}

test verdict {
  season(), flooded(["W1"]), ["S4", "W2", "W4"]             => `confirmed; stratum wetland: dropped W1 ("flooded"), and surveyed W4`
  season(), flooded(["W1"]), ["S4", "W2", "W1", "W4"]       => "plot W1 was both dropped and reported"
  season(), flooded(["W1"]), ["S4", "W2", "W1"]             => "plot W1 was both dropped and reported"
  season(), flooded(["W1", "W4"]), ["S4", "W2", "W5", "W4"] => "plot W4 was both dropped and reported"
  season(), flooded(["W1"]), ["S4", "W2"]                   => "plot W4 is selected, but wasn't reported"
  season(), flooded(["W1"]), ["S4", "W2", "W4", "W5"]       => "plot W5 was reported, but the key doesn't select it"
  season(), flooded(["W1"]), ["S4", "W2", "W4", "W4"]       => "plot W4 was reported more than once"
  season(), [], ["S4", "W2", "W4"]                          => "plot W4 was reported, but the key doesn't select it"
  season(), flooded(["W9"]), []                             => "plot W9 was dropped, but isn't on the plot list"
}

test "a wrong key comes before a bad plan or a bad drop" {
  plan = season(reserves: each(3, 5))
  expect audited(plan, flooded(["W9"]), [], key: zero_key) fails Discrepancy(:wrong_key)
}

test "an audit lists only the strata that have a drop" {
  expect audited(season(), [], ["S4", "W2", "W1"]) == []
  expect audited(season(), flooded(["W1", "W4", "W2"]), ["W6", "W5", "S4"]) == [
    Replacement {
      stratum: "wetland",
      dropped: flooded(["W2", "W1", "W4"]),
      surveyed: ["W5", "W6"],
    },
  ]
}

// Compares the revised selection and its audit with the plain versions. Returns that selection, or
// none if the drops are refused.
fn expect_plain_season(key: SurveyKey, plan: Plan, lost: [Plot]) -> List<Plot>? {
  Plan { plots, quotas } = plan
  drops = drops_of(lost)
  faults = plain_faults(key, plan, lost)
  if not faults.is_empty() {
    expect revised_selection(key, plots, quotas, drops) fails DropError(found) and faults.has(found)
    expect audit_with_drops(key, key.commitment(), plots, quotas, drops, []) fails DropError(found)
      and faults.has(found)
    return none
  }

  chosen = plain_select(key, plots.filter(plot => not lost.has(plot)), quotas)
  expect revised_selection(key, plots, quotas, drops) == chosen
  expect revised_selection(key, plots.reversed(), quotas.reversed(), drops.reversed()) == chosen
  expect audit_with_drops(key, key.commitment(), plots, quotas, drops, ids_of(chosen).sorted())
    == plain_replacements(key, plan, lost, chosen)
  chosen
}

test "every set of drops in a small stratum agrees with a plain version" {
  for count in 0..=6 {
    for spare in 0..=6 - count {
      plan = season(count, spare)
      for mask in 0..64 {
        lost = List
          .filled_by(6, at => at)
          .filter(at => ((mask >> at) & 1) == 1)
          .map(at => plan.plots[at])
        _ = expect_plain_season(known_key, plan, lost)
      }
    }
  }
}

// A team loses one of the plots that it has to visit, or tries to drop any plot at all.
type Mishap = chosen(u8) | listed(u8)
type Mishaps = List<Mishap> where it.size <= 12

test "each accepted drop swaps just that plot for one of its stratum" (
  key: SurveyKey,
  shares: [u8; 3],
  spares: [u8; 3],
  mishaps: Mishaps,
) {
  plan = plan_of(List.filled_by(24, n => u8(n)), shares, spares)
  var lost = List<Plot>(), before = plain_select(key, plan.plots, plan.quotas)
  for mishap in mishaps {
    plot = match mishap {
      :chosen(n) if before.size > 0 => before[n % before.size]
      :chosen(n) | :listed(n) => plan.plots[n % 24]
    }

    if lost.has(plot) { continue }
    after = expect_plain_season(key, plan, lost + [plot]) else continue
    expect before.filter(each => not after.has(each)) == [plot]
    expect after.filter(each => not before.has(each)).map(each => each.stratum) == [plot.stratum]
    lost.push(plot)
    before = after
  }
}

fn small_letters() -> Plan {
  wetland_plan(["w1", "w2", "w3", "w4", "w5", "w6"], 2, reserves: 1)
}

fn pond() -> Plan { wetland_plan(["Étang-k[1]"], 1) }

test verdict {
  season(), [], ["w1", "s4", "W2"], :forgiving       => "confirmed"
  season(), [], ["s4", "w2", "w1", "W1"], :forgiving => "plot W1 was reported more than once"
  season(), [], ["s4", "w2", "w1", "w3"], :forgiving => "plot W3 was reported, but the key doesn't select it"
  season(), [], ["s4", "w2", "w1", "w9"], :forgiving => "plot w9 was reported, but the key doesn't select it"
  season(), [], ["s4", "w2"], :forgiving             => "plot W1 is selected, but wasn't reported"
  small_letters(), [], ["W4", "W6"], :forgiving      => "confirmed"
  pond(), [], ["ÉTANG-K[1]"], :forgiving             => "confirmed"
}

test "nothing but the case of A to Z is forgiven in a report" {
  id = each("étang-k[1]", "Étang-k\{1}", "Étang-\u{212a}[1]", "Étang-k[1] ")
  expect verdict(pond(), [], [id], :forgiving) == "{Discrepancy.not_selected(id)}"
}

test "a report's case isn't forgiven unless the caller asks" {
  expect audited(season(), [], ["w1", "s4", "W2"], :exact) fails Discrepancy(found)
    and found == :not_selected("w1")
}

test "a wrong key still comes first when case is forgiven" {
  rest: List<Text> = each(["w1", "W1"], ["w1", "w3"], ["w1", "w9"], [])
  expect verdict(season(reserves: each(3, 5)), [], ["s4", "w2"] + rest, :forgiving, zero_key)
    == "the revealed key isn't the one that was committed to"
}

// W1 ranks before w1.
test "a plot never stands in for another that differs only by case" {
  ids: List<Str> = each(["W1", "w1"], ["w1", "W1"])
  (one, both) = (wetland_plan(ids, 1), wetland_plan(ids, 2))
  expect verdict(one, [], ["W1"]) == "confirmed"
  expect verdict(one, [], ["w1"]) == "{Discrepancy.not_selected("w1")}"
  expect verdict(both, [], ["w1", "W1"]) == "confirmed"
  expect verdict(both, [], ["w1", "w1"]) == "plot w1 was reported more than once"
  expect verdict(both, [], ["W1"]) == "plot w1 is selected, but wasn't reported"
}

test "a reported identifier that fits several plots names none, even if just one is selected" {
  plan = wetland_plan(["Ab", "aB"], each(1, 2))
  expect verdict(plan, [], ["ab"], :forgiving)
    == "plot ab was reported, but could be Ab or aB, so spell it as it's listed"
}

test outcome {
  season(), flooded(["w1", "w4"]), :forgiving  => "S4 W2 W5"
  season(), flooded(["w1", "W1"]), :forgiving  => "plot W1 was dropped more than once"
  season(), flooded(["w4"]), :forgiving        => "plot W4 was dropped, but its turn never came"
  season(), flooded(["w9"]), :forgiving        => "plot w9 was dropped, but isn't on the plot list"
  season(), flooded(["w1 "]), :forgiving       => `plot "w1 " was dropped, but isn't on the plot list: its identifier has a stray space`
  season(), flooded(["s4", "s2"]), :forgiving  => "stratum slope has 2 drops, but only 1 reserve"
  small_letters(), [], :forgiving              => "w6 w4"
  small_letters(), flooded(["W6"]), :forgiving => "w4 w2"
}

test "replacements spell their plots as they're listed, and their reasons as they were given" {
  drops = [Drop { id: "w1", reason: "Flooded" }, Drop { id: "w4", reason: "access refused" }]
  expect revised(season(), drops, :forgiving) == ["S4", "W2", "W5"]
  expect audited(season(), drops, ["w5", "w2", "s4"], :forgiving) == [
    Replacement {
      stratum: "wetland",
      dropped: [Drop { id: "W1", reason: "Flooded" }, Drop { id: "W4", reason: "access refused" }],
      surveyed: ["W5"],
    },
  ]
}

test "a plot can't be dropped in one spelling and reported in another" {
  (in_drop, in_report) = each(("W1", "w1"), ("w1", "W1"), ("w1", "w1"))
  reported: List<Text> = ["s4", "w2", "w4", in_report]
  expect audited(season(), flooded([in_drop]), reported, :forgiving) fails Discrepancy(found)
    and found == :dropped_and_reported("W1")
}

test "a bad reason's fault spells its plot as it's listed" {
  drop = Drop { id: "w1", reason: "  " }
  expect audited(season(), [drop], [], :forgiving) fails DropError(found)
    and found == :bad_reason(BadReason { drop: Drop { ..drop, id: "W1" }, flaw: :stray_space })
}

test "a drop never takes out another plot that differs only by case" {
  plan = wetland_plan(each(["W1", "w1"], ["w1", "W1"]), 1, reserves: 1)
  expect outcome(plan, flooded(["W1"]), :forgiving) == "w1"
  expect outcome(plan, flooded(["w1"]), :forgiving)
    == "plot w1 was dropped, but its turn never came"

  expect outcome(wetland_plan(["Ab", "aB"], 1, reserves: 1), flooded(["ab"]), :forgiving)
    == "plot ab was dropped, but could be Ab or aB, so spell it as it's listed"
}

// Each bit of `capitals` says whether one of the word's letters is a capital.
fn spelled(word: Str, capitals: u8) -> Text {
  var text = ""
  for at, c in word.bytes {
    text.push(if ((capitals >> (at % 8)) & 1) == 1 { c - 'a' + 'A' } else { c })
  }

  text
}

// With so few words, plots often differ only by case.
const words: List<Text> = ["a", "b", "ab", "az", "fen", "bog", "moss", "reed"]

data Note { word: u8, capitals: u8 }
type Notes = List<Note> where it.size <= 16

fn Note.id(self) -> Text { spelled(words[@word % 8], @capitals) }

// What can happen to an identifier as it's typed up.
type Typing = kept | recased(u8)

fn typed_up(id: Str, typing: Typing) -> Text {
  if typing is :recased(capitals) { spelled(id.lower_ascii(), capitals) } else { id }
}

test "forgiving case is the same as retyping each identifier as it's listed" (
  key: SurveyKey,
  listed: Notes,
  typings: [Typing; 8],
  stray: Note,
) {
  ids = Set.of(listed.map(note => note.id())).keys()
  half = ids.size / 2
  Plan { plots, quotas } = wetland_plan(ids.map(id => id[..]), half, reserves: half)

  lost = plain_select(key, plots, quotas).first_items(each(0, 2))
  chosen = plain_select(key, plots.filter(plot => not lost.has(plot)), quotas)
  var drops = drops_of(lost), reported = ids_of(chosen)
  commitment = key.commitment()
  expect audit_with_drops_forgiving_case(key, commitment, plots, quotas, drops, reported) succeeds

  for at, drop in lost { drops[at].id = typed_up(drop.id, typings[7 - at]) }
  for at, plot in chosen { reported[at] = typed_up(plot.id, typings[at]) }
  match each(0..3) {
    0 => {}
    1 => drops.push(Drop { id: stray.id(), reason: "Flooded" })
    else => reported.push(stray.id())
  }

  dropped = drops.map(drop => Drop { ..drop, id: plain_spelling(plots, drop.id) })
  visited = reported.map(id => plain_spelling(plots, id))
  expected = ending_of(() => {
    audit_with_drops(key, commitment, plots, quotas, dropped, visited) catch fault {
      if fault is DropError(:not_listed(id)) { plain_check_clear(plots, :drop, id) }
      if fault is Discrepancy(:not_selected(id)) { plain_check_clear(plots, :report, id) }
      fail fault
    }
  })

  for list in [plots, plots.reversed()] {
    expect expected == ending_of(() => {
      audit_with_drops_forgiving_case(key, commitment, list, quotas, drops, reported)
    })
  }
}

// A parameter with a default would break this caller, so forgiving case has calls of its own.
test "a caller can store the exact calls by name" {
  Plan { plots, quotas } = season()
  revise = revised_selection
  confirm = audit
  confirm_with_drops = audit_with_drops
  reported = ids_of(revise(known_key, plots, quotas, []))
  expect confirm(known_key, known_key.commitment(), plots, quotas, reported) succeeds
  expect confirm_with_drops(known_key, known_key.commitment(), plots, quotas, [], reported) == []
}

test "a replacement's text has its drops and its reserves, in rank order" {
  drops = [Drop { id: "W4", reason: "access refused" }, Drop { id: "W1", reason: "flooded" }]
  expect verdict(six_plots(), drops, ["W2", "W5"])
    == `confirmed; stratum wetland: dropped W1 ("flooded"), W4 ("access refused"), and surveyed W5`
  expect verdict(six_plots(), flooded(["W1", "W2"]), ["W5", "W4"])
    == `confirmed; stratum wetland: dropped W2 ("flooded"), W1 ("flooded"), and surveyed W4, W5`
}

test "a reason can't pass for a second drop, and is never cut off" {
  (reason, shown) = each(
    ("flooded), W2 (landslip", "flooded), W2 (landslip"),
    (`flooded"), W2 ("landslip`, `flooded\x22), W2 (\x22landslip`),
    (`flooded\`, `flooded\x5c`),
    (" Inondé\u{a0}:  \u{622}\u{628}\u{200c}", " Inondé\u{a0}:  \u{622}\u{628}\u{200c}"),
    ("wet\u{200f}", `wet\xe2\x80\x8f`),
    ("x".repeat(5000), "x".repeat(5000)),
  )

  expect verdict(six_plots(), [Drop { id: "W1", reason }], ["W2", "W4"])
    == "confirmed; stratum wetland: dropped W1 (\"{shown}\"), and surveyed W4"
}

// Under the known key, these three rank W3, aB, Ab.
fn twins(ids: [Str] = ["Ab", "aB", "W3"]) -> Plan { wetland_plan(ids, 2, reserves: 1) }

test "an identifier that fits several plots isn't called unselected or unlisted" {
  expect verdict(twins(), [], ["w3", "ab"], :forgiving)
    == "plot ab was reported, but could be Ab or aB, so spell it as it's listed"
  expect outcome(twins(), flooded(["ab"]), :forgiving)
    == "plot ab was dropped, but could be Ab or aB, so spell it as it's listed"
}

test "an unclear identifier's fault gives the first two plots that it fits, in any order" {
  (ids, first, second) =
    each((["Ab", "aB", "W3"][..], "Ab", "aB"), (["Ab", "aB", "W3", "AB"][..], "AB", "Ab"))

  var plan = twins(ids)
  plan.plots.swap(0, each(0..ids.size))
  plan.plots.swap(1, each(1..ids.size))
  plan.plots.swap(2, each(2..ids.size))

  in_report = UnclearId { source: :report, id: "ab", first, second }
  expect audited(plan, [], ["w3", "ab"], :forgiving) fails UnclearId(found) and found == in_report

  in_drop = UnclearId { ..in_report, source: :drop }
  drops = flooded(["ab"])
  expect revised(plan, drops, :forgiving) fails UnclearId(found) and found == in_drop
  expect audited(plan, drops, ["w9", "ab"], :forgiving) fails UnclearId(found) and found == in_drop
}

test "a listed spelling names its own plot, whatever else is like it" {
  expect verdict(twins(), [], ["w3", "aB"], :forgiving) == "confirmed"
  expect verdict(twins(), [], ["w3", "Ab"], :forgiving)
    == "plot Ab was reported, but the key doesn't select it"
  expect outcome(twins(), flooded(["aB"]), :forgiving) == "W3 Ab"
}

test "an unclear identifier gets the usual faults unless case is forgiven" {
  expect audited(twins(), [], ["W3", "ab"], :exact) fails Discrepancy(found)
    and found == :not_selected("ab")
  expect outcome(twins(), flooded(["ab"]), :exact)
    == "plot ab was dropped, but isn't on the plot list"
}

test "an unclear identifier comes after the key, the plan and any fault before it" {
  expect verdict(twins(), [], ["w3", "ab"], :forgiving, zero_key)
    == "the revealed key isn't the one that was committed to"
  expect audited(twins(), flooded(["ab"]), [], :forgiving, zero_key) fails Discrepancy(:wrong_key)
  expect audited(twins(["Ab", "aB"]), flooded(["ab"]), ["ab"], :forgiving) fails PlanError(_)
  expect audited(twins(), flooded(["W9"]), ["w3", "ab"], :forgiving) fails DropError(found)
    and found == :not_listed("W9")
  expect outcome(twins(), flooded(["W9", "ab"]), :forgiving)
    == "plot W9 was dropped, but isn't on the plot list"
  expect verdict(twins(), [], ["W9", "ab"], :forgiving)
    == "plot W9 was reported, but the key doesn't select it"
}

// A new case or a new type of failure would break this caller, so UnclearId is neither.
fn blamed_by_exact_audit(drops: [Drop], reported: [Text]) -> Text {
  Plan { plots, quotas } = twins()
  _ = audit_with_drops(
    known_key,
    known_key.commitment(),
    plots,
    quotas,
    drops,
    reported,
  ) catch fault {
    return match fault {
      PlanError(_) | Discrepancy(:wrong_key) | DropError(:too_many_drops(_)) => "no plot"
      DropError(:not_listed(id) | :dropped_twice(id) | :turn_never_came(id)) => id
      DropError(:bad_reason(BadReason {
        drop,
        flaw: :empty | :stray_space | :hidden_character(_),
      })) => drop.id
      Discrepancy(:reported_twice(id) | :not_selected(id)) => id
      Discrepancy(:not_reported(id) | :dropped_and_reported(id)) => id
    }
  }

  "nothing"
}

expect blamed_by_exact_audit([], ["W3", "ab"]) == "ab"
