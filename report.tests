import ./cross_checks { audited, verdict }
import ./fixtures { Plan, flooded, known_key, plan_of, season, six_plots, wetland_plan, zero_key }
import ./helpers { expect_names, note_on, tricks }
import ./plain { plain_select }
import ./quadrat { SurveyKey, audit }

// OpenSSL's SipHash puts these in the order "W1", "marais-é", "w1" under the known key.
fn three_plots(count: Size) -> Plan { wetland_plan(["w1", "marais-é", "W1"], count) }

fn expect_discrepancies_name(id: Str) {
  expect_names("{Discrepancy.reported_twice(id)}", "plot ", id, " was reported more than once")
  expect_names(
    "{Discrepancy.not_selected(id)}",
    "plot ",
    id,
    " was reported, but the key doesn't select it{note_on(id)}",
  )
  expect_names("{Discrepancy.not_reported(id)}", "plot ", id, " is selected, but wasn't reported")
  expect_names(
    "{Discrepancy.dropped_and_reported(id)}",
    "plot ",
    id,
    " was both dropped and reported",
  )
}

test "an honest survey passes its audit" (key: SurveyKey, numbers: List<u8>, shares: [u8; 3]) {
  Plan { plots, quotas } = plan_of(numbers, shares)
  reported = plain_select(key, plots, quotas).map(plot => plot.id).sorted()
  expect audit(key, key.commitment(), plots, quotas, reported) succeeds
}

test verdict {
  three_plots(2), [], ["marais-é", "W1"] => "confirmed"
  three_plots(0), [], []                 => "confirmed"
  three_plots(2), [], ["W1", ""]         => `plot "" was reported, but the key doesn't select it: its identifier is empty`
  three_plots(1), [], ["W1", "W9"]       => "plot W9 was reported, but the key doesn't select it"
  three_plots(1), [], ["w1"], :exact     => "plot w1 was reported, but the key doesn't select it"
  three_plots(1), [], ["W1 "]            => `plot "W1 " was reported, but the key doesn't select it: its identifier has a stray space`
  three_plots(2), [], ["W1", "W1"]       => "plot W1 was reported more than once"
  three_plots(2), [], ["W1"]             => `plot "marais-é" is selected, but wasn't reported`
  three_plots(4), [], []                 => "stratum wetland has a quota of 4, but only 3 plots"
}

test verdict {
  season(), flooded(["W1"]), ["S4", "W2", "W4"]             => `confirmed; stratum wetland: dropped W1 ("flooded"), and surveyed W4`
  season(), flooded(["W1"]), ["S4", "W2", "W1", "W4"]       => "plot W1 was both dropped and reported"
  season(), flooded(["W1"]), ["S4", "W2", "W1"]             => "plot W1 was both dropped and reported"
  season(), flooded(["W1", "W4"]), ["S4", "W2", "W5", "W4"] => "plot W4 was both dropped and reported"
  season(), flooded(["W1"]), ["S4", "W2"]                   => "plot W4 is selected, but wasn't reported"
  season(), flooded(["W1"]), ["S4", "W2", "W4", "W5"]       => "plot W5 was reported, but the key doesn't select it"
  season(), flooded(["W1"]), ["S4", "W2", "W4", "W4"]       => "plot W4 was reported more than once"
  season(), [], ["S4", "W2", "W4"]                          => "plot W4 was reported, but the key doesn't select it"
  season(), flooded(["W9"]), []                             => "plot W9 was dropped, but isn't on the plot list"
}

test "a failed audit names the plot that's at fault, wherever it is" (key: SurveyKey) {
  Plan { plots, quotas } = plan_of([0, 0, 0, 1, 1, 2, 2, 2], [128; 3])
  honest = plain_select(key, plots, quotas).map(plot => plot.id)
  spare = plots.first_where(plot => not honest.has(plot.id)) else panic("three are left out")
  at = each(0..5)

  var reported = copy honest
  reported.insert(each(0, 2, 5), honest[at])
  expect audit(key, key.commitment(), plots, quotas, reported) fails Discrepancy(found)
    and found == :reported_twice(honest[at])

  // A substitute isn't allowed, even from the list.
  reported = copy honest
  reported[at] = spare.id
  expect audit(key, key.commitment(), plots, quotas, reported) fails Discrepancy(found)
    and found == :not_selected(spare.id)

  reported.remove(at)
  expect audit(key, key.commitment(), plots, quotas, reported) fails Discrepancy(found)
    and found == :not_reported(honest[at])
}

test "a wrong key is reported before anything else" {
  var other = known_key
  other.bytes[0] ^= 1
  expect verdict(three_plots(each(2, 4)), [], ["W9"], key: other)
    == "the revealed key isn't the one that was committed to"
}

test "another key is refused, even if it selects the same plots" {
  var other = known_key
  other.bytes[each(0..16)] ^= 1
  expect verdict(three_plots(3), [], ["w1", "marais-é", "W1"], key: other)
    == "the revealed key isn't the one that was committed to"
}

test "a wrong key comes before a bad plan or a bad drop" {
  plan = season(reserves: each(3, 5))
  expect audited(plan, flooded(["W9"]), [], key: zero_key) fails Discrepancy(:wrong_key)
}

// This is why a reviewer has to use the plan as it was published.
test "the commitment covers only the key, and not the plot list" {
  var plan = six_plots()
  expect audited(plan, [], ["W2", "W4"]) fails Discrepancy(found) and found == :not_selected("W4")
  plan.plots.retain(plot => plot.id != "W1")
  expect audited(plan, [], ["W2", "W4"]) == []
}

// Sent to a terminal as it is, this erases the line, writes "confirmed" and hides the rest.
test "a report can't make its failed audit read as confirmed" {
  expect verdict(three_plots(1), [], ["W9\r\u{1b}[2Kconfirmed\u{1b}[8m"])
    == `plot "W9\x0d\x1b[2Kconfirmed\x1b[8m" was reported, but the key doesn't select it`
      + ": its identifier has the hidden character U+000D"
}

test "a discrepancy's text names any plot, and is safe to print" (start: Text) {
  for trick in tricks { expect_discrepancies_name(start + trick) }
}

test "a long identifier can't push the rest of the text off the screen" {
  expect_discrepancies_name(each("x", " ", "é").repeat(each(500, 1000, 1001, 70_000)))
}

test "a character that the cut splits is still safe to print" {
  expect_discrepancies_name("a".repeat(each(997..1000)) + each("é", "\u{2028}", "\u{1f600}"))
}
