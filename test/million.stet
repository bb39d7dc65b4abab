// Selects from a million plots and audits the result, and prints how long each call took. It also
// has a list of that size refused for a bad name, and replaces every plot of a large selection,
// with exact identifiers and with their case forgiven. Last come a very long reason, and an
// identifier that fits every plot.

import error
import quadrat { BadName, Drop, Plot, Quota, Replacement, SurveyKey, UnclearId }

const plot_count = 1_000_000

fn main() {
  key = SurveyKey.from_hex("000102030405060708090a0b0c0d0e0f") else panic("that's a key")
  run(key, strata: 10, quota: 1000)
  run(key, strata: 100_000, quota: 3)
  run(key, strata: 1, quota: plot_count)
  refuse_last_name()
  replace_all(key, strata: 1, quota: 400_000)
  replace_all(key, strata: 100_000, quota: 5)
  forgive_all(key)
  show_long_reason(key)
  refuse_unclear(key)
}

fn run(key: SurveyKey, strata: Size, quota: Size) {
  plots = List.filled_by(plot_count, n => Plot { id: "plot-{n}", stratum: "stratum-{n % strata}" })
  quotas = List.filled_by(strata, n => Quota { stratum: "stratum-{n}", count: quota })

  start = Clock.monotonic()
  chosen = quadrat.select(key, plots, quotas)
  select_time = Clock.monotonic() - start
  if chosen.size != strata * quota { fail error.other("{chosen.size} plots were chosen") }

  reordered = plots.reversed()
  reported = chosen.map(plot => plot.id)
  audit_start = Clock.monotonic()
  quadrat.audit(key, key.commitment(), reordered, quotas, reported)
  audit_time = Clock.monotonic() - audit_start
  Console.print("{quota} from each of {strata}: select {select_time}, audit {audit_time}")
}

// The only fault is the last character of the last identifier, which is a megabyte long.
fn refuse_last_name() {
  id = "沼 ".repeat(250_000) + "\u{200b}"
  var plots = List.filled_by(plot_count - 1, n => Plot { id: "plot-{n}", stratum: "fen" })
  plots.push(Plot { id, stratum: "fen" })

  expected = BadName { kind: :plot, name: id, flaw: :hidden_character('\u{200b}') }
  quadrat.check_plan(plots, [Quota { stratum: "fen", count: 1 }]) catch fault {
    if fault == :bad_name(expected) { return }
    fail fault
  }

  fail error.other("a bad name was accepted")
}

// Each stratum has as many reserves as its quota, and every selected plot is dropped.
fn replace_all(key: SurveyKey, strata: Size, quota: Size) {
  plots = List.filled_by(plot_count, n => Plot { id: "plot-{n}", stratum: "stratum-{n % strata}" })
  quotas =
    List.filled_by(strata, n => Quota { stratum: "stratum-{n}", count: quota, reserves: quota })
  drops = quadrat.select(key, plots, quotas).map(plot => Drop { id: plot.id, reason: "flooded" })

  start = Clock.monotonic()
  reserves = quadrat.reserves(key, plots, quotas)
  reserves_time = Clock.monotonic() - start
  if reserves.size != strata * quota { fail error.other("there were {reserves.size} reserves") }

  revised_start = Clock.monotonic()
  revised = quadrat.revised_selection(key, plots, quotas, drops)
  revised_time = Clock.monotonic() - revised_start
  if revised != reserves { fail error.other("the revised selection isn't the reserves") }

  reported = revised.map(plot => plot.id)
  audit_start = Clock.monotonic()
  replacements = quadrat.audit_with_drops(key, key.commitment(), plots, quotas, drops, reported)
  audit_time = Clock.monotonic() - audit_start
  if replacements.size != strata
      or replacements.flat_map(each => each.dropped) != drops
      or replacements.flat_map(each => each.surveyed) != reported {
    fail error.other("the audit returned the wrong replacements")
  }

  text_start = Clock.monotonic()
  texts = replacements.map(each => "{each}")
  text_time = Clock.monotonic() - text_start
  if texts.sum(text => text.count(` ("flooded"),`)) != drops.size {
    fail error.other("the replacements' texts don't show every drop")
  }

  times = "reserves {reserves_time}, revised {revised_time}, audit {audit_time}, text {text_time}"
  Console.print("{quota} replaced in each of {strata}: {times}")
}

// Every selected plot is dropped and every reserve is reported, all with a small p.
fn forgive_all(key: SurveyKey) {
  plots = List.filled_by(plot_count, n => Plot { id: "P{n + 1}", stratum: "fen" })
  quotas = [Quota { stratum: "fen", count: 400_000, reserves: 400_000 }]
  dropped = quadrat.select(key, plots, quotas).map(plot => Drop { id: plot.id, reason: "flooded" })
  reserves = quadrat.reserves(key, plots, quotas)
  surveyed = reserves.map(plot => plot.id)
  drops = dropped.map(drop => Drop { ..drop, id: drop.id.lower_ascii() })
  reported = surveyed.map(id => id.lower_ascii())

  start = Clock.monotonic()
  revised = quadrat.revised_selection_forgiving_case(key, plots, quotas, drops)
  revised_time = Clock.monotonic() - start
  if revised != reserves { fail error.other("the revised selection isn't the reserves") }

  audit_start = Clock.monotonic()
  found =
    quadrat.audit_with_drops_forgiving_case(key, key.commitment(), plots, quotas, drops, reported)
  audit_time = Clock.monotonic() - audit_start
  if found != [Replacement { stratum: "fen", dropped, surveyed }] {
    fail error.other("the audit returned the wrong replacements")
  }

  first = drops.map(drop => drop.id)
  plain_start = Clock.monotonic()
  quadrat.audit_forgiving_case(key, key.commitment(), plots, quotas, first)
  plain_time = Clock.monotonic() - plain_start
  Console.print(
    "case forgiven: revised {revised_time}, audit {audit_time}, with no drops {plain_time}"
  )
}

// The reason is 10 MB long, and a fifth of that has to be escaped.
fn show_long_reason(key: SurveyKey) {
  plots = ["W1", "W2"].map(id => Plot { id, stratum: "fen" })
  quotas = [Quota { stratum: "fen", count: 1, reserves: 1 }]
  drops = [Drop { id: "W2", reason: "\"沼\"\u{a0}  x".repeat(1_000_000) }]
  shown = "\\x22沼\\x22\u{a0}  x".repeat(1_000_000)

  start = Clock.monotonic()
  found = quadrat.audit_with_drops(key, key.commitment(), plots, quotas, drops, ["W1"])
  texts = found.map(each => "{each}")
  Console.print("a long reason: audit and text {Clock.monotonic() - start}")
  if texts != ["stratum fen: dropped W2 (\"{shown}\"), and surveyed W1"] {
    fail error.other("the long reason wasn't shown whole")
  }
}

// Every plot is 20 x's, with a capital for each bit that's set in its number, which is never 0.
fn refuse_unclear(key: SurveyKey) {
  plots = List.filled_by(plot_count, n => Plot { id: spelled(n + 1), stratum: "fen" })
  quotas = [Quota { stratum: "fen", count: 1 }]
  id = spelled(0)
  expected = UnclearId {
    source: :report,
    id,
    first: spelled(plot_count),
    second: spelled(plot_count - 1),
  }

  start = Clock.monotonic()
  quadrat.audit_forgiving_case(key, key.commitment(), plots, quotas, [id]) catch UnclearId(fault) {
    Console.print("an identifier that fits every plot: audit {Clock.monotonic() - start}")
    if fault == expected { return }
    fail fault
  }

  fail error.other("an unclear identifier was accepted")
}

fn spelled(number: Size) -> Text {
  var id = ""
  for bit in reverse 0..20 {
    id.push(if ((number >> bit) & 1) == 1 { 'X' } else { 'x' })
  }

  id
}
