// Runs the calls on the largest inputs, checks their answers, and prints how long each took.

import error
import quadrat { BadName, Drop, Plot, Quota, Replacement, SurveyKey, UnclearId }

const plot_count = 1_000_000

fn main() {
  key = SurveyKey.from_hex("000102030405060708090a0b0c0d0e0f") else panic("that's a key")
  select_and_audit(key, strata: 10, quota: 1000)
  select_and_audit(key, strata: 100_000, quota: 3)
  select_and_audit(key, strata: 1, quota: plot_count)
  replace_all(key, strata: 1, quota: 400_000, matching: :exact)
  replace_all(key, strata: 100_000, quota: 5, matching: :exact)
  replace_all(key, strata: 1, quota: 400_000, matching: :forgiving)
  refuse_last_name()
  show_long_reason(key)
  refuse_unclear(key)
}

// Makes a call, and prints how long it took.
fn timed<T, E>(label: Str, call: fn() -> T fails E) -> T {
  start = Clock.monotonic()
  answer = call() catch fault {
    Console.print("  {label}: refused in {Clock.monotonic() - start}")
    fail fault
  }

  Console.print("  {label}: {Clock.monotonic() - start}")
  answer
}

fn plots_in(strata: Size) -> List<Plot> {
  List.filled_by(plot_count, n => Plot { id: "Plot-{n}", stratum: "stratum-{n % strata}" })
}

fn quotas_for(strata: Size, count: Size, reserves: Size = 0) -> List<Quota> {
  List.filled_by(strata, n => Quota { stratum: "stratum-{n}", count, reserves })
}

// The audit gets the plots in the opposite order.
fn select_and_audit(key: SurveyKey, strata: Size, quota: Size) {
  Console.print("{quota} from each of {strata}")
  plots = plots_in(strata)
  quotas = quotas_for(strata, quota)
  chosen = timed("select", () => quadrat.select(key, plots, quotas))
  if chosen.size != strata * quota { fail error.other("{chosen.size} plots were chosen") }

  reordered = plots.reversed()
  reported = chosen.map(plot => plot.id)
  timed("audit", () => quadrat.audit(key, key.commitment(), reordered, quotas, reported))
}

// Whether a team's notes spell each plot as it's listed, or with a small p that has to be forgiven.
type Matching = exact | forgiving

fn Matching.noted(self, id: Str) -> Text {
  if self == :exact { id } else { id.lower_ascii() }
}

// Each stratum has as many reserves as its quota, and every selected plot is dropped.
fn replace_all(key: SurveyKey, strata: Size, quota: Size, matching: Matching) {
  Console.print("{quota} replaced in each of {strata}, by the {matching} calls")
  plots = plots_in(strata)
  quotas = quotas_for(strata, quota, reserves: quota)
  commitment = key.commitment()
  reserves = timed("reserves", () => quadrat.reserves(key, plots, quotas))
  if reserves.size != strata * quota { fail error.other("there were {reserves.size} reserves") }

  chosen = quadrat.select(key, plots, quotas)
  dropped = chosen.map(plot => Drop { id: plot.id, reason: "flooded" })
  drops = dropped.map(drop => Drop { ..drop, id: matching.noted(drop.id) })
  revised = timed("revised selection", () => match matching {
    :exact => quadrat.revised_selection(key, plots, quotas, drops)
    :forgiving => quadrat.revised_selection_forgiving_case(key, plots, quotas, drops)
  })

  if revised != reserves { fail error.other("the revised selection isn't the reserves") }

  reported = reserves.map(plot => matching.noted(plot.id))
  found = timed("audit", () => match matching {
    :exact => quadrat.audit_with_drops(key, commitment, plots, quotas, drops, reported)
    :forgiving =>
      quadrat.audit_with_drops_forgiving_case(key, commitment, plots, quotas, drops, reported)
  })

  check_replacements(found, strata, dropped, reserves)

  first = drops.map(drop => drop.id)
  timed("audit with no drops", () => match matching {
    :exact => quadrat.audit(key, commitment, plots, quotas, first)
    :forgiving => quadrat.audit_forgiving_case(key, commitment, plots, quotas, first)
  })
}

fn check_replacements(found: [Replacement], strata: Size, dropped: [Drop], reserves: [Plot]) {
  surveyed = found.flat_map(each => each.surveyed.map(id => Plot { id, stratum: each.stratum }))
  if found.size != strata
      or found.flat_map(each => each.dropped) != dropped
      or surveyed != reserves {
    fail error.other("the audit returned the wrong replacements")
  }

  texts = timed("text", () => found.map(each => "{each}"))
  if texts.sum(text => text.count(` ("flooded"),`)) != dropped.size {
    fail error.other("the replacements' texts don't show every drop")
  }
}

// The only fault is the last character of the last identifier, which is a megabyte long.
fn refuse_last_name() {
  Console.print("a bad name at the end of the list")
  id = "沼 ".repeat(250_000) + "\u{200b}"
  var plots = plots_in(1)
  plots[plot_count - 1].id = id

  expected = BadName { kind: :plot, name: id, flaw: :hidden_character('\u{200b}') }
  timed("check", () => quadrat.check_plan(plots, quotas_for(1, 1))) catch fault {
    if fault == :bad_name(expected) { return }
    fail fault
  }

  fail error.other("a bad name was accepted")
}

// The reason is 10 MB long, and a fifth of that has to be escaped.
fn show_long_reason(key: SurveyKey) {
  Console.print("a long reason")
  plots = ["W1", "W2"].map(id => Plot { id, stratum: "fen" })
  quotas = [Quota { stratum: "fen", count: 1, reserves: 1 }]
  drops = [Drop { id: "W2", reason: "\"沼\"\u{a0}  x".repeat(1_000_000) }]
  shown = "\\x22沼\\x22\u{a0}  x".repeat(1_000_000)

  texts = timed("audit and text", () => {
    found = quadrat.audit_with_drops(key, key.commitment(), plots, quotas, drops, ["W1"])
    found.map(each => "{each}")
  })

  if texts != ["stratum fen: dropped W2 (\"{shown}\"), and surveyed W1"] {
    fail error.other("the long reason wasn't shown whole")
  }
}

// Every plot is 20 x's, with a capital for each bit that's set in its number, which is never 0.
fn refuse_unclear(key: SurveyKey) {
  Console.print("an identifier that fits every plot")
  plots = List.filled_by(plot_count, n => Plot { id: spelled(n + 1), stratum: "fen" })
  quotas = [Quota { stratum: "fen", count: 1 }]
  id = spelled(0)
  expected = UnclearId {
    source: :report,
    id,
    first: spelled(plot_count),
    second: spelled(plot_count - 1),
  }

  commitment = key.commitment()
  timed("audit", () => {
    quadrat.audit_forgiving_case(key, commitment, plots, quotas, [id])
  }) catch UnclearId(fault) {
    if fault == expected { return }
    fail fault
  }

  fail error.other("an unclear identifier was accepted")
}

fn spelled(number: Size) -> Text {
  var id = ""
  for bit in reverse 0..20 {
    id.push(if ((number >> bit) & 1) == 1 { 'X' } else { 'x' })
  }

  id
}
