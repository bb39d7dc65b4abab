// Selects from a million plots and audits the result, and prints how long each call took. It also
// has a list of that size refused for a bad name, and replaces every plot of a large selection,
// with exact identifiers and with their case forgiven.

import error
import quadrat { BadName, Drop, Plot, Quota, Replacement, SurveyKey }

const plot_count = 1_000_000

fn main() {
  key = SurveyKey.from_hex("000102030405060708090a0b0c0d0e0f") else panic("that's a key")
  run(key, strata: 10, quota: 1000)
  run(key, strata: 100_000, quota: 3)
  run(key, strata: 1, quota: plot_count)
  refuse_last_name()
  replace_all(key, strata: 1, quota: 400_000)
  replace_all(key, strata: 100_000, quota: 5)
  forgive_all(key)
}

fn run(key: SurveyKey, strata: Size, quota: Size) {
  plots = List.filled_by(plot_count, n => Plot { id: "plot-{n}", stratum: "stratum-{n % strata}" })
  quotas = List.filled_by(strata, n => Quota { stratum: "stratum-{n}", count: quota })

  start = Clock.monotonic()
  chosen = quadrat.select(key, plots, quotas)
  select_time = Clock.monotonic() - start
  if chosen.size != strata * quota { fail error.other("{chosen.size} plots were chosen") }

  reordered = plots.reversed()
  reported = chosen.map(plot => plot.id)
  audit_start = Clock.monotonic()
  quadrat.audit(key, key.commitment(), reordered, quotas, reported)
  audit_time = Clock.monotonic() - audit_start
  Console.print("{quota} from each of {strata}: select {select_time}, audit {audit_time}")
}

// The only fault is the last character of the last identifier, which is a megabyte long.
fn refuse_last_name() {
  id = "沼 ".repeat(250_000) + "\u{200b}"
  var plots = List.filled_by(plot_count - 1, n => Plot { id: "plot-{n}", stratum: "fen" })
  plots.push(Plot { id, stratum: "fen" })

  expected = BadName { kind: :plot, name: id, flaw: :hidden_character('\u{200b}') }
  quadrat.check_plan(plots, [Quota { stratum: "fen", count: 1 }]) catch fault {
    if fault == :bad_name(expected) { return }
    fail fault
  }

  fail error.other("a bad name was accepted")
}

// Each stratum has as many reserves as its quota, and every selected plot is dropped.
fn replace_all(key: SurveyKey, strata: Size, quota: Size) {
  plots = List.filled_by(plot_count, n => Plot { id: "plot-{n}", stratum: "stratum-{n % strata}" })
  quotas =
    List.filled_by(strata, n => Quota { stratum: "stratum-{n}", count: quota, reserves: quota })
  drops = quadrat.select(key, plots, quotas).map(plot => Drop { id: plot.id, reason: "flooded" })

  start = Clock.monotonic()
  reserves = quadrat.reserves(key, plots, quotas)
  reserves_time = Clock.monotonic() - start
  if reserves.size != strata * quota { fail error.other("there were {reserves.size} reserves") }

  revised_start = Clock.monotonic()
  revised = quadrat.revised_selection(key, plots, quotas, drops)
  revised_time = Clock.monotonic() - revised_start
  if revised != reserves { fail error.other("the revised selection isn't the reserves") }

  reported = revised.map(plot => plot.id)
  audit_start = Clock.monotonic()
  replacements = quadrat.audit_with_drops(key, key.commitment(), plots, quotas, drops, reported)
  audit_time = Clock.monotonic() - audit_start
  if replacements.size != strata
      or replacements.flat_map(each => each.dropped) != drops
      or replacements.flat_map(each => each.surveyed) != reported {
    fail error.other("the audit returned the wrong replacements")
  }

  times = "reserves {reserves_time}, revised {revised_time}, audit {audit_time}"
  Console.print("{quota} replaced in each of {strata}: {times}")
}

// Every selected plot is dropped and every reserve is reported, all with a small p.
fn forgive_all(key: SurveyKey) {
  plots = List.filled_by(plot_count, n => Plot { id: "P{n + 1}", stratum: "fen" })
  quotas = [Quota { stratum: "fen", count: 400_000, reserves: 400_000 }]
  dropped = quadrat.select(key, plots, quotas).map(plot => Drop { id: plot.id, reason: "flooded" })
  reserves = quadrat.reserves(key, plots, quotas)
  surveyed = reserves.map(plot => plot.id)
  drops = dropped.map(drop => Drop { ..drop, id: drop.id.lower_ascii() })
  reported = surveyed.map(id => id.lower_ascii())

  start = Clock.monotonic()
  revised = quadrat.revised_selection_forgiving_case(key, plots, quotas, drops)
  revised_time = Clock.monotonic() - start
  if revised != reserves { fail error.other("the revised selection isn't the reserves") }

  audit_start = Clock.monotonic()
  found =
    quadrat.audit_with_drops_forgiving_case(key, key.commitment(), plots, quotas, drops, reported)
  audit_time = Clock.monotonic() - audit_start
  if found != [Replacement { stratum: "fen", dropped, surveyed }] {
    fail error.other("the audit returned the wrong replacements")
  }

  first = drops.map(drop => drop.id)
  plain_start = Clock.monotonic()
  quadrat.audit_forgiving_case(key, key.commitment(), plots, quotas, first)
  plain_time = Clock.monotonic() - plain_start
  Console.print(
    "case forgiven: revised {revised_time}, audit {audit_time}, with no drops {plain_time}"
  )
}
