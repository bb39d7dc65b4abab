// Selects from a million plots and audits the result, and prints how long each call took. It also
// has a list of that size refused for a bad name.

import error
import quadrat { BadName, Plot, Quota, SurveyKey }

const plot_count = 1_000_000

fn main() {
  key = SurveyKey.from_hex("000102030405060708090a0b0c0d0e0f") else panic("that's a key")
  run(key, strata: 10, quota: 1000)
  run(key, strata: 100_000, quota: 3)
  run(key, strata: 1, quota: plot_count)
  refuse_last_name()
}

fn run(key: SurveyKey, strata: Size, quota: Size) {
  plots = List.filled_by(plot_count, n => Plot { id: "plot-{n}", stratum: "stratum-{n % strata}" })
  quotas = List.filled_by(strata, n => Quota { stratum: "stratum-{n}", count: quota })

  start = Clock.monotonic()
  chosen = quadrat.select(key, plots, quotas)
  select_time = Clock.monotonic() - start
  if chosen.size != strata * quota { fail error.other("{chosen.size} plots were chosen") }

  reordered = plots.reversed()
  reported = chosen.map(plot => plot.id)
  audit_start = Clock.monotonic()
  quadrat.audit(key, key.commitment(), reordered, quotas, reported)
  audit_time = Clock.monotonic() - audit_start
  Console.print("{quota} from each of {strata}: select {select_time}, audit {audit_time}")
}

// The only fault is the last character of the last identifier, which is a megabyte long.
fn refuse_last_name() {
  id = "沼 ".repeat(250_000) + "\u{200b}"
  var plots = List.filled_by(plot_count - 1, n => Plot { id: "plot-{n}", stratum: "fen" })
  plots.push(Plot { id, stratum: "fen" })

  expected = BadName { kind: :plot, name: id, flaw: :hidden_character('\u{200b}') }
  quadrat.check_plan(plots, [Quota { stratum: "fen", count: 1 }]) catch fault {
    if fault == :bad_name(expected) { return }
    fail fault
  }

  fail error.other("a bad name was accepted")
}
