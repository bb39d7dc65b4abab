// Selects from a million plots and audits the result, and prints how long each call took.

import error
import quadrat { Plot, Quota, SurveyKey }

const plot_count = 1_000_000

fn main() {
  key = SurveyKey.from_hex("000102030405060708090a0b0c0d0e0f") else panic("that's a key")
  run(key, strata: 10, quota: 1000)
  run(key, strata: 100_000, quota: 3)
  run(key, strata: 1, quota: plot_count)
}

fn run(key: SurveyKey, strata: Size, quota: Size) {
  plots = List.filled_by(plot_count, n => Plot { id: "plot-{n}", stratum: "stratum-{n % strata}" })
  quotas = List.filled_by(strata, n => Quota { stratum: "stratum-{n}", count: quota })

  start = Clock.monotonic()
  chosen = quadrat.select(key, plots, quotas)
  select_time = Clock.monotonic() - start
  if chosen.size != strata * quota { fail error.other("{chosen.size} plots were chosen") }

  reordered = plots.reversed()
  reported = chosen.map(plot => plot.id)
  audit_start = Clock.monotonic()
  quadrat.audit(key, key.commitment(), reordered, quotas, reported)
  audit_time = Clock.monotonic() - audit_start
  Console.print("{quota} from each of {strata}: select {select_time}, audit {audit_time}")
}
