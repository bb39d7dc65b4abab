// One season of a small survey, from drawing the key, through a flood, to the reviewer's audit.

import quadrat { Commitment, Drop, Plot, Quota, SurveyKey }

const plots: List<Plot> = [
  Plot { id: "W1", stratum: "wetland" },
  Plot { id: "W2", stratum: "wetland" },
  Plot { id: "W3", stratum: "wetland" },
  Plot { id: "W4", stratum: "wetland" },
  Plot { id: "S1", stratum: "slope" },
  Plot { id: "S2", stratum: "slope" },
  Plot { id: "S3", stratum: "slope" },
  Plot { id: "M1", stratum: "meadow" },
  Plot { id: "M2", stratum: "meadow" },
  Plot { id: "M3", stratum: "meadow" },
]

const quotas: List<Quota> = [
  Quota { stratum: "wetland", count: 2, reserves: 1 },
  Quota { stratum: "slope", count: 1, reserves: 1 },
  Quota { stratum: "meadow", count: 2 },
]

fn main() {
  run_season(SurveyKey.from_bytes(Random.bytes(16)) else panic("a key is 16 bytes"))
}

fn run_season(key: SurveyKey) {
  quadrat.check_plan(plots, quotas)
  commitment = "{key.commitment()}"
  Console.print("Before the season, the team publishes {commitment}")

  chosen = quadrat.select(key, plots, quotas)
  for plot in chosen { Console.line("  visit {plot.id} ({plot.stratum})") }

  for plot in quadrat.reserves(key, plots, quotas) {
    Console.line("  keep {plot.id} in reserve ({plot.stratum})")
  }

  flooded = chosen.first_where(plot => plot.stratum == "wetland") else panic("two are chosen")
  drops = [Drop { id: flooded.id, reason: "flooded" }]
  visited = quadrat.revised_selection(key, plots, quotas, drops).map(plot => plot.id)
  Console.print("{flooded.id} is flooded, so the team visits {visited.join(", ")}")

  revealed = key.reveal_hex()
  Console.print("After the survey, it reveals {revealed}")

  Console.print("An honest report: {review(revealed, commitment, drops, visited)}")
  Console.print("One that skips a plot: {review(revealed, commitment, drops, visited[1..])}")
  Console.print("One that hides the drop: {review(revealed, commitment, [], visited)}")
}

// A reviewer needs only what was published.
fn review(key_hex: Str, commitment_hex: Str, drops: [Drop], visited: [Text]) -> Text {
  key = SurveyKey.from_hex(key_hex) else return "the key isn't 32 hex digits"
  commitment = Commitment.from_hex(commitment_hex) else return "the commitment isn't 64 hex digits"
  replacements = quadrat.audit_with_drops(key, commitment, plots, quotas, drops, visited) catch e {
    return "{e}"
  }

  // No audit can tell whether a reason is true, so the reviewer has to read them.
  var verdict = "confirmed"
  for each in replacements { verdict.add("\n  {each}") }
  verdict
}
