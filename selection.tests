import ./fixtures { Plan, known_key, plan_of }
import ./helpers { retyped }
import ./plain { plain_select }
import ./quadrat { rank, select }

// These would be one plot or one stratum if they were tidied up, or cut short.
const lookalikes: List<Text> = [
  "W1",
  "w1",
  "W 1",
  "A1",
  "\u{410}1",
  "marais-é",
  "marais-e\u{301}",
  "x".repeat(300) + "1",
  "x".repeat(300) + "2",
]

test "it agrees with a plain version, in any order" (
  key: SurveyKey,
  numbers: List<u8>,
  shares: [u8; 3],
) {
  Plan { plots, quotas } = plan_of(numbers, shares)
  expected = plain_select(key, plots, quotas)
  expect select(key, plots, quotas) == expected
  expect select(key, plots.reversed(), quotas.reversed()) == expected
}

test "it agrees with a plain version on strata too large to sort whole" (key: SurveyKey) {
  Plan { plots, quotas } = plan_of(List.filled_by(300, n => u8(n % 3)), [1, 25, 128])
  expect select(key, plots, quotas) == plain_select(key, plots, quotas)
}

// These are from OpenSSL. Nothing in an identifier is trimmed, folded, normalized or cut off.
test rank {
  known_key, "W1"                 => 0x1ea8d09edac1052b
  known_key, "w1"                 => 0x8751edb3319b1da2
  known_key, " W1"                => 0x52a4cdb8dc6fe0af
  known_key, "W1 "                => 0xbc9fcccaef21d02d
  known_key, "W1\n"               => 0x4ee45e08d6d1ef29
  known_key, "W1\u{0}"            => 0x4327f97159c679c3
  known_key, "marais-é"           => 0x20bfbb40cc2eca6d
  known_key, "marais-e\u{301}"    => 0x374a71f8d6815ea8
  known_key, "x".repeat(64)       => 0x59271bbbdfb8c3ab
  known_key, "x".repeat(64) + "1" => 0x71c5e1078f88a9bf
  known_key, "x".repeat(70_000)   => 0x52dcd38474490199
}

test "sorting by the public rank gives the selection" (key: SurveyKey, others: Set<Text>) {
  good = others.map(id => retyped(id)).filter(id => not id.is_empty())
  ids = Set.of(good + lookalikes).keys()
  plots = ids.map(id => Plot { id, stratum: "meadow" })
  by_rank = plots.sorted_by(plot => (rank(key, plot.id), plot.id[..]))
  count = each(1, 5, plots.size)
  expect select(key, plots, [Quota { stratum: "meadow", count }]) == by_rank[..count]
}

test "strata whose names look alike each get their own quota" (key: SurveyKey) {
  plots = lookalikes.flat_map(stratum => ["a", "b"].map(id => Plot { id: id + stratum, stratum }))
  quotas = lookalikes.map(stratum => Quota { stratum, count: 1 })
  expect select(key, plots, quotas) == plain_select(key, plots, quotas)
}

// The hash's part in fairness can't be proved. Each plot is expected 300 times, give or take 14.5.
test "over many keys, each plot is chosen about equally often" {
  plots = List.filled_by(10, n => Plot { id: "M{n}", stratum: "meadow" })
  var times = Map<Text, Int>()
  for n in 0..1000 {
    key = SurveyKey.from_hex(n.hex(32)) else panic("that's a key")
    for plot in select(key, plots, [Quota { stratum: "meadow", count: 3 }]) {
      times.increment(plot.id)
    }
  }

  expect times.size == 10 and times.all((_, count) => 240 <= count <= 360)
}
