import ./fixtures { known_key, tied_first, tied_second }

// The first is from the SipHash paper's vectors, and the rest are from OpenSSL.
test rank {
  known_key, ""          => 0x726fdb47dd0e0e31
  known_key, "W1"        => 0x1ea8d09edac1052b
  known_key, "marais-é"  => 0x20bfbb40cc2eca6d
  known_key, tied_first  => 0x1f27e6c9d400e5b1
  known_key, tied_second => 0x1f27e6c9d400e5b1
}

test "a tie goes to the lower identifier" {
  ids: List<Str> = each([tied_first, tied_second, "W1"], ["W1", tied_second, tied_first])
  expect lowest(known_key, ids, 2).join(" ") == "W1 {tied_first}"
  expect lowest(known_key, ids, 3).join(" ") == "W1 {tied_first} {tied_second}"
}

fn ids_in_rank_order(total: Size) -> List<Text> {
  List.filled_by(total, n => "plot-{n}").sorted_by(id => rank(known_key, id))
}

test "any count gives the start of a full sort" {
  in_order = ids_in_rank_order(300)
  shuffled = in_order.sorted()
  count = each(0, 1, 2, 50, 228, 229, 299, 300)
  expect lowest(known_key, shuffled.map(id => id[..]), count).join(" ")
    == in_order[..count].join(" ")
}

test "the count is met even if nothing ranks under the guessed cutoff" {
  all = ids_in_rank_order(400)
  high = all[200..].map(id => id[..])
  expect ranked_up_to(known_key, high, likely_cutoff(5, high.size)).is_empty()
  expect lowest(known_key, high.reversed(), 5) == high[..5]
}

test "the guessed cutoff leaves enough candidates, and few more" {
  ids = List.filled_by(5000, n => "plot-{n}")
  found = ranked_up_to(known_key, ids.map(id => id[..]), likely_cutoff(100, ids.size))
  expect 100 <= found.size <= 200
}
