const key = SurveyKey { bytes: [0, 1, 2, 3, 4, 5, 6, 7, 8, 9, 10, 11, 12, 13, 14, 15] }

// These were found by a search for a collision under that key.
const tied_first = "hcohgiapdppepgkh"
const tied_second = "igpemdgdnfleooml"

// The first is from the SipHash paper's vectors, and the rest are from OpenSSL.
test rank {
  key, ""          => 0x726fdb47dd0e0e31
  key, "W1"        => 0x1ea8d09edac1052b
  key, "marais-é"  => 0x20bfbb40cc2eca6d
  key, tied_first  => 0x1f27e6c9d400e5b1
  key, tied_second => 0x1f27e6c9d400e5b1
}

test "a tie goes to the lower identifier" {
  ids: List<Str> = each([tied_first, tied_second, "W1"], ["W1", tied_second, tied_first])
  expect lowest(key, ids, 2).join(" ") == "W1 {tied_first}"
  expect lowest(key, ids, 3).join(" ") == "W1 {tied_first} {tied_second}"
}

fn ids_in_rank_order(total: Size) -> List<Text> {
  List.filled_by(total, n => "plot-{n}").sorted_by(id => rank(key, id))
}

test "any count gives the start of a full sort" {
  in_order = ids_in_rank_order(300)
  shuffled = in_order.sorted()
  count = each(0, 1, 2, 50, 228, 229, 299, 300)
  expect lowest(key, shuffled.map(id => id[..]), count).join(" ") == in_order[..count].join(" ")
}

test "the count is met even if nothing ranks under the guessed cutoff" {
  all = ids_in_rank_order(400)
  high = all[200..].map(id => id[..])
  expect ranked_up_to(key, high, likely_cutoff(5, high.size)).is_empty()
  expect lowest(key, high.reversed(), 5) == high[..5]
}

test "the guessed cutoff leaves enough candidates, and few more" {
  ids = List.filled_by(5000, n => "plot-{n}")
  found = ranked_up_to(key, ids.map(id => id[..]), likely_cutoff(100, ids.size))
  expect 100 <= found.size <= 200
}
