// Ranks identifiers under a key, and finds the lowest of them.

import siphash
import ./keys { SurveyKey }

type Ranked { rank: u64, id: Str }

// SipHash-2-4 of the identifier's UTF-8 bytes. Changing this would fail every published audit.
pub fn rank(key: SurveyKey, id: Str) -> u64 { siphash.siphash(key.bytes, id.bytes) }

// The order of selection: by hash, and on a tie by identifier.
pub spec fn precedes(key: SurveyKey, a: Str, b: Str) -> Bool {
  first = siphash.siphash(key.bytes, a.bytes)
  second = siphash.siphash(key.bytes, b.bytes)
  first < second or (first == second and a < b)
}

// How many of `ids` come before `id` in the order of selection.
pub spec fn place(key: SurveyKey, ids: [Str], id: Str) -> Int {
  ids.count(other => precedes(key, other, id))
}

pub spec fn is_in_order(key: SurveyKey, ids: [Str]) -> Bool {
  every j in 0..ids.size {
    every i in 0..j { precedes(key, ids[i], ids[j]) }
  }
}

// Whether `chosen` are the first few of `ids` in the order of selection.
pub spec fn are_lowest(key: SurveyKey, chosen: [Str], ids: [Str]) -> Bool {
  (every id in chosen { ids.has(id) }) and is_in_order(key, chosen) and every id in ids {
    chosen.has(id) or every taken in chosen { precedes(key, taken, id) }
  }
}

// Returns the `count` identifiers that rank lowest, lowest first.
pub fn lowest(key: SurveyKey, ids: [Str], count: Size) -> List<Str> {
  proved require count <= ids.size, ids.all_distinct(id => id)
  claim result.size == count and are_lowest(key, result, ids)

  // Sorting costs ten times as much as hashing, so only the likely winners are sorted.
  var candidates = ranked_up_to(key, ids, likely_cutoff(count, ids.size))
  if candidates.size < count { candidates = ranked_up_to(key, ids, u64.max_value()) }
  candidates.sort_with((a, b) => a.rank < b.rank or (a.rank == b.rank and a.id < b.id))
  candidates[..count].map(candidate => candidate.id)
}

// Returns the `count` identifiers that come after the `skipped` lowest, lowest first.
pub fn next_lowest(key: SurveyKey, ids: [Str], skipped: Size, count: Size) -> List<Str> {
  proved require skipped + count <= ids.size, ids.all_distinct(id => id)
  claim result.size == count and is_in_order(key, result)
  claim every id in result {
    ids.has(id) and skipped <= place(key, ids, id) < skipped + count
  }

  claim every id in ids {
    if skipped <= place(key, ids, id) < skipped + count { result.has(id) }
  }

  ranked = lowest(key, ids, skipped + count)
  prove every at, id in ranked { place(key, ids, id) == at } by {
    place_is_position(key, ranked, ids, at)
  }

  prove every id in ids { ranked.has(id) or place(key, ids, id) >= ranked.size } by {
    place_after_lowest(key, ranked, ids, id)
  }

  ranked[skipped..]
}

// Returns one of `ids` that at least `count` of `others` come before, if there is one.
pub fn too_late(key: SurveyKey, ids: [Str], others: [Str], count: Size) -> Str? {
  claim (result is none) == every id in ids { place(key, others, id) < count }
  claim if result is some(id) { ids.has(id) and place(key, others, id) >= count }

  // The last in rank has the most before it, so it's the only one to try.
  last = try ids.max_by(id => (rank(key, id), id))
  limit = (rank(key, last), last)
  if others.count(id => (rank(key, id), id) < limit) >= count { last } else { none }
}

// Guesses a rank that at least `count` of `total` identifiers are under. Ranks are spread evenly,
// so a margin of four standard deviations is nearly always enough. A bad guess only costs time.
fn likely_cutoff(count: Size, total: Size) -> u64 {
  wanted = count + 4 * count.isqrt() + 8
  if wanted >= total { return u64.max_value() }
  u64.max_value() / u64(total) * u64(wanted)
}

fn ranked_up_to(key: SurveyKey, ids: [Str], cutoff: u64) -> List<Ranked> {
  proved require ids.all_distinct(id => id)
  claim result.all_distinct(each => each.id)
  claim every each in result {
    ids.has(each.id) and each.rank == rank(key, each.id) and each.rank <= cutoff
  }

  claim every id in ids {
    rank(key, id) > cutoff or any each in result { each.id == id }
  }

  claim if cutoff == u64.max_value() { result.size == ids.size }

  var found = List<Ranked>()
  for at, id in ids {
    invariant every each in found {
      ids[..at].has(each.id) and each.rank == rank(key, each.id) and each.rank <= cutoff
    }

    ranked = Ranked { rank: rank(key, id), id }
    if ranked.rank <= cutoff { found.push(ranked) }
  }

  found
}

pub proof fn place_is_position(key: SurveyKey, chosen: [Str], ids: [Str], at: Int) {
  require are_lowest(key, chosen, ids), ids.all_distinct(id => id), 0 <= at < chosen.size
  claim place(key, ids, chosen[at]) == at

  earlier = ids.filter(other => precedes(key, other, chosen[at]))
  pigeonhole(earlier, id => id, chosen[..at])
  pigeonhole(chosen[..at], id => id, earlier)
}

pub proof fn place_after_lowest(key: SurveyKey, chosen: [Str], ids: [Str], id: Str) {
  require are_lowest(key, chosen, ids)
  claim if chosen.all(taken => precedes(key, taken, id)) { place(key, ids, id) >= chosen.size }

  if chosen.all(taken => precedes(key, taken, id)) {
    pigeonhole(chosen, each => each, ids.filter(other => precedes(key, other, id)))
  }
}
