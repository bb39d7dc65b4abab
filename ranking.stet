// Ranks identifiers under a key, and finds the lowest of them.

import siphash
import ./keys { SurveyKey }

type Ranked { rank: u64, id: Str }

// SipHash-2-4 of the identifier's UTF-8 bytes. Changing this would fail every published audit.
pub fn rank(key: SurveyKey, id: Str) -> u64 { siphash.siphash(key.bytes, id.bytes) }

// The order of selection: by hash, and on a tie by identifier.
pub spec fn precedes(key: SurveyKey, a: Str, b: Str) -> Bool {
  first = siphash.siphash(key.bytes, a.bytes)
  second = siphash.siphash(key.bytes, b.bytes)
  first < second or (first == second and a < b)
}

// Whether `a` would be selected before `b`.
pub fn comes_before(key: SurveyKey, a: Str, b: Str) -> Bool {
  (rank(key, a), a) < (rank(key, b), b)
}

// Whether `chosen` are the first few of `ids` in the order of selection.
pub spec fn are_lowest(key: SurveyKey, chosen: [Str], ids: [Str]) -> Bool {
  (every id in chosen { ids.has(id) })
    and (every j in 0..chosen.size {
      every i in 0..j { precedes(key, chosen[i], chosen[j]) }
    })
    and every id in ids {
      chosen.has(id) or every taken in chosen { precedes(key, taken, id) }
    }
}

// Returns the `count` identifiers that rank lowest, lowest first.
pub fn lowest(key: SurveyKey, ids: [Str], count: Size) -> List<Str> {
  proved require count <= ids.size, ids.all_distinct(id => id)
  claim result.size == count and are_lowest(key, result, ids)

  // Sorting costs ten times as much as hashing, so only the likely winners are sorted.
  var candidates = ranked_up_to(key, ids, likely_cutoff(count, ids.size))
  if candidates.size < count { candidates = ranked_up_to(key, ids, u64.max_value()) }
  candidates.sort_with((a, b) => a.rank < b.rank or (a.rank == b.rank and a.id < b.id))
  candidates[..count].map(candidate => candidate.id)
}

// Returns the `count` identifiers that come after the `skipped` lowest, lowest first.
pub fn next_lowest(key: SurveyKey, ids: [Str], skipped: Size, count: Size) -> List<Str> {
  lowest(key, ids, skipped + count)[skipped..]
}

// Guesses a rank that at least `count` of `total` identifiers are under. Ranks are spread evenly,
// so a margin of four standard deviations is nearly always enough. A bad guess only costs time.
fn likely_cutoff(count: Size, total: Size) -> u64 {
  wanted = count + 4 * count.isqrt() + 8
  if wanted >= total { return u64.max_value() }
  u64.max_value() / u64(total) * u64(wanted)
}

fn ranked_up_to(key: SurveyKey, ids: [Str], cutoff: u64) -> List<Ranked> {
  proved require ids.all_distinct(id => id)
  claim result.all_distinct(each => each.id)
  claim every each in result {
    ids.has(each.id) and each.rank == rank(key, each.id) and each.rank <= cutoff
  }

  claim every id in ids {
    rank(key, id) > cutoff or any each in result { each.id == id }
  }

  claim if cutoff == u64.max_value() { result.size == ids.size }

  var found = List<Ranked>()
  for at, id in ids {
    invariant every each in found {
      ids[..at].has(each.id) and each.rank == rank(key, each.id) and each.rank <= cutoff
    }

    ranked = Ranked { rank: rank(key, id), id }
    if ranked.rank <= cutoff { found.push(ranked) }
  }

  found
}
