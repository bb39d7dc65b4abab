# quadrat
A Stet package that chooses ecology survey plots in a way that anyone can audit. Before the season,
a team publishes its plot list, a quota for each stratum and a commitment to a secret key. The
package ranks each plot by a hash of its identifier under that key, and takes the lowest in each
stratum. After the survey the team reveals the key, and a reviewer reruns the selection.

**Have someone independent draw the key, once the plots, their strata and the quotas are published.**
An audit shows that the key wasn't changed. It can't show that the team didn't try many keys before
it committed to one, or adjust its plan to suit a key that it already knew. The package accepts any
key, and the commitment covers only the key, so a reviewer has to use the plan as it was published.

## Using it
Add it with `stet add PATH/TO/THIS/FOLDER survey/quadrat`.

```stet
import survey/quadrat { Plot, Quota, SurveyKey }

fn main() {
  plots = [
    Plot { id: "W1", stratum: "wetland" },
    Plot { id: "W2", stratum: "wetland" },
    Plot { id: "S1", stratum: "slope" },
    Plot { id: "S2", stratum: "slope" },
  ]

  quotas = [Quota { stratum: "wetland", count: 1 }, Quota { stratum: "slope", count: 1 }]

  // Before the season, once the plan is published, someone independent draws the key. Publish the
  // commitment, and keep `key.reveal_hex()` somewhere safe.
  key = SurveyKey.from_bytes(Random.bytes(16)) else panic("a key is 16 bytes")
  commitment = key.commitment()
  Console.print("commitment {commitment}")

  chosen = quadrat.select(key, plots, quotas)
  for plot in chosen { Console.line("visit {plot.id} ({plot.stratum})") }

  // After the survey: reveal the key. The audit fails if anything doesn't match.
  Console.print("key {key.reveal_hex()}")
  quadrat.audit(key, commitment, plots, quotas, chosen.map(plot => plot.id))
}
```

| Call | What it does |
|-|-|
| `check_plan(plots, quotas)` | Checks a plan before it's published, with no key. It fails with a `PlanError` if a name is bad, a quota is larger than its stratum, a plot is listed twice, or a stratum has no quota or several. |
| `select(key, plots, quotas)` | Rejects the same plans, and returns the chosen plots by stratum name and then from the lowest rank up. |
| `audit(key, commitment, plots, quotas, reported)` | Confirms the key and the reported identifiers, in any order. It fails with the first `Discrepancy` that it finds, or a `PlanError`. |
| `rank(key, id)` | Returns one plot's rank. |
| `SurveyKey.from_hex(text)`, `Commitment.from_hex(text)` | Read what a team published, or return none. |

Use a new key for each survey. `stet run demo/main.stet` shows a whole season, with a reviewer who
has only the published text. Choosing 10,000 of a million plots takes about 0.1 s on one core.

## Names
A printed list has to show all of each name, or one plot could be listed twice, and a reviewer who
types the list in could get other plots. So a plot's identifier, or a stratum's name on a plot or on
a quota, is bad if:
- it's empty;
- it begins or ends with a space (U+0020), or has two spaces in a row; or
- it holds one of these controls, other blanks and invisible marks: U+0000–001F, 007F–00A0, 00AD,
  034F, 061C, 115F–1160, 1680, 17B4–17B5, 180B–180F, 2000–200F, 2028–202F, 205F–206F, 2800, 3000,
  3164, FE00–FE0F, FEFF, FFA0, FFF0–FFF8, 1BCA0–1BCA3, 1D173–1D17A, E0000–E0FFF. The list is fixed,
  so that a plan that's accepted now can still be audited years later.

`check_plan`, `select` and `audit` refuse a plan that has a bad name, even in a stratum whose quota
is 0. They fail with `:bad_name(BadName { kind, name, flaw })`, whose text reads like
`stratum "fen\x09" has the hidden character U+0009 in its name`. Nothing is trimmed or changed for
you. The rule doesn't apply to `rank`, or to the identifiers in a report.

**No rule can catch all names that look alike,** such as a Latin and a Cyrillic A, or é written in
two ways. Names are compared byte for byte, so those stay different names.

## Auditing without this package
- The **key** is 16 bytes, and its **commitment** is their SHA-256. Both are published in hex.
- A plot's **rank** is SipHash-2-4 of its identifier's UTF-8 bytes under the key, as an unsigned
  64-bit number. A tool that gives the hash as 8 bytes, as OpenSSL does, gives it little-endian.
- In each stratum, sort by rank and then by the identifier's bytes, and take the first `count`.

## What's proved
For every key, plot list and set of quotas, as long as the call doesn't run out of room:
- Every call in the package ends, and none panics. That includes reading hex and wording an error.
- A plan is accepted exactly when it has none of the faults listed for `check_plan`. So a quota
  larger than its stratum is rejected, and no plots are returned.
- A rejected plan really has the fault that its `PlanError` gives, in the plot or the stratum that
  it names. For a quota that's too large, the count of available plots is right too. For a bad
  name, so is the reason.
- A plan is refused for a bad name exactly when it has one, whatever its other faults. In an audit,
  only a wrong key comes before that.
- Each stratum yields exactly its quota.
- No plot is selected twice, and each is on the list under the stratum that it was selected for.
- No two selected plots have identifiers that differ only by ASCII whitespace at their ends.
- No plot is passed over for one of its stratum that ranks higher, and a tie goes to the lower
  identifier. That's the rank that `rank` returns, which is the SipHash of the whole identifier.
- Reordering the plots or the quotas changes neither whether they're accepted nor which plots are
  returned, or in what order.
- An audit passes exactly when the plan is accepted, the key's SHA-256 is the commitment, and the
  report names each selected plot once and nothing else.
- An audit blames the key exactly when its SHA-256 isn't the commitment. A plot that it blames
  really was reported twice, reported but not selected, or selected but not reported, as it says.
- `key.commitment()` is the key's SHA-256.
- `from_hex` accepts exactly 32 hex digits for a key, or 64 for a commitment, in either case and
  with nothing else. Both are written in lowercase, two digits for each byte, and read back the same.

## What's only tested
- That the package's list of hidden characters is the one above. The proofs take the list as given,
  and a test compares it with Unicode's tables at every code point.
- The wording of errors, and that it's safe to print whatever names a team chose. The proofs stop at
  the `PlanError` or the `Discrepancy`.
- That the hashes match other programs' (OpenSSL and Python), on a few known values. The proofs take
  Stet's `siphash` and `sha256` as given, and rely on the claims of its libraries.
- That each plot is about equally likely to be chosen, over 1,000 keys.
- That a program which prints, logs or JSON-encodes a key, or reads its bytes, doesn't compile.
- That a million plots can be selected from and audited. No test puts a figure on the speed.

When a plan or a report has several faults, the proofs don't say which one is given, except that a
wrong key comes first, and then a bad name.

That nobody can predict ranks without the key, or find a second key for a commitment, rests on
SipHash and SHA-256. Stet's versions of those haven't been reviewed by a cryptographer.
