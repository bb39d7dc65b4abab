# quadrat
This Stet package chooses the plots for an ecology survey, in a way that lets anyone confirm
afterward that the team didn't just pick the convenient ones.

A team lists every **plot** that it could visit, each with an identifier such as W1. Each plot
belongs to one **stratum**, which is a kind of ground such as wetland or slope. Each stratum has a
**quota**, which is how many of its plots to survey, and may have a few **reserves**, which stand in
for plots that can't be reached. The plot list, the quotas and the numbers of reserves are the
team's **plan**.

A secret **key** gives every plot a **rank**, which is a hash of its identifier, and the
lowest-ranked plots of each stratum are selected. Before the season, the team publishes a
**commitment**, which is a fingerprint of the key. It doesn't give the key away, but it shows if
the key is later swapped for another. After the season the team reveals the key, and a reviewer
**audits** the survey by making the selection again.

## A season, in order
Add the package to your program with `stet add PATH/TO/THIS/FOLDER survey/quadrat`. Steps 1 to 5
are the team's, and step 6 is the reviewer's. To watch a whole season first, run
`stet run demo/main.stet` in this folder.

### 1. Publish the plan
Check the plan with `check_plan`, which needs no key, and then publish it. This one asks for two of
six wetland plots, with three reserves. To leave a stratum out of the survey, give it a quota of 0.

```stet fragment
plots = ["W1", "W2", "W3", "W4", "W5", "W6"].map(id => Plot { id, stratum: "wetland" })
quotas = [Quota { stratum: "wetland", count: 2, reserves: 3 }]
quadrat.check_plan(plots, quotas)
```

### 2. Draw a key, and publish its commitment
**Have someone independent draw the key, once the plots, their strata, the quotas and the numbers of
reserves are published.** An audit shows that the key wasn't changed. It can't show that the team
didn't try many keys before it committed to one, or adjust its plan to suit a key that it already
knew, and the package accepts any key.

Use a new key for each survey, and keep `key.reveal_hex()` somewhere safe until the season ends.

```stet fragment
key = SurveyKey.from_bytes(Random.bytes(16)) else panic("a key is 16 bytes")
Console.print("commitment {key.commitment()}")
```

### 3. Select the plots
The same key and plan always select the same plots, whatever order the lists are in.

```stet fragment
chosen = quadrat.select(key, plots, quotas)
for plot in chosen { Console.line("visit {plot.id} ({plot.stratum})") }
```

### 4. Drop any plot that can't be reached
The team **drops** such a plot with a reason, and its stratum's next reserve comes in. That one can
be dropped too, but an audit allows no other substitute. Pass all the drops so far, in any order.

```stet fragment
drops = [Drop { id: chosen[1].id, reason: "flooded" }]
visited = quadrat.revised_selection(key, plots, quotas, drops).map(plot => plot.id)
```

### 5. Reveal the key
After the survey, the team publishes the key, its drops and its **report**, which lists the
identifiers of the plots that it surveyed.

```stet fragment
Console.print("key {key.reveal_hex()}")
Console.print("surveyed {visited.join(", ")}")
```

### 6. Audit the survey
The reviewer needs only what was published. **The commitment covers only the key, so the reviewer
has to use the plan as it was published before the season.** This whole program audits a season
whose key selected W2 and W1. W1 was flooded, and the team was refused access to the first reserve.

```stet
import survey/quadrat { Commitment, Drop, Plot, Quota, SurveyKey }

fn main() {
  // The team published these before the season.
  plots = ["W1", "W2", "W3", "W4", "W5", "W6"].map(id => Plot { id, stratum: "wetland" })
  quotas = [Quota { stratum: "wetland", count: 2, reserves: 3 }]
  commitment_hex = "be45cb2605bf36bebde684841a28f0fd43c69850a3dce5fedba69928ee3a8991"

  // It published these after the season.
  key_hex = "000102030405060708090a0b0c0d0e0f"
  drops = [Drop { id: "W1", reason: "flooded" }, Drop { id: "W4", reason: "access refused" }]
  reported: List<Text> = ["W2", "W5"]

  commitment = Commitment.from_hex(commitment_hex) else panic("a commitment is 64 hex digits")
  key = SurveyKey.from_hex(key_hex) else panic("a key is 32 hex digits")
  replacements = quadrat.audit_with_drops(key, commitment, plots, quotas, drops, reported)

  Console.print("The audit passed.")
  for each in replacements {
    Console.print("{each}")  // Not `Console.line`, which would cut a long reason off.
  }
}
```

Save it as audit.stet in your project, and `stet run audit.stet` prints:

```text
The audit passed.
stratum wetland: dropped W1 ("flooded"), W4 ("access refused"), and surveyed W5
```

If anything doesn't match, the audit fails and says why. Had the report named W6 in place of W5, the
program would have stopped with `plot W6 was reported, but the key doesn't select it`.

**No audit can tell whether a reason is true, and the team knows which reserve is next.** So it
could drop a plot just because it prefers that reserve. A plan should allow few reserves, and a
reviewer has to judge each reason.

## The calls
| Call | What it does |
|-|-|
| `check_plan(plots, quotas)` | It checks a plan before it's published, with no key. It fails with a `PlanError` if a name is bad, a quota is larger than its stratum (alone or with its reserves), a plot is listed twice, or a stratum has no quota or several. |
| `select(key, plots, quotas)` | It rejects the same plans as `check_plan`, and returns the chosen plots by stratum name and then from the lowest rank up. |
| `audit(key, commitment, plots, quotas, reported)` | It confirms the key and the reported identifiers, in any order. It fails with the first `Discrepancy` that it finds, or a `PlanError`. |
| `reserves(key, plots, quotas)` | It returns the reserves, by stratum name and then in the order that they'd be used. |
| `revised_selection(key, plots, quotas, drops)` | It returns each stratum's lowest-ranked plots that aren't dropped, as many as its quota, in `select`'s order. It fails with a `PlanError` or a `DropError`. |
| `audit_with_drops(key, commitment, plots, quotas, drops, reported)` | It audits a report against the revised selection, and returns a `Replacement` for each stratum that has a drop. It blames the key first, then the plan, the drops and the report. |
| `revised_selection_forgiving_case`, `audit_forgiving_case`, `audit_with_drops_forgiving_case` | These take the same arguments as the calls without that ending, and forgive letter case in the drops and the report, as below. They can also fail with an `UnclearId`. |
| `rank(key, id)` | It returns one plot's rank. |
| `SurveyKey.from_hex(text)`, `Commitment.from_hex(text)` | These read what a team published, or return none. |

Choosing 10,000 of a million plots takes about 0.1 s on one core. Auditing 400,000 drops among them
takes about 1 s, or 2 s with case forgiven.

## Reserves and drops
A quota's `reserves` are how many of its stratum's plots may be replaced, which is 0 unless it's
given. The reserves are that many plots, the next in rank after the selection, and they never change
it. Every call refuses a plan whose quota and reserves together exceed the stratum, with
`:too_many_reserves`. A quota that's too large by itself gets `:quota_too_large`.

Drops are refused with a `DropError` in five cases:

| Case | When |
|-|-|
| `:not_listed(id)` | The identifier isn't on the plot list, byte for byte unless case is forgiven. |
| `:dropped_twice(id)` | The plot is dropped more than once. |
| `:bad_reason(BadReason { drop, flaw })` | The reason is bad, as below. |
| `:turn_never_came(id)` | The undropped plots that rank before it already fill the quota. |
| `:too_many_drops(Excess { quota, dropped })` | More of a stratum's plots are dropped than it has reserves. Strata never share reserves. |

An audit calls a plot that's both dropped and reported `:dropped_and_reported`. One that passes
returns a `Replacement { stratum, dropped, surveyed }` for each stratum that has a drop, in order of
name. It holds the drops and the reserves that were surveyed, both in rank order.

Show a replacement to the reviewer by its text, as step 6 does. That's one line, with names written
as errors write them. The text is already safe to print, so use `Console.print`. `Console.line` and
`Log.line` would quote it again, and cut it off after 1,000 bytes.

## Names
A printed list has to show all of each name, or one plot could be listed twice, and a reviewer who
types the list in could get other plots. So a plot's identifier, or a stratum's name on a plot or on
a quota, is bad if:
- it's empty;
- it begins or ends with a space (U+0020), or has two spaces in a row; or
- it holds one of these **hidden characters**, which are controls, other blanks and invisible marks:
  U+0000–001F, 007F–00A0, 00AD, 034F, 061C, 115F–1160, 1680, 17B4–17B5, 180B–180F, 2000–200F,
  2028–202F, 205F–206F, 2800, 3000, 3164, FE00–FE0F, FEFF, FFA0, FFF0–FFF8, 1BCA0–1BCA3,
  1D173–1D17A, E0000–E0FFF. The list is fixed, so that a plan that's accepted now can still be
  audited years later.

Every call that takes a plan refuses one that has a bad name, even in a stratum whose quota is 0. It
fails with `:bad_name(BadName { kind, name, flaw })`, whose text reads like
`stratum "fen\x09" has the hidden character U+0009 in its name`. Nothing is trimmed or changed for
you. The rule doesn't apply to `rank`.

A bad identifier in a report or a drop names no plot, so it gets `:not_selected` or `:not_listed`.
It can look just like a plot's, so the text goes on to say why it isn't, as in
`plot "W1" was reported, but the key doesn't select it: its identifier has the hidden character U+FEFF`.

**No rule can catch all names that look alike,** such as a Latin and a Cyrillic A, or é written in
two ways. Names are compared byte for byte, so those stay different names.

## Reasons
A drop's reason is ordinary writing, in any language and with any spacing, and is returned exactly
as it was given. It's bad only if:
- it has nothing to read, being empty or all spaces and hidden characters (see Names), and then it
  gets the flaw that a name would; or
- it holds a control, a line break or a direction override: U+0000–001F, 007F–009F, 2028–202E or
  2066–2069. Its flaw is then `:hidden_character`, with such a character. This list is fixed too.

In a replacement's text, each reason is whole and in double quotes. Its own quotes, backslashes and
direction marks are escaped as `\xhh`, so a quote is `\x22`. Only the plain `"` ends a reason: marks
that look like it, such as ”, are ordinary writing, and are left as they are.

## Forgiving letter case
In field notes, W1 often comes back as "w1". To accept that, add `_forgiving_case` to the name of
`revised_selection`, `audit` or `audit_with_drops`:

```stet fragment
quadrat.audit_forgiving_case(key, commitment, plots, quotas, ["w1", "s4", "W2"])
```

- An identifier in the report or in a drop may then differ from its plot's in the case of any of the
  letters A to Z. Nothing else is forgiven, so spaces, punctuation and letters such as É still have
  to match. The plan and the reasons are read as usual.
- It counts as its plot, so "w1" and "W1" together are W1 reported twice, dropped twice, or both
  dropped and reported. A plot's rank still comes from its identifier as it's listed.
- Results and faults spell a plot as the list does. An identifier that fits no plot gets
  `:not_selected` or `:not_listed`, spelled as it was given. Faults come in the usual order.
- One that isn't on the list and fits several plots, as "ab" fits "Ab" and "aB", is never guessed
  at. In place of those two faults it gets `UnclearId { source, id, first, second }`, where `source`
  is `:drop` or `:report`, `id` is as it was given, and `first` and `second` are the first two of
  those plots by their bytes. Its text reads like
  `plot ab was reported, but could be Ab or aB, so spell it as it's listed`.

**If a plan lists both "W1" and "w1", a slip of case names the other plot.** A listed spelling always
names its own plot, so if W1 floods and the notes say "w1", it's w1 that's dropped, with no warning.
Such a plan is allowed, and its other plots are forgiven as usual, but it's safer not to have
identifiers that differ only by case.

## Auditing without this package
- The **key** is 16 bytes, and its **commitment** is their SHA-256. Both are published in hex.
- A plot's **rank** is SipHash-2-4 of its identifier's UTF-8 bytes under the key, as an unsigned
  64-bit number. A tool that gives the hash as 8 bytes, as OpenSSL does, gives it little-endian.
- In each stratum, sort by rank and then by the identifier's bytes, and take the first `count`.
- The next `reserves` plots in that order are the stratum's **reserves**.
- To check a **replacement**, go down that order, skipping the dropped plots, until you have
  `count`. The report has to name just those. Each of the stratum's drops has to be a plot that you
  skipped on the way, listed once and with a good reason, and there can't be more of them than
  `reserves`.
- To **forgive case**, first read each identifier that isn't on the list as the plot that differs
  from it only in the case of A to Z, if there's just one.

For example, under the key 000102030405060708090a0b0c0d0e0f, the plots W1 to W6 rank W2, W1, W4, W5,
W6, W3. With a quota of 2 and 3 reserves, the selection is W2 and W1. If W1 and W4 are dropped, the
team surveys W2 and W5. It can't drop W4 alone, since W2 and W1 fill the quota before W4's turn.

## What's proved
Stet's prover has shown that these rules hold for any input, as long as the call doesn't run out of
memory. They're about the plan that a call is given, so they can't show that it's the published one,
or that two identifiers aren't the same piece of ground.

For plans, selections and audits:
- Every call in the package ends, and none panics. That includes reading hex and wording an error
  or a replacement.
- A plan is accepted exactly when it has none of the faults listed for `check_plan`. So a quota
  larger than its stratum is rejected, and no plots are returned.
- A rejected plan really has the fault that its `PlanError` gives, in the plot or the stratum that
  it names. For a quota that's too large or has too many reserves, the count of available plots is
  right too. For a bad name, so is the flaw.
- A plan is refused for a bad name exactly when it has one, whatever its other faults. In an audit,
  only a wrong key comes before that.
- Each stratum yields exactly its quota.
- No plot is selected twice, and each is on the list under the stratum that it was selected for.
- No two selected plots have identifiers that differ only by ASCII whitespace at their ends.
- The plots selected in each stratum are those with the lowest ranks, and a tie goes to the lower
  identifier. A plot's rank is what `rank` returns, which is the SipHash of its whole identifier.
- Reordering the plots or the quotas changes neither whether they're accepted nor which plots are
  returned, or in what order.
- `audit` passes exactly when the plan is accepted, the key's SHA-256 is the commitment, and the
  report names each selected plot once and nothing else.
- An audit blames the key exactly when its SHA-256 isn't the commitment. A plot that it blames
  really was reported twice, reported but not selected, or selected but not reported, as it says.
- `key.commitment()` is the key's SHA-256.
- `from_hex` accepts exactly 32 hex digits for a key, or 64 for a commitment, in either case and
  with nothing else. Keys and commitments are written in lowercase, two digits for each byte, and
  read back the same.

For reserves and drops:
- The reserves are exactly the plots that rank next after each stratum's quota, by stratum name and
  then by rank. Their number doesn't change the selection of an accepted plan.
- With no drops, `revised_selection` returns the same plots as `select`.
- The drops for an accepted plan are refused exactly when they have one of the five faults above.
  The fault that's given is true, and so are its numbers. So no stratum drops more than its
  reserves.
- A reason is bad exactly as described above, and any good name is a good reason.
- After drops, each stratum yields exactly its quota, and no plot is selected twice, outside its
  stratum or after it's dropped. The plots are in the usual order.
- A plot comes in only if it's one of the reserves, and every plot before it in its stratum is
  selected or dropped.
- One more accepted drop takes out just that plot, and brings in just one, from the same stratum.
- Reordering the plots, the quotas or the drops changes neither whether they're accepted nor the
  revised selection.
- `audit_with_drops` passes exactly when the key is the committed one, the plan and the drops are
  accepted, and the report names each plot of the revised selection once and nothing else. If
  several are wrong, it blames the key first, then the plan, the drops and the report. What it says
  of a plot is true, and it never gives `:not_selected` for a dropped plot.
- An audit that passes returns a `Replacement` for each stratum that has a drop, in order of name.
  It lists exactly that stratum's drops with their reasons, and its reserves that were reported,
  both in rank order.
- A reason, once it's put in quotes for a replacement's text, has no double quote inside them, and
  none of U+0000–001F. Putting the line together from those is only tested.

With case forgiven:
- An identifier that's on the list counts as that plot. One that isn't counts as the plot that
  differs from it only in the case of A to Z, if there's just one, and otherwise as no plot. The
  order of the list doesn't matter.
- Each call gives the result or the fault that you'd get by retyping those identifiers as they're
  listed, changing nothing else, and making the ordinary call. So all the rules above still hold.
- The one exception is that `:not_listed` or `:not_selected` becomes an `UnclearId`, exactly when
  its identifier isn't on the list and fits several plots. That fault has the same identifier, says
  rightly whether it's a drop's or the report's, and gives the first two of those plots.
- A plot's rank comes from its identifier as it's listed, however a drop spells it.
- Drops and reports that pass the ordinary calls also pass these, with the same result.

## What's only tested
Tests try some inputs, and not all of them. These things are tested, and not proved:
- The package's lists of hidden characters, and of those that a reason can't hold, are the ones
  above. The proofs take the lists as given, and tests compare them with Unicode's tables and Stet's
  own at every code point.
- Errors and replacements are worded as shown, and are safe to print whatever names and reasons a
  team chose. An error says why an identifier is bad, and each reason reads back whole from between
  its quotes. The proofs stop at the fault or the `Replacement`.
- The hashes match other programs' (OpenSSL and Python), on a few known values. The proofs take
  Stet's `siphash` and `sha256` as given, and rely on the claims of its libraries.
- Each plot is about equally likely to be chosen, over 1,000 keys.
- A program that prints, logs or JSON-encodes a key, or reads its bytes, doesn't compile.
- A million plots can be selected from and audited, with or without drops, and with case
  forgiven. No test puts a figure on the speed.
- The program in step 6 prints what's shown.

When a plan, the drops or a report have several faults, the proofs don't say which one is given,
except that a plan's bad name comes before its other faults.

That nobody can predict ranks without the key, or find a second key for a commitment, rests on
SipHash and SHA-256. Stet's versions of those haven't been reviewed by a cryptographer.

## Working on the package
quadrat.stet has the public calls and their claims, and proved.stet has the other promised rules,
with their lemmas in proofs/. The tests on a subject are beside its module, as reasons.tests is
beside reasons.stet. They share fixtures.tests, cross_checks.tests, helpers.tests and the slow,
obvious versions of the rules in plain.tests. NOTES.md has the rules that a change has to keep.
Check a change with `stet prove --thorough`, and then `stet test --thorough --scripts`.
