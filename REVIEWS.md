# Reviews

## 2027-01-07, at e0b82ff
**No bug found.**

### What was tried
All of it went through a separate program that added the package with `stet add`.
- 20,000 random seasons through all nine calls that take a plan, against a Python model with its own
  SipHash, written from README.md's rules. They had tied ranks, empty plans, quotas of 0 and 2^56,
  long and non-ASCII names, plots that differ only by case, drops of reserves, and faults in the
  key, plan, drops and report. Every result matched, and every error named a real fault.
- Every Unicode character, in a plot's identifier and in a report. Just README.md's list is refused,
  and no error's text held a raw control, line separator or direction override.
- A million plots: in one stratum, in 500,000 and in a million, all alike but for case, and with the
  last one repeated. Also 1,500-byte identifiers, and only high ranks in reverse order. The slowest
  call took 2.3 s.
- README.md's example, which runs as it's printed, and getting a key into text by way of a list, a
  tuple, a record, a failure or `trace`, none of which shows it.

### Known gaps, for the owner to decide
README.md or NOTES.md names each of these, and each could hurt a user. Unless a case says otherwise,
the key is 000102030405060708090a0b0c0d0e0f, and the plan is W1 to W6 with a quota of 2 and 3
reserves, which selects W2 and W1.

1. **A team that draws its own key can choose its plots.** Wanting W3 and W6, I counted keys up from
   zero. The fifth, 00000000000000000000000000000004, selects them, and its audit passes. Only
   README.md's advice to have someone independent draw the key prevents this.
2. **The commitment doesn't cover the plan.** With W1 left off the list, the report W2, W4 passes
   under the same commitment. With the reserves raised to 4, so do four drops and the report W6, W3.
   The reviewer has to compare the plan with the published one. Should a plan have a digest too?
3. **Drops can steer a survey.** Dropping W2, W1 and W4, each with the reason ".", passes with the
   report W5, W6. The audit does return the three drops for the reviewer to judge.
4. **One plot can be listed twice under names that look alike,** which gives it two chances. With a
   quota of 2, a plan of just A1 in Latin and in Cyrillic selects both, and passes its audit. So
   does é1 written in two ways, and W1 beside W1 followed by U+FFF9, U+13430 or U+1D159. Those three
   are meant to have no visible form, but aren't on the fixed list of hidden characters.
5. **With case forgiven, a slip can still name another plot, if a plan lists both spellings.** The
   wetland has W1, W2 and W4 (quota 2), and the slope has w1 and w3 (quota 1), each with 1 reserve.
   If W1 floods and the notes say "w1", `revised_selection_forgiving_case` drops the slope's w1,
   brings in w3 and keeps W1, with no warning. `check_plan` doesn't point out such pairs. This is
   the open question in NOTES.md.
6. **Two true errors can look false to a reviewer.** The rule for names doesn't apply to a report,
   so W1 followed by U+200B gets what shows as `plot "W1" was reported, but the key doesn't select
   it`, though W1 is selected. Only the quotes hint at the cause. And with case forgiven and both Ab
   and aB selected, the report "ab", "aB" gets the same words for ab, with no mention of Ab.
7. **Some ordinary writing is refused as a reason.** The Persian for flooding is spelled with
   U+200C, and so gets `:bad_reason`. The team would have to respell it.

## 2027-01-07, a second review, at 7b6dc23
**No bug found.**

### What was tried
This looked where the first review didn't, again through separate programs that add the package.
- Every set of drops with every report, for six plots and each quota and number of reserves that
  fits them. Of those 114,688 seasons, both audits with drops passed just the 127 that README.md's
  check by hand passes, with the right replacements.
- Plans built from a known answer, with one plot too few, just enough or one spare under the rank
  that the selection guesses as its cutoff. Also identifiers of each length from 1 to 600 bytes,
  which came out in the order that the `openssl` command gives them.
- Earlier versions, for NOTES.md's rules 13 and 19. On 5,000 seasons each, 756f2e3 (before reserves)
  and cab0070 (before forgiving case) gave today's results and error texts, byte for byte. So did
  today's code built for WebAssembly and with `--dev`.
- Fairness of the whole draw. Over 60,000 random keys, and 60,000 counted up from zero, the 120 ways
  to draw two plots and a reserve from six came up evenly (chi-squared 126 and 116, where 119 is
  expected).
- Shapes that could be slow, on 90,000 to 500,000 plots: grid references, UUIDs, identifiers and
  strata with long shared beginnings or ends, one huge stratum among 200,000 tiny or empty ones, and
  a quota of 1 dropped 299,999 times. The slowest call took 1.9 s. Identifiers made to collide in
  Stet's own Map weren't tried.
- Sixteen tasks that share a plan, 200 times over, which gave the same answers with no growth in
  memory. Errors with very long names, by `Log.line` and out of `main`, which keep their last words.
  Getting at a key by a pattern, a Box, a Frozen, `==`, or a record saved as JSON or bytes, none of
  which compiles.
- `stet release --scripts` on a clean copy, and `stet prove deps` in an importer. Both pass.

### More for the owner to decide
These follow the seven gaps above, and use the same key and plan.

8. **A reason can pass for more of the verdict, if it's printed as the demonstration prints it.**
   Dropping W1 for `flooded), W2 (landslip` passes with the report W2, W4. The format in
   demo/main.stet's `review` then shows `W1 (flooded), W2 (landslip)`, though W2 wasn't dropped. The
   demonstration's own reason is fixed, so this only hurts someone who copies it. README.md's example
   puts the reason in quotes, but shows just its first 1,000 bytes. Should a `Replacement` have a
   safe text of its own, as the errors do?
9. **A program from before reserves may need an edit.** One that calls `audit` and matches all four
   of the old discrepancies runs at 756f2e3. Since reserves were added it doesn't compile until it
   covers `:dropped_and_reported`, which `audit` never gives. That ticket said such programs "don't
   have to mention reserves or drops", but it also asked for the new discrepancy, and the compiler
   points to the match. So this isn't counted as a bug.
10. **Some ordinary English and French is refused as a reason too,** as in gap 7. "Flooded.  No
    access", with two spaces after the stop, gets `:bad_reason`, and so does a no-break space before
    a colon. That's the rule, but it fails the whole audit until someone retypes the team's notes,
    which is what the ticket on letter case set out to avoid.
