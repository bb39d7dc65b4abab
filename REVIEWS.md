# Reviews

## 2027-01-07, at e0b82ff
**No bug found.**

### What was tried
All of it went through a separate program that added the package with `stet add`.
- 20,000 random seasons through all nine calls that take a plan, against a Python model with its own
  SipHash, written from README.md's rules. They had tied ranks, empty plans, quotas of 0 and 2^56,
  long and non-ASCII names, plots that differ only by case, drops of reserves, and faults in the
  key, plan, drops and report. Every result matched, and every error named a real fault.
- Every Unicode character, in a plot's identifier and in a report. Just README.md's list is refused,
  and no error's text held a raw control, line separator or direction override.
- A million plots: in one stratum, in 500,000 and in a million, all alike but for case, and with the
  last one repeated. Also 1,500-byte identifiers, and only high ranks in reverse order. The slowest
  call took 2.3 s.
- README.md's example, which runs as it's printed, and getting a key into text by way of a list, a
  tuple, a record, a failure or `trace`, none of which shows it.

### Known gaps, for the owner to decide
README.md or NOTES.md names each of these, and each could hurt a user. Unless a case says otherwise,
the key is 000102030405060708090a0b0c0d0e0f, and the plan is W1 to W6 with a quota of 2 and 3
reserves, which selects W2 and W1.

1. **A team that draws its own key can choose its plots.** Wanting W3 and W6, I counted keys up from
   zero. The fifth, 00000000000000000000000000000004, selects them, and its audit passes. Only
   README.md's advice to have someone independent draw the key prevents this.
2. **The commitment doesn't cover the plan.** With W1 left off the list, the report W2, W4 passes
   under the same commitment. With the reserves raised to 4, so do four drops and the report W6, W3.
   The reviewer has to compare the plan with the published one. Should a plan have a digest too?
3. **Drops can steer a survey.** Dropping W2, W1 and W4, each with the reason ".", passes with the
   report W5, W6. The audit does return the three drops for the reviewer to judge.
4. **One plot can be listed twice under names that look alike,** which gives it two chances. With a
   quota of 2, a plan of just A1 in Latin and in Cyrillic selects both, and passes its audit. So
   does é1 written in two ways, and W1 beside W1 followed by U+FFF9, U+13430 or U+1D159. Those three
   are meant to have no visible form, but aren't on the fixed list of hidden characters.
5. **With case forgiven, a slip can still name another plot, if a plan lists both spellings.** The
   wetland has W1, W2 and W4 (quota 2), and the slope has w1 and w3 (quota 1), each with 1 reserve.
   If W1 floods and the notes say "w1", `revised_selection_forgiving_case` drops the slope's w1,
   brings in w3 and keeps W1, with no warning. `check_plan` doesn't point out such pairs. This is
   the open question in NOTES.md.
6. **Two true errors can look false to a reviewer.** The rule for names doesn't apply to a report,
   so W1 followed by U+200B gets what shows as `plot "W1" was reported, but the key doesn't select
   it`, though W1 is selected. Only the quotes hint at the cause. And with case forgiven and both Ab
   and aB selected, the report "ab", "aB" gets the same words for ab, with no mention of Ab.
7. **Some ordinary writing is refused as a reason.** The Persian for flooding is spelled with
   U+200C, and so gets `:bad_reason`. The team would have to respell it.
