# Notes

## Rules that must always hold
1. Each stratum yields exactly its quota of plots.
2. A quota larger than its stratum is rejected before any plot is chosen.
3. No plot is selected twice, or for a stratum that isn't its own.
4. No plot is passed over for one of its stratum that ranks higher, and a tie goes to the lower
   identifier.
5. The same key and plot list select the same plots, whatever order the list is in.
6. An audit passes only for the key that was committed to and exactly the plots that it selects, and
   an honest survey of an accepted plan always passes.
7. The rank that a reviewer gets from `rank` is the one that the selection used.
8. A rejected plan or a failed audit never blames a key, a plot or a stratum that isn't at fault.
9. A key or a commitment reads back from its published text, and only hex digits are accepted.
10. A key has no text form but `reveal_hex`.
11. No identifier or stratum name can rewrite an error's text on a reviewer's screen.
12. A plan with a bad name, as README.md defines it, is always refused, and a good name is never
    blamed as bad.
13. A plan that's accepted keeps its plots, their order and its verdict in an audit, in every later
    version. So the list of hidden characters never changes.

## Other rules
- Identifiers and stratum names are compared byte for byte, with no trimming or case folding, so
  "W1" and "w1" are two plots, and "W10" comes before "W2".
- An identifier has to be unique across the whole list, and not only within its stratum.
- A quota may be 0, which is how to leave a stratum out. A stratum with no plots may have that quota.
- An audit allows no substitute for a plot that couldn't be reached.
- A plan with several faults is rejected for just one of them, which is a bad name if it has any.
  Beyond that, which one can depend on the order of the lists, and `check_plan` may name a different
  one from `select` and `audit`.
- An error's text gives a plain name such as W1 as it is, and any other in quotes, with quotes,
  backslashes and control characters as `\xhh`. It cuts a name off after 1,000 bytes. The `PlanError`
  or the `Discrepancy` itself holds the exact name.
