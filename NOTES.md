# Notes

## Open questions
None.

## Rules that must always hold
1. Each stratum yields exactly its quota of plots, after drops too.
2. A quota that's larger than its stratum, alone or with its reserves, is rejected before any plot
   is chosen.
3. No plot is selected twice, or for a stratum that isn't its own, after drops too.
4. No plot is passed over for one of its stratum that ranks higher, unless it's dropped, and a tie
   goes to the lower identifier. So a reserve comes in only when every plot before it in its stratum
   is selected or dropped.
5. The same key, plan and drops select the same plots, whatever order any list is in.
6. An audit passes only for the key that was committed to and exactly the plots that it selects
   after any drops, and an honest survey always passes if its plan and its drops are accepted.
7. The rank that a reviewer gets from `rank` is the one that the selection used.
8. A rejected plan, a refused drop or a failed audit never blames a key, a plot or a stratum that
   isn't at fault. Faults come in this order: the key, the plan, the drops, the report.
9. A key or a commitment reads back from its published text, and only hex digits are accepted.
10. A key has no text form but `reveal_hex`.
11. No identifier, stratum name or reason for a drop can rewrite the text of an error or a
    replacement on a reviewer's screen, start a new line, or pass for another drop or another part
    of the verdict.
12. A plan with a bad name, as README.md defines it, is always refused, and a good name is never
    blamed as bad.
13. A plan that's accepted keeps its plots, their order and its verdict in an audit, in every later
    version. So neither the list of hidden characters nor the list that a reason can't hold ever
    changes. The owner made one exception, for reasons that once failed by the rule for names.
14. Reserves never change the selection.
15. No stratum drops more plots than its published reserves, and no plot is dropped before its turn.
16. One more accepted drop takes out just that plot and brings in just one, from the same stratum,
    so no visit that's already made is wasted.
17. An audit that passes shows the reviewer every drop with its whole reason, and every reserve
    that was surveyed.
18. Forgiving case never changes a plot's rank, which comes from its identifier as it's listed.
19. A program that doesn't ask for case to be forgiven gets exact matching, and needs no edit. So its
    calls get no new type of failure, and their faults no new case.
20. Forgiving case never takes one listed plot for another, so drops and reports that pass without
    it pass with it, with the same answer.
21. A reason is refused only if it's bad as README.md defines it. Any other is returned exactly as
    it was given.
22. An error about a bad name or identifier says why it's bad, since a screen may not show that.
23. With case forgiven, a listed spelling always names its own plot, and nothing is guessed. An
    identifier that isn't listed and fits several plots gets a fault of its own, even if just one of
    them is selected, and is never called unselected or unlisted.

## Other rules
- A plan's identifiers and stratum names are compared byte for byte, with no trimming or case
  folding, so "W1" and "w1" are two plots, and "W10" comes before "W2".
- An identifier in a report or a drop is compared the same way, unless the caller asks for case to
  be forgiven. Then it may differ from its plot's in the case of A to Z, and counts as that plot.
  Results and faults spell a plot as it's listed, and an identifier that names none as it was given.
- An identifier has to be unique across the whole list, and not only within its stratum.
- A quota may be 0, which is how to leave a stratum out. A stratum with no plots may have that
  quota.
- A plot that couldn't be reached can only be replaced by dropping it, which brings in its stratum's
  next reserve. An audit allows no other substitute.
- A stratum whose quota is 0 may have reserves, but their turn never comes.
- A plan with several faults is rejected for just one of them, which is a bad name if it has any.
  Beyond that, which one can depend on the order of the lists, and `check_plan` may name a different
  one from the other calls.
- Drops with several faults are refused for just one of them, which can depend on their order.
- A reason that has nothing to read gets the flaw that it would as a name, even if it holds a
  control too. So a space and then a line feed has a stray space.
- An error's text gives a plain name such as W1 as it is, and any other in quotes, with quotes,
  backslashes and control characters as `\xhh`. It cuts a name off after 1,000 bytes. The error
  itself holds the exact name.
