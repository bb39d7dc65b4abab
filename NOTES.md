# Notes

## Rules that must always hold
1. Each stratum yields exactly its quota of plots, after drops too. No plot is selected twice, or
   for a stratum that isn't its own.
2. A quota that's larger than its stratum, alone or with its reserves, is rejected before any plot
   is chosen.
3. No plot is passed over for one of its stratum that ranks higher, unless it's dropped, and a tie
   goes to the lower identifier. So reserves never change the selection, and one comes in only when
   every plot before it in its stratum is selected or dropped.
4. The rank that a reviewer gets from `rank` is the one that the selection used. It comes from the
   plot's identifier as it's listed, however a drop or a report spells that.
5. The same key, plan and drops select the same plots, whatever order any list is in.
6. No stratum drops more plots than its published reserves, and no plot is dropped before its turn.
7. One more accepted drop takes out just that plot and brings in just one, from the same stratum,
   so no visit that's already made is wasted.
8. An audit passes only for the key that was committed to and exactly the plots that it selects
   after any drops, and an honest survey always passes if its plan and its drops are accepted.
9. An audit that passes shows the reviewer every reserve that was surveyed, and every drop with its
   whole reason, exactly as it was given.
10. A rejected plan, a refused drop or a failed audit never blames a key, a plot or a stratum that
    isn't at fault. Faults come in this order: the key, the plan, the drops, the report.
11. A plan with a bad name is always refused, and so is a drop with a bad reason, as README.md
    defines them. A good name or reason is never blamed as bad. An error about a bad name or
    identifier says why it's bad, since a screen may not show that.
12. No identifier, stratum name or reason for a drop can rewrite the text of an error or a
    replacement on a reviewer's screen, start a new line, or pass for another drop or another part
    of the verdict.
13. Letter case is forgiven only in the calls that say so, and no other call has a failure or a
    fault for it. A listed spelling always names its own plot, so drops and reports that pass the
    exact calls pass these too, with the same answer. Nothing is guessed: an identifier that isn't
    listed and fits several plots gets a fault of its own, even if just one of them is selected, and
    is never called unselected or unlisted.
14. A key has no text form but `reveal_hex`. A key or a commitment reads back from its published
    text, and only hex digits are accepted.
15. A plan that's accepted keeps its plots, their order and its verdict in an audit, in every later
    version. So neither the list of hidden characters nor the list that a reason can't hold ever
    changes.

## Other rules
- Identifiers and stratum names are put in order by their bytes, so "W10" comes before "W2".
- An identifier has to be unique across the whole list, and not only within its stratum.
- A stratum with no plots may have a quota of 0.
- A stratum whose quota is 0 may have reserves, but their turn never comes.
- If a plan has several faults and no bad name, the one that's given can depend on the order of the
  lists, and `check_plan` may name a different one from the other calls. Among several faults in the
  drops, it can depend on their order too.
- A reason that has nothing to read gets a name's flaw even if it holds a control too. So a space
  and then a line feed has a stray space.
- An error's text gives a plain name such as W1 as it is, and any other in quotes, with quotes,
  backslashes and control characters as `\xhh`. It cuts a name off after 1,000 bytes. The error
  itself holds the exact name.
