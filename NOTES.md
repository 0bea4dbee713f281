# Notes

## Open questions
1. **What do the two services really look like?** SPEC.md names no provider and no inventory, so
   README.md defines a small JSON API for each.
2. **How much of a cost is "caught in a circle"?** We leave unassigned each share that would be
   handed to a resource from which the rules lead back. A team that uses a platform in the circle
   directly still pays its own share. The other reading leaves the whole platform unassigned.
3. **Does a platform's child follow the platform's sharing rule?** We say yes, unless the child has
   an owner or usage of its own. So a cluster's nodes are paid for by the cluster's users.
4. **Who pays for a platform that nobody used?** Its owner, or else whoever pays for its parent.
5. **Who pays for a line that names no resource,** such as tax or support? Nobody: it's unassigned.

## Rules that must always hold
1. Team totals plus unassigned costs equal the bill, to the cent.
2. A team pays for a resource only for the hours in which it owned or used it.
3. A shared platform's users pay in proportion to their usage, and rounding never moves a whole
   cent from one team to another.
4. Costs caught in a circle of sharing rules are reported, and no team pays for them.
5. Every amount on a statement traces back to a line of the bill, and each line is accounted for
   exactly once.
6. Statements come from one whole issue of the bill, and never from a mix or a part.
7. A run's statements appear all together or not at all, and no run changes an earlier one's.

## Other rules
- A charge whose start and end are equal goes to whoever pays for the resource at that moment.
- Times count to the microsecond, and any finer digits are dropped. They aren't rounded to hours.
- A credit is divided as a charge for the same hours would be, so a team's total may be negative.
- A charge dated outside the bill's month is divided by who owned the resource on its own dates.
- Shares are kept in trillionths. Only totals are rounded to cents, and the odd cents go to the
  totals that are nearest to their next cent. The unassigned total takes part like a team's.
- A circle is judged moment by moment, and may include parents. A platform that uses itself is one.
- Where two of a resource's periods overlap, those hours are unassigned even if the two agree.
- Team names are compared exactly. A file's name has the team's letters and digits in lower case,
  with a number added if that's taken.
- In the CSV files, text that a spreadsheet would run or turn into a number gets a `'` before it.
- After a reissue the download waits 2 s and starts over, and it gives up after five downloads. A
  reissue that comes after the download has ended needs a new run.
- If a page can't be had, the provider gets 2 s to show that it was reissued before the run fails.
- A call is tried up to five times, for 60 s each, and an answer may be up to 1 GiB.
- A bill is refused if its charges and credits, without their signs, come to over 90 quadrillion.
