# Notes

## Open questions
- Is 50 s of refusals enough? An inventory that refuses every call with `Retry-After: 1` has to fail
  the run within a minute, and until it answers, a strict limit looks just the same. So a limit that
  keeps asking for a second, but needs over 50 s, fails the run. One that asks for the time that it
  needs is always waited for.

## Rules that must always hold
1. Team totals plus unassigned costs equal the bill, to the cent, with any policy or none.
2. A team pays for a resource only for the hours in which it owned or used it. The one
   exception is a share that a policy gives it.
3. A shared platform's users pay in proportion to their usage, and rounding never moves a whole
   cent from one team to another.
4. Costs caught in a circle of sharing rules are reported, and no team pays for them.
5. Every amount on a statement traces back to a line of the bill, and each line is accounted for
   exactly once.
6. Statements come from one whole issue of the bill, and never from a mix or a part.
7. A run's statements appear all together or not at all, and no run changes an earlier one's.
8. A run that's refused for a bad record says which record, and saves nothing.
9. A period whose times can be read, and lie outside the bill's time, never stops a run or changes a
   statement.
10. No team pays more because some of a platform's usage was passed over.
11. A policy only moves costs that would be unassigned without it. It never changes what the
    inventory gives a team, or assigns costs caught in a circle.
12. Every share that a policy gives names its rule.
13. A run with a bad policy calls neither service, and saves nothing.
14. In breakdown.csv, a share counts only under its own team and its own charge's description.
15. Each amount in breakdown.csv is less than a cent from the sum of the shares that it stands for.
16. A team's rows in breakdown.csv add up to its total in totals.csv, and so do the unassigned rows.
    So what's posted to the ledger equals the bill, to the cent.
17. No statement rests on an answer that the inventory marked as incomplete.
18. No team's name is blank, in any file or in the summary.
19. A rate limit changes only how long a run takes, if waiting as told gets through.

## Other rules
- The two services' APIs are as README.md defines them.
- A share is caught in a circle if it would be handed to a resource from which the rules lead back,
  even when little would come back, since a circle is for people to fix. A team that uses a platform
  in the circle directly still pays its own share.
- A platform's child follows the platform's sharing rule, unless it has an owner or usage of its
  own. So a child with no owner that uses its own parent is a circle.
- A platform that nobody used is paid for by its owner, or else by whoever pays for its parent.
- A line that names no resource, such as tax or support, stays unassigned unless a line rule takes
  it.
- A statement keeps a row for each share, with its whole trail, however large that makes it.
- A charge whose start and end are equal goes to whoever pays for the resource at that moment.
- Times count to the microsecond, and any finer digits are dropped. They aren't rounded to hours.
- A credit is divided as a charge for the same hours would be, so a team's total may be negative.
- A charge dated outside the bill's month is divided by who owned the resource on its own dates.
- Shares are kept in trillionths. Only their sums are rounded to cents, and the odd cents go to the
  totals that are nearest to their next cent. The unassigned total takes part like a team's.
- In breakdown.csv, a team's odd cents go to its rows that are nearest to their next cent, and in a
  tie to the earlier row. A row whose shares come to whole cents is never moved.
- The teams' totals win over each description's sum, as the owner has settled. Both can't always be
  exact: if two teams halve a cent of Tax and two others a cent of Support, the first two may get
  both cents.
- The breakdown compares and orders descriptions as the bill has them, before any `'` is added.
- A circle is judged moment by moment, and may include parents. A platform that uses itself is one.
- A new record of a resource that's in a circle cuts rows, even if it changes nothing. Resources
  behind a circle have no say in the order of a statement's rows or of a trail's steps.
- Where two of a resource's periods overlap, those hours are unassigned even if the two agree.
- A period that ends before it starts covers its earlier time but not its later one. A bad period
  whose two times are equal covers no moment, so it's always skipped.
- A warning gives its period's times in UTC. Every resource that's looked up can get one, even if no
  money reaches it. Warnings come before the summary, and also if that can't be printed.
- An unknown heading in a usage makes its period bad even if it's null or has nothing under it.
- An answer that isn't JSON in UTF-8 has no times that can be read, so it fails the run even if the
  fault is in an old period.
- An inventory's answer is incomplete even if its `errors` or `next` is 0 or false, or it has every
  resource that was asked for. One that has either field twice is refused.
- White space is Unicode's White_Space, so a zero-width space is a name. A blank team makes a usage
  bad even if it used 0 units. A resource's id may be all white space.
- A file's name has the team's letters and digits in lower case, with a number added if that's
  taken.
- In the CSV files, text that a spreadsheet would run or turn into a number gets a `'` before it.
  An id such as `vm-1` doesn't, and so nor does `MAR12`, which a spreadsheet shows as a date.
- After a reissue the download waits 2 s and starts over, and it gives up after five downloads. A
  reissue that comes after the download has ended needs a new run.
- If a page can't be had, the provider gets 2 s to show that it was reissued before the run fails.
- A call is tried up to five times, for 60 s each, and an answer may be up to 1 GiB. The inventory's
  refusals for a rate limit don't count among those. Each is followed by a wait of a second to a
  day, as it asks, and nothing is printed meanwhile.
- A bill is refused if its charges and credits, without their signs, come to over 90 quadrillion.
- A policy leaves the rows that the inventory gives a team exactly as they are. That team's total
  can still move by a cent, since all the totals are rounded together.
- In a policy, a field that may be left out may be null, and `"by_cost": false` is the same as
  leaving it out. Empty text isn't a time.
- A policy's weight may be written as 2.0 or 2e3, but not in quotes. Like usage, it has to be below
  2^63.
- A base for `by_cost` is the sum of shares as the statements show them, in trillionths. So three
  thirds of a cent may be just under a cent. All that's unassigned makes one base, whatever its
  reasons.
- The part of a `by_cost` charge that stays unassigned names its rule too. A rule that gave only
  such parts is unused, and one whose shares for teams come to nothing shows 0.00.
- The summary rounds each rule's sum by itself, with half a cent going away from zero. A policy with
  no rules adds no section.
