# Notes

## Rules that must always hold
1. Team totals plus unassigned costs equal the bill, to the cent, with any policy or none. Each of
   those totals is also the sum of its rows in breakdown.csv, so the ledger gets exactly the bill.
2. A team pays for a resource only for the hours in which it owned or used it. The one
   exception is a share that a policy gives it, and every such share names its rule.
3. A shared platform's users pay in proportion to their usage. None of that usage is passed over,
   and rounding never moves a whole cent from one team to another.
4. Costs caught in a circle of sharing rules are reported, and no team pays for them, even by a
   policy.
5. A policy only moves costs that would be unassigned without it. It never changes what the
   inventory gives a team.
6. Every amount on a statement traces back to a line of the bill, and each line is accounted for
   exactly once.
7. Each amount in breakdown.csv stands for just its own team's shares of charges with its own
   description, and is less than a cent from their sum.
8. Statements come from one whole issue of the bill, never from a mix or a part, and never from an
   answer that the inventory marked as incomplete.
9. A run's statements appear all together or not at all, and no run changes an earlier one's.
10. A refused run saves nothing. If that's for a bad record, it says which. If it's for a bad
    policy, it calls neither service.
11. A period whose times can be read, and lie outside the bill's time, never stops a run or changes
    a statement.
12. No team's name is blank, in any file or in the summary.
13. An inventory's rate limit changes only how long a run takes, if waiting as told gets through.
    The exception is a limit that refuses one lookup at least five times in a row, over 50 s or
    more. That fails the run, since it looks just like an inventory that will never answer.

## Other rules

### Who pays
- A platform that nobody used is paid for by its owner, or else by whoever pays for its parent.
- A share is caught in a circle if it would be handed to a resource from which the rules lead back,
  even when little would come back. A team that uses a platform in the circle directly still pays
  its own share. A circle is judged moment by moment, and may include parents. So a platform that
  uses itself is one, and so is a child with no owner or usage that uses its own parent.
- Resources behind a circle have no say in the order of a statement's rows or of a trail's steps.
- Where two of a resource's periods overlap, those hours are unassigned even if the two agree.
- A charge is divided by who had the resource on its own dates, even outside the bill's month. A
  credit is divided as a charge for the same hours would be, so a team's total may be negative.
- Times count to the microsecond, and any finer digits are dropped.

### Rounding
- Shares are kept in trillionths, and only their sums are rounded to cents. The odd cents go to the
  sums that are nearest to their next cent, and in a tie to the earlier row. A sum that's in whole
  cents is never moved. That goes for the totals, and then for each one's rows in breakdown.csv.
- The totals are rounded together, including the unassigned one. So a policy can move a team's total
  by a cent without changing its rows.
- A base for `by_cost` is the sum of shares in trillionths, so three thirds of a cent may be just
  under a cent. All that's unassigned makes one base, whatever its reasons.
- The summary rounds each rule's sum by itself, with half a cent going away from zero.

### The services
- A call may take 60 s, and an answer may be up to 1 GiB. A call to the provider is tried up to five
  times, and refusals for a rate limit count among those. A lookup fails after five calls in a row
  with no answer, or five faults such as a 500. Its refusals count as neither, and each is followed
  by a wait of at least a second. A fault starts the count of refusals, and their 50 s, afresh.
- After a reissue the download waits 2 s and starts over, and it gives up after five downloads. If a
  page can't be had, the provider gets 2 s to show that it was reissued before the run fails. A
  reissue that comes after the download has ended needs a new run.
- A bill is refused if its charges and credits, without their signs, come to over 90 quadrillion.
- An answer that isn't JSON in UTF-8 fails the run, even if the fault is in an old period.
- An inventory's answer is incomplete even if its `errors` or `next` is 0 or false, or it has every
  resource that was asked for. One that has either field twice is refused.
- A usage is bad even if its unknown heading is null or has nothing under it, or its blank team used
  0 units. A zero-width space isn't white space, and a resource's id may be all white space.
- A period that ends before it starts covers its earlier time but not its later one. A bad period
  whose two times are equal covers no moment, so it's always skipped.
- A warning gives its period's times in UTC. Every resource that's looked up can get one, even if no
  money reaches it. Warnings come before the summary, and also if that can't be printed.

### Policies
- A field that may be left out may be null, and `"by_cost": false` is the same as leaving it out.
  Empty text isn't a time.
- A weight may be written as 2.0 or 2e3, but not in quotes. Like usage, it has to be below 2^63.
- The part of a `by_cost` charge that stays unassigned names its rule too.
- In the summary, a rule whose shares for teams come to nothing shows 0.00 and not "unused". A
  policy with no rules adds no section.

### The files
- A file's name has the team's letters and digits in lower case, with a number added if that's
  taken.
- Text that a spreadsheet would run or turn into a number gets a `'` before it. An id such as `vm-1`
  doesn't, and nor does `MAR12`, which a spreadsheet shows as a date. The breakdown compares and
  orders descriptions before any `'` is added.
