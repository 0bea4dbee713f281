# Reviews

## 2027-01-07, of 9ef67d1
I found one bug, which is about time, and no wrong amount.

### Bug: resources behind a circle cost minutes, though no money reaches them
The bill is for 2026-12, with no policy. Every period starts on 2026-12-01 and has no end, unless it
says otherwise. Like the demo, both inputs have a circle of `logs` and `ci`:

- Each machine `vm-N` has the parent `logs`, and one charge of 100.00 for the whole month.
- The usage of `logs` is `{"teams": {"ads": 50, "search": 45}, "resources": {"ci": 5}}`.
- The usage of `ci` is 1 for the resource `logs`, and 1 for each resource `job-N`.
- ads owns each job. Neither the jobs nor `ci` have any charges.

| Input | It took | For comparison |
|-|-|-|
| A. 20 machines and 4,000 jobs. Job N's period starts 10 × N minutes into the month | **212 s**, and wrote 51 MB | 0.1 s and 13 KB if the jobs all start on the 1st |
| B. 1,000 machines and 500 jobs. `ci` has a period for each of the 744 hours | **182 s**, and wrote 486 MB | 7.7 s with no jobs, for the same totals and 486 MB |

**The right answer** is the same totals in seconds. All month, each charge gives 50.00 to ads, 45.00
to search and 5.00 to the circle. What `logs` hands to `ci` is caught, so no job gets any of it or
is named on a statement. A has just 20 charges, and the services send under 400 KB. README.md said
that time keeps in proportion to what's read and written, even with a circle of 4,000 resources.

**The program** gave the right totals, but printed nothing for over three minutes. Each machine adds
about 10 s to A, so a few hundred would take an hour.

### For the owner to decide
README.md or NOTES.md allows each of these, or doesn't rule it out. I ran each, and it exited
with 0. The first five can charge the wrong team with no warning.

1. **A one-time refund goes to whoever owns the resource at that moment.** ads owns vm-1 for all of
   December, and search from 2027-01-01. With 310.00 for the month, and a refund of it dated
   2027-01-01T00:00:00Z, ads pays 310.00 and search gets -310.00.
2. **Credits can move all the tax to another team.** ads has 1,000.00 and a credit of -1,000.00, and
   search has 0.01. By `by_cost`, search pays all of 190.00 of tax.
3. **A misspelled field in a period is skipped.** With `ends` for `end`, a team that gave a machine
   up on the 11th paid for the month. With `Usage` for `usage`, a platform's owner paid it all.
4. **A misspelled team in a policy is a new team.** `Ads` got its own statement, beside that of ads.
5. **With two `--policy` options, only the last is read.** The first may even be missing.
6. **A small circle strands a large cost, and no policy can assign it.** `ci` is the only user of
   `logs`, and `logs` has 1 of `ci`'s million units. All 1,000.00 of `logs` was unassigned. So was
   the share of a cluster that's used by its own child with no owner.
7. **The same record twice leaves its hours unassigned,** though both name ads.
8. **An edit to the inventory during a run can give a result that was never true.** A disk moved
   between two of ads's projects, and the old one was deleted. The disk's costs were unassigned.
9. **A platform whose users come and go makes statements too large to use.** 2,000 namespaces use a
   cluster, and their records start 20 minutes apart. One charge made 690 MB. Five made 3.5 GB, in
   50 s and 3.7 GB of memory. Even with no changes, one trail had 153,778 characters, and a cell in
   Excel holds 32,767.
10. **The ledger may get a `'` inside a description,** and not only before it. `Support;+1 seat` is
    written as `Support;'+1 seat`, and a line of a description that starts with `-` gets one too.
11. **One description's rows can miss the bill's sum for it,** as NOTES.md asks. With its example,
    the breakdown has 0.02 of Tax and 0.00 of Support, where the bill has 0.01 of each.

### What I tried, with nothing wrong
All of it was with the built program and a stand-in for both services.

- 3,000 generated bills, against a model of my own in exact fractions: handovers, gaps, overlaps,
  circles, credits, one-time charges and both kinds of rule. Every share agreed, with `by_cost`'s
  bases in trillionths as NOTES.md says, and the totals and the breakdown added up.
- Odd amounts, times, usage and cursors, the largest amount and weights, repeated fields, and bad
  periods both in and outside the bill's time.
- Formulas, line breaks and other scripts in descriptions and team names, and names that collide.
- A reissue after each call. Pages that repeat, loop or end early. Calls that are cut short,
  refused, redirected or left hanging.
- Some 30 odd or bad policies, one from a pipe, one from an earlier run, and one replaced during a
  run. 3,000 line rules on 300,000 lines took 3 s.
- Twelve runs at once, a kill while saving, links in and to the output folder, and a full standard
  output.
