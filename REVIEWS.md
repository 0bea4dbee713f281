# Reviews
Each describes the program as it was then. The bug about time, and cases 12, 13, 15 and 19, have
since been dealt with as README.md says, and case 11 is settled in NOTES.md.

## 2027-01-07, of 9ef67d1
I found one bug, which is about time, and no wrong amount.

### Bug: resources behind a circle cost minutes, though no money reaches them
The bill is for 2026-12, with no policy. Every period starts on 2026-12-01 and has no end, unless it
says otherwise. Like the demo, both inputs have a circle of `logs` and `ci`:

- Each machine `vm-N` has the parent `logs`, and one charge of 100.00 for the whole month.
- The usage of `logs` is `{"teams": {"ads": 50, "search": 45}, "resources": {"ci": 5}}`.
- The usage of `ci` is 1 for the resource `logs`, and 1 for each resource `job-N`.
- ads owns each job. Neither the jobs nor `ci` have any charges.

| Input | It took | For comparison |
|-|-|-|
| A. 20 machines and 4,000 jobs. Job N's period starts 10 × N minutes into the month | **212 s**, and wrote 51 MB | 0.1 s and 13 KB if the jobs all start on the 1st |
| B. 1,000 machines and 500 jobs. `ci` has a period for each of the 744 hours | **182 s**, and wrote 486 MB | 7.7 s with no jobs, for the same totals and 486 MB |

**The right answer** is the same totals in seconds. All month, each charge gives 50.00 to ads, 45.00
to search and 5.00 to the circle. What `logs` hands to `ci` is caught, so no job gets any of it or
is named on a statement. A has just 20 charges, and the services send under 400 KB. README.md said
that time keeps in proportion to what's read and written, even with a circle of 4,000 resources.

**The program** gave the right totals, but printed nothing for over three minutes. Each machine adds
about 10 s to A, so a few hundred would take an hour.

### For the owner to decide
README.md or NOTES.md allows each of these, or doesn't rule it out. I ran each, and it exited
with 0. The first five can charge the wrong team with no warning.

1. **A one-time refund goes to whoever owns the resource at that moment.** ads owns vm-1 for all of
   December, and search from 2027-01-01. With 310.00 for the month, and a refund of it dated
   2027-01-01T00:00:00Z, ads pays 310.00 and search gets -310.00.
2. **Credits can move all the tax to another team.** ads has 1,000.00 and a credit of -1,000.00, and
   search has 0.01. By `by_cost`, search pays all of 190.00 of tax.
3. **A misspelled field in a period is skipped.** With `ends` for `end`, a team that gave a machine
   up on the 11th paid for the month. With `Usage` for `usage`, a platform's owner paid it all.
4. **A misspelled team in a policy is a new team.** `Ads` got its own statement, beside that of ads.
5. **With two `--policy` options, only the last is read.** The first may even be missing.
6. **A small circle strands a large cost, and no policy can assign it.** `ci` is the only user of
   `logs`, and `logs` has 1 of `ci`'s million units. All 1,000.00 of `logs` was unassigned. So was
   the share of a cluster that's used by its own child with no owner.
7. **The same record twice leaves its hours unassigned,** though both name ads.
8. **An edit to the inventory during a run can give a result that was never true.** A disk moved
   between two of ads's projects, and the old one was deleted. The disk's costs were unassigned.
9. **A platform whose users come and go makes statements too large to use.** 2,000 namespaces use a
   cluster, and their records start 20 minutes apart. One charge made 690 MB. Five made 3.5 GB, in
   50 s and 3.7 GB of memory. Even with no changes, one trail had 153,778 characters, and a cell in
   Excel holds 32,767.
10. **The ledger may get a `'` inside a description,** and not only before it. `Support;+1 seat` is
    written as `Support;'+1 seat`, and a line of a description that starts with `-` gets one too.
11. **One description's rows can miss the bill's sum for it,** as NOTES.md asks. With its example,
    the breakdown has 0.02 of Tax and 0.00 of Support, where the bill has 0.01 of each.

### What I tried, with nothing wrong
All of it was with the built program and a stand-in for both services.

- 3,000 generated bills, against a model of my own in exact fractions: handovers, gaps, overlaps,
  circles, credits, one-time charges and both kinds of rule. Every share agreed, with `by_cost`'s
  bases in trillionths as NOTES.md says, and the totals and the breakdown added up.
- Odd amounts, times, usage and cursors, the largest amount and weights, repeated fields, and bad
  periods both in and outside the bill's time.
- Formulas, line breaks and other scripts in descriptions and team names, and names that collide.
- A reissue after each call. Pages that repeat, loop or end early. Calls that are cut short,
  refused, redirected or left hanging.
- Some 30 odd or bad policies, one from a pipe, one from an earlier run, and one replaced during a
  run. 3,000 line rules on 300,000 lines took 3 s.
- Twelve runs at once, a kill while saving, links in and to the output folder, and a full standard
  output.

## 2027-01-07, second review, of 13b2332
I looked where the review above didn't, and found no new bug and no wrong amount. Below, a charge
runs for all of 2026-12, and a period from 2026-12-01 with no end, unless it says otherwise.

### The bug above is still open, and needs no changes during the month
Take its `logs` and `ci`, with 4,000 jobs that all start on the 1st, and 30,000 machines. That took
**107 s**. With no jobs it took 0.9 s, for the same totals and the same 19 MB of files. So try a fix
on this input too.

### For the owner to decide
README.md or NOTES.md allows each of these, or doesn't rule it out. I ran each. They're numbered on
from the list above.

These exit with 0, and can give a wrong or stale answer with no warning:

12. **A mistyped year can hand a machine's month to another team.** ads owns vm-1 from 2026-06-01 to
    2026-01-15, where 2027 was meant. That bad period lies outside the bill's time, so it's skipped
    without a word. With a resource rule that gives vm-1's gaps to search, search paid all 310.00.
    An `end` of 0001-01-01, which some services write for none, is skipped too.
13. **Part of an inventory's answer passes for all of it.** With status 206, or with `errors` or
    `next` beside `resources`, whatever is left out "isn't in the inventory". With the same rule,
    search paid for ads's machine.
14. **A charge's unknown fields are skipped, even those that change its meaning.** 310.00 with
    `"currency": "EUR"` was billed as 310.00 USD. With `resource_id` for `resource`, ads's machine
    went to search, by a line rule with empty text.
15. **An owner that's just a space is a team.** With `"owner": " "` and a parent that ads owns, ads
    paid nothing. The summary had 0.00 unassigned, but in breakdown.csv the 310.00 looks like an
    unassigned row.
16. **The last folder may have the older bill.** A run downloaded r1 and waited on the inventory,
    while a second run saved r2 as run-1. The first then saved r1 as run-2.
17. **A file's name can pass to another team.** team-data-eng.csv was data-eng's statement. Once a
    team `data eng` had costs, it was that team's, and data-eng's was team-data-eng-2.csv. Whoever
    sends statements out by file name would send the wrong one.
18. **The order of a usage's names can move a cent.** Three teams used 1 unit each of a platform
    that cost 1.00, and the one listed last paid 0.34. So if the inventory varies its order, two
    runs on the same facts can differ.

These stop or slow a run:

19. **An inventory with a rate limit fails most runs.** It took one call every 0.2 s, and answered
    others with 429 and `Retry-After: 1`. With 3,000 machines, 7 of 10 runs exited with 1, since
    four lookups go at once and one loses all five of its tries. The same limit on the bill's 30
    pages did no harm.
20. **One byte that isn't UTF-8 refuses the bill, and nothing says where it is.** With a Latin-1 `É`
    in the description of c617, on the seventh of ten pages, the message ended "must be JSON in
    UTF-8". It named no charge, page or byte.
21. **A bad record stops the run even if no money reaches it.** ads owns vm-1, whose parent has a
    bad period. That exits with 1, and so does a bad period of a user with 0 units.
22. **Pages that never end are read without limit.** The provider sent the same 1,000 charges again
    and again, each time with a new cursor. I stopped the run after 20 s, about 1,500 pages and
    222 MB of memory. It had printed nothing.
23. **Idle users cost time.** 1,000 machines have a parent with hourly usage by two teams. That took
    8 s, and 54 s when each hour also listed 5,000 resources with 0 units.
24. **A copy of tmp/main alone exited with 101 on an https URL.** It needs the stet-tls file beside
    it. `stet build` and the message both say so, but README.md doesn't.

### What I tried, with nothing wrong
All of it was with the built program and a stand-in for both services.

- 1,500 generated bills, some with policies. I worked out each of their 19,732 rows again from its
  own cells and trail alone, and compared the summary with the files. Then I ran each with its lines
  shuffled, its periods cut in two, its usage reversed and its times in other zones. Every team's
  unrounded sum agreed to within a ten-millionth.
- https with a good certificate, an untrusted one and one for another host. URLs with a path or a
  query, bad settings, and that each token goes only to its own service.
- Answers that are gzipped, chunked, ended by closing, or begin with a byte-order mark. Connections
  that are dropped between calls, and a `Retry-After` of up to 120 s.
- Half a surrogate pair, deep nesting and huge numbers, in old periods and unknown fields. Leap
  seconds, and charges from the year 0 to 9999.
- Descriptions that differ only by a `'`, a space, a line ending or how an accent is written.
- Ctrl-C, SIGTERM and SIGHUP while calling, dividing and saving. The draft or the output folder
  removed while saving, a limit on file size, closed standard streams and odd paths.
- A chain of 3,000 parents, 40 layers of platforms, 5,000 teams, 64,000 unknown users, and a year of
  hourly history, good or bad, for each of 400 machines.
