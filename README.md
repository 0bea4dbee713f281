# Hosting Bill by Team

Finance gets one large hosting bill, and needs to know which teams ran it up. This command downloads
a month's bill from the provider, and asks an inventory service who owned or used each resource at
the time. It then saves a statement for each team, which traces that team's share back to the
original charges. Whatever no team can be charged for is listed as unassigned, with the reason.

## Running it

You need Stet to build the program, and Python 3 for the demo. From the project's top folder, these
commands build it as tmp/main, and run it on a small bill against stand-ins for both services:

    stet build
    PROGRAM=tmp/main python3 test/demo.py

The demo prints this summary:

```
Hosting bill for 2026-12, revision r1, in USD

  746.00  ads
  440.00  search
  116.50  (unassigned)
1,302.50  (whole bill)

Unassigned costs

96.50  the charge names no resource
20.00  caught in a circle of rules: ci, logs

The statements are in tmp/demo/2026-12/run-1
```

To divide a real bill, give it the address and the token of each of [the services](#the-services).
A URL has to be https unless it's on the same machine.

    export BILLING_URL=https://billing.example BILLING_TOKEN=your-token
    export INVENTORY_URL=https://inventory.example INVENTORY_TOKEN=your-token
    tmp/main 2026-12 --out statements

tmp/main needs the stet-tls file that `stet build` writes beside it, whose name ends with a version.
If you copy the program elsewhere, copy that file with it.

Each run saves a new folder, such as statements/2026-12/run-1, and leaves earlier ones alone. The
folder has these files:

| File | What it has |
|-|-|
| totals.csv | Each team's total and the name of its file. The row with no team is what's unassigned |
| team-NAME.csv | A row for each share: the charge, the hours, the amount, and a trail such as `disk-1 > vm-1 (parent); vm-1 > team ads (owner)`. The last two rows are the rounding and the total |
| unassigned.csv | The same, with the reason why no team pays |
| breakdown.csv | Each team's costs by description, for [the ledger](#the-breakdown) |
| policy.json | An exact copy of the policy, if `--policy` gave one |

The command exits with 0 if the statements were saved, even if some costs are unassigned. It exits
with 1 if a service failed or its answer was wrong, 2 for a wrong argument, setting or policy, 3 if
saving failed, and 4 if the statements were saved but the summary couldn't be printed.

A bill of 2.2 million lines took about 18 s and 1.5 GB of memory on a four-core machine, and 5 s
more with a policy of 3,000 rules. Each row has its whole trail, so a platform with thousands of
users makes statements of gigabytes.

## Limits to know about

- A misspelled or unknown field in a service's answer is skipped, even a charge's `currency`. A
  usage's headings are the exception.
- A misspelled team in a policy is a new team. If `--policy` is given twice, only the last is read.
- A one-time refund goes to whoever pays for the resource at that moment, and not to whoever paid
  the charge.
- With two runs at once, the last folder may have the older bill. Check the revision in totals.csv.
- A file's name can pass between teams with similar names, such as `data-eng` and `data eng`. So
  send statements out by totals.csv, which names each team's file.
- The order of a usage's names can move a cent from one team to another.
- A bad record stops a run even if no money reaches it.
- Pages that never end are read without limit, and the inventory's `Retry-After` is waited out for
  up to a day with nothing printed.
- Thousands of idle users, or of resources that join a circle one by one, cost time.

## How costs are divided

A charge is spread evenly over its time. A one-time charge, whose start and end are equal, falls on
that one moment. At each moment, a resource hands its costs to the first of these that it has: its
users, in proportion to their usage; its owner; its parent. A resource that's handed costs passes
them on in the same way. A share that would go round a circle is left unassigned. So are the costs
of an unknown resource, and of hours with no owner or two records.

A charge's rows are cut whenever a resource that its costs pass through has a new record, or one in
a circle with such a resource does, or a resource joins or leaves that circle. No money reaches the
resources behind a circle, so they cut no rows otherwise, and cost about the time that it takes to
look them up.

## The breakdown

breakdown.csv can be posted to the ledger as it is. This is the demo's:

```
team,description,amount,currency,month,revision
ads,Block storage,42.00,USD,2026-12,r1
ads,Compute,504.00,USD,2026-12,r1
ads,Log cluster,200.00,USD,2026-12,r1
search,Block storage,20.00,USD,2026-12,r1
search,Compute,240.00,USD,2026-12,r1
search,Log cluster,180.00,USD,2026-12,r1
,Log cluster,20.00,USD,2026-12,r1
,Tax,96.50,USD,2026-12,r1
```

A team has a row for each description among the charges that it has a share of, whether the
inventory or a policy gave it the share. Credits count, and a row stays even if it comes to 0.00.
Rows with no team are the unassigned costs, whatever their reasons. There are no rows of totals, so
a bill with no charges gives just the column names.

Descriptions are compared exactly, and a missing one is the same as an empty one. Teams are in the
order of totals.csv, and a team's rows are in order of their descriptions' Unicode code points. As
in the other files, text that a spreadsheet would run gets a `'` before it.

A team's rows add up to its total in totals.csv, so the whole file adds up to the bill. For that, an
amount is rounded up or down, and not always to the nearest cent. It's always less than a cent from
the sum of its shares. One description's rows, across all the teams, may miss what the bill has for
it by less than a cent a row.

## Policies

`--policy FILE` assigns costs that the inventory can't. The file is JSON, with two optional lists of
rules, each numbered from 1:

```json
{"resources": [
  {"id": "vm-9", "start": "2026-12-11T00:00:00Z", "teams": {"ads": 1}}],
 "lines": [
  {"starts_with": "Support", "teams": {"ads": 1, "search": 3}},
  {"starts_with": "Tax", "by_cost": true}]}
```

`teams` divides costs in proportion to its weights, and may name a team that the inventory doesn't.
Credits are divided like charges. A policy never changes what the inventory gives a team, and never
assigns costs that are caught in a circle.

**A resource rule** runs from `start` up to `end`, and either may be left out for no limit. During
that time, `teams` gets the costs that would be unassigned because that very resource isn't in the
inventory, has no owner or has overlapping records. That includes costs that other resources hand to
it. So for a disk whose parent is unknown, write the rule for the parent.

**A line rule** covers only charges that name no resource. A charge takes the first rule whose
`starts_with` begins its description, compared exactly, and stays unassigned if there's none. Empty
text matches every such charge, even one with no description. A rule has either `teams` or
`"by_cost": true`.

`by_cost` divides the charge in proportion to each team's base. That's the unrounded sum, over the
whole bill, of its shares of charges that name a resource, after the resource rules. What's still
unassigned of those charges is a base too, and its part stays unassigned. A base that's negative or
under a cent gets no part. If no base is left, the charge stays unassigned.

Each share that a rule gives has its own row, and its trail ends with the rule and the proportion,
as in `vm-9 > team ads (policy resource rule 1, weight 1 of 1)` or
`team ads (policy line rule 2, cost 767.00 of 1237.00)`. A line rule's share has its charge's whole
time. The summary lists what each rule gave to teams, to the nearest cent, or "unused" if it gave no
team a share. This runs the demo's bill with that policy, and with 31.00 more for a month of vm-9:

    PROGRAM=tmp/main python3 test/demo_policy.py

```
Hosting bill for 2026-12, revision r1, in USD

  826.83  ads
  474.33  search
   32.34  (unassigned)
1,333.50  (whole bill)

Unassigned costs

20.00  caught in a circle of rules: ci, logs
10.00  vm-9 isn't in the inventory
 2.34  spread over unassigned costs

Given to teams by the policy

 21.00  policy resource rule 1
unused  policy line rule 1
 94.16  policy line rule 2

The statements are in tmp/demo-policy/2026-12/run-1
```

A bad policy exits with 2 before either service is called, and saves nothing. The message says
what's wrong, and names the rule if one is at fault. A policy is bad if it can't be read, isn't of
this form, or has any of these:
- an unknown field, or a field or team given twice in one object
- an empty id, team name or `teams`, or a team name that's only white space
- a weight that isn't a whole number above zero
- an `end` that isn't after its `start`
- two rules for one resource whose times overlap

## The services

Both get `Authorization: Bearer TOKEN`, and answer in JSON. Times are RFC 3339, and a span includes
its start but not its end. Amounts are numbers in whole cents, and credits are negative. A field
that's optional may be left out or null. Empty text means the same in `resource`, `next`, `owner`,
`parent` and a period's `end`. An id, a revision, a currency or a user's name can't be empty, and a
required list can't be null.

A team's name that's only white space, as Unicode defines it, counts as empty. As an `owner` it
means no owner, in a `usage` it makes the period bad, and in a policy it makes the policy bad. Other
names are compared exactly, spaces included.

`GET $BILLING_URL/bills/2026-12` describes the bill. The revision changes whenever it's reissued.

```json
{"revision": "r1", "currency": "USD", "total": 744.00}
```

`GET $BILLING_URL/bills/2026-12/charges` gives the first page, and `?cursor=` with a page's `next`
gives the one after it. The last page has no `next`. `resource` and `description` are optional.

```json
{"revision": "r1", "next": "abc", "charges": [
  {"id": "c1", "resource": "vm-1", "description": "Compute",
   "start": "2026-12-01T00:00:00Z", "end": "2027-01-01T00:00:00Z", "amount": 744.00}]}
```

`POST $INVENTORY_URL/resources/lookup` is sent `{"ids": ["vm-1", "logs"]}`, with up to 100 ids, and
leaves out any that it doesn't know. A period needs only its `start`. Usage is in whole numbers.

```json
{"resources": [
  {"id": "vm-1", "history": [
    {"start": "2026-01-01T00:00:00Z", "end": "2026-12-11T00:00:00Z", "owner": "search"},
    {"start": "2026-12-11T00:00:00Z", "parent": "project-7"}]},
  {"id": "logs", "history": [
    {"start": "2026-12-01T00:00:00Z",
     "usage": {"teams": {"ads": 50, "search": 45}, "resources": {"ci": 5}}}]}]}
```

An answer is incomplete if its status isn't 200, or if it has `errors` or `next` beside `resources`,
unless that field is null, empty text, an empty list or an empty object. It's never used: the run
fails with exit 1, saves nothing, and names the status or the field. **A resource that's left out
with no such sign counts as unknown,** so a policy's rule for it applies.

Four lookups go at once, until the inventory refuses one with 429, or with 503 or 507 and a
`Retry-After`. The rest of that round of lookups then go one at a time, and wait as long as they're
told. So a rate limit changes only how long a run takes. The run fails if a lookup that's going
alone is refused at least five times in a row, over at least 50 s. If the refusals give no time to
wait, five are enough.

The inventory has no revision, so an edit to it during a run can go unnoticed. The statements may
then use some records from before the edit and some from after.

### Bad records

A period is bad if its `usage` has any field but `teams` and `resources`, since nobody can tell who
is behind another heading. The message names the heading. Unknown fields anywhere else are skipped.

A bad charge, resource or period fails the run, with exit 1 and nothing saved. The message gives the
charge's or the resource's id, and says what's wrong. If the id itself is missing or bad, it gives
the record's place in the answer. Of several bad records, it names one.

A bad period is skipped instead, whatever else is wrong with it, if its times can be read and it
covers no moment of the bill's time. The bill's time runs from the earliest start of its charges up
to their latest end, and includes that end only if a one-time charge falls on it. For this test, a
period that ends before it starts covers the time between its two times.

A skipped period that ends before it starts may have a mistyped year, so a run that saves its
statements warns of it on standard error. Each resource gets one line, for the first such period in
its history, and the lines are in order of id. The files, the summary and the exit code don't
change, and other skipped periods get no warning.

    hosting-bill: warning: skipped a period of vm-1 that ends before it starts: from 2026-06-01T00:00:00Z to 2026-01-15T00:00:00Z

## What's proved and what's tested

A proof holds for every bill, while a test tries only some. These things are proved of the
calculation:

- The teams' totals and the unassigned costs add up to the bill, to the cent, and each team's
  breakdown adds up to its total.
- A team pays for a charge only for time in which it owned or used that resource, or one that the
  costs are handed on to. The exception is a share that a policy gives it, and a policy only moves
  costs that would be unassigned without it.
- No team pays for costs that are caught in a circle.

Reading the services' answers and the policy, and writing the files, are only tested. So are the
size of each team's part of a shared cost, and which team gets an odd cent. The rest of this section
has the details, for programmers.

### Proved
Most of the proofs are about the calculation, which starts once the bill, the inventory and the
policy have been read. **Reading their JSON, and what's written in the files and the summary, are
only tested.** So is that the calculation always finishes.

These are claims on `allocate` in src/allocation.stet. src/rules.stet defines who pays by the
inventory, and src/assignment.stet what a policy may do.

- Team totals plus the unassigned total equal the bill's total, to the cent. Each total is less than
  a cent from the sum of its shares.
- Every share on a statement is of a line of the bill. Across all the statements, a line's shares
  add up to exactly that line.
- A team has one statement, and only its own shares are on it. Unassigned shares are on no team's.
- A charge is spread evenly over its time, even if a handover is in the middle of an hour. A share's
  time is within its charge's, and all the shares for that time come to its proportion of the
  charge, within a trillionth.
- Where a resource rule starts or ends during an unassigned share, that share is cut into pieces.
  The rule above then holds of the uncut share. Its pieces add up to it exactly, and are spread
  evenly over its time in the same way.
- Unless a policy gives it the share, a team pays only for time in which it owned or used the
  charge's resource, or one that the resource hands its costs to, directly or through others. No
  step on the way is part of a circle.
- An unassigned share's reason is true for all of its time. Either the charge names no resource, or
  its costs do reach the unknown, unowned or twice-recorded resource that's named, or a circle of
  exactly the resources that are named. "Spread over unassigned costs" is only given to part of a
  charge that takes a `by_cost` rule.
- A policy only moves costs that would be unassigned without it. The shares that the inventory gives
  a team, and those caught in a circle, keep their times and amounts.
- Every share that a policy gives records its rule, and that rule applies to it. For a resource
  rule, the costs are stuck at that very resource, at moments that the rule covers. For a line rule,
  the charge names no resource, and the rule is the first to match. If the rule has `teams`, the
  payer is one of them, and nothing that it applies to is left unassigned.

So when the inventory leads to a single payer, as for a machine that has an owner, that payer gets
the whole amount for that time. **When there are several, as for a shared platform or a policy's
rule, how much each gets is only tested,** and so is that each gets a share at all. Two steps of it
are proved: a platform's weights are its usage in the inventory, and any split by weights is right
to within a trillionth. The bases for `by_cost`, and so who pays under it, are only tested.

A library finds the circles. Its answer is checked on every call, by a check that's proved, and the
program would stop rather than use a wrong one. That it never has to stop is only tested.

These are proved of each statement's breakdown, by claims on `entries` in src/breakdown.stet:

- It has one amount for each description that the statement has a share of, and no others, in order.
- Each amount is less than a cent from the sum of that statement's shares with that description.
- The amounts add up to exactly the statement's total.

These are proved of the code around the calculation:

- A bill that's accepted is the pages of one download, read up to one that has no `next`. They all
  have the revision that the provider gave after the last of them, no charge's id is there twice,
  and the lines add up to the provider's total. Following the cursors, and that a good bill is
  accepted, are only tested.
- A lookup has at most 100 ids. Trimming a history keeps every period that's in force during any
  charge. That every resource which matters is looked up, and its answer kept, is only tested.
- A lookup's resources are only read from an answer that has status 200, and has passed the check
  for `errors` and `next`. Which values that check lets through is only tested.
- The bill's time, and whether a period covers any of it, are worked out as
  [Bad records](#bad-records) says. Skipping or refusing the period, and warning of it, are only
  tested.
- The statements that a run goes on to save were worked out from the bill that it downloaded, the
  inventory that it looked up for that bill, and the policy that it saves a copy of, if any.
- With `--policy`, nothing is downloaded until the policy has been read and accepted. In one that's
  accepted, each resource rule ends after it starts, and no two for one resource overlap. That a
  good one is accepted is only tested.
- A run's folder gets its name only after its files have been saved with no failure, by a rename
  that replaces nothing. Which files those are is only tested. So is that clearing away a killed
  run's draft never removes a finished run.

### Checked on every run
Each run checks the circles, as above, and that money never moves back to a resource that it has
left. A bill that fails the checks on its pages is refused, and so is an inventory's answer that
doesn't fit the question. No payer or statement can have a blank team's name, since its type rules
that out.

### Only tested
- How much each of several payers gets, and the trails with the rules that they name, are compared
  with a plain model that follows every path. That's done on generated inventories and policies,
  with slots of time from a microsecond to two days. The totals without a policy are also compared
  with exact fractions on a bill of 300,000 lines.
- Tests check which totals and which rows of the breakdown get the odd cents, and the order of the
  statements, their rows and a trail's steps. The model also checks that rows are cut no more than
  [the rule](#how-costs-are-divided) says.
- Reading the services' JSON, starting over after a reissue, retries and the lookups are tested
  against fake services. That includes empty fields, unknown headings and naming a bad record. Runs
  with and without a generated period are compared, to see that one outside the bill's time changes
  no file. Incomplete answers, warnings and rate limits are tested on generated cases, and blank
  names with each of Unicode's white space characters.
- Generated bills are run through the whole command, and the files are read back. The summary, and a
  policy's rows and copy, are tested on examples. So is breakdown.csv, which is also compared with
  the statements of the 300,000 lines.
- Tests check that time keeps in proportion to what's read and written, even with a circle of 4,000
  resources or as many behind one, or a record or a resource rule for every minute. They also check
  that a machine's hourly lines share one trail in memory.
- Simulated kills, power cuts, disk and network faults, and runs at the same time, test that a run's
  folder appears whole or not at all.

## Working on it

src/main.stet runs the steps in order, and each module begins by saying what it's for. A module's
tests are beside it. Those in src/end_to_end/ run the whole command against fake services, and the
scripts in test/ run the built program. NOTES.md has the rules that a change has to keep. A change
is ready when both of these pass:

    stet prove --thorough
    stet test --thorough --scripts
