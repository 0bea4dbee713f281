# Hosting Bill by Team

Downloads a month's hosting bill, looks up who owned or used each resource at the time, and saves a
statement for each team that traces its share back to the original charges.

## Running it

`stet build` writes the program to tmp/main. This tries it against stand-ins for both services:

    PROGRAM=tmp/main python3 test/demo.py

```
Hosting bill for 2026-12, revision r1, in USD

  746.00  ads
  440.00  search
  116.50  (unassigned)
1,302.50  (whole bill)

Unassigned costs

96.50  the charge names no resource
20.00  caught in a circle of rules: ci, logs

The statements are in tmp/demo/2026-12/run-1
```

For real services, set `BILLING_URL`, `BILLING_TOKEN`, `INVENTORY_URL` and `INVENTORY_TOKEN`. A URL
has to be https unless it's on the same machine. Then run:

    tmp/main 2026-12 --out statements

Each run saves a new folder, such as statements/2026-12/run-1, and leaves earlier ones alone.

| File | What it has |
|-|-|
| totals.csv | Each team's total and the name of its file. The row with no team is what's unassigned |
| team-NAME.csv | A row for each share: the charge, the hours, the amount, and a trail such as `disk-1 > vm-1 (parent); vm-1 > team ads (owner)`. The last two rows are the rounding and the total |
| unassigned.csv | The same, with the reason why no team pays |

It exits with 0 if the statements were saved, even if some costs are unassigned. It exits with 1 if a
service failed or its answer was wrong, 2 for a wrong argument or setting, 3 if saving failed, and 4
if the statements were saved but the summary couldn't be printed.

A bill of 2.2 million lines took about 20 s and 1.4 GB of memory on a four-core machine.

## How costs are divided

A charge is spread evenly over its time. At each moment, a resource hands its costs to the first of
these that it has: its users, in proportion to their usage; its owner; its parent. A resource that's
handed costs passes them on in the same way. A share that would go round a circle is left
unassigned. So are the costs of an unknown resource, and of hours with no owner or two records.

## The services

Both get `Authorization: Bearer TOKEN`, and answer in JSON. Times are RFC 3339, and a span includes
its start but not its end. Amounts are numbers in whole cents, and credits are negative.

`GET $BILLING_URL/bills/2026-12` describes the bill. The revision changes whenever it's reissued.

```json
{"revision": "r1", "currency": "USD", "total": 744.00}
```

`GET $BILLING_URL/bills/2026-12/charges` gives the first page, and `?cursor=` with a page's `next`
gives the one after it. The last page has no `next`. `resource` and `description` are optional.

```json
{"revision": "r1", "next": "abc", "charges": [
  {"id": "c1", "resource": "vm-1", "description": "Compute",
   "start": "2026-12-01T00:00:00Z", "end": "2027-01-01T00:00:00Z", "amount": 744.00}]}
```

`POST $INVENTORY_URL/resources/lookup` is sent `{"ids": ["vm-1", "logs"]}`, with up to 100 ids, and
leaves out any that it doesn't know. A period needs only its `start`. Usage is in whole numbers.

```json
{"resources": [
  {"id": "vm-1", "history": [
    {"start": "2026-01-01T00:00:00Z", "end": "2026-12-11T00:00:00Z", "owner": "search"},
    {"start": "2026-12-11T00:00:00Z", "parent": "project-7"}]},
  {"id": "logs", "history": [
    {"start": "2026-12-01T00:00:00Z",
     "usage": {"teams": {"ads": 50, "search": 45}, "resources": {"ci": 5}}}]}]}
```

## What's proved and what's tested

These are proved for every input on which the calculation finishes:

- Team totals plus the unassigned total equal the bill's total, to the cent. Each total is less than
  a cent from the sum of its shares.
- The shares that are worked out for a charge add up to exactly that charge.
- Each time that an amount is split, every part is within a trillionth of its exact proportion.
- A resource hands a moment's costs to a team only if the inventory says that the team owned or used
  it at that moment. A charge's time is cut into stretches with no gap or overlap.
- When one resource hands costs to another that's in a circle with it, that share is marked as
  unassigned. Finding the circles is only tested.

These are checked on every run: the pages are all of one revision, no charge is listed twice, the
lines add up to the provider's total, and money never moves back to a resource that it has left.

The rest is only tested:

- That those steps together give the right team the right amount for the right hours. This is
  compared with a plain hour-by-hour model on generated inventories, and with exact fractions on a
  bill of 300,000 lines.
- Starting over after a reissue, retries, and the lookups in the inventory, against fake services.
- The trails, and what's written in the files and the summary.
- That a run's folder appears whole or not at all, under simulated kills, power cuts, disk and
  network faults, and runs at the same time.
