#!/usr/bin/env python3
"""Divides a large bill, and checks the saved files against exact fractions.

It has a line for each hour of each machine, 400 machines unless an argument gives another number.
One in ten belongs to a cluster whose usage changes every hour, and the rest change hands once.
Most lines have one of a few descriptions, but one machine in eight has a new one every hour.
"""
import collections
import csv
import os
import sys
import time
from decimal import Decimal
from fractions import Fraction

from services import charge, period, run

machines = int(sys.argv[1]) if len(sys.argv) > 1 else 400
hours = 744
teams = [f"t{number:02}" for number in range(20)]
kinds = ["Compute", "Block storage", "Égress", "compute", ""]
usage = [{team: 1 + (at * 7 + n * n) % 50 for n, team in enumerate(teams)} for at in range(hours)]

histories = {"cluster": [period(at, at + 1, usage={"teams": usage[at]}) for at in range(hours)]}
charges, owed_cents, cluster_cents = [], collections.Counter(), collections.Counter()
for machine in range(machines):
    is_shared = machine % 10 == 0
    handover, before, after = machine * 13 % hours, teams[machine % 20], teams[machine % 7]
    histories[f"vm-{machine}"] = [period(parent="cluster" if is_shared else f"project-{machine}")]
    histories[f"project-{machine}"] = [period(0, handover, owner=before), period(handover, owner=after)]
    for at in range(hours):
        cents = (machine + at) % 40 - 3
        kind = f"Hour {at} of vm-{machine}" if machine % 8 == 0 else kinds[(machine + at) % 5]
        charges.append(charge(f"c{len(charges)}", f"vm-{machine}", cents, at, at + 1, kind))
        if is_shared:
            cluster_cents[at] += cents
        else:
            owed_cents[before if at < handover else after] += cents

for at, cents in cluster_cents.items():
    for team, units in usage[at].items():
        owed_cents[team] += Fraction(cents * units, sum(usage[at].values()))

began = time.monotonic()
run(os.environ["PROGRAM"], charges, histories, "out", page_size=20000)
print(f"{len(charges):,} lines took {time.monotonic() - began:.1f} s")


def rows(name):
    with open(f"out/2026-12/run-1/{name}", encoding="utf-8-sig", newline="") as file:
        yield from csv.DictReader(file)


traced, totals, breakdown = collections.Counter(), 0, rows("breakdown.csv")
for entry in rows("totals.csv"):
    total, column, by_kind = Decimal(entry["total"]), 0, collections.Counter()
    assert abs(int(total * 100) - owed_cents[entry["team"]]) < 1, entry
    for row in rows(entry["statement"]):
        column += Decimal(row["share"])
        if row["charge"]:
            traced[row["charge"]] += Decimal(row["share"])
            by_kind[row["description"]] += Decimal(row["share"])
    # The column has the shares and their rounding, and then the total itself.
    assert column == 2 * total, entry
    totals += total

    posted = 0
    for kind, exact in sorted(by_kind.items()):
        row = next(breakdown)
        assert (row["team"], row["description"]) == (entry["team"], kind), row
        assert abs(Decimal(row["amount"]) - exact) < Decimal("0.01"), row
        posted += Decimal(row["amount"])
    assert posted == total, entry

assert next(breakdown, None) is None
assert totals == sum(Decimal(str(line["amount"])) for line in charges)
assert dict(traced) == {line["id"]: Decimal(str(line["amount"])) for line in charges}
