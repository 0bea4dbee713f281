#!/usr/bin/env python3
"""Divides the small bill that README.md shows, without and with its policy, into tmp/demo."""
import os

from services import charge, period, run

charges = [
    charge("c1", "vm-1", 74400, description="Compute"),
    charge("c2", "disk-1", 6200, description="Block storage"),
    charge("c3", "logs", 40000, description="Log cluster"),
    charge("c4", None, 9650, description="Tax"),
]
histories = {
    "vm-1": [period(0, 240, owner="search"), period(240, owner="ads")],
    "disk-1": [period(parent="vm-1")],
    "logs": [period(usage={"teams": {"ads": 50, "search": 45}, "resources": {"ci": 5}})],
    "ci": [period(usage={"teams": {"search": 9}, "resources": {"logs": 1}})],
}

printed = run(os.environ["PROGRAM"], charges, histories, "tmp/demo", page_size=3)
print(printed, end="")
assert printed.startswith("""\
Hosting bill for 2026-12, revision r1, in USD

  746.00  ads
  440.00  search
  116.50  (unassigned)
1,302.50  (whole bill)

Unassigned costs

96.50  the charge names no resource
20.00  caught in a circle of rules: ci, logs
""")

policy = {
    "resources": [{"id": "vm-9", "start": "2026-12-11T00:00:00Z", "teams": {"ads": 1}}],
    "lines": [{"starts_with": "Support", "teams": {"ads": 1, "search": 3}},
              {"starts_with": "Tax", "by_cost": True}],
}
charges.append(charge("c5", "vm-9", 3100, description="Compute"))

printed = run(os.environ["PROGRAM"], charges, histories, "tmp/demo", page_size=3, policy=policy)
print(f"\n{printed}", end="")
assert printed.startswith("""\
Hosting bill for 2026-12, revision r1, in USD

  826.83  ads
  474.33  search
   32.34  (unassigned)
1,333.50  (whole bill)

Unassigned costs

20.00  caught in a circle of rules: ci, logs
10.00  vm-9 isn't in the inventory
 2.34  spread over unassigned costs

Given to teams by the policy

 21.00  policy resource rule 1
unused  policy line rule 1
 94.16  policy line rule 2
""")
