#!/usr/bin/env python3
"""Divides the demo's bill, and one more charge, by README.md's policy, into tmp/demo-policy."""
import os

from demo import charges, histories
from services import charge, run

policy = {
    "resources": [{"id": "vm-9", "start": "2026-12-11T00:00:00Z", "teams": {"ads": 1}}],
    "lines": [{"starts_with": "Support", "teams": {"ads": 1, "search": 3}},
              {"starts_with": "Tax", "by_cost": True}],
}
charges.append(charge("c5", "vm-9", 3100, description="Compute"))

printed = run(os.environ["PROGRAM"], charges, histories, "tmp/demo-policy", page_size=3,
              policy=policy)
print(printed, end="")
assert printed.startswith("""\
Hosting bill for 2026-12, revision r1, in USD

  826.83  ads
  474.33  search
   32.34  (unassigned)
1,333.50  (whole bill)

Unassigned costs

20.00  caught in a circle of rules: ci, logs
10.00  vm-9 isn't in the inventory
 2.34  spread over unassigned costs

Given to teams by the policy

 21.00  policy resource rule 1
unused  policy line rule 1
 94.16  policy line rule 2
""")
