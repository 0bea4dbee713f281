#!/usr/bin/env python3
"""Divides the small bill that README.md shows into tmp/demo."""
import os

from services import charge, period, run

charges = [
    charge("c1", "vm-1", 74400, description="Compute"),
    charge("c2", "disk-1", 6200, description="Block storage"),
    charge("c3", "logs", 40000, description="Log cluster"),
    charge("c4", None, 9650, description="Tax"),
]
histories = {
    "vm-1": [period(0, 240, owner="search"), period(240, owner="ads")],
    "disk-1": [period(parent="vm-1")],
    "logs": [period(usage={"teams": {"ads": 50, "search": 45}, "resources": {"ci": 5}})],
    "ci": [period(usage={"teams": {"search": 9}, "resources": {"logs": 1}})],
}

summary = """\
Hosting bill for 2026-12, revision r1, in USD

  746.00  ads
  440.00  search
  116.50  (unassigned)
1,302.50  (whole bill)

Unassigned costs

96.50  the charge names no resource
20.00  caught in a circle of rules: ci, logs
"""

if __name__ == "__main__":
    printed = run(os.environ["PROGRAM"], charges, histories, "tmp/demo", page_size=3)
    print(printed, end="")
    assert printed.startswith(summary)
