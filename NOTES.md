# Notes

## Open questions
1. **What do the two services really look like?** SPEC.md names no provider and no inventory, so
   README.md defines a small JSON API for each.
2. **How much of a cost is "caught in a circle"?** We leave unassigned each share that would be
   handed to a resource from which the rules lead back. A team that uses a platform in the circle
   directly still pays its own share. The other reading leaves the whole platform unassigned.
3. **Does a platform's child follow the platform's sharing rule?** We say yes, unless the child has
   an owner or usage of its own. So a cluster's nodes are paid for by the cluster's users.
4. **Who pays for a platform that nobody used?** Its owner, or else whoever pays for its parent.
5. **Who pays for a line that names no resource,** such as tax or support? Nobody: it's unassigned.

## Rules that must always hold
1. Team totals plus unassigned costs equal the bill, to the cent.
2. A team pays for a resource only for the hours in which it owned or used it.
3. A shared platform's users pay in proportion to their usage, and rounding never moves a whole
   cent from one team to another.
4. Costs caught in a circle of sharing rules are reported, and no team pays for them.
5. Every amount on a statement traces back to a line of the bill, and each line is accounted for
   exactly once.
6. Statements come from one whole issue of the bill, and never from a mix or a part.
7. A run that fails publishes no statements, and no run changes statements that are already out.
