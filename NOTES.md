# Notes

## Open questions
- **Is the separation measured between edges or between centers?** The spec doesn't say. It's measured between edges. That's the stricter reading, so a plan keeps the rule either way, and it's what makes a wide beam cost more than a narrow one.
- **Does a beam's capacity depend on its size?** Here it doesn't. The planner sets each beam's capacity, and resizing leaves it alone.
- **Is a flat map enough?** Places are whole kilometers east and north of any origin, so latitudes and longitudes have to be projected first.

## Rules that always hold
1. Beams closer than the chosen separation never share a band.
2. A beam goes without a band only if its close neighbors use every one.
3. A beam without a band serves nobody, and no beam serves a town outside its spot.
4. No beam carries more than its capacity.
5. Served and unserved demand add up exactly to each town's total.
6. With the bands as they are, no other way to divide the towns meets more demand.
7. The saved list has the bands and loads that were on the screen, and opens as the same plan.
