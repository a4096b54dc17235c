# Notes

## Rules that always hold
1. Beams closer than the chosen separation never share a band.
2. A beam goes without a band only if its close neighbors use every one.
3. A beam without a band serves nobody, and no beam serves a town outside its spot.
4. No beam carries more than its capacity.
5. Served and unserved demand add up exactly to each town's total.
6. With the bands as they are, no other way to divide the towns meets more demand.
7. Shares are fair. Each town is served what it would get if Mbps were handed out one at a time, each to the worst-off town that can get it without any town getting less. README.md says which town is worst off. So no town gets more than its minimum while another is below its own and could have had that capacity, and moving one Mbps to a town that's short would leave the giver worse off than the receiver was. This decides whom a beam's load goes to, and never changes the load.
8. A list whose bands are all given and break no rule opens with those bands, whatever the towns want.
9. An edit changes a beam's band only if it has to, or the plan would be worse without that change. The same goes for the listed bands, when better ones are looked for on opening. `none` counts as a band, and a new beam counts as having had none.
10. Whenever better bands are looked for, a group of up to eight beams with no close neighbor outside it is served at least as well as it would be alone.
11. Pinning a beam changes no band and no load.
12. A beam's band never changes while it's pinned, and only the planner unpins it. So an edit or a list whose pins can't all be kept is refused.
13. Only saving writes a file. The saved list has the bands, pins and loads that were on the screen, and opens as the same plan.
14. A save never replaces text that the program neither read nor wrote, unless the planner has just said to overwrite it.

## Other rules

### Beams and bands
- The map is flat, so latitudes and longitudes have to be projected first.
- A town on a spot's edge is covered. Edges that are exactly the separation apart may share a band, but spots that touch never do, even with a separation of 0.
- A new plan has 4 bands and a separation of 50 km. There can be 1 to 26 bands, and their colors repeat after 8.
- The first beam has 1,000 Mbps, and later ones copy the selected beam's capacity. Capacity doesn't depend on a beam's size. A narrow beam's radius starts at 3 steps, and a wide one's at 8.
- A beam keeps its number when others are removed.
- An unpinned beam that's moved or resized into a clash is the first to give way.
- An edit that's refused because of pins leaves nothing to undo. If it was a setting, its box stays open.

### The screen
- A pin's `*` isn't shown in the list of towns, or among the neighbors that keep a beam from having a band.
- Towns that share a cell of the map show as `▼` if any of them is below its minimum.
- On a narrow terminal, the top line cuts off very large totals with `…`. The table of beams widens to fit its figures, and the map gives up the room. In the lists of towns, the names give it up.

### Opening and the report
- A beam list may be edited by hand, with bands and loads left blank. Loads are always worked out again.
- A blank row has a cell for every column, and a cell of only spaces counts as empty. Messages count such rows, so they give the file's own line numbers.
- A beam list with other columns, or a town file with no towns or a bad row, is refused with exit code 1.
- The report takes a blank beam list as a plan with no beams. Its lines end in LF, and names are written unaltered, even one that a spreadsheet would take for a formula. If it can't be written, the exit code is 1.

### Saving and quitting
- The plan shows as unsaved whenever a save would change the file from how it was last read or saved, except that a missing or blank file counts as a new plan, and blank rows don't count. It's also unsaved from when a save fails or finds an outside change, until a save succeeds.
- What a failed save may have left in the file, the old list or the new one, is no outside change. But someone else's text that `o` failed to replace still is one.
- The box about an outside change takes only `o` and Esc, besides Ctrl-C. If it came from quitting, `o` quits once the save has worked, and Esc goes back to the map. If `o` fails, the box stays open.
- `q` asks about unsaved changes. Ctrl-C and signals don't, and print the unsaved list to standard output. A signal drops any edit that's still being worked out, and the keys behind it.
