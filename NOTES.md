# Notes

## Rules that always hold
1. Beams closer than the chosen separation never share a band.
2. A beam goes without a band only if its close neighbors use every one.
3. A beam without a band serves nobody, and no beam serves a town outside its spot.
4. No beam carries more than its capacity.
5. Served and unserved demand add up exactly to each town's total.
6. With the bands as they are, no other way to divide the towns meets more demand. Minimums and fairness never lower that total.
7. Only saving writes a file. The saved list has the bands, pins and loads that were on the screen, and opens as the same plan.
8. A save never replaces text that the program neither read nor wrote, unless the planner has just said to overwrite it.
9. No town gets more than its minimum while another is below its own and could have had that capacity.
10. Moving one Mbps to a town that's short would always leave the giver worse off than the receiver was. Of two towns with equal fractions, the earlier in the file counts as worse off.
11. A beam's band never changes while it's pinned, and only the planner unpins it.
12. A list whose bands are all given and break no rule opens with those bands, whatever the towns want.
13. An edit changes a beam's band only if it has to, or the plan would be worse without that change.
14. Pinning a beam changes no band and no load.
15. Whenever better bands are looked for, a group of up to eight beams with no close neighbor outside it is served at least as well as it would be alone.
16. An edit or a list whose pins can't all be kept is refused. The planner chooses which beam to unpin.

## Other rules
- The separation is measured between the edges of spots.
- A beam's capacity doesn't depend on its size. The planner sets it, and resizing leaves it alone.
- The map is flat, so latitudes and longitudes have to be projected first.
- There's no recovery file. Closing the terminal loses what isn't saved.
- A town on a spot's edge is covered. Edges that are exactly the separation apart may share a band, but spots that touch never do, even with a separation of 0.
- A new plan has 4 bands and a separation of 50 km. There can be 1 to 26 bands, and their colors repeat after 8.
- The first beam has 1,000 Mbps, and later ones copy the selected beam's capacity. A narrow beam's radius starts at 3 steps, and a wide one's at 8.
- A new beam gets the lowest free number, and beams never change their numbers.
- Unpinned beams keep their bands through an edit, unless they clash, or other bands are better. Better bands meet more Mbps of the minimums, then more demand, and then leave fewer beams out. Fairness alone never changes a band. When a beam is moved or resized into a clash, it's the first to give way, unless it's pinned.
- Rule 13 counts `none` as a band, and a new beam as having had none. It also holds when better bands are looked for on opening, for the bands that were listed.
- An edit that's refused because of pins leaves nothing to undo. If it was a setting, its box stays open.
- A pin's `*` isn't shown in the list of towns, or among the neighbors that keep a beam from having a band.
- Each town is served what it would get if Mbps were handed out one at a time, each to the worst-off town that can get it without any town getting less.
- Minimums and fairness never change a beam's load, only whom it goes to.
- Towns below their minimum are listed first, by most Mbps below it, and then the others by most Mbps short. Ties are in the order of their file.
- Towns that share a cell of the map show as `▼` if any of them is below its minimum.
- The report refuses a beam list that's missing, but takes a blank one as a plan with no beams. Its lines end in LF, and names are written unaltered, even one that a spreadsheet would take for a formula. If it can't be written, the exit code is 1.
- A beam list may be edited by hand, with bands and loads left blank. Loads are always worked out again, and unpinned bands that clash are replaced. The plan shows as unsaved whenever a save would change the file from how it was last read or saved, except that a missing or blank file counts as a new plan, and blank rows don't count.
- A blank row has a cell for every column, and a cell of only spaces counts as empty. Such rows never change the bands that a list opens with, and messages give the file's own line numbers.
- A beam list with other columns, or a town file with no towns or a bad row, is refused with exit code 1.
- What a failed save may have left in the file, the old list or the new one, is no outside change. But someone else's text that `o` failed to replace still is one.
- The box about an outside change takes only `o` and Esc, and Ctrl-C and signals act as they do elsewhere. If it came from quitting, `o` quits once the save has worked, and Esc goes back to the map. If `o` fails, the box stays open.
- The plan counts as unsaved from when that box opens, or a save fails, until a save succeeds.
- `q` asks about unsaved changes. Ctrl-C and signals don't, and print the unsaved list to standard output. A signal drops any edit that's still being worked out, and the keys behind it.
- On a narrow terminal, the top line cuts off very large totals with `…`. The table of beams widens to fit its figures, and the map gives up the room. In the lists of towns, the names give it up.
