# Satellite Beam Patchwork

A full-screen terminal program for placing wide and narrow satellite beams over a map of towns. After each key it shares out the frequency bands, divides each town's demand among the beams over it, and shows who is left short.

```text
 Served 7,220 of 8,950 Mbps (80%)  ██████████░░░  Bands ABCD  Separation 200 km
╭ Map ×1, step 20 km ──────────────────────────╮╭ Beams ───────────────────────╮
│                          ⢀⡀                  ││# Band       Load    Capacity │
│                      ⢀⠔⠊⠉⠁⠈⠉⠑⠦⡀              ││1  A        1,000       1,000┃│
│  ⡠⠔⠊⠉⠉●⠒Oviedo○     ○⠁●       ⠈⢆             ││2  A          950       1,000┃│
│⡠⠋         ⠑⡄  ○León⢠⠃      ●   ⠸⡀            ││3  A          820       1,000┃│
│⠃    ●      ⠸⡄  ⢀⡠⠴⠒⠺●⢤⡀ 8D     ⢠⠃            ││4  B          790       1,000┃│
│     5C      ⡇ ⡰⠋ ●  ⠳⡀⠈⢢●    ●⢀⠎   Girona○   ││5  C          870       1,000┃│
│⡀           ⢠⠃⢰⠁   4B ⠙⠢⣄⡇  ⢀⣠⠔⠁     ⢸2A●⢀⠇   ││6  C        1,000       1,000┃│
│⠱⡄   ●     ⣠⠋ ⠸●   [1A]⡄ ⡏⠉⠉Tarragona○⠑⠒⠒⠋    ││7  D        1,000       1,000 │
│ ⠈⠓⠤⣀⣀⣀⣀⣀⠤⠊⠁   ⠳⡀  ⡎ ● ⢸⡜⠁   ○                │╰──────────────────────────────╯
│      ○Coimbra  ⠈⠒⠤⠼○⠤⠴⠋    ⣠⠤⠒⠒⠒⠦⣄           │╭ Left short: 23 towns ────────╮
│   ⣀⣀       ○             ⢠⠎    ◐  ⠑⡄Palma○   ││Town          Mbps Why        │
│ ⢠⠎3A⠙⡆   ○Badajoz        ⡏◐        ⢸ ○       ││Palma          290 no beam   ┃│
│ ⠘⢄● ⣀⠇                   ⡇   6C◐   ⢸         ││Oviedo         210 no beam   ┃│
│   ⠉⠉⠁      ⢀⠴⠒⠉⠉⠑◐⢄⡀     ⠘⢄  ◐    ⡠⠃         ││Granada        160 no beam    │
│           ⡰⠁       ⠑⡄      ⠑⠢⠤⠤⠤⠔⠊           ││Santander      110 no beam    │
│       ○Faro ◐ 7D    ○Granada                 ││Faro           110 no beam    │
│           ⡇◐      ◐ ⡜   ○Almería             ││Coimbra        100 no beam    │
│           ⠘⢆⡀     ⢀⠜                         ││Almería         90 no beam    │
│             ⠉⠒⠒⠒⠒⠊⠁                          ││Tarragona       90 no beam    │
╰──────────────────────────────────────────────╯╰──────────────────────────────╯
 Beam 1 at (0, 0), radius 60 km: band A, 1,000 Mbps to 1 town
 n/w add  arrows move  +/- size  Tab next  t towns  s save  q quit  ? more
```

A town is `●` if it's fully served, `◐` if partly, and `○` if not at all, or `▼` if it's below its minimum. `4B` is beam 4 on band B, `4B*` would be that beam pinned to it, and `4!` would be beam 4 with no band.

## Running it

    stet build
    tmp/main examples/towns.csv examples/beams.csv

The second file is the beam list, which `s` saves. Name one that doesn't exist to start with no beams. Closing the terminal loses whatever isn't saved. The program is best in a color terminal of at least 80 by 24.

| Key | What it does |
|-|-|
| `n` `w` | Add a narrow or wide beam over the first town that's left short |
| Tab, Shift-Tab | Select a beam |
| Arrows or `h` `j` `k` `l` | Move it a step, or five with Shift |
| `+` `-` | Widen or narrow it |
| `c` `x` | Set its capacity, or remove it |
| `p` | Pin it to its band, or unpin it |
| `b` `g` | Set the number of bands, or the separation between edges that sharing a band needs |
| `z` `Z` | Zoom in or out. Steps shrink as you zoom in, down to 1 km |
| `t` | List every town with the beams that serve it, in full for the chosen one. There, `n` and `w` add a beam over the chosen town |
| `u` `r` | Undo or redo |
| `s` `q` `?` | Save, quit or show the keys |

## Pins

An edit in one place can change the bands of beams elsewhere, which would interrupt a beam that's in service. `p` pins the selected beam to the band that it has, and `p` again unpins it. Both are edits, with undo and redo. Pinning changes no band and no load, but unpinning looks for better bands, as other edits do. A beam with no band can't be pinned, and a new one starts unpinned.

A pinned beam can still be moved, resized, removed or given another capacity. It keeps its band even where other bands would meet more of the minimums or more demand. Unpinned beams give way to it, and the best bands for them are looked for around the pins. It has a `*` on the map and in the table of beams, as in `5C*`. The report follows the pins, but has no `*`.

Pins don't give way to each other. A move, a resize or a separation that would put two beams that are pinned to one band too close is refused, and so is a number of bands that leaves out a pinned one. The screen names the beams, so that you can unpin one and try again.

## Minimums and shortfalls

The town file may have a column `minimum_mbps`, from 0 to the town's demand. A blank cell means 0. If a file has no such column, but has a heading that contains "minimum" in any case of letters, it's refused with exit code 1. Only that word is looked for, so a heading such as `min_mbps` still goes unnoticed, and no town gets a minimum.

    name,x_km,y_km,demand_mbps,minimum_mbps
    Ash,0,0,1000,600
    Birch,1,0,500,
    Cedar,2,0,100,100

Each town is served what it would get if Mbps were handed out one at a time, each to the worst-off town that can get it without any town getting less. Towns below their minimum are worst off, by the fraction of it that they have. The others go by the fraction that they have of their demand beyond the minimum, and ties go to the town that's earlier in the file. So one beam over these three gives them 800, 250 and 100 if it carries 1,150 Mbps, and 300, 0 and 50 if it carries 350.

The screen counts the towns that are below their minimum, and lists them first.

## How bands are chosen

Bands that aren't pinned are chosen to meet the most Mbps of the minimums, then the most demand, and then to leave the fewest beams out. A list that opens with its own bands (see Files) keeps them until the next edit other than pinning, even if minimums were added since.

An edit changes a beam's band only if it has to, or the plan would be worse without that change. Take any beam whose band changed, counting `none` as a band, and put its old one back, along with those of just the beams that must then go back to avoid a clash. Either that can't be done, or it makes the plan worse.

Whenever better bands are looked for, a group of up to eight beams with no close neighbor outside it gets the best that there are, however large the map. For larger groups the search is of limited length, and may miss the best choice.

## The report

`--report` prints the plan that the screen would open with, as CSV with a row for each town. It needs no terminal, writes no file, and exits with 0 whether or not the minimums are met. The beam list has to exist. For the towns above and the beam of 350 Mbps:

    $ tmp/main --report towns.csv beams.csv
    name,demand_mbps,minimum_mbps,served_mbps,short_mbps,below_minimum_mbps,why,beams
    Ash,1000,600,300,700,300,beams full,1A:300
    Birch,500,0,0,500,0,beams full,
    Cedar,100,100,50,50,50,beams full,1A:50

## Files

Both are CSV, with whole numbers. Places are kilometers east and north of any origin, up to 20,000 either way. A demand or a capacity is at most a billion Mbps. The towns may have other columns too. The example's demand is made up.

    name,x_km,y_km,demand_mbps
    Madrid,0,0,1500
    Barcelona,490,108,950

The beam list has each beam's band, which is a letter or `none`, and its load. Every row repeats the plan's two settings. If you've changed those and there are no beams, they have one row to themselves, as in `,,,,,,,2,400`. A row of empty cells, which is how a spreadsheet writes one that was cleared, is skipped, and a save leaves it out.

    beam,x_km,y_km,radius_km,capacity_mbps,band,load_mbps,band_count,separation_km
    1,0,0,60,1000,A,1000,4,200
    2,480,120,60,1000,A*,950,4,200

A list opens with exactly its own bands if none is blank and they break no rule: no clash, no band beyond `band_count`, and no `none` where a band is free. Its loads, its form and the town file make no difference. Better bands are looked for at the next edit, or on opening any other list.

A `*` straight after the letter pins the beam, and you can type one by hand, as `A*` or `a*`. Anywhere else it's a bad band. A list is also refused, with exit code 1, if two beams that are pinned to one band are too close, or a beam is pinned to a band beyond `band_count`.

A save first looks at what the file holds. It goes ahead if the file is missing or blank, or has just the text that the program last read or wrote there, or is about to write. Dates don't count. Otherwise, or if the file can't be read as text, it writes nothing, and a box says that the list was changed outside the program. There, `o` overwrites it with the plan on the screen, and Esc goes back, so that the next save looks again. Nothing is merged or reloaded. A change that's made in the instant between the look and the write may be missed, and lost.

## What's proved

The proofs are about the plan that the program holds. Reading it from the files, and the text of the screen, the report and the saved list, are only tested.

These hold for every plan that the program can make (src/plan.stet). "Inside a spot" and "far enough apart" have definitions of their own (src/geometry_rules.stet), which the code is proved to match exactly.
- Two beams never share a band if their spots touch, or their edges are closer than the separation. So no place on the map is under two beams of one band, and customers of two such beams are at least the separation apart.
- A beam goes without a band only if its close neighbors use every one. One that's far enough from all the others always has a band.
- The plan's list of towns left short has every such town once and no other. Those below their minimum come first, by most Mbps below it, and then the others by most Mbps short, with ties in the order of the file.

These are checked every time that demand is divided, since a library's flow solver proposes the division. It's proved that a division which passes the checks keeps these rules, and that no plan skips them. That the solver passes them is only tested. A failed check would cancel the key and report a bug, or stop the program if it were opening the files.
- A beam without a band serves nobody, and no beam serves a town outside its spot.
- No beam carries more than its capacity.
- Served and unserved demand add up exactly to each town's total.
- With the bands as they are, no other division meets more demand. So minimums and fairness never lower the total.
- The division is fair. However traffic is moved between beams, one town can get more only if another gets less, and losing even one Mbps would leave that town worse off than the first was. Fractions are compared exactly (src/need.stet, src/service_fairness.stet).
- A town below its minimum can't get more without leaving another below its own, or further below. So no town keeps more than its minimum at that town's expense.
- The reason that a plan gives for a shortfall is the true one. "Beams full" means that the town is under a beam with a band, and that every such beam is at its capacity.

These are proved of opening and editing a plan:
- The search for better bands changes nothing but bands. It never moves, resizes, renumbers or drops a beam, or changes a capacity or a setting.
- Apart from that search, working out a plan takes a band away only if a close neighbor has it too, or the band no longer exists.
- Choosing bands never changes a pinned beam's band, or adds or drops a pin. So a list opens with the pins that were read from it, on their bands.
- A pinned beam keeps its band through an edit. That's proved of the step that applies edits, for each beam that's still pinned afterwards. It's only tested that every edit uses that step, that only `p` drops a pin, and that undo and redo keep pins on their bands.
- Pinning a beam changes no beam's band or load, and nothing that a town is served.
- No plan has two pins too close on one band, or a pin on a band that doesn't exist. The check on pins finds just those two faults. That nothing else is refused because of pins is only tested.
- A new beam gets the lowest number that's free.
- A list opens with the bands that were read from it, whatever the towns want, if none was blank and they break no rule.

These are proved of saving (src/saving.stet, src/main.stet):
- Only one function writes a file. It writes the current plan's list to the file that it's given, and reports success only if the write succeeded.
- A save reads that file first. It goes ahead if the file is missing or blank, already holds this list, or holds the program's own text. Otherwise it opens the box that asks whether to overwrite. The only other way to write is by `o` in that box.
- The program's own text is the list that it last opened or saved, and any that it has failed to save since. Opening the box adds nothing to that. That no other key does is only tested.
- With `--report`, the program neither takes over the terminal nor writes a file.

These are only tested:
- That each town gets just what handing out one Mbps at a time would give it, against a plain model, and that minimums and fairness change no beam's load (src/fair_shares.tests).
- That every edit but pinning looks for better bands, that the search changes them only for the better in each part of the map, and that an unpinned beam that's moved into a clash gives way (src/app.tests, src/band_search.tests).
- That an edit changes a band only if it has to, or the plan would be worse, against a plain model of putting each band back (src/retuning.tests).
- That only `p` pins a beam, how a pin is shown and saved, and that a refused edit changes nothing (src/pins.tests, src/beam_list.tests, src/sessions.tests).
- That a misspelled heading for the minimums is refused (src/towns.tests).
- That a list opens as it would without its blank rows, and keeps its bands in another form, such as with CRLF (src/app.tests).
- How good the search is. For a group of up to eight beams, it matches an exhaustive search, and does as well on a large map as alone (src/small_groups.tests, src/band_search.tests). The limited search that larger groups rely on matches an exhaustive one on 100 maps of 8 beams without minimums and 100 with them, both with no pins and with a few.
- What each key asks for, undo, and the text of the screen, the report and the files. After generated keys, the table of beams, the saved list and a plain model have to agree, the list has to open as the same plan, and the plan has to show as unsaved just when quitting would lose something (src/sessions.tests).
- What the box shows and what its keys do. With generated keys, outside changes and disk faults, the file and the screen have to agree with a plain model (src/outside_changes.tests).
- That a save survives disk faults and power cuts, and that a signal prints the unsaved list even while edits are waiting (src/saving.tests, test/large_plan.py).

With minimums, an edit took about 60 ms with 2,000 towns and 100 beams, and about two seconds with 100,000 towns and 2,000 beams (test/large_plan.py). Time and memory grow with the number of beams over each town: 2,000 beams that each covered all of 20,000 towns took 4 s and 2.6 GB.
