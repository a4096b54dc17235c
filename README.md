# Satellite Beam Patchwork

This is a terminal program for planning a broadband satellite's beams. Each beam covers a round spot on the ground and has a limited capacity, and beams that are close together can't share a frequency band. You place the beams over a map of towns. After each edit, the program gives them bands, divides each town's demand among the beams over it, and shows who is left short.

## Your first plan

Build the program, and open a copy of the example's beam list, since saving replaces that file. Use a color terminal of at least 80 by 24.

    stet build
    cp examples/beams.csv tmp/plan.csv
    tmp/main examples/towns.csv tmp/plan.csv

```text
 Served 7,220 of 8,950 Mbps (80%)  ██████████░░░  Bands ABCD  Separation 200 km
╭ Map ×1, step 20 km ──────────────────────────╮╭ Beams ───────────────────────╮
│                          ⢀⡀                  ││# Band       Load    Capacity │
│                      ⢀⠔⠊⠉⠁⠈⠉⠑⠦⡀              ││1  A        1,000       1,000┃│
│  ⡠⠔⠊⠉⠉●⠒Oviedo○     ○⠁●       ⠈⢆             ││2  A          950       1,000┃│
│⡠⠋         ⠑⡄  ○León⢠⠃      ●   ⠸⡀            ││3  A          820       1,000┃│
│⠃    ●      ⠸⡄  ⢀⡠⠴⠒⠺●⢤⡀ 8D     ⢠⠃            ││4  B          790       1,000┃│
│     5C      ⡇ ⡰⠋ ●  ⠳⡀⠈⢢●    ●⢀⠎   Girona○   ││5  C          870       1,000┃│
│⡀           ⢠⠃⢰⠁   4B ⠙⠢⣄⡇  ⢀⣠⠔⠁     ⢸2A●⢀⠇   ││6  C        1,000       1,000┃│
│⠱⡄   ●     ⣠⠋ ⠸●   [1A]⡄ ⡏⠉⠉Tarragona○⠑⠒⠒⠋    ││7  D        1,000       1,000 │
│ ⠈⠓⠤⣀⣀⣀⣀⣀⠤⠊⠁   ⠳⡀  ⡎ ● ⢸⡜⠁   ○                │╰──────────────────────────────╯
│      ○Coimbra  ⠈⠒⠤⠼○⠤⠴⠋    ⣠⠤⠒⠒⠒⠦⣄           │╭ Left short: 23 towns ────────╮
│   ⣀⣀       ○             ⢠⠎    ◐  ⠑⡄Palma○   ││Town          Mbps Why        │
│ ⢠⠎3A⠙⡆   ○Badajoz        ⡏◐        ⢸ ○       ││Palma          290 no beam   ┃│
│ ⠘⢄● ⣀⠇                   ⡇   6C◐   ⢸         ││Oviedo         210 no beam   ┃│
│   ⠉⠉⠁      ⢀⠴⠒⠉⠉⠑◐⢄⡀     ⠘⢄  ◐    ⡠⠃         ││Granada        160 no beam    │
│           ⡰⠁       ⠑⡄      ⠑⠢⠤⠤⠤⠔⠊           ││Santander      110 no beam    │
│       ○Faro ◐ 7D    ○Granada                 ││Faro           110 no beam    │
│           ⡇◐      ◐ ⡜   ○Almería             ││Coimbra        100 no beam    │
│           ⠘⢆⡀     ⢀⠜                         ││Almería         90 no beam    │
│             ⠉⠒⠒⠒⠒⠊⠁                          ││Tarragona       90 no beam    │
╰──────────────────────────────────────────────╯╰──────────────────────────────╯
 Beam 1 at (0, 0), radius 60 km: band A, 1,000 Mbps to 1 town
 n/w add  arrows move  +/- size  Tab next  t towns  s save  q quit  ? more
```

A town is `●` if it's fully served, `◐` if partly, and `○` if not at all. `4B` is beam 4 on band B, and `4!` would be beam 4 with no band. The selected beam is in brackets. The example's demand is made up.

1. Press `p` to pin beam 1, over Madrid, so that your edits can't change its band. It now shows as `1A*`.
2. Palma is furthest short, by 290 Mbps. Press `n` to add a narrow beam over it. Beam 9 gets band B, and the total that's served rises to 7,510 Mbps.
3. Press the left arrow to move the new beam, and `u` to undo that.
4. Press `s` to save the list, and `q` to quit. Closing the terminal would lose whatever isn't saved.

Now print the plan's report, which is CSV with a row for each town. These are its first lines:

    $ tmp/main --report examples/towns.csv tmp/plan.csv
    name,demand_mbps,minimum_mbps,served_mbps,short_mbps,below_minimum_mbps,why,beams
    Madrid,1500,0,1500,0,0,,1A:1000 4B:500
    Barcelona,950,0,950,0,0,,2A:950
    Lisboa,820,0,820,0,0,,3A:820
    Valencia,560,0,523,37,0,beams full,6C:523

Madrid gets 1,000 Mbps from beam 1 and 500 from beam 4. Valencia is 37 short, because the only beam over it is full.

The report gives the plan that the screen would open with, and its beam list has to exist. It needs no terminal, writes no file, and exits with 0 even if towns are short or below their minimum.

## Keys

| Key | What it does |
|-|-|
| `n` `w` | Add a narrow or wide beam over the first town that's left short |
| Tab, Shift-Tab | Select a beam |
| Arrows or `h` `j` `k` `l` | Move it a step, or five with Shift |
| `+` `-` | Widen or narrow it |
| `c` `x` | Set its capacity, or remove it |
| `p` | Pin it to its band, or unpin it |
| `b` `g` | Set the number of bands, or the separation between edges that sharing a band needs |
| `z` `Z` | Zoom in or out. Steps shrink as you zoom in, down to 1 km |
| `t` | List every town with the beams that serve it, in full for the chosen one. There, `n` and `w` add a beam over the chosen town |
| `u` `r` | Undo or redo |
| `s` `q` `?` | Save, quit or show the keys |

## Your own files

The towns and the beam list are both CSV, with whole numbers. Places are kilometers east and north of any origin, up to 20,000 either way. A demand or a capacity is at most a billion Mbps. A town file looks like this, and may have other columns too:

    name,x_km,y_km,demand_mbps
    Madrid,0,0,1500
    Barcelona,490,108,950

To start with no beams, name a beam list that doesn't exist yet. A saved list has each beam's band, which is a letter or `none`, and its load:

    beam,x_km,y_km,radius_km,capacity_mbps,band,load_mbps,band_count,separation_km
    1,0,0,60,1000,A*,1000,4,200
    2,480,120,60,1000,A,950,4,200

Every row repeats the plan's two settings. If you've changed those and there are no beams, they have a row to themselves, as in `,,,,,,,2,400`. A row of empty cells is skipped, and a save leaves it out.

## The finer rules

### Minimums
A town can be promised part of its demand, in a column named `minimum_mbps`. A blank cell means 0. A town below its minimum shows as `▼`, and the screen counts such towns and lists them first.

Each town is served what it would get if Mbps were handed out one at a time, each to the worst-off town that can get it without any town getting less. Towns below their minimum are worst off, by the fraction of it that they have. The others go by the fraction that they have of their demand beyond the minimum. Ties go to the town that's earlier in the file. Here, one beam of 350 Mbps gives Ash and Cedar half of their minimums, and has nothing left for Birch:

    $ tmp/main --report examples/minimums/towns.csv examples/minimums/beams.csv
    name,demand_mbps,minimum_mbps,served_mbps,short_mbps,below_minimum_mbps,why,beams
    Ash,1000,600,300,700,300,beams full,1A:300
    Birch,500,0,0,500,0,beams full,
    Cedar,100,100,50,50,50,beams full,1A:50

If a town file lacks that column, but has a heading that contains "minimum" in any case of letters, it's refused with exit code 1. A heading such as `min_mbps` goes unnoticed, and no town gets a minimum.

### Bands
One plan is better than another if it meets more Mbps of the minimums, then if it meets more demand, and then if it leaves fewer beams without a band. Fairness doesn't count. Every edit but pinning looks for better bands.

A change of band interrupts customers, so an edit changes one only if it has to, or the plan would be worse without that change. That is, putting the old band back, along with those of just the beams that must then go back to avoid a clash, either can't be done or makes the plan worse.

A list opens with exactly its own bands if none is blank and they break no rule, whatever its loads, its form or the towns. The rules are that no bands clash, none is beyond `band_count`, and no beam has `none` where a band is free. Any other list is put right on opening, and better bands are looked for.

### Pins
A pinned beam keeps its band even where another plan would be better, and unpinned beams give way to it. You can still move, resize or remove it, or set its capacity. Pinning and unpinning can be undone. A new beam starts unpinned, and one with no band can't be pinned.

A pin shows as `*` on the map, in the table of beams and in the beam list, but not in the report. You can type one straight after a band's letter, as `A*` or `a*`. Anywhere else it's a bad band.

An edit is refused if it would put two beams that are pinned to one band too close, or take away a band that's pinned. The screen names the beams, so that you can unpin one and try again. A list with either fault is refused with exit code 1.

### Saving over someone else's changes
A save goes ahead if the file is missing or blank, or has just the text that the program last read or wrote there, or is about to write. Dates don't count. If it holds anything else, or can't be read as text, a box asks first. There, `o` overwrites the file, and Esc goes back, so that the next save looks again. Nothing is merged or reloaded, and a change that's made in the instant between the look and the write may be lost.

## Limits
- A group of up to eight beams with no close neighbor outside it gets the best bands that there are, however large the map. For larger groups the search is limited, and may miss the best choice.
- On a large map, one edit can change the bands of many distant beams, each for a gain. Pins prevent that.
- An edit took about 60 ms with 2,000 towns and 100 beams, and about two seconds with 100,000 towns and 2,000 beams, when each town was under about one beam.
- Heavy overlap can be slow. With 100,000 towns, 26 bands and 2,000 beams of radius 600 or 1,200, a list with blank bands took about a minute and a half to open, and an edit took about 20 s. It takes memory too: 2,000 beams that each covered all of 20,000 towns took 4 s and 2.6 GB.

## What's proved, and what's only tested
`stet prove` checks the proofs, and `stet test --scripts` runs the tests. The proofs are about the plan that the program holds. Reading it from the files, and the text of the screen, the report and the saved list, are only tested.

**These are proved of every plan** (src/plan.stet):
- Two beams never share a band if their spots touch, or their edges are closer than the separation. So no place is under two beams of one band.
- A beam goes without a band only if its close neighbors use every one.
- The list of towns left short has every such town once and no other. Those below their minimum come first, by most Mbps below it, and then the others by most Mbps short, with ties in the order of the file.

**These are checked every time that demand is divided,** since a library's flow solver proposes the division. It's proved that a division which passes the checks keeps these rules, and that no plan skips them. That the solver passes them is only tested. A failed check would cancel the key and report a bug, or stop the program if it were opening the files.
- A beam without a band serves nobody, and no beam serves a town outside its spot or carries more than its capacity.
- Served and unserved demand add up exactly to each town's total.
- With the bands as they are, no other division meets more demand.
- One town can get more only if another gets less, and losing even one Mbps would leave that town worse off than the first was. So no town keeps more than its minimum at the expense of one that's below its own.
- The reason that's given for a shortfall is the true one. "Beams full" means that the town is under a beam with a band, and that every such beam is at its capacity.

**These are proved of opening and editing:**
- A list opens with the pins that were read from it, and with all of its bands if none was blank and they break no rule.
- The search for better bands changes nothing but the bands of unpinned beams. Apart from that search, working out a plan takes a band away only if it clashes or no longer exists.
- Pinning changes no band, no load and nothing that a town is served.
- The step that applies an edit keeps the band of each beam that's still pinned afterwards. It's only tested that every edit uses that step, that only `p` adds or drops a pin, and that undo and redo keep pins on their bands.
- The check on pins finds just the two faults under "Pins". That nothing else is refused because of pins is only tested.
- A new beam gets the lowest number that's free.

**These are proved of saving** (src/saving.stet, src/main.stet):
- Only one function writes a file. It writes the current plan's list, and reports success only if the write succeeded.
- A save goes ahead just when the file is missing or blank, already holds this list, or holds the program's own text. Otherwise it opens the box that asks, and the only other way to write is by `o` in that box.
- The program's own text is the list that it last opened or saved, and any that it has failed to save since. Opening the box adds nothing to that. That no other key does is only tested.
- With `--report`, the program neither takes over the terminal nor writes a file.

**Everything else is only tested,** including these:
- Each town gets just what a plain model of handing out one Mbps at a time gives it, and minimums and fairness change no beam's load.
- An edit changes no band needlessly, as judged by a plain model of putting each one back.
- A group of up to eight beams gets bands as good as an exhaustive search finds. The limited search that larger groups rely on does as well on a few hundred maps of eight beams.
- After generated keys, outside changes and disk faults, the screen and the saved list agree with plain models.
- A save survives disk faults and power cuts, and a signal prints the unsaved list even while edits are waiting.
