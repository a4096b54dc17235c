# Reviews

## 2027-01-09, at 3f2a048

### Bugs, worst first

**1. A saved list that nobody has touched opens with other bands once the town file changes.**

Save this plan, in which Ash is at (0, 0) and wants 900, and Birch is at (40, 0) and wants 200:

    beam,x_km,y_km,radius_km,capacity_mbps,band,load_mbps,band_count,separation_km
    1,0,0,10,1000,A,900,1,50
    2,40,0,10,1000,none,0,1,50

Change Ash's demand to 199, and run `--report` on the same list.
- Right: beam 1 still has A, and Ash gets 199. README.md says "A list that's just as it was saved keeps its bands until the next edit", and the ticket says "A saved list opens with the same pins and bands". Neither they nor NOTES.md made an exception for a new town file. README.md's list of what's proved now names this gap.
- Seen: `Ash,199,0,0,199,0,no band,` and `Birch,200,0,200,0,0,,2A:200`, with exit code 0 and no warning. So the report describes bands that aren't in the list.
- It also happens if Birch gets a minimum of 200 and Ash goes from 900 to 901, though the minimum alone changes nothing. There the screen's only sign is "(unsaved)". On a random saved plan of 401 beams, just reversing the town file's rows changed two bands.
- A test in src/app.tests asks for this, so it's deliberate. If the owner wants it, it's the promise that has to change.

**2. A large list with blank bands can take over a minute and a half to open.**

Run `--report`, or open the screen, on the files that this writes. They have 100,000 towns and 2,000 beams, the size that README.md gives times for.

    import random
    r = random.Random(1); n = r.randint
    with open("towns.csv", "w") as f:
        print("name,x_km,y_km,demand_mbps,minimum_mbps", file=f)
        for i in range(100000):
            d = n(0, 100)
            print(f"T{i},{n(0,9000)},{n(0,9000)},{d},{r.choice([0,d//2,d])}", file=f)
    with open("beams.csv", "w") as f:
        print("beam,x_km,y_km,radius_km,capacity_mbps,band,load_mbps,band_count,separation_km", file=f)
        for i in range(1, 2001):
            print(f"{i},{n(0,9000)},{n(0,9000)},{r.choice([600,1200])},{n(500,5000)},,,26,30", file=f)

- Right: seconds. README.md gives about 2 s for an edit at this size, and 4 s for a plan with far more overlap. Once saved, this same plan opens in 2 s.
- Seen: 98 s before the first screen. With 12 bands and radii of 400 and 600, the report took about 30 s. On a similar plan with 26 bands and radii of 600 and 900, opening took 61 s, and the first `p` took 14 s. A plan of 20,000 towns and 400 beams took 1 s.

### For the owner to decide
These follow README.md or NOTES.md, but could hurt a user.
- **A misspelled minimum column is ignored.** With the heading `Minimum_Mbps` or `minimum`, every minimum is 0, and the report says that nobody is below theirs. Other columns are allowed, so there's no warning.
- **Re-saving a list in another program can change its bands.** With Birch's minimum of 200, the list in bug 1 keeps its bands, but the same rows with CRLF line endings give A to beam 2. Dropping the last newline can do the like. So typing a `*` in a spreadsheet may change unpinned beams.
- **On large plans, `p` can retune many other beams.** It looks for better bands, and the last search hadn't finished. Pinning a beam that was far from everything changed 16 to 60 bands on six random maps of 400 beams, for about 1% more demand or less. It changed up to 29 with 150 beams, and none with 40 or fewer. The screen doesn't say which changed.
- **The search can leave beams out needlessly.** A honeycomb of 400 beams needs only 3 bands, but in shuffled order 10 to 18 beams got none in four tries of five. With up to 100 beams, or 4 bands, none was left out.
- **`q` doesn't look at the file.** Save, delete the list from outside, and press `q`: it quits without asking, and the plan is gone.
- **`--report` takes an empty list as a plan with no beams.** So a list that was emptied by accident reports that nobody is served, with exit code 0.

### Tried, with nothing wrong
- 6,000 small random plans with pins, minimums, ties and figures up to a billion, through `--report`, against a separate model. Reach, capacity, totals, separation and pins all held, and each plan met as much as an exhaustive search for bands did. Those with small figures matched handing out one Mbps at a time. 300 denser plans gave no panic.
- Odd CSV in both files: byte-order marks, CRLF, other separators, stray quotes, repeated columns, rows cut short, blank rows and bad pins. Also input from a pipe, the report fed back in, and output to a full disk.
- On a real terminal: refused pins, keys sent in a burst, Ctrl-C, sizes from 1 by 1 to 300 by 100, and names with wide or control characters. Saving through a symbolic link, into a missing folder, and after outside changes.
- Long chains and honeycombs of 2,000 beams, which opened in about a second.

### What's called proved
README.md said that a pinned beam has its old band after any edit. The claim covers only beams that are still pinned afterwards, and only edits that go through `App.replan`. In a scratch copy where a move dropped the pin and `x` retuned every other beam, all 84 claims were still proved. README.md now says which part is proved. The other rules match their claims.

## 2027-01-09, at 68c61cc

A second review of the same code, so the two bugs above still stand.

### Bugs, worst first

**1. An edit can cut off a town for no gain, if a gain nearby comes with it.**

Ash, Birch, Cedar and Dale are at x = 0, 50, 100 and 150, with y = 0, and want 100, 500, 900 and 900. Open this list:

    beam,x_km,y_km,radius_km,capacity_mbps,band,load_mbps,band_count,separation_km
    1,0,0,10,1000,none,0,1,50
    2,50,0,10,1000,A,500,1,50
    3,100,0,10,1000,none,0,1,50
    4,150,0,10,1000,A,900,1,50

Press Tab, and set beam 2's capacity to 50.
- Right: beam 1 takes A from beam 2, and beam 4 keeps it, so 1,000 is served. Moving A from beam 4 to beam 3 gains nothing, and beam 1 doesn't need it. NOTES.md says "Each trade of bands among neighbors has to gain by itself, so a gain in one place never brings an unrelated loss in another."
- Seen: beam 1 gets A, but beam 4 also loses it to beam 3. Dale goes from 900 to nothing, and the total is the same 1,000. With beam 4 pinned first, the program finds the right answer.

On a large map, the extra trade can lose demand too. Open the files that this writes, save, and set beam 1's capacity to 2,000.

    import random
    r = random.Random(30)
    places = [(c % 90 * 10, c // 90 * 10) for c in r.sample(range(8100), 400)]
    with open("towns.csv", "w") as t, open("beams.csv", "w") as b:
        print("name,x_km,y_km,demand_mbps", file=t)
        print("beam,x_km,y_km,radius_km,capacity_mbps,band,load_mbps,band_count,separation_km", file=b)
        for i, (x, y) in enumerate(places, 1):
            print(f"T{i},{x},{y},{r.randint(1, 10) * 100}", file=t)
            print(f"{i},{x},{y},4,1000,,,4,80", file=b)

- Right: beams 278, 294 and 303, some 400 km from the edit, stay on none, C and A. With just those three put back, nothing clashes and 161,900 is served.
- Seen: they go to C, A and none, so T303 loses all of its 700 for T278's 500, and 161,700 is served. The same edit made such a losing trade on 6 of 320 random maps of 100 or 400 beams. Changes that gain nothing were more common: they came with 17 of 640 edits on random maps of 30 or 60 beams.

**2. On a large map of small, separate groups, beams that carry nothing keep bands that others need.**

Run `--report` on the files that this writes. Each group has two beams over one town, and a third over a town nearby, with two bands between them.

    with open("towns.csv", "w") as t, open("beams.csv", "w") as b:
        print("name,x_km,y_km,demand_mbps", file=t)
        print("beam,x_km,y_km,radius_km,capacity_mbps,band,load_mbps,band_count,separation_km", file=b)
        for i in range(200):
            x, y = i % 25 * 500, i // 25 * 500
            print(f"Ash {i},{x},{y},900\nBirch {i},{x + 40},{y},200", file=t)
            for n, (east, radius) in enumerate([(0, 10), (0, 20), (40, 10)], 1):
                print(f"{3 * i + n},{x + east},{y},{radius},1000,,,2,50", file=b)

- Right: every town is fully served, as it is with 30 groups or fewer, since one beam is enough for Ash. README.md allows that the search may miss the best choice, but says that it "finds the best bands on large maps that are made of small, separate groups of rivals".
- Seen: 114 of the 200 Birches get nothing, with "no band", each beside a beam that has a band and a load of 0. It's 1 of 50 groups, 12 of 100, and 561 of 600. One edit brought the 114 down only to 78. The test behind that sentence gives every beam a town to itself, so the owner may prefer to narrow the sentence.

### For the owner to decide
- **Large figures crowd out the names under `t`.** At 80 by 24, once a town of a billion Mbps scrolled into view, the names were cut to `Town nu…` and `▼ Town …`. NOTES.md allows that, but the chosen town's name isn't given in full either, and `n` and `w` act on it.
- **A save parts hard links.** The list's other name keeps the old plan, with no warning. The file's mode is kept.

### Tried, with nothing wrong
- 300 sessions of random keys on a real terminal, with pins, zooming and the list of towns, on maps from one point to the full 40,000 km. There was no panic or clash. Each saved list opened as saved and had the report's total, and undoing or redoing every edit gave the same file, byte for byte.
- Two copies of the program saving one list in turn: each asked before overwriting the other. Also pasted text, Ctrl-Z and `fg`, Ctrl-C in a setting's box, scrolling both tables to the end, and a separation that pins refuse.
- Demands such as `1.500`, `"1,500"`, `1e3` and `0x10`, which are refused. Also names such as `none` and `#1 Town`, repeated towns and headers, other separators inside cells, and Latin-1.
- Shapes that are hard to divide fairly, with 100,000 towns and 2,000 beams: long chains, regular grids, sorted rows and exact ties. Each took under 7 s. A million towns under one beam took 11 s, and 20,000 beams over 20,000 towns took 28 s.

As the issue asked, I didn't check what's called proved again.
