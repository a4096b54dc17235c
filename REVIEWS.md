# Reviews

## 2027-01-09, at 3f2a048

### Bugs, worst first

**1. A saved list that nobody has touched opens with other bands once the town file changes.**

Save this plan, in which Ash is at (0, 0) and wants 900, and Birch is at (40, 0) and wants 200:

    beam,x_km,y_km,radius_km,capacity_mbps,band,load_mbps,band_count,separation_km
    1,0,0,10,1000,A,900,1,50
    2,40,0,10,1000,none,0,1,50

Change Ash's demand to 199, and run `--report` on the same list.
- Right: beam 1 still has A, and Ash gets 199. README.md says "A list that's just as it was saved keeps its bands until the next edit", and the ticket says "A saved list opens with the same pins and bands". Neither they nor NOTES.md made an exception for a new town file. README.md's list of what's proved now names this gap.
- Seen: `Ash,199,0,0,199,0,no band,` and `Birch,200,0,200,0,0,,2A:200`, with exit code 0 and no warning. So the report describes bands that aren't in the list.
- It also happens if Birch gets a minimum of 200 and Ash goes from 900 to 901, though the minimum alone changes nothing. There the screen's only sign is "(unsaved)". On a random saved plan of 401 beams, just reversing the town file's rows changed two bands.
- A test in src/app.tests asks for this, so it's deliberate. If the owner wants it, it's the promise that has to change.

**2. A large list with blank bands can take over a minute and a half to open.**

Run `--report`, or open the screen, on the files that this writes. They have 100,000 towns and 2,000 beams, the size that README.md gives times for.

    import random
    r = random.Random(1); n = r.randint
    with open("towns.csv", "w") as f:
        print("name,x_km,y_km,demand_mbps,minimum_mbps", file=f)
        for i in range(100000):
            d = n(0, 100)
            print(f"T{i},{n(0,9000)},{n(0,9000)},{d},{r.choice([0,d//2,d])}", file=f)
    with open("beams.csv", "w") as f:
        print("beam,x_km,y_km,radius_km,capacity_mbps,band,load_mbps,band_count,separation_km", file=f)
        for i in range(1, 2001):
            print(f"{i},{n(0,9000)},{n(0,9000)},{r.choice([600,1200])},{n(500,5000)},,,26,30", file=f)

- Right: seconds. README.md gives about 2 s for an edit at this size, and 4 s for a plan with far more overlap. Once saved, this same plan opens in 2 s.
- Seen: 98 s before the first screen. With 12 bands and radii of 400 and 600, the report took about 30 s. On a similar plan with 26 bands and radii of 600 and 900, opening took 61 s, and the first `p` took 14 s. A plan of 20,000 towns and 400 beams took 1 s.

### For the owner to decide
These follow README.md or NOTES.md, but could hurt a user.
- **A misspelled minimum column is ignored.** With the heading `Minimum_Mbps` or `minimum`, every minimum is 0, and the report says that nobody is below theirs. Other columns are allowed, so there's no warning.
- **Re-saving a list in another program can change its bands.** With Birch's minimum of 200, the list in bug 1 keeps its bands, but the same rows with CRLF line endings give A to beam 2. Dropping the last newline can do the like. So typing a `*` in a spreadsheet may change unpinned beams.
- **On large plans, `p` can retune many other beams.** It looks for better bands, and the last search hadn't finished. Pinning a beam that was far from everything changed 16 to 60 bands on six random maps of 400 beams, for about 1% more demand or less. It changed up to 29 with 150 beams, and none with 40 or fewer. The screen doesn't say which changed.
- **The search can leave beams out needlessly.** A honeycomb of 400 beams needs only 3 bands, but in shuffled order 10 to 18 beams got none in four tries of five. With up to 100 beams, or 4 bands, none was left out.
- **`q` doesn't look at the file.** Save, delete the list from outside, and press `q`: it quits without asking, and the plan is gone.
- **`--report` takes an empty list as a plan with no beams.** So a list that was emptied by accident reports that nobody is served, with exit code 0.

### Tried, with nothing wrong
- 6,000 small random plans with pins, minimums, ties and figures up to a billion, through `--report`, against a separate model. Reach, capacity, totals, separation and pins all held, and each plan met as much as an exhaustive search for bands did. Those with small figures matched handing out one Mbps at a time. 300 denser plans gave no panic.
- Odd CSV in both files: byte-order marks, CRLF, other separators, stray quotes, repeated columns, rows cut short, blank rows and bad pins. Also input from a pipe, the report fed back in, and output to a full disk.
- On a real terminal: refused pins, keys sent in a burst, Ctrl-C, sizes from 1 by 1 to 300 by 100, and names with wide or control characters. Saving through a symbolic link, into a missing folder, and after outside changes.
- Long chains and honeycombs of 2,000 beams, which opened in about a second.

### What's called proved
README.md said that a pinned beam has its old band after any edit. The claim covers only beams that are still pinned afterwards, and only edits that go through `App.replan`. In a scratch copy where a move dropped the pin and `x` retuned every other beam, all 84 claims were still proved. README.md now says which part is proved. The other rules match their claims.
