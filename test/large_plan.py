#!/usr/bin/env python3
"""Edits a large plan in the built program, $PROGRAM, and checks the rules on the list that it saves.

It then checks that plan's report. Last, it stops the program while it's busy, and checks the list
that it prints.

The numbers of towns and beams can be given as arguments.
"""
import csv
import fcntl
import os
import pty
import random
import re
import signal
import struct
import subprocess
import sys
import termios
import threading
import time
from collections import Counter
from fractions import Fraction
from pathlib import Path

TOWN_COUNT, BEAM_COUNT = map(int, sys.argv[1:] or [20_000, 400])
BANDS = set("ABCD")
SEPARATION = 30
EDITS = b"nwLLj+\tx-k"

# A development build writes this about the flow library's own contracts. No other build does.
SLOW_CONTRACT_NOTE = re.compile(
    rb"note: Testing a `require` in `[\w.]+` is slow, so this development build will mostly skip it, "
    rb"and others like it\. A plain build or a release tests them unless they're proved\.\n"
)


def write_inputs():
    """Returns the pinned beams' bands, by their numbers."""
    rng = random.Random(1)
    side = int(200 * BEAM_COUNT**0.5)

    def place():
        return f"{rng.randrange(side)},{rng.randrange(side)}"

    with open("towns.csv", "w") as file:
        print("name,x_km,y_km,demand_mbps,minimum_mbps", file=file)
        for number in range(TOWN_COUNT):
            where, demand = place(), rng.randrange(100)
            minimum = [0, 0, demand // 2, demand][number % 4]
            print(f"Town {number},{where},{demand},{minimum}", file=file)
    with open("beams.csv", "w") as file:
        print("beam,x_km,y_km,radius_km,capacity_mbps,band,load_mbps,band_count,separation_km", file=file)
        capacity = 50 * TOWN_COUNT // BEAM_COUNT
        pinned = []
        for number in range(1, BEAM_COUNT + 1):
            radius, where = rng.choice([60, 160]), place()
            x, y = map(int, where.split(","))
            beam = {"beam": number, "x_km": x, "y_km": y, "radius_km": radius, "band": ""}
            if number % 10 == 0 and (free := BANDS - bands_near(beam, pinned)):
                beam["band"] = max(free) + "*"
                pinned.append(beam)
            print(f"{number},{where},{radius},{capacity},{beam['band']},,{len(BANDS)},{SEPARATION}", file=file)
    return {beam["beam"]: beam["band"] for beam in pinned}


class Program:
    """The built program, on a terminal of its own."""

    def __init__(self):
        self.keyboard, terminal = pty.openpty()
        fcntl.ioctl(terminal, termios.TIOCSWINSZ, struct.pack("4H", 50, 160, 0, 0))
        command = [os.environ["PROGRAM"], "towns.csv", "beams.csv"]
        self.process = subprocess.Popen(command, stdin=terminal, stdout=terminal, stderr=subprocess.PIPE)
        os.close(terminal)
        self.output = b""
        self.wait_for(b"Served")

    def type(self, keys):
        os.write(self.keyboard, keys)

    def wait_for(self, text):
        while text not in self.output:
            self.output += os.read(self.keyboard, 65536)

    def finish(self):
        """Returns its exit code and its standard error."""
        try:
            while chunk := os.read(self.keyboard, 65536):
                self.output += chunk
        except OSError:
            pass  # The program has closed the terminal.

        _, errors = self.process.communicate()
        return self.process.returncode, SLOW_CONTRACT_NOTE.sub(b"", errors, count=1)


def edit_and_save():
    program = Program()
    start = time.monotonic()
    program.type(EDITS + b"sq")
    ending = program.finish()
    assert ending == (0, b""), ending
    print(f"{(time.monotonic() - start) / len(EDITS) * 1000:.0f} ms for each edit")


def stop_while_busy():
    """Sends SIGTERM while a long queue of edits is waiting, and returns the list that's printed."""
    program = Program()
    program.type(b"+")
    program.wait_for(b"(unsaved)")
    program.type(b"l" * 2000)
    threading.Timer(1, program.process.terminate).start()
    ending = program.finish()
    message = b"patchwork: interrupted, so the unsaved beam list is printed instead\n"
    assert ending == (-signal.SIGTERM, message), ending
    return program.output[program.output.index(b"beam,x_km") :].decode()


def parse_table(text):
    return [
        {column: cell if column in ("name", "band", "why", "beams") else int(cell) for column, cell in row.items()}
        for row in csv.DictReader(text.splitlines())
    ]


def distance_squared(a, b):
    return (a["x_km"] - b["x_km"]) ** 2 + (a["y_km"] - b["y_km"]) ** 2


def band_of(beam):
    return beam["band"].rstrip("*")


def bands_near(beam, beams):
    return {
        band_of(other)
        for other in beams
        if other is not beam
        and distance_squared(beam, other) < (beam["radius_km"] + other["radius_km"] + SEPARATION) ** 2
    }


def check_rules(towns, beams, pins):
    assert len(beams) == BEAM_COUNT + 1
    assert {beam["beam"]: beam["band"] for beam in beams if "*" in beam["band"]} == pins
    for beam in beams:
        bands_nearby = bands_near(beam, beams)
        if beam["band"] == "none":
            assert BANDS <= bands_nearby and beam["load_mbps"] == 0, beam
            continue

        assert band_of(beam) in BANDS - bands_nearby, beam
        covered = [town for town in towns if distance_squared(beam, town) <= beam["radius_km"] ** 2]
        most = min(beam["capacity_mbps"], sum(town["demand_mbps"] for town in covered))
        is_alone = not bands_nearby & BANDS
        assert beam["load_mbps"] == most if is_alone else beam["load_mbps"] <= most, beam


def standing(at, town, served):
    minimum = town["minimum_mbps"]
    if served < minimum:
        return False, Fraction(served, minimum), at
    return True, Fraction(served - minimum, town["demand_mbps"] - minimum), at


def check_report(towns, beams):
    command = [os.environ["PROGRAM"], "--report", "towns.csv", "beams.csv"]
    run = subprocess.run(command, stdin=subprocess.DEVNULL, capture_output=True, start_new_session=True)
    assert (run.returncode, SLOW_CONTRACT_NOTE.sub(b"", run.stderr, count=1)) == (0, b""), run.stderr
    rows = parse_table(run.stdout.decode())
    assert [row["name"] for row in rows] == [town["name"] for town in towns]

    loads, givers, receivers = Counter(), {}, []
    for at, (town, row) in enumerate(zip(towns, rows)):
        served = row["served_mbps"]
        shares = {tag: int(mbps) for tag, mbps in (share.split(":") for share in row["beams"].split())}
        assert sum(shares.values()) == served == town["demand_mbps"] - row["short_mbps"], row
        assert row["below_minimum_mbps"] == max(town["minimum_mbps"] - served, 0), row
        loads.update(shares)
        for tag in shares:
            givers.setdefault(tag, []).append(standing(at, town, served - 1))
        if row["short_mbps"] > 0:
            receivers.append((town, standing(at, town, served)))

    # A Mbps that a beam moved to a town that's short would leave its giver worse off than that.
    for beam in beams:
        tag = f"{beam['beam']}{band_of(beam)}"
        assert loads[tag] == beam["load_mbps"], beam
        if tag not in givers:
            continue
        best_off = max(givers[tag])
        for town, need in receivers:
            assert distance_squared(beam, town) > beam["radius_km"] ** 2 or best_off < need, (beam, town)


pins = write_inputs()
towns = parse_table(Path("towns.csv").read_text())

edit_and_save()
saved = Path("beams.csv").read_text()
check_rules(towns, parse_table(saved), pins)
check_report(towns, parse_table(saved))

check_rules(towns, parse_table(stop_while_busy()), pins)
assert Path("beams.csv").read_text() == saved
