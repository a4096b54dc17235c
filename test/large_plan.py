#!/usr/bin/env python3
"""Edits a large plan in the built program, $PROGRAM, and checks the rules on the list that it saves.

The numbers of towns and beams can be given as arguments.
"""
import csv
import fcntl
import os
import pty
import random
import struct
import subprocess
import sys
import termios
import time

TOWN_COUNT, BEAM_COUNT = map(int, sys.argv[1:] or [20_000, 400])
BANDS = set("ABCD")
SEPARATION = 30
EDITS = b"nwLLj+\tx-k"


def write_inputs():
    rng = random.Random(1)
    side = int(200 * BEAM_COUNT**0.5)

    def place():
        return f"{rng.randrange(side)},{rng.randrange(side)}"

    with open("towns.csv", "w") as file:
        print("name,x_km,y_km,demand_mbps", file=file)
        for number in range(TOWN_COUNT):
            print(f"Town {number},{place()},{rng.randrange(100)}", file=file)
    with open("beams.csv", "w") as file:
        print("beam,x_km,y_km,radius_km,capacity_mbps,band,load_mbps,band_count,separation_km", file=file)
        capacity = 50 * TOWN_COUNT // BEAM_COUNT
        for number in range(1, BEAM_COUNT + 1):
            radius = rng.choice([60, 160])
            print(f"{number},{place()},{radius},{capacity},,,{len(BANDS)},{SEPARATION}", file=file)


def edit_and_save():
    keyboard, terminal = pty.openpty()
    fcntl.ioctl(terminal, termios.TIOCSWINSZ, struct.pack("4H", 50, 160, 0, 0))
    command = [os.environ["PROGRAM"], "towns.csv", "beams.csv"]
    program = subprocess.Popen(command, stdin=terminal, stdout=terminal, stderr=subprocess.PIPE)
    os.close(terminal)

    screen = b""
    while b"Served" not in screen:
        screen += os.read(keyboard, 65536)

    start = time.monotonic()
    os.write(keyboard, EDITS + b"sq")
    try:
        while os.read(keyboard, 65536):
            pass
    except OSError:
        pass  # The program has closed the terminal.

    _, errors = program.communicate()
    assert (program.returncode, errors) == (0, b""), errors
    print(f"{(time.monotonic() - start) / len(EDITS) * 1000:.0f} ms for each edit")


def read_table(name):
    with open(name) as file:
        return [
            {column: cell if column in ("name", "band") else int(cell) for column, cell in row.items()}
            for row in csv.DictReader(file)
        ]


def distance_squared(a, b):
    return (a["x_km"] - b["x_km"]) ** 2 + (a["y_km"] - b["y_km"]) ** 2


def check_rules(towns, beams):
    assert len(beams) == BEAM_COUNT + 1
    for beam in beams:
        bands_nearby = {
            other["band"]
            for other in beams
            if other is not beam
            and distance_squared(beam, other) < (beam["radius_km"] + other["radius_km"] + SEPARATION) ** 2
        }
        if beam["band"] == "none":
            assert BANDS <= bands_nearby and beam["load_mbps"] == 0, beam
            continue

        assert beam["band"] in BANDS - bands_nearby, beam
        covered = [town for town in towns if distance_squared(beam, town) <= beam["radius_km"] ** 2]
        most = min(beam["capacity_mbps"], sum(town["demand_mbps"] for town in covered))
        is_alone = not bands_nearby & BANDS
        assert beam["load_mbps"] == most if is_alone else beam["load_mbps"] <= most, beam


write_inputs()
edit_and_save()
check_rules(read_table("towns.csv"), read_table("beams.csv"))
