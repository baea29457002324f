#!/usr/bin/env python3
"""Has the built program, $PROGRAM, debrief a plan that's far larger than a training night's."""
import json
import os
import subprocess
import sys

side = int(sys.argv[1]) if len(sys.argv) > 1 else 200
lines = 40

# The fire starts in the west, and each crew tries a line from north to south. Each line would
# shelter the next if it held, but the crews are so slow that they fall one after another.
rows = [["."] * side for _ in range(side - 1)] + [["S"] * side]
rows[side // 2][0] = "*"
rows[0][-1] = "@"
crews = [f"crew: Crew {crew}, 20" for crew in range(lines)]
settings = ["name: Large", "wind: W 10", "margin: 10", *crews, "map:"]
stretches = [
    {"crew": crew, "cells": [{"x": side - 2 - 2 * crew, "y": y} for y in range(side)]}
    for crew in range(lines)
]


def debrief(events):
    with open("plan.json", "w") as file:
        text = "\n".join(events + settings + ["".join(row) for row in rows])
        json.dump({"map": text, "stretches": stretches}, file)
    return subprocess.check_output([os.environ["PROGRAM"], "plan.json", "--report"], text=True)


report = debrief([])
assert "PLAN FAILS" in report and report.count("is never finished") == lines, report
burnt = f"{side * (side - 1) - 1} ha"  # All but the safe ground.
assert f"Burnt: {burnt}" in report, report
assert debrief([]) == report

# A change in every minute that can have one, so that each crossing is scaled as often as it can be.
gusty = debrief([f"change: {minute} W {10 + minute % 2}" for minute in range(1440, 0, -1)])
assert gusty.count("the wind changes to") == 1440, gusty
assert f"With no wind change the plan fails, and the fire burns {burnt}" in gusty, gusty

# Embers in every cell, safe ground included, at all sorts of minutes.
cells = [(x, y) for y in range(side) for x in range(side)]
shower = debrief([f"spot: {1 + (x * 37 + y * 101) % 1440} {x + 1},{y + 1}" for x, y in cells])
minutes = [int(line.split()[2]) for line in shower.splitlines() if "embers land" in line]
assert len(minutes) == len(cells) and minutes == sorted(minutes), len(minutes)
assert f"Burnt: {burnt}" in shower and shower.count("is never finished") == lines, shower[-9000:]
