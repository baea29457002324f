#!/usr/bin/env python3
"""Has the built program, $PROGRAM, debrief a plan that's far larger than a training night's."""
import json
import os
import subprocess
import sys

side = int(sys.argv[1]) if len(sys.argv) > 1 else 200
lines = 40

# The fire starts in the west, and each crew tries a line from north to south. Each line would
# shelter the next if it held, but the crews are so slow that they fall one after another.
rows = [["."] * side for _ in range(side - 1)] + [["S"] * side]
rows[side // 2][0] = "*"
rows[0][-1] = "@"
crews = [f"crew: Crew {crew}, 20" for crew in range(lines)]
settings = ["name: Large", "wind: W 10", "margin: 10", *crews, "map:"]
stretches = [
    {"crew": crew, "cells": [{"x": side - 2 - 2 * crew, "y": y} for y in range(side)]}
    for crew in range(lines)
]
with open("plan.json", "w") as file:
    text = "\n".join(settings + ["".join(row) for row in rows])
    json.dump({"map": text, "stretches": stretches}, file)

command = [os.environ["PROGRAM"], "plan.json", "--report"]
report = subprocess.check_output(command, text=True)
assert "PLAN FAILS" in report and report.count("is never finished") == lines, report
assert f"Burnt: {side * (side - 1) - 1} ha" in report, report  # All but the safe ground.
assert subprocess.check_output(command, text=True) == report
