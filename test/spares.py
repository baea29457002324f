#!/usr/bin/env python3
"""Ends the built program, $PROGRAM, on a real terminal, when its plan needs a spare.

A simulated machine can't close a terminal, and doesn't enforce package.stet's limits.
"""
import json
import os
import pty
import signal
import time
from pathlib import Path

signal.alarm(60)  # In case the program hangs.


def start(plan, *options):
    """Returns the program's process id and terminal, once it shows that its plan isn't saved."""
    pid, terminal = pty.fork()
    if pid == 0:
        os.system("stty rows 24 columns 80")
        os.execve(os.environ["PROGRAM"], ["firebreak", plan, *options], {"TERM": "xterm"})
    wait_for(terminal, b"NO PLAN YET")
    plan.write_text("someone else's")
    os.write(terminal, b"k ")
    wait_for(terminal, b"NOT SAVED")
    return pid, terminal


def wait_for(terminal, text):
    shown = b""
    while text not in shown:
        shown += os.read(terminal, 65536)


os.mkdir("elsewhere")
os.mkdir("here")
os.chdir("here")
endings = [("close", -signal.SIGHUP), ("term", -signal.SIGTERM), (b"q", 1), (b"\x03", 1)]
for plan in [Path("team.json"), Path("../elsewhere/team.json")]:
    for number, (ending, exit_code) in enumerate(endings, 1):
        spare = Path(f"{plan}.spare{number}")
        pid, terminal = start(plan)
        if ending == "close":
            os.close(terminal)
        elif ending == "term":
            os.kill(pid, signal.SIGTERM)
        else:
            os.write(terminal, ending)
        if ending != "close":
            wait_for(terminal, bytes(spare))
        status = os.waitstatus_to_exitcode(os.waitpid(pid, 0)[1])
        assert status == exit_code, (plan, ending, status)
        assert plan.read_text() == "someone else's"
        [stretch] = json.loads(spare.read_text())["stretches"]
        assert stretch["cells"] == [{"x": 17, "y": 14}], stretch
        plan.unlink()

# Looking for the plan in a pipe that has taken its place mustn't hold up the spare.
plan = Path("piped.json")
pid, terminal = start(plan)
os.mkfifo("pipe")
os.rename("pipe", plan)
os.write(terminal, b"q")
wait_for(terminal, b"piped.json.spare1")
os.waitpid(pid, 0)

# Nor must keys that would take a minute or so to judge, on a vast map.
rows = ["*" + "." * 299] + ["." * 300] * 298 + ["." * 299 + "@"]
settings = ["name: Vast", "wind: W 10", "margin: 5", "crew: Grader, 2", "map:"]
Path("vast.txt").write_text("\n".join(settings + rows))
pid, terminal = start(Path("vast.json"), "--map", "vast.txt")
os.write(terminal, b"kj" * 1000)
time.sleep(0.5)  # Closing the terminal would discard any that it hadn't read.
os.close(terminal)
os.waitpid(pid, 0)
assert len(json.loads(Path("vast.json.spare1").read_text())["stretches"]) == 1
