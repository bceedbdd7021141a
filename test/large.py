#!/usr/bin/env python3
"""Opens a play far longer than any real one, flips it and writes its pictures and sheets."""
import fcntl
import json
import os
import pty
import re
import struct
import subprocess
import sys
import termios

ROUNDS = int(sys.argv[1]) if len(sys.argv) > 1 else 500


def spot(n):
    return {"x": n * 7 % 25 - 12, "y": n * 5 % 21}


# In each round a teammate screens for the next receiver, who cuts and gets the ball.
actions = []
for n in range(ROUNDS):
    holder, receiver, screener = (n % 5 + 1, (n + 1) % 5 + 1, (n + 3) % 5 + 1)
    screen = {"spot": spot(n), "teammate": receiver, "run": len(actions) + 1}
    actions += [
        {"player": screener, "kind": {"screen": screen}},
        {"player": receiver, "kind": {"cut": spot(n + 1)}},
        {"player": holder, "kind": {"pass": receiver}},
        {"player": receiver, "kind": {"dribble": spot(n + 2)}},
    ]

with open("long.json", "w") as file:
    json.dump({
        "title": "Long",
        "names": [""] * 5,
        "start": [spot(n) for n in range(5)],
        "ball": 1,
        "defenders": [{"x": x, "y": y} for x in range(-12, 13) for y in range(21)],
        "actions": actions,
    }, file)

ours, theirs = pty.openpty()
fcntl.ioctl(ours, termios.TIOCSWINSZ, struct.pack("HHHH", 24, 80, 0, 0))
board = subprocess.Popen([os.environ["PROGRAM"], "long.json"], stdin=theirs, stdout=theirs)
os.close(theirs)

shown = b""
while b"Sheets" not in shown:
    shown += os.read(ours, 65536)

os.write(ours, b"f\tlw\twq")

# Read to the end, since it can't end while the terminal's buffer is full.
try:
    while os.read(ours, 65536):
        pass
except OSError:
    pass

assert board.wait() == 0
with open("long.json") as file:
    saved = json.load(file)

assert len(saved["actions"]) == 4 * ROUNDS and saved["start"][0] == {"x": 12, "y": 0}
with open("sheets/long-player-1.txt", encoding="utf-8") as file:
    steps = [line for line in file if line.startswith("#")]

# She has one of each action, and one catch, in every five rounds.
assert len(steps) == ROUNDS, len(steps)
assert any(" to leave " in step for step in steps)

with open("sheets/long-pictures.txt", encoding="utf-8") as file:
    paper = file.read()

letters = re.findall(r"^([A-Z]+): ", paper, re.MULTILINE)
assert len(letters) == len(set(letters)) == 4 * ROUNDS, len(letters)

# Each page but the last has two courts of 21 rows. Below the legend, just those rows have an X.
pages = paper.split("X defender")[1].split("\f")
rows = [sum("X" in line for line in page.split("\n")) for page in pages]
assert set(rows[:-1]) == {42} and rows[-1] in (21, 42), set(rows)
