#!/usr/bin/env python3
"""Opens a study with every year that's allowed in the built program, $PROGRAM, edits it, and checks
the exported account against the rules."""
import csv
import fcntl
import json
import math
import os
import pty
import struct
import subprocess
import termios

LAYERS, YEARS, SCENARIOS = 20, 10_000, ["Cycles", "Extremes"]

layers = [
    {
        "name": f"Layer {index}",
        "soil": "clay" if index % 3 else "sand",
        "thickness": [0.01, 3, 40, 1000][index % 4],
        "stiffness": [0.1, 4, 20, 300, 100_000][index % 5],
        "drainage": [0.001, 0.5, 2, 9, 70, 4000, 1_000_000][index % 7],
    }
    for index in range(LAYERS)
]
readings = [
    {
        "year": year,
        "measured": year if year % 2 else None,
        "depths": [round(year / 200 + 9 * math.sin(year / 7), 2), 1000 if year % 50 > 24 else -1000],
    }
    for year in range(YEARS)
]
os.mkdir("site")
with open("site/study.json", "w") as file:
    json.dump({"layers": layers, "scenarios": SCENARIOS, "readings": readings}, file)

keyboard, terminal = pty.openpty()
fcntl.ioctl(terminal, termios.TIOCSWINSZ, struct.pack("4H", 24, 80, 0, 0))
program = subprocess.Popen([os.environ["PROGRAM"], "site"], stdin=terminal, stdout=terminal)
os.close(terminal)

screen = b""
while b"Borehole" not in screen:
    screen += os.read(keyboard, 4096)

# Add a clay, look at each page, export and quit.
os.write(keyboard, b"c\t\t\teq")
try:
    while os.read(keyboard, 4096):
        pass
except OSError:
    pass  # On Linux, this is how a read says that the program has closed the terminal.

assert program.wait() == 0
with open("site/study.json") as file:
    assert len(json.load(file)["layers"]) == LAYERS + 1
with open("site/account.csv", encoding="utf-8-sig", newline="") as file:
    rows = list(csv.reader(file))[1:]
assert [(row[0], int(row[1])) for row in rows] == [(s, y) for s in SCENARIOS for y in range(YEARS)]

width = 1 + LAYERS + 1
for row in rows:
    numbers = [int(cell) for cell in row[4:-1]]
    change, total, permanent = (numbers[at : at + width] for at in range(0, 3 * width, width))
    assert all(group[0] == sum(group[1:]) for group in (change, total, permanent)), row
    assert row[-1] == "too much to trust", row
    if row[1] != "0":
        assert [before + step for before, step in zip(last_total, change)] == total, row
        assert all(now >= before for now, before in zip(permanent, last_permanent)), row
    last_total, last_permanent = total, permanent
assert last_permanent[0] > 0
