#!/usr/bin/env python3
"""Opens studies with every year that's allowed in the built program, $PROGRAM, edits them, and
checks the exported accounts against the rules. One is from before there were wells."""
import csv
import json
import math
import os

from terminal import ENTER, ESCAPE, RIGHT, TAB, Window

LAYERS, YEARS, SCENARIOS = 20, 10_000, ["Cycles", "Extremes"]

layers = [
    {
        "name": f"Layer {index}",
        "soil": "clay" if index % 3 else "sand",
        "thickness": [0.01, 3, 40, 1000][index % 4],
        "stiffness": [0.1, 4, 20, 300, 100_000][index % 5],
        "drainage": [0.001, 0.5, 2, 9, 70, 4000, 1_000_000][index % 7],
    }
    for index in range(LAYERS)
]
readings = [
    {
        "year": year,
        "measured": year if year % 2 else None,
        "depths": [round(year / 200 + 9 * math.sin(year / 7), 2), 1000 if year % 50 > 24 else -1000],
    }
    for year in range(YEARS)
]


def check(folder, study, water_keys, wells):
    os.mkdir(folder)
    with open(f"{folder}/study.json", "w") as file:
        json.dump(study, file)

    # Add a clay, look at each page, export and quit. On the way, cancel one thickness, and accept
    # another with Tab.
    window = Window(folder)
    window.press(f"c{RIGHT}{RIGHT}9{ESCAPE}7{TAB}{TAB}{water_keys}{TAB}{TAB}eq")
    assert window.wait_for_exit() == 0

    with open(f"{folder}/study.json") as file:
        saved = json.load(file)
    assert len(saved["layers"]) == LAYERS + 1 and saved["wells"] == wells
    assert saved["layers"][1]["thickness"] == 7
    with open(f"{folder}/account.csv", encoding="utf-8-sig", newline="") as file:
        rows = list(csv.reader(file))[1:]
    years = [(scenario, year) for scenario in SCENARIOS for year in range(YEARS)]
    assert [(row[0], int(row[1])) for row in rows] == years

    width = 1 + LAYERS + 1
    for row in rows:
        numbers = [int(cell) for cell in row[3 + len(wells) : -1]]
        change, total, permanent = (numbers[at : at + width] for at in range(0, 3 * width, width))
        assert all(group[0] == sum(group[1:]) for group in (change, total, permanent)), row
        assert row[-1] == "too much to trust", row
        if row[1] != "0":
            assert [before + step for before, step in zip(last_total, change)] == total, row
            assert all(now >= before for now, before in zip(permanent, last_permanent)), row
        last_total, last_permanent = total, permanent
    assert last_permanent[0] > 0
    return saved


check("older", {"layers": layers, "scenarios": SCENARIOS, "readings": readings}, "", ["Well 1"])

# The wells go opposite ways. No layer drains to the second, which is copied and removed.
# The third is then moved to the front.
SIGNS = [1, 1, -1, 1, -1]
with_wells = {
    "stet_version": 3,
    "layers": [{**layer, "well": [0, 2, 3, 4][index % 4]} for index, layer in enumerate(layers)],
    "scenarios": SCENARIOS,
    "wells": [f"Well {number + 1}" for number in range(len(SIGNS))],
    "readings": [
        {**row, "depths": [[sign * depth for sign in SIGNS] for depth in row["depths"]]}
        for row in readings
    ],
    "zero_year": 0,
}
moved = ["Well 3", "Well 1", "Well 4", "Well 5", "Copy"]
saved = check("wells", with_wells, f"wNCopy{ENTER}wwX<", moved)
for row, before in zip(saved["readings"], with_wells["readings"]):
    assert (row["year"], row.get("measured")) == (before["year"], before["measured"])
    assert row["depths"] == [[cells[at] for at in (2, 0, 3, 4, 1)] for cells in before["depths"]]


def wells_of_sands(study):
    return [study["wells"][layer["well"]] for layer in study["layers"] if layer["soil"] == "sand"]


assert wells_of_sands(saved) == wells_of_sands(with_wells)
