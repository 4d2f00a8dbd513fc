#!/usr/bin/env python3
"""Quits the built program, $PROGRAM, just after an edit, and ends it for good as soon as it has
left the screen. The edit has to be on the disk, even if study.json can't be saved."""
import json
import os
import signal
import time

from terminal import CTRL_C, Window

LEAVES_SCREEN = "\x1b[?1049l"


def soils_in(path):
    with open(path) as file:
        return [layer["soil"] for layer in json.load(file)["layers"]]


# These signals are a second Ctrl-C, and the closing of the window.
for folder, key, then in [("twice", CTRL_C, signal.SIGINT), ("closed", "q", signal.SIGHUP)]:
    window = Window(folder)
    window.press("c" + key)
    window.wait_for(LEAVES_SCREEN)
    window.program.send_signal(then)
    window.wait_for_exit()

    assert soils_in(f"{folder}/study.json") == ["clay"], folder

# Something else writes study.json, and the window is closed before the next save is due.
window = Window("closed")
with open("closed/study.json", "w") as file:
    file.write("someone else's")
window.press("s")
window.wait_for("100000")
window.close()
window.program.send_signal(signal.SIGHUP)
window.program.wait()

with open("closed/study.json") as file:
    assert file.read() == "someone else's"
assert soils_in("closed/unsaved-1.json") == ["clay", "sand"]

# The file is removed after the last edit was saved, and the run is ended at once.
for then in [signal.SIGHUP, signal.SIGTERM, signal.SIGINT, signal.SIGQUIT]:
    window = Window(then.name)
    window.press("c")
    while not os.path.exists(f"{then.name}/study.json"):
        time.sleep(0.01)
    window.press("?")
    window.wait_for("Keys")  # A key waits for the save to end.
    os.remove(f"{then.name}/study.json")
    window.program.send_signal(then)
    window.wait_for('"scenarios"')
    assert window.wait_for_exit() != 0

    assert not os.path.exists(f"{then.name}/study.json")
    assert soils_in(f"{then.name}/unsaved-1.json") == ["clay"], then
