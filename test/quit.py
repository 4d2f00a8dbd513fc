#!/usr/bin/env python3
"""Quits the built program, $PROGRAM, just after an edit, and ends it for good as soon as it has
left the screen. The edit has to be on the disk, even if study.json can't be saved."""
import fcntl
import json
import os
import pty
import signal
import struct
import subprocess
import termios
import time

LEAVES_SCREEN = b"\x1b[?1049l"


def wait_for(keyboard, text):
    screen = b""
    while text not in screen:
        screen += os.read(keyboard, 4096)


# These signals are a second Ctrl-C, and the closing of the window.
for folder, key, then in [("twice", b"\x03", signal.SIGINT), ("closed", b"q", signal.SIGHUP)]:
    keyboard, terminal = pty.openpty()
    fcntl.ioctl(terminal, termios.TIOCSWINSZ, struct.pack("4H", 24, 80, 0, 0))
    program = subprocess.Popen([os.environ["PROGRAM"], folder], stdin=terminal, stdout=terminal)

    wait_for(keyboard, b"Borehole")
    os.write(keyboard, b"c" + key)
    wait_for(keyboard, LEAVES_SCREEN)
    program.send_signal(then)
    program.wait()

    with open(f"{folder}/study.json") as file:
        assert len(json.load(file)["layers"]) == 1, folder

# Something else writes study.json, and the window is closed before the next save is due.
keyboard, terminal = pty.openpty()
fcntl.ioctl(terminal, termios.TIOCSWINSZ, struct.pack("4H", 24, 80, 0, 0))
program = subprocess.Popen([os.environ["PROGRAM"], "closed"], stdin=terminal, stdout=terminal)

wait_for(keyboard, b"Borehole")
with open("closed/study.json", "w") as file:
    file.write("someone else's")
os.write(keyboard, b"s")
wait_for(keyboard, b"100000")
os.close(keyboard)
program.send_signal(signal.SIGHUP)
program.wait()

with open("closed/study.json") as file:
    assert file.read() == "someone else's"
with open("closed/unsaved-1.json") as file:
    assert [layer["soil"] for layer in json.load(file)["layers"]] == ["clay", "sand"]

# The file is removed after the last edit was saved, and the run is ended at once.
for then in [signal.SIGHUP, signal.SIGTERM, signal.SIGINT, signal.SIGQUIT]:
    keyboard, terminal = pty.openpty()
    fcntl.ioctl(terminal, termios.TIOCSWINSZ, struct.pack("4H", 24, 80, 0, 0))
    program = subprocess.Popen([os.environ["PROGRAM"], then.name], stdin=terminal, stdout=terminal)

    wait_for(keyboard, b"Borehole")
    os.write(keyboard, b"c")
    while not os.path.exists(f"{then.name}/study.json"):
        time.sleep(0.01)
    os.write(keyboard, b"?")
    wait_for(keyboard, b"Keys")  # A key waits for the save to end.
    os.remove(f"{then.name}/study.json")
    program.send_signal(then)
    wait_for(keyboard, b'"scenarios"')
    assert program.wait() != 0

    assert not os.path.exists(f"{then.name}/study.json")
    with open(f"{then.name}/unsaved-1.json") as file:
        assert len(json.load(file)["layers"]) == 1, then
