#!/usr/bin/env python3
"""Quits the built program, $PROGRAM, just after an edit, and ends it for good as soon as it has
left the screen. The edit has to be on the disk."""
import fcntl
import json
import os
import pty
import signal
import struct
import subprocess
import termios

LEAVES_SCREEN = b"\x1b[?1049l"


def wait_for(keyboard, text):
    screen = b""
    while text not in screen:
        screen += os.read(keyboard, 4096)


# These signals are a second Ctrl-C, and the closing of the window.
for folder, key, then in [("twice", b"\x03", signal.SIGINT), ("closed", b"q", signal.SIGHUP)]:
    keyboard, terminal = pty.openpty()
    fcntl.ioctl(terminal, termios.TIOCSWINSZ, struct.pack("4H", 24, 80, 0, 0))
    program = subprocess.Popen([os.environ["PROGRAM"], folder], stdin=terminal, stdout=terminal)

    wait_for(keyboard, b"Borehole")
    os.write(keyboard, b"c" + key)
    wait_for(keyboard, LEAVES_SCREEN)
    program.send_signal(then)
    program.wait()

    with open(f"{folder}/study.json") as file:
        assert len(json.load(file)["layers"]) == 1, folder
