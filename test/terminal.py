"""Runs the built program, $PROGRAM, on a terminal of its own, for the scripts beside this file."""
import fcntl
import os
import pty
import struct
import subprocess
import termios

ESCAPE, TAB, ENTER, RIGHT, CTRL_C = "\x1b", "\t", "\r", "\x1b[C", "\x03"


class Window:
    """A window of 80 by 24, in which the program has opened a folder and drawn its first page."""

    def __init__(self, folder):
        self.terminal, inside = pty.openpty()
        fcntl.ioctl(inside, termios.TIOCSWINSZ, struct.pack("4H", 24, 80, 0, 0))
        self.program = subprocess.Popen([os.environ["PROGRAM"], folder], stdin=inside, stdout=inside)
        os.close(inside)
        self.wait_for("Borehole")

    def press(self, keys):
        os.write(self.terminal, keys.encode())

    def read(self):
        """Returns what the program prints next, or nothing once it has closed the terminal."""
        try:
            return os.read(self.terminal, 4096)
        except OSError:
            return b""  # On Linux, this is how a read says that.

    def wait_for(self, text):
        printed = b""
        while text.encode() not in printed:
            more = self.read()
            assert more, f"the program ended without printing {text!r}"
            printed += more

    def wait_for_exit(self):
        """Returns the exit code. The program can't end while the terminal's buffer is full."""
        while self.read():
            pass
        return self.program.wait()

    def close(self):
        os.close(self.terminal)
