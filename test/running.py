"""Runs the built program, $PROGRAM, on a terminal of its own."""
import fcntl
import os
import pty
import re
import select
import struct
import subprocess
import termios
import time

END_OF_FRAME = b"\x1b[?2026l"

# What a terminal sends for the keys that have no character. The last two are Ctrl-U and Ctrl-L.
ESCAPE, DELETE, END, PAGE_DOWN = "\x1b", "\x1b[3~", "\x1b[F", "\x1b[6~"
CTRL_C, CTRL_Z, ERASE_LINE, REDRAW = "\x03", "\x1a", "\x15", "\x0c"


class Program:
    def __init__(self, study, columns, rows):
        self.keyboard, terminal = pty.openpty()
        fcntl.ioctl(terminal, termios.TIOCSWINSZ, struct.pack("4H", rows, columns, 0, 0))
        self.process = subprocess.Popen(
            [os.environ["PROGRAM"], study],
            stdin=terminal,
            stdout=terminal,
            start_new_session=True,
            preexec_fn=lambda: fcntl.ioctl(0, termios.TIOCSCTTY, 0),
        )
        os.close(terminal)

    def __enter__(self):
        return self

    def __exit__(self, *_):
        self.process.kill()
        self.process.wait()

    def type(self, keys, seconds=0):
        """Types the keys, and then discards the output for that long."""
        os.write(self.keyboard, keys.encode())
        end = time.monotonic() + seconds
        while (left := end - time.monotonic()) > 0:
            if select.select([self.keyboard], [], [], left)[0]:
                os.read(self.keyboard, 65536)

    def stop(self, signal=None):
        """Sends the signal, or else closes the terminal, and waits for the program to end."""
        if signal is None:
            os.close(self.keyboard)
        else:
            self.process.send_signal(signal)
        self.process.wait(60)

    def press(self, keys, expected, seconds=60):
        """Returns the words that are drawn up to the end of a frame with the expected text."""
        start, output = time.monotonic(), b""
        os.write(self.keyboard, keys.encode())
        while expected.encode() not in output or not output.endswith(END_OF_FRAME):
            left = start + seconds - time.monotonic()
            assert left > 0 and select.select([self.keyboard], [], [], left)[0], f"no {expected!r}"
            output += os.read(self.keyboard, 65536)
        print(f"{keys!r}: {time.monotonic() - start:.2f} s")
        return " ".join(re.sub(r"\x1b\[[0-9;?]*[a-zA-Z]", " ", output.decode()).split()) + " "

    def leave(self, keys, seconds):
        """Types keys that end the program, and returns its exit code."""
        end = time.monotonic() + seconds
        os.write(self.keyboard, keys.encode())
        try:
            while True:
                assert select.select([self.keyboard], [], [], max(end - time.monotonic(), 0))[0], "it didn't end"
                if not os.read(self.keyboard, 65536):
                    break
        except OSError:
            pass  # On Linux, this is how a read says that the program has closed the terminal.
        assert time.monotonic() < end, "it ended late"
        return self.process.wait()

    def quit(self, keys="q"):
        assert self.leave(keys, 60) == 0
