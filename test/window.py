"""What the scripts share: the built program, $PROGRAM, on a pseudo-terminal of 80 by 24."""
import fcntl
import os
import pty
import struct
import subprocess
import termios

DOWN, LEFT, END, ESC = b"\x1b[B", b"\x1b[D", b"\x1b[F", b"\x1b"


class Window:
    def __init__(self, folder):
        self.keyboard, terminal = pty.openpty()
        fcntl.ioctl(terminal, termios.TIOCSWINSZ, struct.pack("4H", 24, 80, 0, 0))
        command = [os.environ["PROGRAM"], folder]
        self.program = subprocess.Popen(command, stdin=terminal, stdout=terminal)
        os.close(terminal)

    def press(self, keys):
        os.write(self.keyboard, keys)

    def read_until(self, words):
        """Returns what the program has drawn since the last read, once that has these words."""
        screen = b""
        while words not in screen:
            screen += os.read(self.keyboard, 4096)
        return screen

    def wait_for_exit(self):
        """Returns the exit code."""
        try:
            while os.read(self.keyboard, 4096):
                pass
        except OSError:
            pass  # On Linux, this is how a read says that the program has closed the terminal.
        return self.program.wait()
