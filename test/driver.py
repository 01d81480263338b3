"""Runs the built program on a terminal of its own."""
import fcntl
import os
import pty
import select
import struct
import subprocess
import tempfile
import termios

PATIENCE_SECONDS = 60


class Program:
    def __init__(self, *arguments):
        self.terminal, inner = pty.openpty()
        fcntl.ioctl(inner, termios.TIOCSWINSZ, struct.pack("HHHH", 24, 80, 0, 0))
        self.output, self.errors = tempfile.TemporaryFile("w+"), tempfile.TemporaryFile("w+")
        self.process = subprocess.Popen(
            [os.environ["PROGRAM"], *arguments],
            stdin=inner,
            stdout=self.output,
            stderr=self.errors,
            env={**os.environ, "TERM": "xterm"},
            start_new_session=True,
            preexec_fn=lambda: fcntl.ioctl(0, termios.TIOCSCTTY, 0),
        )
        os.close(inner)

    def _read(self):
        """Returns what's drawn next, or nothing once the program has ended."""
        if not select.select([self.terminal], [], [], PATIENCE_SECONDS)[0]:
            self.process.kill()
            raise TimeoutError("the program drew nothing more")
        try:
            return os.read(self.terminal, 65536)
        except OSError:
            return b""

    def press(self, keys):
        os.write(self.terminal, keys.encode())

    def wait_for(self, text):
        drawn = b""
        while text.encode() not in drawn:
            more = self._read()
            assert more, f"it ended without showing {text}: {self.finish()}"
            drawn += more

    def finish(self):
        """Returns the exit code, the standard output and the standard error."""
        while self._read():
            pass
        code = self.process.wait(PATIENCE_SECONDS)
        self.output.seek(0)
        self.errors.seek(0)
        return code, self.output.read(), self.errors.read()
