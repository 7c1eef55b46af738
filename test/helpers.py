"""Maps for the scripts, and a way to open one in the built program."""
import json
import os
import pty
import select
import signal
import subprocess
import tempfile
import termios
import time
from pathlib import Path


def map_json(rows):
    """Each row is a claim's number, its parent's and those of its links."""
    claims = [{"number": n, "text": f"Point {n}", "under": under, "links": links} for n, under, links in rows]
    return json.dumps({"next_number": max(rows)[0] + 1, "claims": claims})


def exchange(size):
    return [(n, n - 1 or None, []) for n in range(1, size + 1)]


def knot(rng):
    """With the seed 160, the search for this tangle of 16 claims uses up its whole limit."""
    odds = lambda n, m: 0.8 if (n < 11) != (m < 11) else 0.3 * (n < 11)
    links = lambda n: [m for m in range(2, 17) if m != n and rng.random() < odds(n, m)]
    return [(1, None, [])] + [(n, 1 if n < 11 else None, links(n)) for n in range(2, 17)]


def claims_in(path):
    """Returns the words and the parent of each claim, by its number."""
    return {each["number"]: (each["text"], each.get("under")) for each in json.loads(path.read_text())["claims"]}


class Screen:
    """Opens a map on a terminal of 80 by 24, in a folder of its own."""

    def __init__(self, rows):
        self.folder = Path(tempfile.mkdtemp(dir="."))
        self.map = self.folder / "map.json"
        self.map.write_text(map_json(rows))
        self.output = b""

    def __enter__(self):
        self.terminal, theirs = pty.openpty()
        self.device = os.ttyname(theirs)
        termios.tcsetwinsize(theirs, (24, 80))

        command = [os.environ["PROGRAM"], "map.json"]
        self.child = subprocess.Popen(command, cwd=self.folder, preexec_fn=lambda: os.login_tty(theirs))
        os.close(theirs)
        self.wait_until(lambda: b"Objections" in self.output)
        return self

    def __exit__(self, *_):
        self.child.kill()
        self.child.wait()
        if self.terminal is not None:
            os.close(self.terminal)

    def wait_until(self, is_done, seconds=300):
        deadline = time.monotonic() + seconds
        while not is_done():
            assert time.monotonic() < deadline, self.output[-2000:]
            if select.select([] if self.terminal is None else [self.terminal], [], [], 0.01)[0]:
                try:
                    self.output += os.read(self.terminal, 65536)
                except OSError:  # The program has ended.
                    pass

    def press(self, *bursts, pause=0.5):
        """Types each burst and then pauses for some seconds, without waiting for the screen."""
        for burst in bursts:
            os.write(self.terminal, burst.encode())
            later = time.monotonic() + pause
            self.wait_until(lambda: time.monotonic() > later)

    def end(self, how):
        """Closes the terminal or sends SIGTERM, and returns the names of the files that are left."""
        if how == "close":
            os.close(self.terminal)
            self.terminal = None
        else:
            self.child.send_signal(signal.SIGTERM)

        self.wait_until(lambda: self.child.poll() is not None, seconds=10)
        return sorted(path.name for path in self.folder.iterdir())
