"""Maps for the scripts, and the ways to run the built program on one."""
import json
import os
import pty
import select
import signal
import subprocess
import tempfile
import termios
import time
from pathlib import Path

# README.md promises that the program ends this soon after its terminal closes.
SECONDS_TO_END = 10


def map_json(rows):
    """Each row is a claim's number, its parent's and those of its links."""
    claims = [{"number": n, "text": f"Point {n}", "under": under, "links": links} for n, under, links in rows]
    return json.dumps({"next_number": max(rows)[0] + 1, "claims": claims})


def rows_of(size, parent_of, links_of=None):
    """#1 is always a proposal."""
    return [(n, parent_of(n) if n > 1 else None, links_of(n) if links_of else []) for n in range(1, size + 1)]


def exchange(size):
    return rows_of(size, lambda n: n - 1)


def knot(rng):
    """With the seed 160, the search for this tangle of 16 claims uses up its whole limit."""
    odds = lambda n, m: 0.8 if (n < 11) != (m < 11) else 0.3 * (n < 11)
    links = lambda n: [m for m in range(2, 17) if m != n and rng.random() < odds(n, m)]
    return [(1, None, [])] + [(n, 1 if n < 11 else None, links(n)) for n in range(2, 17)]


def rows_in(path):
    """Returns the rows of a map's file, in the outline's order."""
    return [(each["number"], each.get("under"), each.get("links", [])) for each in json.loads(path.read_text())["claims"]]


def claims_in(path):
    """Returns the words and the parent of each claim, by its number."""
    return {each["number"]: (each["text"], each.get("under")) for each in json.loads(path.read_text())["claims"]}


def summary_of(path, max_seconds=300):
    return subprocess.check_output([os.environ["PROGRAM"], path, "--summary"], encoding="utf-8", timeout=max_seconds)


def summarize(rows, max_seconds=300):
    """Returns the summary and the processor's time for it, which other scripts don't add to."""
    Path("map.json").write_text(map_json(rows))
    start = os.times()
    page = summary_of("map.json", max_seconds)
    return page, os.times().children_user - start.children_user


class Screen:
    """Writes a map and opens it on a terminal of 80 by 24, by default in a folder of its own."""

    def __init__(self, rows, name="map.json", folder=None):
        self.name = name
        self.folder = Path(folder or tempfile.mkdtemp(dir="."))
        self.map = self.folder / name
        self.map.write_text(map_json(rows))
        self.output = b""

    def __enter__(self):
        self.terminal, theirs = pty.openpty()
        self.device = os.ttyname(theirs)
        termios.tcsetwinsize(theirs, (24, 80))

        command = [os.environ["PROGRAM"], self.name]
        self.child = subprocess.Popen(command, cwd=self.folder, preexec_fn=lambda: os.login_tty(theirs))
        os.close(theirs)
        self.wait_for("Objections")
        return self

    def __exit__(self, *_):
        self.child.kill()
        self.child.wait()
        if self.terminal is not None:
            os.close(self.terminal)

    def wait_until(self, is_done, seconds=300):
        deadline = time.monotonic() + seconds
        while not is_done():
            assert time.monotonic() < deadline, self.output[-2000:]
            if select.select([] if self.terminal is None else [self.terminal], [], [], 0.01)[0]:
                try:
                    self.output += os.read(self.terminal, 65536)
                except OSError:  # The program has ended.
                    pass

    def wait_for(self, text, seconds=300):
        self.wait_until(lambda: text.encode() in self.output, seconds)

    def press(self, *bursts, pause=0.5):
        """Types each burst and then pauses for some seconds, without waiting for the screen."""
        for burst in bursts:
            os.write(self.terminal, burst.encode())
            later = time.monotonic() + pause
            self.wait_until(lambda: time.monotonic() > later)

    def quit(self, seconds=300):
        self.press("q", pause=0)
        self.wait_until(lambda: self.child.poll() is not None, seconds)
        assert self.child.returncode == 0, self.output[-2000:]

    def end(self, how):
        """Closes the terminal or sends SIGTERM, and returns the names of the files that are left."""
        if how == "close":
            os.close(self.terminal)
            self.terminal = None
        else:
            self.child.send_signal(signal.SIGTERM)

        self.wait_until(lambda: self.child.poll() is not None, SECONDS_TO_END)
        return sorted(path.name for path in self.folder.iterdir())
