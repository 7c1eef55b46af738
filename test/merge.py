#!/usr/bin/env python3
"""Merges two claims of very large maps, by typing into the built program."""
import json
import os
import pty
import select
import subprocess
import sys
import time

SIZE = int(sys.argv[1]) if len(sys.argv) > 1 else 2000
MAX_SECONDS = 30 * max(SIZE / 2000, 1) ** 2
REST = range(4, SIZE + 1)


def merge(name, duplicate, kept, parent_of, links_of=lambda number: []):
    """Returns the number, parent and links of each claim that's saved, in the outline's order."""
    claims = [
        {"number": n, "text": f"Point {n}", "under": parent_of(n) if n > 1 else None, "links": links_of(n)}
        for n in range(1, SIZE + 1)
    ]
    with open(f"{name}.json", "w") as file:
        json.dump({"next_number": SIZE + 1, "claims": claims}, file)

    start = time.monotonic()
    ours, theirs = pty.openpty()
    with subprocess.Popen([os.environ["PROGRAM"], f"{name}.json"], stdin=theirs, stdout=theirs) as child:
        keys, screen = f"/{duplicate}\rM/{kept}\r\rq".encode(), b""
        while child.poll() is None and time.monotonic() < start + MAX_SECONDS:
            if select.select([ours], [], [], 0.01)[0]:
                screen += os.read(ours, 65536)
            if keys and b"Objections" in screen:
                keys = keys[os.write(ours, keys) :]
        child.kill()

    assert child.returncode == 0, screen
    print(f"{name}: {time.monotonic() - start:.2f} s")
    with open(f"{name}.json") as file:
        return [(each["number"], each.get("under"), each.get("links", [])) for each in json.load(file)["claims"]]


saved = merge("replies", 3, 2, lambda n: 1 if n <= 3 else 3)
assert saved == [(1, None, []), (2, 1, [])] + [(n, 2, []) for n in REST]

saved = merge("links-to", 3, 2, lambda n: 1, lambda n: [3] if n > 3 else [])
assert saved == [(1, None, []), (2, 1, [])] + [(n, 1, [2]) for n in REST]

saved = merge("links-from", 3, 2, lambda n: 1, lambda n: list(REST) if n == 3 else [])
assert saved == [(1, None, []), (2, 1, list(REST))] + [(n, 1, []) for n in REST]

# The top of a long exchange is merged into its last reply.
saved = merge("exchange", 1, SIZE, lambda n: n - 1)
assert saved == [(SIZE, None, [SIZE - 1]), (2, SIZE, [])] + [(n, n - 1, []) for n in range(3, SIZE)]
