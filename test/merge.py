#!/usr/bin/env python3
"""Merges two claims of very large maps, by typing into the built program."""
import sys
import time

sys.dont_write_bytecode = True
from helpers import Screen, rows_in, rows_of

SIZE = int(sys.argv[1]) if len(sys.argv) > 1 else 2000
MAX_SECONDS = 30 * max(SIZE / 2000, 1) ** 2
REST = range(4, SIZE + 1)


def merge(name, duplicate, kept, parent_of, links_of=None):
    """Returns the rows that are saved."""
    start = time.monotonic()
    with Screen(rows_of(SIZE, parent_of, links_of)) as screen:
        screen.press(f"/{duplicate}\rM/{kept}\r\r", pause=0)
        screen.quit(MAX_SECONDS)

    seconds = time.monotonic() - start
    print(f"{name}: {seconds:.2f} s")
    assert seconds < MAX_SECONDS, name
    return rows_in(screen.map)


saved = merge("replies", 3, 2, lambda n: 1 if n <= 3 else 3)
assert saved == [(1, None, []), (2, 1, [])] + [(n, 2, []) for n in REST]

saved = merge("links-to", 3, 2, lambda n: 1, lambda n: [3] if n > 3 else [])
assert saved == [(1, None, []), (2, 1, [])] + [(n, 1, [2]) for n in REST]

saved = merge("links-from", 3, 2, lambda n: 1, lambda n: list(REST) if n == 3 else [])
assert saved == [(1, None, []), (2, 1, list(REST))] + [(n, 1, []) for n in REST]

# The top of a long exchange is merged into its last reply.
saved = merge("exchange", 1, SIZE, lambda n: n - 1)
assert saved == [(SIZE, None, [SIZE - 1]), (2, SIZE, [])] + [(n, n - 1, []) for n in range(3, SIZE)]
