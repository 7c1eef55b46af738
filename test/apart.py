#!/usr/bin/env python3
"""Claims that no attack joins to a proposal don't slow its advice, or change it."""
import os
import random
import subprocess
import sys
from pathlib import Path

sys.dont_write_bytecode = True
from helpers import knot, map_json


def summarize(rows):
    """Also returns the processor's time, which other scripts don't add to."""
    Path("map.json").write_text(map_json(rows))
    start = os.times()
    page = subprocess.check_output([os.environ["PROGRAM"], "map.json", "--summary"], encoding="utf-8", timeout=300)
    return page, os.times().children_user - start.children_user


rng = random.Random(160)
KNOT = knot(rng)
for size in 2000, 10000:
    rest = [(17, None, [])] + [(n, rng.randrange(17, n), [rng.randint(17, size)]) for n in range(18, size + 1)]
    page, seconds = summarize(KNOT + rest)
    assert "Rescuing #1 takes 7 rebuttals. Rebut #2, #3, #4, #5, #6, #7, #9." in page
    assert "Other shortest plans use #8, #10." in page
    assert seconds < 2, f"knot{size} took {seconds:.1f} s"
