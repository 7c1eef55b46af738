#!/usr/bin/env python3
"""Claims that no attack joins to a proposal don't slow its advice, or change it."""
import random
import sys

sys.dont_write_bytecode = True
from helpers import exchange, knot, summarize

rng = random.Random(160)
KNOT = knot(rng)
for size in 2000, 10000:
    rest = [(17, None, [])] + [(n, rng.randrange(17, n), [rng.randint(17, size)]) for n in range(18, size + 1)]
    page, seconds = summarize(KNOT + rest)
    assert "Rescuing #1 takes 7 rebuttals. Rebut #2, #3, #4, #5, #6, #7, #9." in page
    assert "Other shortest plans use #8, #10." in page
    assert seconds < 2, f"knot{size} took {seconds:.1f} s"


def moved(rows, by):
    return [(n + by, under and under + by, [link + by for link in links]) for n, under, links in rows]


def proposals(page):
    return page.split("\n## ")[1:-1]


def tangle(size, width):
    return [(1, None, [])] + [(n, max(n - width, 1), [rng.randint(2, size)]) for n in range(2, size + 1)]


# Each shape takes another way to its advice: trying every set, trying single rebuttals, trimming a
# long plan, and many proposals that each have a ★ or a plan.
STAR, PLAN = exchange(2), [(1, None, []), (2, 1, []), (3, 1, [])]
SHAPES = {
    "knot": [KNOT],
    "exchange": [exchange(2000)],
    "narrow tangle": [tangle(2000, 10)],
    "wide tangle": [tangle(2000, 1200)],
    "stars": [STAR] * 2000,
    "plans": [PLAN] * 2000,
}
UNRELATED = exchange(40001)  # Its proposal stands.
_, unrelated_seconds = summarize(UNRELATED)

slow = []
for name, threads in SHAPES.items():
    rows = [row for at, thread in enumerate(threads) for row in moved(thread, at * len(thread))]
    alone, seconds_alone = summarize(rows)
    page, seconds = summarize(rows + moved(UNRELATED, len(rows)))
    assert proposals(page)[:-1] == proposals(alone), name
    print(f"{name}: {seconds:.2f} s, and its parts {seconds_alone + unrelated_seconds:.2f} s")
    if seconds > 2 * (seconds_alone + unrelated_seconds) + 0.5:
        slow.append(name)

assert not slow, slow
