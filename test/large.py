#!/usr/bin/env python3
"""Runs the built program on maps that are far larger than a team would type in."""
import random
import sys

sys.dont_write_bytecode = True
from helpers import rows_of, summarize

SIZE = int(sys.argv[1]) if len(sys.argv) > 1 else 2000  # It has to be even.
HALF = SIZE // 2

# With 2,000 claims, quadratic work takes about a second, and cubic work takes minutes.
MAX_SECONDS = 30 * max(SIZE / 2000, 1) ** 2


def try_shape(name, parent_of, links_of=None):
    """Returns the summary, once it has checked that it's in time and lists every claim."""
    page, seconds = summarize(rows_of(SIZE, parent_of, links_of), MAX_SECONDS)
    print(f"{name}: {seconds:.2f} s")
    assert page.split("## Every claim")[1].count("\n- ") == SIZE
    return page


page = try_shape("chain", lambda n: n - 1)
assert "rebut any one of " + ", ".join(f"#{n}" for n in range(2, SIZE + 1, 2)) + "." in page

page = try_shape("star", lambda n: 1)
assert f"{SIZE - 1} standing, 1 fallen" in page and f"takes {SIZE - 1} rebuttals. Rebut #2, #3," in page
assert page.count("\n- Rebut #") == SIZE - 1

# Two long exchanges both end with an objection, so any pair of their objections is a shortest plan.
END = SIZE // 4 * 4
page = try_shape("chains", lambda n: max(n - 2, 1) if n < END else None)
assert "Rescuing #1 takes 2 rebuttals. Rebut #2, #3." in page
assert "use " + ", ".join(f"#{n}" for n in range(6, END) if n % 4 > 1) + "." in page

page = try_shape("circle", lambda n: n - 1, lambda n: [SIZE] if n == 1 else [])
assert f"{SIZE} undecided" in page and f"circle #{SIZE} → #{SIZE - 1} →" in page

# Half the claims are proposals. One objection attacks them all, and the rest attack its one reply.
page = try_shape(
    "shared",
    lambda n: None if n <= HALF else 1 if n == HALF + 1 else min(n - 1, HALF + 2),
    lambda n: list(range(2, HALF + 1)) if n == HALF + 1 else [],
)
assert page.count(f", rebut #{HALF + 1}.") == HALF

random.seed(1)
try_shape("tangle", lambda n: random.randrange(1, n), lambda n: [random.randint(1, SIZE)] if n % 5 == 0 else [])

# The time limit holds whatever lies behind a shared objection. An unchallenged claim fells its
# reply, so that each proposal's chain is short, and the time goes to the search.
TOP = HALF + 4
for name, parent_of, links_of in [
    ("chain", lambda n: n - 1, lambda n: []),
    ("circle", lambda n: n - 1, lambda n: [SIZE] if n == TOP + 1 else []),
    ("tree", lambda n: random.randrange(TOP, n), lambda n: []),
    ("tangle", lambda n: random.randrange(TOP, n), lambda n: random.sample(range(TOP, SIZE), 3)),
]:
    top = {HALF + 1: 1, HALF + 2: HALF + 1, HALF + 3: HALF + 2, TOP: HALF + 2}
    page = try_shape(
        f"shared-{name}",
        lambda n: parent_of(n) if n > TOP else top.get(n),
        lambda n: links_of(n) if n > TOP else list(range(2, HALF + 1)) if n == HALF + 1 else [],
    )
    assert page.count("To rescue") == HALF

# These have about as many cross-links as claims. A wide one has a long plan to trim, and a narrow
# one has many single rebuttals to try first.
for width in [10, SIZE // 7, SIZE // 3, SIZE * 9 // 10]:
    page = try_shape(
        f"plan-{width}",
        lambda n: max(n - width, 1),
        lambda n: random.sample(range(2, SIZE + 1), 1),
    )
    assert "Rescuing #1 takes " in page
