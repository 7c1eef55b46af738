#!/usr/bin/env python3
"""Closes the terminal, or sends SIGTERM, while the screen has many seconds of work left."""
import multiprocessing
import random
import sys

sys.dont_write_bytecode = True
from helpers import Screen, claims_in, exchange, knot

LONG = exchange(20000)
MORE = list(range(17, 116))
MANY = [(n, under, links + MORE if under else links) for n, under, links in knot(random.Random(160))]
MANY += [(n, None, []) for n in MORE]


def a_change_is_saved(how):
    with Screen(LONG) as screen:
        expected = claims_in(screen.map) | {1: ("Point 1 Mine", None)}
        screen.press("e Mine\r")
        assert screen.end(how) == ["map.json"]
        assert claims_in(screen.map) == expected


def unsaved_work_is_copied(rows, slow_key, how):
    with Screen(rows) as screen:
        expected = claims_in(screen.map) | {len(rows) + 1: ("Mine", None)}
        theirs = screen.map.read_text() + "\n"
        screen.map.write_text(theirs)
        screen.press("nMine\r")
        screen.wait_until(lambda: b"Not saved" in screen.output)
        screen.press(slow_key)
        assert screen.end(how) == ["map.1.unsaved.json", "map.json"]
        assert claims_in(screen.folder / "map.1.unsaved.json") == expected
        assert screen.map.read_text() == theirs


CASES = [
    (a_change_is_saved, "close"),
    (a_change_is_saved, "term"),
    (unsaved_work_is_copied, LONG, "\x1b[H", "close"),
    (unsaved_work_is_copied, MANY, "x", "term"),
]


def run(case):
    case[0](*case[1:])


with multiprocessing.get_context("fork").Pool(3) as pool:
    pool.map(run, CASES, chunksize=1)
