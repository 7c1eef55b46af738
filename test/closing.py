#!/usr/bin/env python3
"""Closes the terminal, or sends SIGTERM, while the screen has many seconds of work left."""
import multiprocessing
import os
import random
import sys
import termios

sys.dont_write_bytecode = True
from helpers import SECONDS_TO_END, Screen, claims_in, exchange, knot, summary_of

LONG = exchange(20000)
MORE = list(range(17, 116))
MANY = [(n, under, links + MORE if under else links) for n, under, links in knot(random.Random(160))]
MANY += [(n, None, []) for n in MORE]


def a_change_is_saved(how):
    with Screen(LONG) as screen:
        expected = claims_in(screen.map) | {1: ("Point 1 Mine", None)}
        screen.press("e Mine\r")
        assert screen.end(how) == ["map.json"]
        assert claims_in(screen.map) == expected


def r_still_finds_its_star():
    with Screen([(10001, None, [])] + exchange(10000)) as screen:
        expected = claims_in(screen.map) | {10002: ("Mine", 2)}
        screen.press("jraMine\r", pause=0.3)
        assert screen.end("close") == ["map.json"]
        assert claims_in(screen.map) == expected


def unsaved_work_is_copied(rows, slow_key, how):
    with Screen(rows) as screen:
        expected = claims_in(screen.map) | {len(rows) + 1: ("Mine", None)}
        theirs = screen.map.read_text() + "\n"
        screen.map.write_text(theirs)
        screen.press("nMine\r")
        screen.wait_for("Not saved")
        screen.press(slow_key)
        assert screen.end(how) == ["map.1.unsaved.json", "map.json"]
        assert claims_in(screen.folder / "map.1.unsaved.json") == expected
        assert screen.map.read_text() == theirs


def an_export_is_cut_short(held, keys):
    """The keys suit the question that x would ask, or that it wouldn't."""
    with Screen(MANY) as screen:
        summary = screen.folder / "map.summary.md"
        if held == "the same":
            held = summary_of(screen.map)
        if held is not None:
            summary.write_text(held, encoding="utf-8")

        screen.press(keys, "nMine\r")
        assert screen.end("close") == ["map.json"] + [summary.name] * (held is not None)
        assert claims_in(screen.map)[116] == ("Mine", None)
        assert held is None or summary.read_text(encoding="utf-8") == held


def a_change_during_an_export_stops_it():
    with Screen(MANY) as screen:
        screen.press("x")
        screen.map.write_text(screen.map.read_text() + "\n")
        screen.wait_for("someone")
        assert screen.end("term") == ["map.json"]


def a_terminal_that_takes_no_output_stops_nothing(is_frozen):
    """Otherwise it takes output until its buffer is full, which the printed map makes it."""
    with Screen([(20001, None, [])] + LONG) as screen:
        screen.map.write_text(screen.map.read_text() + "\n")
        screen.press("je Mine\r")
        if is_frozen:
            termios.tcflow(os.open(screen.device, os.O_RDWR | os.O_NOCTTY), termios.TCOOFF)
        screen.child.terminate()
        screen.child.wait(SECONDS_TO_END)
        assert claims_in(screen.folder / "map.1.unsaved.json")[1] == ("Point 1 Mine", None)


def too_many_keys_still_end_in_time():
    with Screen([(20001, None, [])] + LONG) as screen:
        screen.press("je Mine\r" + "e!\r" * 10000)
        assert screen.end("term") == ["map.json"] and b"there wasn't time for the last keys" in screen.output
        assert claims_in(screen.map)[1][0].startswith("Point 1 Mine")


def after_burst(middle, keys, how):
    """Types the keys at once. A proposal that stands is in the first row, above one long exchange."""
    numbers = [*range(1, 21), *middle, *range(19981, 20001)]
    rows = [(20001, None, [])] + [(n, under, []) for n, under in zip(numbers, [None] + numbers)]
    with Screen(rows) as screen:
        (screen.folder / "map.summary.md").write_text("My notes")
        screen.press(keys)
        if how == "q":
            screen.quit()
        else:
            assert screen.end(how) == ["map.json", "map.summary.md"]

        return {n: (text, under if n != 19981 else None) for n, (text, under) in claims_in(screen.map).items() if n not in middle}


GESTURES = ["j", "k", "r", "r", "g", "\x1b", "u", "U", "J", "K", "xy", "xn", "/3\r", "\x1b[B", "\t\x1b[B\t", "??"]
GESTURES += ["nNew\r/1\r", "aNo\r", "aNo\r", "e ab\x1bbc\r", "eGone\x1b", "l/6\r\r", "M/2\r\r", "m/20001\r\r"]


def any_keys_do_what_they_would_have(seed):
    """The same keys on a short exchange, with nothing closed, say what's right."""
    rng = random.Random(seed)
    keys = "j" + "".join(rng.choice(GESTURES) for _ in range(12)) + "e last\r"
    how = ["close", "term"][seed % 2]
    assert after_burst(range(21, 19981), keys, how) == after_burst([], keys, "q"), (seed, keys)


CASES = [
    (a_change_is_saved, "close"),
    (a_change_is_saved, "term"),
    (r_still_finds_its_star,),
    (unsaved_work_is_copied, LONG, "\x1b[H", "close"),
    (unsaved_work_is_copied, MANY, "x", "term"),
    (an_export_is_cut_short, None, "x"),
    (an_export_is_cut_short, "the same", "x"),
    (an_export_is_cut_short, "My notes", "xy"),
    (an_export_is_cut_short, "My notes", "xn"),
    (a_change_during_an_export_stops_it,),
    (a_terminal_that_takes_no_output_stops_nothing, True),
    (a_terminal_that_takes_no_output_stops_nothing, False),
    (too_many_keys_still_end_in_time,),
] + [(any_keys_do_what_they_would_have, seed) for seed in range(12)]


def run(case):
    case[0](*case[1:])


with multiprocessing.get_context("fork").Pool(3) as pool:
    pool.map(run, CASES, chunksize=1)
