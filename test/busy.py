#!/usr/bin/env python3
"""Types into the built program while a very large map keeps its screen waiting."""
import sys

sys.dont_write_bytecode = True
from helpers import Screen, claims_in, exchange

# Going to #1 takes seconds. Esc still cancels the merge.
with Screen([(10001, None, [])] + exchange(10000)) as screen:
    expected = claims_in(screen.map) | {10002: ("Hi", None)}
    screen.press("M", "j", "\x1b", "n", "Hi", "\r", "q")
    screen.wait_until(lambda: screen.child.poll() is not None)
    assert screen.child.returncode == 0 and claims_in(screen.map) == expected
