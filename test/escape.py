#!/usr/bin/env python3
"""An Esc that's typed while a very large map keeps the screen waiting isn't lost."""
import sys

sys.dont_write_bytecode = True
from helpers import Screen, claims_in, exchange

# Going to #1 takes seconds. Esc still cancels the merge.
with Screen([(10001, None, [])] + exchange(10000)) as screen:
    expected = claims_in(screen.map) | {10002: ("Hi", None)}
    screen.press("M", "j", "\x1b", "n", "Hi", "\r")
    screen.quit()
    assert claims_in(screen.map) == expected
