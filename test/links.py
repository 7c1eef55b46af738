#!/usr/bin/env python3
"""However a map is named, it opens, saves and exports. This runs under package.stet's limits."""
import os
import sys
from pathlib import Path

sys.dont_write_bytecode = True
from helpers import Screen, exchange, summary_of

os.makedirs("home/plans")
os.makedirs("drive")
os.chdir("home")
os.symlink("../drive", "team")
os.symlink("../drive/far.json", "linked.json")
os.symlink("plans/near.json", "alias.json")

for name in [
    "here.json",
    ".hidden.json",
    "two words, no extension",
    "plans/below.json",
    "../drive/beside.json",
    os.path.abspath("../drive/absolute.json"),
    "team/shared.json",
    os.path.abspath("team/both.json"),
    "linked.json",
    "alias.json",
]:
    real = Path(name).resolve()
    with Screen(exchange(1), name, folder=".") as screen:
        assert "#1 stands" in summary_of(name), name
        screen.wait_for("Point 1", seconds=20)
        screen.press("aWait\rx", pause=0)
        screen.wait_for("summary.md", seconds=20)
        screen.quit(seconds=20)

    assert "Wait" in real.read_text(), name
    assert b"#1 falls" in Path(Path(name).name.removesuffix(".json") + ".summary.md").read_bytes(), name
