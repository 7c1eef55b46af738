#!/usr/bin/env python3
"""However a map is named, it opens, saves and exports. This runs under package.stet's limits."""
import os
import pty
import select
import subprocess
import termios
from pathlib import Path


def run_on_terminal(name, keys, last_notice):
    ours, theirs = pty.openpty()
    termios.tcsetwinsize(theirs, (24, 80))
    child = subprocess.Popen([os.environ["PROGRAM"], name], stdin=theirs, stdout=theirs)
    os.close(theirs)

    def wait_for(text):
        output = b""
        while text not in output:
            assert select.select([ours], [], [], 20)[0], f"{name}: no {text} in {output}"
            output += os.read(ours, 65536)

    try:
        wait_for(b"Ship")
        os.write(ours, keys)
        wait_for(last_notice)
        os.write(ours, b"q")
        assert child.wait(20) == 0, name
    finally:
        child.kill()
        os.close(ours)


os.makedirs("home/plans")
os.makedirs("drive")
os.chdir("home")
os.symlink("../drive", "team")
os.symlink("../drive/far.json", "linked.json")
os.symlink("plans/near.json", "alias.json")

for name in [
    "here.json",
    ".hidden.json",
    "two words, no extension",
    "plans/below.json",
    "../drive/beside.json",
    os.path.abspath("../drive/absolute.json"),
    "team/shared.json",
    os.path.abspath("team/both.json"),
    "linked.json",
    "alias.json",
]:
    real = Path(name).resolve()
    real.write_text('{"next_number": 2, "claims": [{"number": 1, "text": "Ship"}]}')
    assert b"#1 stands" in subprocess.check_output([os.environ["PROGRAM"], name, "--summary"]), name

    run_on_terminal(name, b"aWait\rx", b"summary.md")
    assert "Wait" in real.read_text(), name
    assert b"#1 falls" in Path(Path(name).name.removesuffix(".json") + ".summary.md").read_bytes(), name
