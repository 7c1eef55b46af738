#!/usr/bin/env python3
"""Opens a map through a symbolic link. Only the built program is held to package.stet's limits."""
import os
import subprocess

os.makedirs("home")
os.makedirs("drive")
with open("drive/map.json", "w") as file:
    file.write('{"next_number": 2, "claims": [{"number": 1, "text": "Ship"}]}')

os.symlink("../drive", "home/team")
page = subprocess.check_output([os.environ["PROGRAM"], "team/map.json", "--summary"], cwd="home")
assert b"Proposal #1 stands: Ship" in page
