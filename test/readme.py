#!/usr/bin/env python3
"""Runs README.md's examples in order, and compares what they print with what it says."""
import os
import re
import shutil
import subprocess
from pathlib import Path

from harness import running, skip

if not shutil.which("curl"):
    skip("it needs curl")

readme = (Path(__file__).parent.parent / "README.md").read_text()
examples = "".join(re.findall(r"```sh\n(.*?)```", readme, re.DOTALL))
with running():
    script = examples.replace("http://127.0.0.1:8080", os.environ["URL"])
    ran = subprocess.run(["bash", "-ec", script], env=os.environ | {"no_proxy": "*"}, capture_output=True, text=True)

assert ran.returncode == 0 and '"error"' not in ran.stdout, ran

# A reply has no newline, so a line begins with any JSON that came before it.
printed = [line.rpartition("}")[2] for line in ran.stdout.splitlines()]
assert printed == re.findall(r"# prints (.*)", examples) != [], printed
assert Path("Rain - Hall.wav").read_bytes()[80:] == b"....L1B1R1..L2B2R2......".replace(b".", b"\0")
assert Path("part.wav").read_bytes()[80:] == b"L1....B1L2..R1B2....R2..".replace(b".", b"\0")
