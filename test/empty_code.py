#!/usr/bin/env python3
"""An empty JOIN_CODE stops the built server from starting, before it has touched its data."""
import os
import subprocess

stopped = subprocess.run(
    [os.environ["PROGRAM"]], env=os.environ | {"JOIN_CODE": ""}, capture_output=True, timeout=60
)
assert stopped.returncode == 2 and b"JOIN_CODE" in stopped.stderr, stopped
assert not os.path.exists("data")
