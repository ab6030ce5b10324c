#!/usr/bin/env python3
"""Runs README.md's example with the built program, $PROGRAM, and expects the output that it shows."""
import os
import re
import subprocess
from pathlib import Path

readme = (Path(__file__).parent.parent / "README.md").read_text(encoding="utf-8")
commands, shown = re.search(r"```sh\n(.*?)```\s*```text\n(.*?)```", readme, re.DOTALL).groups()
os.makedirs("tmp", exist_ok=True)
script = commands.replace("tmp/tidy-names", '"$PROGRAM"')
assert subprocess.run(["sh", "-ec", script], check=True, stdout=subprocess.PIPE, encoding="utf-8").stdout == shown
