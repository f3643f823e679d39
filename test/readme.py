#!/usr/bin/env python3
"""Runs each command in the README as it's shown, and looks for the output that's shown after it."""
import os
import re
import subprocess
from pathlib import Path

project = Path(__file__).resolve().parent.parent
readme = (project / "README.md").read_text()
examples = re.findall(r"^```sh\nout/passage (.*?)\n```\n.*?^```text\n(.*?)^```$", readme, re.M | re.S)
assert len(examples) == readme.count("out/passage ") > 0, examples

for arguments, shown in examples:
    command = [os.environ["PROGRAM"], *arguments.split()]
    done = subprocess.run(command, cwd=project, capture_output=True, text=True)
    assert done.stdout.startswith(shown) or done.stdout.endswith(shown), (arguments, done)
    assert done.returncode == (1 if shown.startswith("NOT CLEARED") else 0), (arguments, done)
