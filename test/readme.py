#!/usr/bin/env python3
"""Runs the examples in README.md in order, and checks that each prints what's shown."""

import os
import re
import shutil
import subprocess
import textwrap
from pathlib import Path

EXAMPLE = re.compile(r"^    \$ out/transfers (.*)\n((?:\n*    .*\n)+)", re.MULTILINE)

project = Path(__file__).resolve().parent.parent
shutil.copytree(project / "sample", "sample")
os.mkdir("out")

examples = EXAMPLE.findall((project / "README.md").read_text(encoding="utf-8"))
assert examples
for words, shown in examples:
    command = [os.environ["PROGRAM"], *words.split()]
    printed = subprocess.run(command, check=True, stdout=subprocess.PIPE, text=True).stdout
    assert printed == textwrap.dedent(shown), f"{words} printed:\n{printed}"
