#!/usr/bin/env python3
"""Runs README.md's examples in order, and checks that each prints just what it shows."""
import os
import re
import subprocess
import textwrap
from pathlib import Path

# A command, with its here-document if it has one, and then the lines that it prints.
EXAMPLE = re.compile(r"^    \$ (.*<<'END'\n(?:.*\n)*?    END\n|.*\n)((?:    (?!\$ ).*\n)*)", re.M)

os.mkdir("out")
os.symlink(os.environ["PROGRAM"], "out/zonecells")
examples = EXAMPLE.findall((Path(__file__).resolve().parents[1] / "README.md").read_text())
assert examples

for command, shown in examples:
    printed = subprocess.check_output(command.replace("\n    ", "\n"), shell=True, text=True,
                                      stderr=subprocess.STDOUT)
    assert printed == textwrap.dedent(shown), (command, printed)
