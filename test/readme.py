#!/usr/bin/env python3
"""Runs README.md's examples in order, as shown, with the built program, $PROGRAM."""
import os
import pathlib
import re
import subprocess

readme = (pathlib.Path(__file__).parent.parent / "README.md").read_text()
os.symlink(os.environ["PROGRAM"], "leveler")

# Each group of commands is followed by what its last one prints.
examples = re.findall(r"((?:    \./leveler .*\n)+)\n```text\n([^`]*)```", readme)
assert sum(commands.count("\n") for commands, _ in examples) == readme.count("./leveler ") > 0
for commands, shown in examples:
    for command in commands.splitlines():
        printed = subprocess.check_output(command, shell=True, text=True)
    assert printed == shown, printed
