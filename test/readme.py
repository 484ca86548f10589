#!/usr/bin/env python3
"""Runs each use of the command that README.md shows, and compares all that it prints."""
import os
import pathlib
import re
import subprocess
import textwrap

project = pathlib.Path(__file__).resolve().parent.parent
readme = (project / "README.md").read_text()
examples = re.findall(r"^    \$ tmp/shares (.*)\n((?:    .*\n|\n)+)", readme, re.MULTILINE)
assert len(examples) == 2, "README.md should show an allocation and the needs"
for arguments, shown in examples:
    command = [os.environ["PROGRAM"], *arguments.split()]
    printed = subprocess.check_output(command, cwd=project, text=True)
    assert printed == textwrap.dedent(shown).rstrip("\n") + "\n", printed
