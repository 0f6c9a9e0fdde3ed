#!/usr/bin/env python3
"""Runs the commands that README.md shows, with the built $PROGRAM, and compares what they print."""
import os
import pathlib
import re
import subprocess

project = pathlib.Path(__file__).resolve().parent.parent
os.mkdir("tmp")
os.symlink(os.environ["PROGRAM"], "tmp/main")
os.symlink(project / "example", "example")

sessions = re.findall(r"```console\n(.*?)```", (project / "README.md").read_text(), re.DOTALL)
assert sessions
for step in re.split(r"^\$ ", "".join(sessions), flags=re.MULTILINE)[1:]:
    command, _, shown = step.partition("\n")
    printed = subprocess.check_output(command, shell=True, stderr=subprocess.STDOUT, text=True)
    assert printed == shown, (command, printed)
