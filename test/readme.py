#!/usr/bin/env python3
# Runs the example in README.md on the built program, and checks that it prints what's shown there.
import os
import pathlib
import re
import shlex
import shutil
import subprocess

project = pathlib.Path(__file__).resolve().parent.parent
shutil.copy(project / "example/publishers.txt", ".")
blocks = re.findall(r"^```console\n(.*?)^```", (project / "README.md").read_text(), re.M | re.S)
steps = re.split(r"^\$ rounds ", "".join(blocks), flags=re.M)[1:]
assert steps, "README.md has no example"
for step in steps:
    command, shown = step.split("\n", 1)
    printed = subprocess.check_output([os.environ["PROGRAM"], *shlex.split(command)], text=True)
    assert printed == shown, f"rounds {command} printed:\n{printed}"
