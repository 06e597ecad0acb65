#!/usr/bin/env python3
"""Runs the commands that README.md shows after a $, and expects just the output that it shows."""
import json
import os
import re
import subprocess
from pathlib import Path

project = Path(__file__).resolve().parent.parent
shown = {}

# A block that has no command of its own goes on with the output of the one before.
for block in re.findall(r"```console\n(.*?)```", (project / "README.md").read_text(), re.DOTALL):
    if block.startswith("$ "):
        command, _, output = block[2:].partition("\n")
        shown[command] = output
    else:
        shown[command] += "\n" + block

for command, expected in shown.items():
    words = [os.environ["PROGRAM"] if word == "tmp/main" else word for word in command.split()]
    printed = subprocess.check_output(words, cwd=project, text=True)
    assert printed == expected, f"{command} printed:\n{printed}"

handover = json.loads(shown["tmp/main examples/season.json examples/year.json --handover"])
next_season = json.loads((project / "examples/next_season.json").read_text())
assert next_season["brought_forward"] == handover
