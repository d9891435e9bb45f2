#!/usr/bin/env python3
"""Runs README.md's examples in order, in one folder, as a newcomer would."""
import os
import re
import subprocess
import textwrap
from pathlib import Path

README = (Path(__file__).resolve().parent.parent / "README.md").read_text()

os.mkdir("bin")
os.symlink(os.environ["PROGRAM"], "bin/cues")
os.environ["PATH"] = os.path.abspath("bin") + os.pathsep + os.environ["PATH"]


def examples():
    """Yields each command, and what it should print, which is None if README.md doesn't show that."""
    for block, inline in re.findall(r"(?<=\n\n)((?:    .*\n)+)|`(cues [^`]*)`", README):
        text = inline or textwrap.dedent(block)
        if not text.startswith("$ "):
            yield text, None
        for entry in re.split(r"^\$ ", text, flags=re.M)[1:]:
            command, _, shown = entry.partition("\n")
            yield (entry, "") if "<<" in command else (command, shown)


found = list(examples())
assert found
for command, shown in found:
    answer = subprocess.run(command, shell=True, capture_output=True, text=True, timeout=60)
    assert answer.returncode == 0, f"{command}\nfailed: {answer.stderr}"
    assert shown in (None, answer.stdout + answer.stderr), f"{command}\nprinted: {answer.stdout}{answer.stderr}"
print(len(found), "examples ran as shown")
