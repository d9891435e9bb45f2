#!/usr/bin/env python3
"""Runs README.md's commands for copying a show, just as they're shown there."""
import contextlib
import os
import re
import subprocess
import tempfile
from pathlib import Path

README = (Path(__file__).resolve().parent.parent / "README.md").read_text()
SHOW = "hamlet.cues"

os.mkdir("bin")
os.symlink(os.environ["PROGRAM"], "bin/cues")
os.environ["PATH"] = os.path.abspath("bin") + os.pathsep + os.environ["PATH"]


def run(command):
    return subprocess.run(command, shell=True, capture_output=True, text=True, timeout=60)


def make_show(name, cue):
    assert run(f"cues {name} init && cues {name} add {cue}").returncode == 0


def files():
    return {str(path): path.read_bytes() for path in Path().rglob("*") if path.is_file()}


@contextlib.contextmanager
def new_folder():
    with tempfile.TemporaryDirectory(dir=os.getcwd()) as folder, contextlib.chdir(folder):
        os.mkdir("safe")
        yield


# Copying a show that's gone leaves the last copy alone.
with new_folder():
    make_show(f"safe/{SHOW}", 1)
    before = files()
    run(re.search(r"^    (.* dd .*)$", README, re.M)[1].replace("/sound/disk", "safe"))
    assert files() == before, {name: len(held) for name, held in files().items()}
