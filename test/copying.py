#!/usr/bin/env python3
"""Runs README.md's commands for copying a show, just as they're shown there."""
import contextlib
import fcntl
import itertools
import os
import re
import shlex
import subprocess
import tempfile
import time
from pathlib import Path

README = (Path(__file__).resolve().parent.parent / "README.md").read_text()
SHOW, BACKUP, MOVED, RESCUED = "hamlet.cues", "backup.cues", "safe/hamlet.cues", "safe/rescued.cues"

# Each job's source and destination. Its command is the block after the paragraph that names it.
JOBS = {
    "Back up": (SHOW, BACKUP),
    "Restore": (BACKUP, SHOW),
    "Move": (SHOW, MOVED),
    "Copy past bad sectors": (SHOW, RESCUED),
}

os.mkdir("bin")
os.symlink(os.environ["PROGRAM"], "bin/cues")
os.environ["PATH"] = os.path.abspath("bin") + os.pathsep + os.environ["PATH"]


def run(command):
    return subprocess.run(command, shell=True, capture_output=True, text=True, timeout=60)


def start(command):
    return subprocess.Popen(command, shell=True, stdout=subprocess.DEVNULL, stderr=subprocess.STDOUT)


def show_with(cue):
    assert run(f"cues {cue} init && cues {cue} add {cue}").returncode == 0
    return Path(str(cue)).read_bytes()


def files():
    return {str(path): path.read_bytes() for path in Path().rglob("*") if path.is_file()}


@contextlib.contextmanager
def folder_with(contents):
    with tempfile.TemporaryDirectory(dir=os.getcwd()) as folder, contextlib.chdir(folder):
        os.mkdir("safe")
        for name, held in contents.items():
            if held is not None:
                Path(name).write_bytes(held)
        yield files()


def command_for(job):
    return re.search(rf"^\*\*{job}\b.*?\n\n(    .*?)\n\n", README, re.M | re.S)[1]


FIRST, SECOND, THIRD = show_with(1), show_with(2), show_with(3)

# Whichever files are missing or spoiled, no command that takes the lock, even if it's run twice,
# turns a show into something else, or removes one without leaving a copy.
blocks = re.findall(r"(?:^    .*\n)+", README, re.M) + re.findall(r"`([^`\n]* [^`\n]*)`", README)
locking = [block for block in blocks if "flock" in block]
assert locking
states = [[None, b"", bytes(len(show)), show] for show in (FIRST, SECOND, THIRD)]
for command, (show, backup, other) in itertools.product(locking, itertools.product(*states)):
    with folder_with({SHOW: show, BACKUP: backup, MOVED: other, RESCUED: other}) as before:
        for _ in range(2):
            run(command)
            after = files()
            for name, held in before.items():
                if held in (FIRST, SECOND, THIRD):
                    is_moved = name not in after and held in after.values()
                    assert is_moved or after.get(name) in (FIRST, SECOND, THIRD), (command, name)

for job, (source, destination) in JOBS.items():
    command = command_for(job)
    replaces = job in ("Back up", "Restore")

    def finished(held):
        return {destination: held} if job == "Move" else {source: held, destination: held}

    # It does its job, but only a backup or a restore replaces a file.
    for earlier in (None, SECOND):
        with folder_with({source: FIRST, destination: earlier}) as before:
            is_done = run(command).returncode == 0
            assert is_done == (replaces or earlier is None), job
            assert files() == (finished(FIRST) if is_done else before), job

        with folder_with({destination: earlier}) as before:
            assert run(command).returncode != 0 and files() == before, job

    # A full disk spoils neither file.
    with folder_with({source: FIRST, destination: SECOND if replaces else None}) as before:
        assert run(f"ulimit -f 0; {command}").returncode != 0, job
        assert files().items() >= before.items(), job

    # It waits for an edit. A shared lock lets the command's own `list` by, so the copying has to wait.
    for lock in (fcntl.LOCK_EX, fcntl.LOCK_SH):
        with folder_with({BACKUP: FIRST, SHOW: SECOND}) as before, open(SHOW, "r+b") as editing:
            fcntl.flock(editing, lock)
            waiting = start(command)
            time.sleep(0.5)
            assert waiting.poll() is None, job
            assert files().get(destination) == before.get(destination), job
            editing.write(THIRD)
            editing.close()
            assert waiting.wait(60) == 0, job
            assert files()[destination] == (THIRD if source == SHOW else FIRST), job

    # If the show is moved away during that wait, it's a missing source.
    if source == SHOW:
        with folder_with({SHOW: FIRST, BACKUP: SECOND}), open(SHOW, "rb") as moving:
            fcntl.flock(moving, fcntl.LOCK_SH)
            waiting = start(command)
            time.sleep(0.5)
            os.rename(SHOW, "elsewhere")
            before = files()
            moving.close()
            assert waiting.wait(60) != 0 and files() == before, job

# A bad sector stops the other jobs. The copy past it keeps the later pages in their places.
if run("strace -o /dev/null true").returncode == 0:
    for job, (source, destination) in JOBS.items():
        with folder_with({source: FIRST, BACKUP if source == SHOW else SHOW: SECOND}) as before:
            # `cp` has to read for itself, and the third read is page 2's only for `dd`.
            faults = "-e inject=ioctl,copy_file_range:error=ENOSYS -e inject=read:error=EIO:when="
            faults += "3" if destination == RESCUED else "1"
            strace = f"strace -f -o /dev/null -P {shlex.quote(os.path.abspath(source))} {faults}"
            code = run(f"{strace} sh -c {shlex.quote(command_for(job))}").returncode
            assert (code == 0) == (destination == RESCUED), job
            assert files().items() >= before.items(), job
            if code == 0:
                assert files()[RESCUED] == FIRST[:8192] + bytes(4096) + FIRST[12288:]
                assert run(f"cues {RESCUED} list").stdout == "cue 1  fade 0s  blackout\n"
