#!/usr/bin/env python3
"""Runs README.md's commands for copying a show, just as they're shown there.

Each test is named for a promise, and its class for the job that makes it.
"""
import contextlib
import fcntl
import itertools
import os
import re
import shlex
import subprocess
import tempfile
import time
import unittest
from pathlib import Path

README = (Path(__file__).resolve().parent.parent / "README.md").read_text()
SHOW, BACKUP, MOVED, RESCUED = "hamlet.cues", "backup.cues", "safe/hamlet.cues", "safe/rescued.cues"

os.mkdir("bin")
os.symlink(os.environ["PROGRAM"], "bin/cues")
os.environ["PATH"] = os.path.abspath("bin") + os.pathsep + os.environ["PATH"]


def run(command):
    return subprocess.run(command, shell=True, capture_output=True, text=True, timeout=60)


def start(command):
    """Starts a command, and gives it time to reach its lock."""
    process = subprocess.Popen(command, shell=True, stdout=subprocess.DEVNULL, stderr=subprocess.STDOUT)
    time.sleep(0.5)
    return process


def show_with(cue):
    assert run(f"cues {cue} init && cues {cue} add {cue}").returncode == 0
    return Path(str(cue)).read_bytes()


def files():
    return {str(path): path.read_bytes() for path in Path().rglob("*") if path.is_file()}


@contextlib.contextmanager
def folder_with(contents):
    """Works in a new folder with these files, leaving out any that are None, and yields `files()`."""
    with tempfile.TemporaryDirectory(dir=os.getcwd()) as folder, contextlib.chdir(folder):
        os.mkdir("safe")
        for name, held in contents.items():
            if held is not None:
                Path(name).write_bytes(held)
        yield files()


def command_for(job):
    """Returns the block after the paragraph that begins with the job's name."""
    return re.search(rf"^\*\*{job}\b.*?\n\n(    .*?)\n\n", README, re.M | re.S)[1]


def locking_commands():
    blocks = re.findall(r"(?:^    .*\n)+", README, re.M) + re.findall(r"`([^`\n]* [^`\n]*)`", README)
    return [block for block in blocks if "flock" in block]


SHOWS = FIRST, SECOND, THIRD = show_with(1), show_with(2), show_with(3)
needs_strace = unittest.skipIf(run("strace -o /dev/null true").returncode != 0, "strace can't run here")


class AnyCommandThatTakesTheLock(unittest.TestCase):
    def test_never_spoils_or_loses_a_show_whichever_files_are_missing_or_spoiled(self):
        self.assertTrue(locking_commands())
        states = [[None, b"", bytes(len(show)), show] for show in SHOWS]
        for command, show, backup, other in itertools.product(locking_commands(), *states):
            with folder_with({SHOW: show, BACKUP: backup, MOVED: other, RESCUED: other}) as before:
                for _ in range(2):
                    run(command)
                    self.assert_shows_survive(before, command)

    def assert_shows_survive(self, before, command):
        after = files()
        for name, held in before.items():
            if held in SHOWS:
                is_moved = name not in after and held in after.values()
                self.assertTrue(is_moved or after.get(name) in SHOWS, f"{name} was lost to:\n{command}")


# The promises come first, in groups. Each job then lists the groups that it makes.
class Job:
    """What every job promises. A job sets `command`, `source` and `destination`."""

    def finished(self, held):
        """Returns the files that the job leaves, if its source had these bytes."""
        return {self.source: held, self.destination: held}

    def assert_files(self, expected):
        found = files()
        self.assertFalse([name for name in found | expected if found.get(name) != expected.get(name)])

    def assert_kept(self, before):
        """Allows new files, such as the .part that a failure may leave."""
        found = files()
        self.assertFalse([name for name, held in before.items() if found.get(name) != held])

    def assert_does_its_job(self, earlier):
        with folder_with({self.source: FIRST, self.destination: earlier}):
            self.assertEqual(run(self.command).returncode, 0)
            self.assert_files(self.finished(FIRST))

    def assert_fails_and_alters_nothing(self, contents):
        with folder_with(contents) as before:
            self.assertNotEqual(run(self.command).returncode, 0)
            self.assert_files(before)

    def assert_a_full_disk_spoils_nothing(self, earlier):
        with folder_with({self.source: FIRST, self.destination: earlier}) as before:
            self.assertNotEqual(run(f"ulimit -f 0; {self.command}").returncode, 0)
            self.assert_kept(before)

    def run_with_bad_read(self, nth):
        """Fails the source's nth read, and returns the exit code once it's sure that no file was harmed."""
        before = files()
        faults = "-e inject=ioctl,copy_file_range:error=ENOSYS"  # So `cp` has to read for itself.
        faults += f" -e inject=read:error=EIO:when={nth}"
        strace = f"strace -f -o /dev/null -P {shlex.quote(os.path.abspath(self.source))} {faults}"
        code = run(f"{strace} sh -c {shlex.quote(self.command)}").returncode
        self.assert_kept(before)
        return code

    def test_does_its_job(self):
        self.assert_does_its_job(earlier=None)

    def test_fails_and_alters_nothing_if_its_source_is_missing(self):
        for earlier in (None, SECOND):
            self.assert_fails_and_alters_nothing({self.destination: earlier})

    def test_waits_for_an_edit(self):
        # A shared lock lets the command's own `list` by, so the copying has to wait.
        for lock in (fcntl.LOCK_EX, fcntl.LOCK_SH):
            with folder_with({BACKUP: FIRST, SHOW: SECOND}) as before, open(SHOW, "r+b") as editing:
                fcntl.flock(editing, lock)
                waiting = start(self.command)
                self.assertIsNone(waiting.poll())
                self.assertEqual(files().get(self.destination), before.get(self.destination))
                editing.write(THIRD)
                editing.close()
                self.assertEqual(waiting.wait(60), 0)
                self.assertEqual(files()[self.destination], THIRD if self.source == SHOW else FIRST)


class Replaces(Job):
    def test_replaces_an_earlier_file(self):
        self.assert_does_its_job(earlier=SECOND)

    def test_spoils_neither_file_on_a_full_disk(self):
        self.assert_a_full_disk_spoils_nothing(earlier=SECOND)


class NeverReplaces(Job):
    def test_never_replaces_a_file(self):
        self.assert_fails_and_alters_nothing({self.source: FIRST, self.destination: SECOND})

    def test_spares_the_show_on_a_full_disk(self):
        self.assert_a_full_disk_spoils_nothing(earlier=None)


class CopiesTheShow(Job):
    source = SHOW

    def test_fails_and_alters_nothing_if_the_show_is_moved_away_as_it_waits(self):
        with folder_with({SHOW: FIRST, BACKUP: SECOND}), open(SHOW, "rb") as moving:
            fcntl.flock(moving, fcntl.LOCK_SH)
            waiting = start(self.command)
            os.rename(SHOW, "elsewhere")
            before = files()
            moving.close()
            self.assertNotEqual(waiting.wait(60), 0)
            self.assert_files(before)


class StopsAtBadSectors(Job):
    @needs_strace
    def test_stops_at_a_bad_sector_and_spoils_nothing(self):
        with folder_with({SHOW: SECOND, BACKUP: SECOND} | {self.source: FIRST}):
            self.assertNotEqual(self.run_with_bad_read(1), 0)


class BackUp(CopiesTheShow, Replaces, StopsAtBadSectors, unittest.TestCase):
    command, destination = command_for("Back up"), BACKUP


class Restore(Replaces, StopsAtBadSectors, unittest.TestCase):
    command, source, destination = command_for("Restore"), BACKUP, SHOW


class Move(CopiesTheShow, NeverReplaces, StopsAtBadSectors, unittest.TestCase):
    command, destination = command_for("Move"), MOVED

    def finished(self, held):
        return {self.destination: held}


class CopyPastBadSectors(CopiesTheShow, NeverReplaces, unittest.TestCase):
    command, destination = command_for("Copy past bad sectors"), RESCUED

    @needs_strace
    def test_puts_zeros_for_a_bad_page_and_keeps_the_later_pages_in_place(self):
        with folder_with({SHOW: FIRST, BACKUP: SECOND}):
            self.assertEqual(self.run_with_bad_read(3), 0)  # `dd` reads a page at a time.
            self.assertEqual(files()[RESCUED], FIRST[:8192] + bytes(4096) + FIRST[12288:])
            self.assertEqual(run(f"cues {RESCUED} list").stdout, "cue 1  fade 0s  blackout\n")


unittest.main()
