#!/usr/bin/env python3
"""Kills the built program at random moments of its edits, and checks the file after each.

The file is read here too, from the layout in README.md, so that a page that's reused too early
shows even when nothing falls back on it.
"""
import os
import random
import struct
import subprocess
import time

PROGRAM = os.environ["PROGRAM"]
PAGE = 4096
ROUNDS = 500


def run(*arguments):
    return subprocess.run([PROGRAM, "show", *arguments], capture_output=True, text=True, check=True)


def read_pages():
    with open("show", "rb") as file:
        return list(iter(lambda: file.read(PAGE), b""))


def generation(header):
    return struct.unpack_from("<Q", header, 16)[0]


def reached_by(header, pages):
    reached = set()
    link, used = struct.unpack_from("<II", header, 24)
    while link != 0:
        following, *entries = struct.iter_unpack("<IIQ", pages[link][:used])
        reached |= {link, *(page for page, _, _ in entries)}
        link, used, _ = following
    return reached


def listing(cues):
    lines = []
    for number, levels in sorted(cues.items()):
        look = " ".join(f"{channel}={level}" for channel, level in sorted(levels.items()) if level)
        lines.append(f"cue {number}  fade 0s  {look or 'blackout'}\n")
    return "".join(lines)


def random_edit(cues, earlier):
    """Returns a command, and the cues as they'd be after it."""
    if earlier is not None and random.random() < 0.2:
        return ["undo"], earlier
    number = random.randrange(12)
    if number in cues and random.random() < 0.3:
        return ["delete", str(number)], {n: look for n, look in cues.items() if n != number}
    channels = random.sample(range(1, 2049), random.choice([1, 20, 1500]))
    levels = {channel: random.randrange(101) for channel in channels}
    command = ["change" if number in cues else "add", str(number)]
    command += [f"{channel}={level}" for channel, level in levels.items()]
    return command, {**cues, number: {**cues.get(number, {}), **levels}}


random.seed(1)
run("init")
cues, earlier = {}, None
delay = 0.005
outcomes = {"confirmed": 0, "complete": 0, "absent, with pages written": 0, "absent": 0}
for _ in range(ROUNDS):
    command, edited = random_edit(cues, earlier)
    before = read_pages()
    process = subprocess.Popen([PROGRAM, "show", *command], stdout=subprocess.PIPE)
    time.sleep(delay * random.uniform(0.5, 1.5))
    process.kill()
    is_confirmed = process.communicate()[0] != b""
    assert process.returncode in (0, -9), process.returncode

    # This keeps the kills near the end of an edit, where it writes, on a machine of any speed.
    delay *= 0.9 if is_confirmed else 1.05

    after = read_pages()
    current = max(0, 1, key=lambda slot: generation(before[slot]))
    for page in {current} | reached_by(before[0], before) | reached_by(before[1], before):
        assert after[page] == before[page], f"page {page} was overwritten"

    if after[1 - current] != before[1 - current]:
        assert generation(after[1 - current]) == generation(before[current]) + 1
        outcomes["confirmed" if is_confirmed else "complete"] += 1
        cues, earlier = edited, cues
    else:
        assert not is_confirmed, "a confirmed edit was lost"
        outcomes["absent" if after == before else "absent, with pages written"] += 1

    listed = run("list")
    assert (listed.stdout, listed.stderr) == (listing(cues), "")
    run("verify")

print(outcomes)
assert 0 < outcomes["confirmed"] < ROUNDS
