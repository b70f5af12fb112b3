#!/usr/bin/env -S python3 -B
"""Kills runs of the built program, and checks what README.md says of the hidden files they leave."""
import glob
import os
import random
import signal
import time

import program

# With so many frames and no majority, a run on one core takes a few seconds.
FRAMES = [f"f{index}" for index in range(4000)]
OPTIONS = ["--choose", "commonest"]
started = []


def hidden():
    return set(glob.glob(".*"))


def start_and_pause():
    """Returns a run that has begun both of its outputs."""
    before = hidden()
    run = program.start(FRAMES, *OPTIONS, cores=1)
    started.append(run)
    while len(hidden() - before) < 2:
        assert run.poll() is None
        time.sleep(0.01)
    time.sleep(0.05)  # It locks each file just after making it.
    run.send_signal(signal.SIGSTOP)
    return run


def kill(run):
    run.kill()
    assert run.wait() == -signal.SIGKILL


def run_quickly():
    program.stack(FRAMES[:1], *OPTIONS)


rng = random.Random(1)
for name in FRAMES:
    with open(name, "wb") as file:
        file.write(b"P6\n16 96\n65535\n" + rng.randbytes(16 * 96 * 6))

# This only looks like a killed run's file.
MINE = ".mine.ppm.0123456789abcdef.saving~"
os.link(FRAMES[0], MINE)

try:
    # The next run removes the files of a run that was alone.
    kill(start_and_pause())
    run_quickly()
    assert hidden() == {MINE}

    # A run that's still going isn't disturbed, and README.md's patterns match whatever stays.
    first = start_and_pause()
    run_quickly()
    kill(start_and_pause())
    first.send_signal(signal.SIGCONT)
    assert first.wait() == 0
    run_quickly()
    deletable = glob.glob(".clean.ppm.*.saving~") + glob.glob(".map.ppm.*.saving~")
    assert hidden() == {MINE, *deletable}
finally:
    for run in started:
        run.kill()
