#!/usr/bin/env -S python3 -B
"""Runs the built program on 300 frames of 24 megapixels, and on the most frames that it takes.

It takes a few seconds on an optimized build, and far longer on a development build.
"""
import os
import resource
import subprocess
import sys

import program
from program import links

SHOOT = os.path.join(os.path.dirname(os.path.abspath(__file__)), "..", "demo", "shoot.py")


def run(frames, *options):
    """Returns the exit code and the peak memory in megabytes."""
    process = program.start(frames, *options)
    _, status, usage = os.wait4(process.pid, 0)
    return os.waitstatus_to_exitcode(status), usage.ru_maxrss // 1024


def picture_is(frame):
    """Reads a piece at a time, since this script's peak memory would count as the next run's."""
    with open(frame, "rb") as file:
        pieces = program.read_output(program.PICTURE)
        return all(file.read(len(piece)) == piece for piece in pieces) and not file.read(1)


# There are far more frames than the program may have open.
resource.setrlimit(resource.RLIMIT_NOFILE, (64, 64))

# Linking to three files many times makes 21 GB to read, with little on disk. Just over half are empty.
subprocess.run([sys.executable, SHOOT, ".", "2", "6000", "4000"], check=True)
quiet = links("frame-000.ppm", 75) + links("empty.ppm", 151) + links("frame-001.ppm", 74)
code, megabytes = run(quiet)
assert code == 0
assert picture_is("empty.ppm")
assert megabytes < 100, megabytes

# Where both frames have someone, no color has a majority. slow/crowd.py has a far denser crowd.
crowded = links("frame-000.ppm", 90) + links("empty.ppm", 120) + links("frame-001.ppm", 90)
code, megabytes = run(crowded, "--choose", "commonest")
assert code == 0
assert megabytes < 100, megabytes

for name, value in ("w", b"\xff"), ("b", b"\0"):
    with open(name, "wb") as file:
        file.write(b"P6\n20 2\n65535\n" + value * 240)

most = links("b", 32767) + links("w", 32768)
assert run(most)[0] == 0
assert picture_is("w")
assert run(most + ["w"])[0] == 2
assert run(most[:-1] + most[:1])[0] == 2

# A trial finds its frames among the most that can be given, and the limit counts the rest too.
open("damaged", "wb").close()
names = [links("damaged" if index % 1000 else "w", 1)[0] for index in range(65535)][::-1]
assert run(names, "--every", "1000", "--min-agreeing", "66")[0] == 0
assert picture_is("w")
assert run(names + ["w"], "--every", "1000")[0] == 2
