#!/usr/bin/env -S python3 -B
"""Runs --choose commonest on 300 half-crowded frames of 24 megapixels, and on the most frames.

usage: slow/crowd.py PROGRAM

It takes a minute or more, so the gate doesn't run it.
"""
import os
import sys
import tempfile
import time

sys.path.insert(0, os.path.join(os.path.dirname(os.path.abspath(__file__)), "..", "test"))
import program

os.environ["PROGRAM"] = os.path.abspath(sys.argv[1])
SKY, PAVEMENT = bytes([120, 166, 228]), bytes([168, 160, 148])
COATS = bytes([20, 20, 30]), bytes([140, 30, 30]), bytes([30, 90, 160])
BLACK, YELLOW = bytes([0, 0, 0]), bytes([255, 255, 0])


def halves(top, bottom):
    return b"P6\n6000 4000\n255\n" + top * 12_000_000 + bottom * 12_000_000


def save(name, contents, count):
    """Saves one file, and returns that many names for it."""
    with open(name, "wb") as file:
        file.write(contents)
    return program.links(name, count)


def run(frames):
    """Returns the report's second line, the picture and the map."""
    start = time.monotonic()
    report, picture, marks = program.stack(frames, "--choose", "commonest")
    print(f"{len(frames):,} frames took {time.monotonic() - start:.0f} s")
    return report.splitlines()[1], picture, marks


with tempfile.TemporaryDirectory() as folder:
    os.chdir(folder)

    # Dark coats hide the pavement in 70% of the frames, and each of them is its rival.
    empty = halves(SKY, PAVEMENT)
    coats = [save(f"coat{index}", halves(SKY, coat), 70) for index, coat in enumerate(COATS)]
    assert run(sum(coats, save("empty", empty, 90))) == (
        "replaced: 12,000,000; close calls: 12,000,000", empty, halves(BLACK, YELLOW)
    )

    # White leads black by one frame, and the median is gray.
    black, gray, white = (b"P6\n1 1\n65535\n" + value * 6 for value in (b"\0", b"\x80", b"\xff"))
    frames = save("b", black, 32_766) + save("g", gray, 2) + save("w", white, 32_767)
    assert run(frames) == ("replaced: 1; close calls: 1", white, b"P6\n1 1\n255\n" + YELLOW)
