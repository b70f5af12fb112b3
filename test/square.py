#!/usr/bin/env python3
"""Runs the built program, with its real vector code and threads, on the demo's square."""
import glob
import os
import random
import subprocess
import sys

sys.dont_write_bytecode = True
sys.path.insert(0, os.path.join(os.path.dirname(os.path.abspath(__file__)), "..", "demo"))
from shoot import NOISE, shoot

WIDTH, HEIGHT = 243, 161  # Neither is a whole number of tiles or strips.
FLAG = (255, 0, 0)


def load(path):
    """Returns a file's pixels, in levels out of 255."""
    with open(path, "rb") as file:
        contents = file.read().removeprefix(b"P6\n").removeprefix(b"# made by empty-square\n")
    _, max_value, raster = contents.split(b"\n", 2)
    values = raster if max_value == b"255" else raster[0::2]
    return list(zip(values[0::3], values[1::3], values[2::3]))


def run(frames, *options, cores=4):
    command = [os.environ["PROGRAM"], *frames, "-o", "out", "-m", "map", *options]
    report = subprocess.check_output(command, env={**os.environ, "STET_CORES": str(cores)})
    with open("out", "rb") as out, open("map", "rb") as marks:
        return out.read(), marks.read(), report


def distance(a, b):
    return max(abs(a[0] - b[0]), abs(a[1] - b[1]), abs(a[2] - b[2]))


for bits in 8, 16:
    shoot(f"square{bits}", 150, WIDTH, HEIGHT, bits)
    frames = sorted(glob.glob(f"square{bits}/frame-*"))
    empty = load(f"square{bits}/empty.ppm")
    for mode in "mean", "median":
        first = run(frames, "--mode", mode)
        for rows, cores in (1, 4), (7, 1), (160, 3):
            random.Random(rows).shuffle(frames)
            again = run(frames, "--mode", mode, "--strip-rows", str(rows), cores=cores)
            assert again == first, (bits, mode, rows)

        picture, marks = load("out"), load("map")
        assert marks.count(FLAG) < len(marks) / 20
        for color, mark, truth in zip(picture, marks, empty):
            assert mark == FLAG or distance(color, truth) <= 16 + NOISE, (bits, mode, color, truth)

    # What's left from the loop is the median picture.
    for samples, color, mark, truth in zip(zip(*map(load, frames)), picture, marks, empty):
        assert color in samples
        agreeing = sum(distance(sample, color) <= 16 for sample in samples)
        assert (mark == FLAG) == (agreeing <= len(frames) // 2)

        # Where the square was mostly in view, no speck of anybody's coat is left.
        in_view = sum(distance(sample, truth) <= NOISE for sample in samples)
        assert in_view <= len(frames) // 2 or mark != FLAG, (bits, color, truth)

    # A tolerance that's inside the noise leaves many pixels with no majority.
    options = "--tolerance", "2", "--choose", "commonest"
    first = run(frames, *options)
    for rows, cores in (1, 4), (7, 1), (160, 3):
        random.Random(rows).shuffle(frames)
        assert run(frames, *options, "--strip-rows", str(rows), cores=cores) == first, (bits, rows)
