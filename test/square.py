#!/usr/bin/env -S python3 -B
"""Runs the built program, with its real vector code and threads, on the demo's square."""
import glob
import os
import random
import sys
from pathlib import Path

import program

sys.path.insert(0, os.path.join(os.path.dirname(os.path.abspath(__file__)), "..", "demo"))
from shoot import NOISE, shoot

WIDTH, HEIGHT = 243, 161  # Neither is a whole number of tiles or strips.
RED = (255, 0, 0)


def pixels(contents):
    """Returns a file's pixels, in levels out of 255."""
    _, max_value, raster = contents.removeprefix(b"P6\n").split(b"\n", 2)
    values = raster if max_value == b"255" else raster[0::2]
    return list(zip(values[0::3], values[1::3], values[2::3]))


def distance(a, b):
    return max(abs(a[0] - b[0]), abs(a[1] - b[1]), abs(a[2] - b[2]))


def stack_in_any_way(frames, *options):
    """Returns the picture and the map, which no order, strip height or number of cores changes."""
    first = program.stack(frames, *options)
    for rows, cores in (1, 4), (7, 1), (160, 3):
        shuffled = random.Random(rows).sample(frames, len(frames))
        again = program.stack(shuffled, *options, "--strip-rows", str(rows), cores=cores)
        assert again == first, (frames[0], options, rows)
    _, picture, marks = first
    return pixels(picture), pixels(marks)


def check_square_is_empty(picture, marks, empty):
    assert marks.count(RED) < len(marks) / 20
    for color, mark, truth in zip(picture, marks, empty):
        assert mark == RED or distance(color, truth) <= 16 + NOISE, (color, truth)


def check_medians(picture, marks, empty, frames):
    shots = [pixels(Path(frame).read_bytes()) for frame in frames]
    for samples, color, mark, truth in zip(zip(*shots), picture, marks, empty):
        assert color in samples
        agreeing = sum(distance(sample, color) <= 16 for sample in samples)
        assert (mark == RED) == (agreeing <= len(frames) // 2)

        # Where the square was mostly in view, no speck of anybody's coat is left.
        in_view = sum(distance(sample, truth) <= NOISE for sample in samples)
        assert in_view <= len(frames) // 2 or mark != RED, (frames[0], color, truth)


def check_shoot(bits):
    shoot(f"square{bits}", 150, WIDTH, HEIGHT, bits)
    frames = sorted(glob.glob(f"square{bits}/frame-*"))
    empty = pixels(Path(f"square{bits}/empty.ppm").read_bytes())

    means, mean_marks = stack_in_any_way(frames, "--mode", "mean")
    check_square_is_empty(means, mean_marks, empty)

    medians, median_marks = stack_in_any_way(frames, "--mode", "median")
    check_square_is_empty(medians, median_marks, empty)
    check_medians(medians, median_marks, empty, frames)

    # A tolerance that's inside the noise leaves many pixels with no majority.
    stack_in_any_way(frames, "--tolerance", "2", "--choose", "commonest")


check_shoot(8)
check_shoot(16)
