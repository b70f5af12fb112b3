#!/usr/bin/env -S python3 -B
"""Compares the built program's files with those of a plain model that sorts.

src/model.tests does the same on more scenes, but tests there run the vector code a lane at a time.
"""
import itertools
import random
import resource

import program

WIDTH, HEIGHT = 45, 3
RED, YELLOW = (255, 0, 0), (255, 255, 0)

# Some of the frames stay open, and the rest are opened for each read.
resource.setrlimit(resource.RLIMIT_NOFILE, (128, 128))


def any_color(rng, top, pixel):
    """Each run of 20 pixels has one kind of samples, so some batches have ties and some don't."""
    kind = pixel // 20 % 5
    if kind == 0 and rng.random() < 0.6:
        return tuple(top // part + rng.randint(0, top // 30) for part in (2, 3, 4))
    if kind == 1:  # Steps of (19, 0, -54) and (-1, 3, -26) change brightness by 0 and by 1.
        tied, near = rng.randrange(2), rng.randrange(2)
        return (top // 2 + 19 * tied - near, top // 2 + 3 * near, top - 54 * tied - 26 * near)
    if kind == 2:
        return tuple(rng.choice([0, 1, top - 1, top]) for _ in range(3))
    if kind == 4:  # A few noisy colors, which are about as common as each other.
        shade = top // 10 * rng.randrange(2 + pixel % 7)
        return tuple(shade + rng.randint(0, top // 14) for _ in range(3))
    return tuple(rng.randint(0, top) for _ in range(3))


def luma(color):
    return 54 * color[0] + 183 * color[1] + 19 * color[2]


def darkness(color):
    return luma(color), color[0], color[2]


def near(samples, color, reach):
    red, green, blue = color
    return [
        s for s in samples
        if abs(s[0] - red) <= reach and abs(s[1] - green) <= reach and abs(s[2] - blue) <= reach
    ]


def middle(samples, key=None):
    return sorted(samples, key=key)[(len(samples) - 1) // 2]


def choose(samples, tolerance, window):
    median = middle(samples, darkness)
    stand_in = middle([s for s in samples if abs(luma(s) - luma(median)) <= 256 * window])
    support = len(near(samples, median, tolerance))
    if 2 * support > len(samples) or near([stand_in], median, window):
        return median
    return stand_in if len(near(samples, stand_in, tolerance)) > support else median


def replacement(samples, color, tolerance):
    support = len(near(samples, color, tolerance))
    if 2 * support > len(samples):
        return None
    leader = min(samples, key=lambda s: (-len(near(samples, s, tolerance)), darkness(s)))
    candidate = middle(near(samples, leader, tolerance), darkness)
    return candidate if len(near(samples, candidate, tolerance)) > support else None


def has_rival(samples, color, tolerance):
    far = [s for s in samples if not near([s], color, 2 * tolerance)]
    support = len(near(samples, color, tolerance))
    return any(2 * len(near(far, s, tolerance)) >= support for s in far)


def fewest_agreeing(frames, rule):
    if rule == "commonest" and frames > 1:
        return max(frames // 5 + 1, 2)
    return frames // 2 + 1


def stack(samples, top, levels, mode, rule):
    """Returns a pixel of the picture and of the map, and whether its choice was replaced."""
    tolerance = levels * top // 255
    color = choose(samples, tolerance, min(top // 255, tolerance))
    commoner = replacement(samples, color, tolerance) if rule == "commonest" else None
    color = commoner or color
    agreeing = near(samples, color, tolerance)
    count = len(agreeing)
    if count < fewest_agreeing(len(samples), rule):
        mark = RED
    elif rule == "commonest" and 2 * count <= len(samples) and has_rival(samples, color, tolerance):
        mark = YELLOW
    else:
        mark = (255 - 255 * count // len(samples),) * 3
    if mode == "mean":
        color = [(2 * sum(values) + count) // (2 * count) for values in zip(*agreeing)]
    return color, mark, commoner is not None


def report(marks, replaced, frames, rule):
    text = f"flagged {marks.count(RED)} of {len(marks)} pixels, "
    text += f"where fewer than {fewest_agreeing(frames, rule)} of {frames} frames agree\n"
    if rule == "commonest":
        text += f"replaced: {sum(replaced)}; close calls: {marks.count(YELLOW)}\n"
    return text


def ppm(pixels, top):
    size = 2 if top > 255 else 1
    raster = b"".join(value.to_bytes(size, "big") for color in pixels for value in color)
    return b"P6\n%d %d\n%d\n" % (WIDTH, HEIGHT, top) + raster


rng = random.Random(1)
for top in 127, 255, 4095, 65535:
    for count in 1, 2, 9, 32, 33, 151:
        frames = [[any_color(rng, top, at) for at in range(WIDTH * HEIGHT)] for _ in range(count)]
        names = [f"f{index}" for index in range(count)]
        for name, frame in zip(names, frames):
            with open(name, "wb") as file:
                file.write(ppm(frame, top))

        settings = ("median", 16), ("median", 0), ("mean", 16), ("mean", 255)
        for (mode, levels), rule in itertools.product(settings, ("middle", "commonest")):
            options = ["--mode", mode, "--tolerance", str(levels), "--choose", rule]
            printed, saved_picture, saved_map = program.stack(names, "--strip-rows", "2", *options)
            pixels = [stack(samples, top, levels, mode, rule) for samples in zip(*frames)]
            picture, marks, replaced = zip(*pixels)
            assert printed == report(marks, replaced, count, rule), (top, count, options)
            assert saved_picture == ppm(picture, top), (top, count, options)
            assert saved_map == ppm(marks, 255), (top, count, options)
