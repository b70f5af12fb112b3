"""Makes up photographs of a busy square, to try the program on.

usage: python3 demo/shoot.py FOLDER [FRAMES [WIDTH HEIGHT [BITS]]]

Writes the frames as FOLDER/frame-NNN.ppm, and the square with nobody in it as FOLDER/empty.ppm.
Each channel of a frame has up to 3 levels of noise. The fountain is different in every frame.
"""
import os
import random
import sys

GRID_WIDTH, GRID_HEIGHT = 480, 320  # The scene is drawn on this grid, and scaled to the frames.
HORIZON = 140
FOUNTAIN = (222, 150, 258, 200)
NOISE = 3
WALLS = [(206, 168, 120), (188, 116, 96), (222, 204, 168), (150, 164, 150), (196, 150, 132)]


def scenery(x, y):
    if 200 <= x < 280 and 200 <= y < 218:
        return (120, 122, 130) if y > 204 else (176, 178, 184)
    if y >= HORIZON:
        depth = 2400 // (y - HORIZON + 40)
        is_light = (depth // 3 + (x - 240) * 3 // (y - HORIZON + 40)) % 2
        return (168, 160, 148) if is_light else (146, 138, 128)
    house = x // 60
    roof = 40 + house * 37 % 35
    if y < roof:
        return (120 + y, 166 + y // 2, 228)
    if y < roof + 8:
        return (110, 62, 50)
    is_window = 6 <= x % 20 < 14 and 14 <= (y - roof) % 24 < 24 and y < HORIZON - 8
    return (52, 66, 84) if is_window else WALLS[house % len(WALLS)]


def empty_square(width, height):
    rows = []
    for y in range(GRID_HEIGHT):
        cells = [bytes(scenery(x, y)) for x in range(GRID_WIDTH)]
        rows.append(b"".join(cells[x * GRID_WIDTH // width] for x in range(width)))
    return b"".join(rows[y * GRID_HEIGHT // height] for y in range(height))


def paint(pixels, width, height, box, color):
    left, right = (max(0, min(x, GRID_WIDTH)) * width // GRID_WIDTH for x in box[0::2])
    top, bottom = (max(0, min(y, GRID_HEIGHT)) * height // GRID_HEIGHT for y in box[1::2])
    run = bytes(color) * (right - left)
    for y in range(top, bottom):
        pixels[3 * (y * width + left):3 * (y * width + right)] = run


def crowd(rng):
    """Yields the boxes and colors that hide the square in one frame."""
    left, top, right, bottom = FOUNTAIN
    for x in range(left, right, 2):
        spray = rng.randrange(90, 250)
        peak = top + abs(x - 240) + rng.randrange(12)
        yield (x, peak, x + 2, bottom), (spray - 40, spray - 10, spray)
    for feet in sorted(rng.randrange(HORIZON + 5, GRID_HEIGHT + 60) for _ in range(45)):
        x, unit = rng.randrange(GRID_WIDTH), 2 + (feet - HORIZON) // 45
        coat = [rng.randrange(10, 240) for _ in range(3)]
        yield (x - unit, feet - 13 * unit, x + unit, feet - 11 * unit), (214, 168, 138)
        yield (x - 2 * unit, feet - 11 * unit, x + 2 * unit, feet - 5 * unit), coat
        yield (x - unit, feet - 5 * unit, x + unit, feet), (40, 44, 66)


def add_noise(rng, pixels):
    """Shifts every 61st byte by the same few levels, which is far quicker than a byte at a time."""
    for start in range(61):
        shift = rng.randint(-NOISE, NOISE)
        table = bytes(max(0, min(value + shift, 255)) for value in range(256))
        pixels[start::61] = pixels[start::61].translate(table)


def save(path, width, height, bits, pixels):
    if bits == 16:
        doubled = bytearray(2 * len(pixels))
        doubled[0::2] = doubled[1::2] = pixels
        pixels = doubled
    with open(path, "wb") as file:
        file.write(b"P6\n%d %d\n%d\n" % (width, height, 2**bits - 1))
        file.write(pixels)


def shoot(folder, frames=200, width=GRID_WIDTH, height=GRID_HEIGHT, bits=8):
    os.makedirs(folder, exist_ok=True)
    rng = random.Random(1)
    empty = empty_square(width, height)
    save(f"{folder}/empty.ppm", width, height, bits, empty)
    for index in range(frames):
        pixels = bytearray(empty)
        for box, color in crowd(rng):
            paint(pixels, width, height, box, color)
        add_noise(rng, pixels)
        save(f"{folder}/frame-{index:03}.ppm", width, height, bits, pixels)


if __name__ == "__main__":
    if len(sys.argv) < 2:
        sys.exit(__doc__)
    shoot(sys.argv[1], *map(int, sys.argv[2:]))
