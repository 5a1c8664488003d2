"""Draws shots. Each kind takes a width, a height and a number of drawings, and yields their files.

    python3 films.py still|pan WIDTH HEIGHT DRAWINGS FOLDER

SHOWN=2 shows each drawing for two frames.
"""
import math
import os
import random
import sys

sys.dont_write_bytecode = True
from drawings import inked_pixels, ribbon
from mattes import gray
from scene import Canvas, ring, spline


def add_character(canvas, number, time):
    """Seven inked parts, which sway as the character walks to and fro."""
    rng, size = random.Random(number), canvas.height * 0.13
    x, y = canvas.width * (0.14 + 0.18 * number + 0.08 * math.sin(time / 20)), canvas.height * rng.uniform(0.4, 0.7)
    for part in range(7):
        sway = size / 8 * math.sin(time / 3 + part)
        center = x + rng.gauss(0, size / 3) + sway, y + rng.gauss(0, size / 2) + sway / 2
        outline = spline(ring(rng, *center, size / (1 + part * 0.4), rng.randint(5, 10)), 30)
        canvas.fill(outline, 200 + 7 * number + part)
        canvas.fill(ribbon(outline + outline[:2], [3] * (len(outline) + 2)), 1)


def film(width, height, count, pan_step):
    set_width = width + pan_step * count
    backdrop, canvas = inked_pixels(set_width, height, seed=1), Canvas(width, height)
    for time in range(count):
        starts = range(pan_step * time, len(backdrop), set_width)
        canvas.rows = [bytearray(backdrop[start:start + width]) for start in starts]
        for number in range(5):
            add_character(canvas, number, time if number % 2 else 0)
        yield gray(width, height, b"".join(canvas.rows))


def still(width, height, count):
    """Two of five characters move before a detailed set."""
    return film(width, height, count, pan_step=0)


def pan(width, height, count):
    """The set moves too."""
    return film(width, height, count, pan_step=width // 300)


def save(folder, drawings, shown):
    """Makes a folder in which each drawing is shown for this many frames."""
    os.mkdir(folder)
    for number, drawing in enumerate(drawings):
        for frame in range(shown * number, shown * (number + 1)):
            with open(os.path.join(folder, f"m.{frame:04}.pnm"), "wb") as file:
                file.write(drawing)


if __name__ == "__main__":
    kind, *numbers, folder = sys.argv[1:]
    save(folder, {"still": still, "pan": pan}[kind](*map(int, numbers)), shown=int(os.environ.get("SHOWN", 1)))
