"""Draws shots. Each kind takes a width, a height and a number of drawings, and yields their files.

    python3 draw_shots.py KIND WIDTH HEIGHT DRAWINGS FOLDER

KINDS lists the kinds. SHOWN=2 shows each drawing for two frames.
"""
import math
import os
import random
import sys
from functools import partial

sys.dont_write_bytecode = True
from draw_busy import arc, inked_pixels, ribbon
from draw_scene import Canvas, ring, spline
from formats import gray


def place_of(canvas, number, time):
    return canvas.width * (0.14 + 0.18 * number + 0.08 * math.sin(time / 20))


def add_character(canvas, number, time):
    """Seven inked parts, which sway as the character walks to and fro."""
    rng, size = random.Random(number), canvas.height * 0.13
    x, y = place_of(canvas, number, time), canvas.height * rng.uniform(0.4, 0.7)
    for part in range(7):
        sway = size / 8 * math.sin(time / 3 + part)
        center = x + rng.gauss(0, size / 3) + sway, y + rng.gauss(0, size / 2) + sway / 2
        outline = spline(ring(rng, *center, size / (1 + part * 0.4), rng.randint(5, 10)), 30)
        canvas.fill(outline, 200 + 7 * number + part)
        canvas.fill(ribbon(outline + outline[:2], [3] * (len(outline) + 2)), 1)


def add_shirt(stripe_height, canvas, number, time):
    """Stripes for a character that moves, in a 4K frame."""
    x = int(place_of(canvas, number, time))
    if number % 2:
        for y in range(800, 1600):
            canvas.rows[y + time][x - 200:x + 200] = bytes([240 + number + y // stripe_height % 2]) * 400


def add_strokes(count, canvas, number, time):
    """More of the set's own ink, in a 4K frame."""
    x, rng = int(place_of(canvas, number, time)), random.Random(number)
    for _ in range(count):
        path = arc(rng, x + rng.gauss(0, 150), rng.gauss(1100, 250), 200)
        canvas.fill(ribbon(path, [3] * len(path)), 1)


def film(width, height, count, pan_step, dress=None):
    set_width = width + pan_step * count
    backdrop, canvas = inked_pixels(set_width, height, seed=1), Canvas(width, height)
    for time in range(count):
        starts = range(pan_step * time, len(backdrop), set_width)
        canvas.rows = [bytearray(backdrop[start:start + width]) for start in starts]
        for number in range(5):
            pose = canvas, number, time if number % 2 else 0
            add_character(*pose)
            if dress:
                dress(*pose)
        yield gray(width, height, b"".join(canvas.rows))


def still(width, height, count, dress=None):
    """Two of five characters move before a detailed set."""
    return film(width, height, count, pan_step=0, dress=dress)


def pan(width, height, count):
    """The set moves too."""
    return film(width, height, count, pan_step=width // 300)


DRESSED = {
    "stripes1": partial(still, dress=partial(add_shirt, 1)),
    "stripes2": partial(still, dress=partial(add_shirt, 2)),
    "strokes50": partial(still, dress=partial(add_strokes, 50)),
    "strokes100": partial(still, dress=partial(add_strokes, 100)),
}
KINDS = {"still": still, "pan": pan, **DRESSED}


def save(folder, drawings, shown):
    """Makes a folder in which each drawing is shown for this many frames."""
    os.mkdir(folder)
    for number, drawing in enumerate(drawings):
        for frame in range(shown * number, shown * (number + 1)):
            with open(os.path.join(folder, f"m.{frame:04}.pnm"), "wb") as file:
                file.write(drawing)


if __name__ == "__main__":
    kind, *numbers, folder = sys.argv[1:]
    save(folder, KINDS[kind](*map(int, numbers)), shown=int(os.environ.get("SHOWN", 1)))
