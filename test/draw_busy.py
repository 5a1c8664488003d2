"""Draws busier mattes than draw_scene.py does. Each kind takes a width, a height and a seed."""
import math
import random

from draw_scene import Canvas, ring, spline
from formats import color, gray


def ribbon(path, widths):
    """The outline of a stroke along the path, with the given width at each point."""
    left, right = [], []
    for i, ((x, y), width) in enumerate(zip(path, widths)):
        (x0, y0), (x1, y1) = path[max(i - 1, 0)], path[min(i + 1, len(path) - 1)]
        reach = width / 2 / (math.hypot(x1 - x0, y1 - y0) or 1)
        left.append((x + (y1 - y0) * reach, y - (x1 - x0) * reach))
        right.append((x - (y1 - y0) * reach, y + (x1 - x0) * reach))
    return left + right[::-1]


def arc(rng, x, y, length, steps=40):
    """A path from (x, y) that bends gently."""
    angle, bend, path = rng.uniform(0, math.tau), rng.gauss(0, 1), []
    for _ in range(steps + 1):
        path.append((x, y))
        x, y = x + math.cos(angle) * length / steps, y + math.sin(angle) * length / steps
        angle += bend / steps
    return path


def shapes(rng, width, height):
    for _ in range(100):
        x, y = rng.uniform(0, width), rng.uniform(0, height)
        yield spline(ring(rng, x, y, height * rng.uniform(0.05, 0.25), rng.randint(5, 10)), 30)


def inked_pixels(width, height, seed):
    rng, canvas, ink = random.Random(seed), Canvas(width, height), 1
    for number, outline in enumerate(shapes(rng, width, height)):
        canvas.fill(outline, 2 + number)
        canvas.fill(ribbon(outline + outline[:2], [3] * (len(outline) + 2)), ink)
    for _ in range(60):
        path = arc(rng, rng.uniform(0, width), rng.uniform(0, height), height * rng.uniform(0.05, 0.2))
        canvas.fill(ribbon(path, [7 * math.sin(math.pi * i / 40) for i in range(41)]), ink)
    return b"".join(canvas.rows)


def inked(width, height, seed):
    """A hundred smooth shapes with outlines three pixels wide, and some tapering strokes."""
    return gray(width, height, inked_pixels(width, height, seed))


def colored(width, height, seed):
    """An inked drawing in 8-bit color."""
    rng, labels = random.Random(seed), inked_pixels(width, height, seed)
    pixels = bytearray(3 * width * height)
    for channel in range(3):
        pixels[channel::3] = labels.translate(rng.randbytes(256))
    return color(width, height, pixels)


def objects(width, height, seed, leaves=4000, hairs=750):
    """Smooth shapes, leaves and hairs, each with its own 16-bit number."""
    rng = random.Random(seed)
    outlines = list(shapes(rng, width, height))
    for _ in range(leaves):
        x, y = rng.uniform(0, width), rng.uniform(0, height)
        outlines.append(spline(ring(rng, x, y, rng.uniform(10, 16), 5), 4))
    for _ in range(hairs):
        path = arc(rng, rng.uniform(0, width), rng.uniform(0, height), height * rng.uniform(0.03, 0.15))
        outlines.append(ribbon(path, [rng.uniform(1, 3)] * len(path)))

    high, low = Canvas(width, height), Canvas(width, height)
    for number, outline in enumerate(outlines, 1):
        high.fill(outline, number >> 8)
        low.fill(outline, number & 255)
    pixels = bytearray(2 * width * height)
    pixels[0::2], pixels[1::2] = b"".join(high.rows), b"".join(low.rows)
    return gray(width, height, pixels, 65535)


def dissolve(width, height, seed):
    """Each pixel comes at random from one of two inked drawings."""
    rng, size = random.Random(seed), width * height
    share = rng.randint(80, 176)
    choices = rng.randbytes(size).translate(bytes(255 * (i < share) for i in range(256)))
    first, second, mask = (
        int.from_bytes(pixels, "big")
        for pixels in (inked_pixels(width, height, seed), inked_pixels(width, height, seed + 1), choices))
    return gray(width, height, (first ^ (first ^ second) & mask).to_bytes(size, "big"))
