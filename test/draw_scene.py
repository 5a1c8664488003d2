"""Draws a matte like a frame of a cartoon: hills, characters made of curved parts, and props.

    python3 draw_scene.py WIDTH HEIGHT SEED > frame.pgm
"""
import math
import random
import sys

sys.dont_write_bytecode = True
from formats import gray


class Canvas:
    def __init__(self, width, height):
        self.width, self.height = width, height
        self.rows = [bytearray(width) for _ in range(height)]

    def fill(self, outline, label):
        """Paints the pixels whose centers are inside the polygon."""
        crossings = {}
        for (x0, y0), (x1, y1) in zip(outline, outline[1:] + outline[:1]):
            top = max(math.ceil(min(y0, y1) - 0.5), 0)
            bottom = min(math.ceil(max(y0, y1) - 0.5), self.height)
            for y in range(top, bottom):
                x = x0 + (y + 0.5 - y0) * (x1 - x0) / (y1 - y0)
                crossings.setdefault(y, []).append(min(max(math.ceil(x - 0.5), 0), self.width))
        for y, xs in crossings.items():
            xs.sort()
            for start, end in zip(xs[::2], xs[1::2]):
                self.rows[y][start:end] = bytes([label]) * (end - start)


def spline(points, steps=60):
    """A closed Catmull-Rom curve through the points."""
    curve = []
    for i in range(len(points)):
        four = [points[(i + k) % len(points)] for k in range(4)]
        for t in (step / steps for step in range(steps)):
            curve.append(tuple(
                b + t * (c - a + t * (2 * a - 5 * b + 4 * c - d + t * (3 * (b - c) + d - a))) / 2
                for a, b, c, d in zip(*four)))
    return curve


def ring(rng, x, y, radius, corners):
    """Points around (x, y), squashed and turned at random."""
    turn, squash = rng.uniform(0, math.tau), rng.uniform(0.35, 1)
    points = []
    for i in range(corners):
        angle, reach = math.tau * i / corners, radius * rng.uniform(0.65, 1.2)
        u, v = reach * math.cos(angle), squash * reach * math.sin(angle)
        points.append((x + u * math.cos(turn) - v * math.sin(turn),
                       y + u * math.sin(turn) + v * math.cos(turn)))
    return points


def scene(width, height, seed):
    rng, canvas = random.Random(seed), Canvas(width, height)
    for hill in range(1, 4):
        ridge = [(width * i / 6, height * (0.3 + 0.15 * hill + rng.uniform(-0.08, 0.08)))
                 for i in range(-1, 8)]
        canvas.fill(spline(ridge + [(2 * width, 2 * height), (-width, 2 * height)]), hill)
    for prop in range(10):
        x, y = rng.uniform(0, width), rng.uniform(0, height)
        canvas.fill(ring(rng, x, y, height * rng.uniform(0.04, 0.2), rng.randint(3, 6)), 10 + prop)
    for character in range(12):
        x, y = rng.uniform(0, width), rng.uniform(0.2, 0.9) * height
        size = height * rng.uniform(0.06, 0.22)
        for part in range(7):
            outline = ring(rng, x + rng.gauss(0, size / 2), y + rng.gauss(0, size / 2),
                           size / (1 + part * 0.6), rng.randint(5, 10))
            canvas.fill(spline(outline), 40 + 4 * character + part % 4)
    return gray(width, height, b"".join(canvas.rows))


if __name__ == "__main__":
    sys.stdout.buffer.write(scene(*map(int, sys.argv[1:])))
