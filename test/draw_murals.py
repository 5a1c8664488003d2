"""Generates pictures that are large enough to be read, coded and divided on several cores."""
from draw_scene import Canvas, ring, spline
from formats import color, gray

TILE_WIDTH, BAND_HEIGHT, STRIP_HEIGHT = 64, 32, 64


def side(rng, least, most):
    """Half of all sides end at the edge of a tile or a strip, or one pixel from it."""
    length = rng.randint(least, most)
    return max(length // 64 * 64 + rng.randint(-1, 1), least) if rng.random() < 0.5 else length


def near_edge(rng, length, unit):
    """A coordinate that's often on the edge of a tile or a strip, or beside it."""
    at = rng.randrange(length)
    return min(max(at // unit * unit + rng.randint(-1, 1), 0), length - 1) if rng.random() < 0.7 else at


def labels(rng, width, height):
    canvas, inks = Canvas(width, height), rng.choice([2, 3, 7, 256])
    for _ in range(rng.randint(0, 60)):
        reach = min(width, height) * rng.uniform(0.02, 0.6)
        outline = ring(rng, rng.uniform(0, width), rng.uniform(0, height), reach, rng.randint(3, 9))
        canvas.fill(spline(outline, 12) if rng.random() < 0.5 else outline, rng.randrange(inks))

    # These are boxes, lines and dots, and patches of speckle or checks.
    for _ in range(rng.randint(0, 80)):
        left, top = near_edge(rng, width, TILE_WIDTH), near_edge(rng, height, BAND_HEIGHT)
        across, down = (rng.choice([1, 1, 2, 33, 64, 65, 200]) for _ in "xy")
        across, kind, ink = min(across, width - left), rng.randrange(4), rng.randrange(inks)
        for y, row in enumerate(canvas.rows[top:top + down]):
            row[left:left + across] = (
                bytes(byte % inks for byte in rng.randbytes(across)) if kind == 0
                else bytes((ink + (x + y) % 2) % inks for x in range(across)) if kind == 1
                else bytes([ink]) * across)

    # A dot in each tile is what makes the program use its threads.
    for y in range(0, height, BAND_HEIGHT):
        row = canvas.rows[min(y + rng.randrange(BAND_HEIGHT), height - 1)]
        for x in range(0, width - 1, TILE_WIDTH):
            x = min(x + rng.randrange(TILE_WIDTH - 1), width - 2)
            row[x + 1] = (row[x] + 1) % inks

    # Enough rows of speckle make row runs the smaller method.
    if rng.random() < 0.4:
        top, shades = rng.randrange(height), bytes(byte % min(inks, 3) for byte in range(256))
        for row in canvas.rows[top:top + rng.randint(1, height)]:
            row[:] = rng.randbytes(width).translate(shades)
    return b"".join(canvas.rows)


def mural(rng):
    """Returns a picture file with at least 2^19 pixels, 512 to a row, in at least 256 tiles."""
    width = side(rng, 512, rng.choice([600, 1500, 8000]))
    least = max(-(-600_000 // width), STRIP_HEIGHT + 1)
    height = side(rng, least, least + 200)
    drawn = labels(rng, width, height)

    # Labels may differ in only one of their bytes.
    kind, size, max_sample = rng.choice([(gray, 1, 255), (gray, 2, 65535), (color, 3, 255), (color, 6, 65535)])
    pixels, telling = bytearray(size * len(drawn)), rng.randrange(size)
    for byte in range(size):
        shades = rng.sample(range(256), 256) if byte == telling else rng.choice([[7] * 256, rng.randbytes(256)])
        pixels[byte::size] = drawn.translate(bytes(shades))
    return kind(width, height, bytes(pixels), max_sample)
