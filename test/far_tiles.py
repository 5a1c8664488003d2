#!/usr/bin/env python3
"""Brings back pictures whose tiles go on beyond the first 2^20, which are looked up another way."""
import random
import sys

sys.dont_write_bytecode = True
from formats import BORDERS, gray, method_of
from program import run

NEAR_TILES = 1 << 20


def lanes(length, first_far, rng):
    """Two lines of pixels, with marks before the first far tile, across its edge and beyond it."""
    one, other = bytearray(length), bytearray(length)
    one[first_far - 50_000:first_far + 50_000] = b"\1" * 100_000
    for place in [0, first_far - 20, length - 40] + [rng.randrange(first_far, length - 40) for _ in range(200)]:
        for lane in (one, other):
            for _ in range(4):
                start, size = place + rng.randrange(20), rng.randint(1, 20)
                lane[start:start + size] = bytes([rng.randrange(4)]) * size
    one[-1], other[-1] = 4, 5
    return one, other


def tall(rng):
    pixels = bytearray(2 * 40_000_000)
    pixels[0::2], pixels[1::2] = lanes(40_000_000, 32 * NEAR_TILES, rng)
    return gray(2, 40_000_000, bytes(pixels))


def wide(rng):
    return gray(70_000_000, 2, b"".join(lanes(70_000_000, 64 * NEAR_TILES, rng)))


for draw in (tall, wide):
    picture = draw(random.Random(1))
    compressed, encode_time = run("encode", picture)
    back, decode_time = run("decode", compressed, "--max-pixels", "140000000")
    print(f"{draw.__name__}: {len(compressed):,} bytes, in {encode_time:.1f} s and {decode_time:.1f} s")
    assert method_of(compressed) == BORDERS, "only borders are decoded into tiles"
    assert back == picture, "the picture changed"
