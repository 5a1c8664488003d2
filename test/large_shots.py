#!/usr/bin/env python3
"""Packs large and long shots with the built program, and gets every frame back. SEEDS=a:b tries others."""
import itertools
import os
import random
import sys

sys.dont_write_bytecode = True
from draw_murals import mural
from draw_shots import pan, still
from shot_round_trip import check_shot


def retouched(rng):
    """Yields a mural in any kind of pixel, and goes on copying one of its boxes over another."""
    magic, size, max_sample, pixels = mural(rng).split(b"\n", 3)
    (width, height), pixels = map(int, size.split()), bytearray(pixels)
    pixel_size = len(pixels) // (width * height)
    while True:
        yield b"\n".join([magic, size, max_sample, pixels])
        across, down = rng.randint(1, width // 2), rng.randint(1, height // 2)
        source, target = (rng.randint(0, height - down) * width + rng.randint(0, width - across) for _ in "st")
        for y in range(down):
            start, end = ((corner + y * width) * pixel_size for corner in (source, target))
            pixels[end:end + across * pixel_size] = pixels[start:start + across * pixel_size]


check_shot("still set", still(1920, 1080, 24), max_share=1 / 3)
check_shot("pan", pan(1920, 1080, 6), shown=2)
check_shot("500 frames", still(160, 90, 250), shown=2, max_share=1 / 3)
for seed in range(*map(int, os.environ.get("SEEDS", "0:12").split(":"))):
    check_shot(f"mural {seed}", itertools.islice(retouched(random.Random(seed)), 5))
