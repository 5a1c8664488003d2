#!/usr/bin/env python3
"""Packs large and long shots with the built program, and gets every frame back. SEEDS=a:b tries others."""
import itertools
import os
import random
import shutil
import sys

sys.dont_write_bytecode = True
from films import DRESSED, pan, save, still
from mattes import program, read_folder
from murals import mural


def check(title, drawings, shown=1, max_share=None):
    save("shot", drawings, shown)
    frames, shot = read_folder("shot"), program("pack", "shot", "-")
    assert program("pack", "shot", "-", STET_CORES="1") == shot, "one core gives other bytes"

    program("unpack", "-", "back", data=shot)
    assert read_folder("back") == frames, "a frame changed"
    for name in sorted(frames)[::1 + len(frames) // 20]:
        assert program("decode", "--frame", name, "-", "-", data=shot) == frames[name], f"{name} changed"

    apart = sum(len(program("encode", "-", "-", data=picture)) for picture in frames.values())
    print(f"{title}: {apart:,} bytes apart, and {len(shot):,} as a shot", flush=True)
    assert len(shot) <= apart + sum(len(name) + 16 for name in frames)
    assert max_share is None or len(shot) <= apart * max_share
    for folder in ["shot", "back"]:
        shutil.rmtree(folder)


def retouched(rng):
    """Yields a mural in any kind of pixel, and goes on copying one of its boxes over another."""
    magic, size, max_sample, pixels = mural(rng).split(b"\n", 3)
    (width, height), pixels = map(int, size.split()), bytearray(pixels)
    pixel_size = len(pixels) // (width * height)
    while True:
        yield b"\n".join([magic, size, max_sample, pixels])
        across, down = rng.randint(1, width // 2), rng.randint(1, height // 2)
        source, target = (rng.randint(0, height - down) * width + rng.randint(0, width - across) for _ in "st")
        for y in range(down):
            start, end = ((corner + y * width) * pixel_size for corner in (source, target))
            pixels[end:end + across * pixel_size] = pixels[start:start + across * pixel_size]


check("still set", still(1920, 1080, 24), max_share=1 / 3)
check("pan", pan(1920, 1080, 6), shown=2)
check("500 frames", still(160, 90, 250), shown=2, max_share=1 / 3)
for kind, draw in DRESSED.items():
    check(kind, draw(3840, 2160, 24), max_share=1 / 2)
for seed in range(*map(int, os.environ.get("SEEDS", "0:12").split(":"))):
    check(f"mural {seed}", itertools.islice(retouched(random.Random(seed)), 5))
