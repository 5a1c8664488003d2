#!/usr/bin/env python3
"""Runs large and awkward pictures through the built program, $PROGRAM, and prints sizes and times."""
import math
import random
import sys

sys.dont_write_bytecode = True
from draw_busy import colored, dissolve, inked, objects
from draw_scene import scene
from formats import BORDERS, ROW_RUNS, color, gray, method_of
from program import attempt, run

EITHER = None


def check(name, picture, method, max_size):
    compressed, encode_time = run("encode", picture)
    back, decode_time = run("decode", compressed)
    print(f"{name}: {len(picture):,} to {len(compressed):,} bytes,",
          f"encoded in {encode_time:.3f} s and decoded in {decode_time:.3f} s")
    assert back == picture, "the picture changed"
    assert method in (EITHER, method_of(compressed)), "it was stored by the other method"
    assert len(compressed) <= max_size, f"it should take at most {max_size:,} bytes"


def in_color(picture, width, height):
    pixels = bytearray(3 * width * height)
    for channel, factor in enumerate([37, 101, 211]):
        shades = bytes(label * factor % 256 for label in range(256))
        pixels[channel::3] = picture[-width * height:].translate(shades)
    return color(width, height, pixels)


def snake(side):
    """One border that winds over the whole picture."""
    wall, lane = b"\1" * (side - 1), b"\0" * side
    return gray(side, side, (lane + wall + b"\0" + lane + b"\0" + wall) * (side // 4))


def thin_rings(side):
    """Circles one pixel thick, whose pieces touch only at corners."""
    distances = (math.isqrt(x * x + y * y) for y in range(side) for x in range(side))
    return gray(side, side, bytes(0 if d % 40 else 1 + d // 40 for d in distances))


def check_first_fault():
    """Strips are read in no fixed order, but the message has to name the first bad pixel."""
    pixels = bytearray(1000 * 1000)
    pixels[191 * 1000 + 7::1000] = b"\xff" * 809
    with open("input", "wb") as file:
        file.write(gray(1000, 1000, pixels, max_sample=9))
    done = attempt("encode", "input", "-")
    assert (done.returncode, done.stdout) == (1, b"") and b"the pixel at (7, 191)" in done.stderr, done


check_first_fault()
noise = random.Random(1).randbytes
frame = scene(3840, 2160, seed=1)
check("4K frame", frame, BORDERS, 2900)
check("4K frame in color", in_color(frame, 3840, 2160), BORDERS, 3100)
check("8K frame", scene(7680, 4320, seed=3), BORDERS, 5000)
check("inked drawing", inked(1920, 1080, seed=1), BORDERS, 5466)
check("inked drawing in color", colored(1920, 1080, seed=2), BORDERS, 5964)
check("object numbers", objects(1920, 1080, seed=3), BORDERS, 72_865)
check("dissolve", dissolve(1920, 1080, seed=4), ROW_RUNS, 354_523)
check("8K of one label", gray(7680, 4320, bytes(7680 * 4320)), BORDERS, 20)
check("thin rings", thin_rings(1000), BORDERS, 4400)
check("snake", snake(2000), BORDERS, 3000)
check("one row", gray(4_000_000, 1, b"a" * 3_000_000 + b"b" * 1_000_000), BORDERS, 30)
check("one column", gray(1, 4_000_000, b"a" * 3_000_000 + b"b" * 1_000_000), BORDERS, 30)
check("8-bit noise", gray(1920, 1080, noise(1920 * 1080)), ROW_RUNS, 2_080_000)

# Here neighbors are almost never equal, so the borders and the run lengths both cost next to nothing.
# The names are the whole file, and the two methods come within a few bytes of each other.
check("16-bit noise", gray(1000, 500, noise(1_000_000), 65535), EITHER, 1_020_000)
check("color noise", color(1000, 500, noise(1_500_000)), EITHER, 1_700_000)
