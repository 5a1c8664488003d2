"""Checks that packing takes at most about twice as long as encoding each frame. It needs four idle cores.

    python3 slow/pack_speed.py PROGRAM
"""
import pathlib
import subprocess
import sys
import tempfile
import time

WIDTH, HEIGHT, MAX_RATIO = 3840, 2160, 2.2


def seconds(commands):
    start = time.monotonic()
    for command in commands:
        subprocess.run([sys.argv[1], *command], check=True)
    return time.monotonic() - start


def is_quick(title, frames):
    with tempfile.TemporaryDirectory() as folder:
        for number, pixels in enumerate(frames):
            pathlib.Path(folder, f"{number}.pgm").write_bytes(b"P5\n%d %d\n255\n" % (WIDTH, HEIGHT) + pixels)
        encodes = [["encode", path, f"{folder}/out"] for path in pathlib.Path(folder).iterdir()]
        rounds = [(seconds(encodes), seconds([["pack", folder, f"{folder}/out"]])) for _ in range(3)]
    apart, packed = map(min, zip(*rounds))
    print(f"{title:28}{apart:6.2f} s apart,{packed:6.2f} s packed: {packed / apart:.1f} times", flush=True)
    return packed <= MAX_RATIO * apart


def upright(shift, width):
    return [bytes((x + shift) // 2 % 2 for x in range(width))] * HEIGHT


def sliding(pattern, percent, count):
    """The left part of the pattern slides a pixel in each frame."""
    width, still = WIDTH * percent // 100, pattern(0, WIDTH)
    for shift in range(count):
        yield b"".join(moved + row[width:] for moved, row in zip(pattern(shift, width), still))


results = [is_quick("20 frames of upright, 30%", sliding(upright, 30, 20))]
sys.exit(None if all(results) else "pack is too slow")
