"""Checks that packing takes at most about twice as long as encoding each frame. It needs four idle cores.

    python3 slow/check_pack_speed.py PROGRAM
"""
import pathlib
import random
import subprocess
import sys
import tempfile

sys.dont_write_bytecode = True
sys.path.append(str(pathlib.Path(__file__).parent.parent / "test"))
from draw_busy import inked_pixels
from formats import gray
from timing import measure

WIDTH, HEIGHT, MAX_RATIO = 3840, 2160, 2.2


def is_quick(title, frames):
    with tempfile.TemporaryDirectory() as folder:
        for number, pixels in enumerate(frames):
            pathlib.Path(folder, f"{number}.pgm").write_bytes(gray(WIDTH, HEIGHT, pixels))
        encodes = [["encode", path, f"{folder}/out"] for path in pathlib.Path(folder).iterdir()]
        pack = ["pack", folder, f"{folder}/out"]
        rounds = [(measure(program, *encodes)[0], measure(program, pack)[0]) for _ in range(3)]
    apart, packed = map(min, zip(*rounds))
    print(f"{title:28}{apart:6.2f} s apart,{packed:6.2f} s packed: {packed / apart:.1f} times", flush=True)
    return packed <= MAX_RATIO * apart


def upright(shift, width):
    return [bytes((x + shift) // 2 % 2 for x in range(width))] * HEIGHT


def level(shift, width):
    return [bytes([(y + shift) % 2]) * width for y in range(HEIGHT)]


def slanting(shift, width):
    return [upright(shift + y, width)[0] for y in range(4)] * (HEIGHT // 4)


def checked(shift, width):
    return [upright(shift + y // 2 * 2, width)[0] for y in range(4)] * (HEIGHT // 4)


def speckled(shift, width):
    rng, low_bit = random.Random(shift), bytes([0, 1]) * 128
    return [rng.randbytes(width).translate(low_bit) for _ in range(HEIGHT)]


def sliding(pattern, percent, still, count=6):
    """The pattern covers the left part of the still rows, and slides a pixel in each frame."""
    width = WIDTH * percent // 100
    for shift in range(count):
        yield b"".join(moved + row[width:] for moved, row in zip(pattern(shift, width), still))


program = sys.argv[1]
inked = inked_pixels(WIDTH, HEIGHT, seed=1)
inked_rows = [inked[start:start + WIDTH] for start in range(0, len(inked), WIDTH)]
results = [is_quick("20 frames of upright, 30%", sliding(upright, 30, upright(0, WIDTH), count=20))]
for kind in [upright, level, slanting, checked, speckled]:
    for share in [30, 60, 90]:
        results.append(is_quick(f"{kind.__name__}, {share}%", sliding(kind, share, kind(0, WIDTH))))
    results.append(is_quick(f"{kind.__name__}, before a set", sliding(kind, 60, inked_rows)))
sys.exit(None if all(results) else "pack is too slow")
