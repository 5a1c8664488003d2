#!/usr/bin/env python3
"""Has the built program decode large forged files on several cores. SEEDS=a:b tries others."""
import os
import random
import sys

sys.dont_write_bytecode = True
from draw_murals import mural
from formats import header, varint, with_checksum
from program import attempt, program

REFUSAL = b"fcb: -: its checksum is right, but it doesn't describe a picture\n"


def forge(rng, file, width, height, max_sample):
    """Returns the forged file, and the size that it claims."""
    start = bytearray(file[:6])
    body = bytearray(file[6 + len(varint(width) + varint(height) + varint(max_sample)):-4])

    # The names come last, and damage there isn't noticed until the strips have been joined.
    place = len(body) - 1 - rng.randrange(min(len(body), 4 ** rng.randint(0, 10)))
    match rng.randrange(6):
        case 0: body[place] ^= 1 << rng.randrange(8)
        case 1: body[place:] = rng.randbytes(len(body) - place)
        case 2: body[place:] = rng.choice([b"\0", b"\xff"]) * rng.choice([0, 1, 100])
        case 3: width += rng.choice([-64, -1, 1, 64])
        case 4: height += rng.choice([-64, -1, 1, 64])
        case 5: start[4] ^= 1
    forged = bytes(start + varint(width) + varint(height) + varint(max_sample) + body)
    return with_checksum(forged), width, height


exit_codes = set()
for seed in range(*map(int, os.environ.get("SEEDS", "100:116").split(":"))):
    print("seed", seed, flush=True)
    rng = random.Random(seed)
    picture = mural(rng)
    magic, size, max_sample, pixels = picture.split(b"\n", 3)
    width, height = map(int, size.split())
    file = program("encode", "-", "-", data=picture)
    for _ in range(16):
        forged, new_width, new_height = forge(rng, file, width, height, int(max_sample))
        done, alone = (attempt("decode", "-", "-", data=forged, **cores) for cores in ({}, {"STET_CORES": "1"}))
        outcome = done.returncode, done.stdout, done.stderr
        assert outcome == (alone.returncode, alone.stdout, alone.stderr), "one core gives another outcome"
        exit_codes.add(done.returncode)
        if outcome != (1, b"", REFUSAL):
            expected = header(magic, new_width, new_height, int(max_sample))
            assert (done.returncode, done.stderr) == (0, b""), (done.returncode, done.stderr)
            assert done.stdout.startswith(expected), "the picture has another size"
            assert len(done.stdout) - len(expected) == len(pixels) // (width * height) * new_width * new_height

assert "SEEDS" in os.environ or exit_codes == {0, 1}, "some files have to be read, and some refused"
