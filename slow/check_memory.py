"""Decodes the costliest known files, valid and forged, and checks the memory that README.md gives.

    python3 slow/check_memory.py PROGRAM COSTLY [PIXELS]

COSTLY is a build of costly.stet. PIXELS is best just over a power of two, where the tables have doubled.
"""
import os
import pathlib
import subprocess
import sys
import tempfile

sys.dont_write_bytecode = True
sys.path.append(str(pathlib.Path(__file__).parent.parent / "test"))
from formats import varint, with_checksum

BYTES_PER_PIXEL, SHOT_BYTES_PER_PIXEL, FIXED_BYTES = 115, 130, 30_000_000


def decode(file, pixels, *options):
    """Returns the exit code, and the peak memory in bytes."""
    with tempfile.TemporaryFile() as source:
        source.write(file)
        source.seek(0)
        child = subprocess.Popen([program, "decode", "--max-pixels", str(pixels), *options, "-", "-"],
                                 stdin=source, stdout=subprocess.DEVNULL, stderr=subprocess.DEVNULL)
        _, status, usage = os.wait4(child.pid, 0)
    return os.waitstatus_to_exitcode(status), usage.ru_maxrss * 1024


def with_extra_byte(file):
    """No forgery gets further, since this one isn't noticed until the whole picture has been built."""
    return with_checksum(file[:-4] + b"\0")


def as_shot(file, width, height):
    """The picture, and then the same body as three patches, none of whose pixels is clear."""
    end = 6 + len(varint(width) + varint(height) + varint(65535))
    body = file[4:5] + varint(len(file) - end - 4) + file[end:-4]
    start = b"FCS\1" + file[5:end] + b"\5a.ppm\1" + body + b"".join(b"\5%c.ppm\2\2" % stem + body for stem in b"bcd")
    return with_checksum(start)


def check(method, width, height):
    pixels = width * height
    valid = subprocess.check_output([costly, method, str(width), str(height)])
    for kind, file, expected_code in [("valid", valid, 0), ("forged", with_extra_byte(valid), 1)]:
        code, peak = decode(file, pixels)
        print(f"{kind} {method}, {width} x {height}: {len(file):,} bytes take {peak / 1e6:,.0f} MB,",
              f"or {peak / pixels:.1f} bytes a pixel", flush=True)
        assert code == expected_code, f"the exit code is {code}"
        assert peak <= BYTES_PER_PIXEL * pixels + FIXED_BYTES + len(file), "README.md gives too little"

    shot = as_shot(valid, width, height)
    code, peak = decode(shot, pixels, "--frame", "d.ppm")
    print(f"  as a shot: {len(shot):,} bytes take {peak / 1e6:,.0f} MB, or {peak / pixels:.1f} bytes a pixel", flush=True)
    assert code == 0, f"the exit code is {code}"
    assert peak <= SHOT_BYTES_PER_PIXEL * pixels + FIXED_BYTES + len(shot), "README.md gives too little"


program, costly, *rest = sys.argv[1:]
area = int(rest[0]) if rest else (1 << 23) + 4096
for breadth in (1, 2, 3, 65, 2048):
    check("borders", area // breadth, breadth)
    check("borders", breadth, area // breadth)
check("row-runs", area, 1)
check("row-runs", 1, area)
