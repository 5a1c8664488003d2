"""Draws the shot that the program is timed on: 48 mattes, one file to a frame.

    python3 slow/shot.py FOLDER
"""
import multiprocessing
import os
import sys

sys.dont_write_bytecode = True
sys.path.insert(0, os.path.join(os.path.dirname(__file__), "..", "test"))
from drawings import colored, dissolve, inked, objects


def save_frame(folder, frame):
    scale = 2 if frame % 6 == frame // 6 % 6 else 1
    if frame in (23, 47):
        kind, scale = dissolve, 1
    else:
        kind = [inked, objects, inked, objects, inked, colored][frame % 6]
    with open(os.path.join(folder, f"{frame:02}-{kind.__name__}-{4 * scale}k.pnm"), "wb") as file:
        file.write(kind(3840 * scale, 2160 * scale, frame))


if __name__ == "__main__":
    os.makedirs(sys.argv[1], exist_ok=True)
    with multiprocessing.Pool() as pool:
        pool.starmap(save_frame, [(sys.argv[1], frame) for frame in range(48)])
