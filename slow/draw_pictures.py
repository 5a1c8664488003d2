"""Draws the 48 pictures, of several kinds and sizes, that encode and decode are timed on.

    python3 slow/draw_pictures.py FOLDER
"""
import multiprocessing
import os
import sys

sys.dont_write_bytecode = True
sys.path.insert(0, os.path.join(os.path.dirname(__file__), "..", "test"))
from draw_busy import colored, dissolve, inked, objects


def save_picture(folder, number):
    scale = 2 if number % 6 == number // 6 % 6 else 1
    if number in (23, 47):
        kind, scale = dissolve, 1
    else:
        kind = [inked, objects, inked, objects, inked, colored][number % 6]
    with open(os.path.join(folder, f"{number:02}-{kind.__name__}-{4 * scale}k.pnm"), "wb") as file:
        file.write(kind(3840 * scale, 2160 * scale, number))


if __name__ == "__main__":
    os.makedirs(sys.argv[1], exist_ok=True)
    with multiprocessing.Pool() as pool:
        pool.starmap(save_picture, [(sys.argv[1], number) for number in range(48)])
