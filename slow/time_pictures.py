"""Encodes and then decodes each picture from draw_pictures.py, and prints the times for each kind.

    python3 slow/time_pictures.py FOLDER OUTPUT_FOLDER PROGRAM...

The programs take turns, and have to write the same files. A picture's time is its best of three.
"""
import collections
import filecmp
import os
import sys

sys.dont_write_bytecode = True
from timing import measure

ROUNDS = int(os.environ.get("ROUNDS", 3))


def round_trip(program, picture, compressed, back):
    costs = measure(program, ["encode", picture, compressed]) + measure(program, ["decode", compressed, back])
    assert filecmp.cmp(picture, back, shallow=False), f"{program} changed {picture}"
    with open(compressed, "rb") as file:
        contents = file.read()
    os.remove(compressed)
    os.remove(back)
    return contents, costs


def report(program, kinds):
    print(f"{program}\n{'':12}pictures  encode ms      MB  decode ms      MB")
    for kind, pictures in sorted(kinds.items()):
        encode, encode_peak, decode, decode_peak = zip(*pictures)
        print(f"{kind:14}{len(pictures):6}{1000 * sum(encode) / len(pictures):11.1f}{max(encode_peak):8.1f}"
              f"{1000 * sum(decode) / len(pictures):11.1f}{max(decode_peak):8.1f}")
    encode, _, decode, _ = map(sum, zip(*sum(kinds.values(), [])))
    print(f"Together they take {encode:.2f} s to encode and {decode:.2f} s to decode.\n")


folder, output, *programs = sys.argv[1:]
os.makedirs(output, exist_ok=True)
results = {program: collections.defaultdict(list) for program in programs}
for name in sorted(os.listdir(folder)):
    paths = os.path.join(folder, name), os.path.join(output, "frame.fcb"), os.path.join(output, "frame.pnm")
    rounds = [[round_trip(program, *paths) for program in programs] for _ in range(ROUNDS)]
    assert len({contents for trips in rounds for contents, _ in trips}) == 1, f"they differ on {name}"
    for program, trips in zip(programs, zip(*rounds)):
        best = tuple(map(min, zip(*(costs for _, costs in trips))))
        results[program][name[3:-4]].append(best)

for program, kinds in results.items():
    report(program, kinds)
