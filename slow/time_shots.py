"""Compares packing each folder of frames with running a command for each frame.

    python3 slow/time_shots.py PROGRAM FOLDER...

Each time is the best of three. The outputs are saved and synced, beside the folder.
"""
import filecmp
import os
import sys
import tempfile
from functools import partial

sys.dont_write_bytecode = True
from timing import measure

program, *folders = sys.argv[1:]


def compare(folder, names, out):
    run = partial(measure, program)
    costs = {
        "encode each": run(*(["encode", f"{folder}/{name}", f"{out}/{name}.fcb"] for name in names)),
        "pack": run(["pack", folder, f"{out}/shot"]),
        "decode each": run(*(["decode", f"{out}/{name}.fcb", f"{out}/{name}"] for name in names)),
        "unpack": run(["unpack", f"{out}/shot", f"{out}/back"]),
        "worst frame": max(run(["decode", "--frame", name, f"{out}/shot", f"{out}/one"]) for name in names),
    }
    assert filecmp.cmpfiles(folder, f"{out}/back", names, shallow=False)[0] == names, "a frame changed"
    return costs, sum(os.path.getsize(f"{out}/{name}.fcb") for name in names), os.path.getsize(f"{out}/shot")


for folder in folders:
    names, rounds = sorted(os.listdir(folder)), []
    for _ in range(int(os.environ.get("ROUNDS", 3))):
        with tempfile.TemporaryDirectory(dir=f"{folder}/..") as out:
            costs, separate_size, shot_size = compare(folder, names, out)
        rounds.append(costs)
    print(f"{folder}: {len(names)} frames take {separate_size:,} bytes apart, and {shot_size:,} as a shot")
    for job in rounds[0]:
        print("  {:12}{:8.3f} s{:6.0f} MB".format(job, *min(costs[job] for costs in rounds)))
