"""Runs the built program, $PROGRAM, and makes and reads its folders."""
import os
import pathlib
import subprocess
import time


def attempt(*arguments, data=None, **settings):
    return subprocess.run([os.environ["PROGRAM"], *arguments], input=data, env=os.environ | settings,
                          capture_output=True, timeout=120)


def program(*arguments, **settings):
    done = attempt(*arguments, **settings)
    assert (done.returncode, done.stderr) == (0, b""), f"{arguments}: {done.returncode} {done.stderr}"
    return done.stdout


def run(command, data, *options):
    """A file is read by several cores at once and a pipe in order, so this tries both."""
    with open("input", "wb") as file:
        file.write(data)
    start = time.monotonic()
    output = program(command, *options, "input", "-")
    seconds = time.monotonic() - start
    assert program(command, *options, "-", "-", data=data) == output, "a pipe gives other bytes"
    assert program(command, *options, "input", "-", STET_CORES="1") == output, "one core gives other bytes"
    return output, seconds


def write_folder(folder, files):
    """Makes a folder from its files' names, which are bytes, and their contents."""
    os.mkdir(folder)
    for name, contents in files.items():
        pathlib.Path(folder, os.fsdecode(name)).write_bytes(contents)


def read_folder(folder):
    return {os.fsencode(path.name): path.read_bytes() for path in pathlib.Path(folder).iterdir()}
