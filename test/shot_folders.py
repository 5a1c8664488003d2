#!/usr/bin/env python3
"""Packs and unpacks real folders, with links and odd names, and unpacks shots with forged names."""
import itertools
import os
import pathlib
import subprocess
import sys
import threading

sys.dont_write_bytecode = True
from formats import gray, with_checksum
from program import attempt, program, read_folder, write_folder

PICTURE = gray(3, 2, b"aabacb")


def check_refusal(exit_code, words, *arguments, **settings):
    done = attempt(*arguments, **settings)
    assert (done.returncode, done.stdout) == (exit_code, b"") and words in done.stderr, done


def check_links():
    write_folder("renders", {b"frame": PICTURE})
    write_folder("linked", {b"a.pgm": PICTURE})
    files = ["a.pgm", "../renders/frame", os.path.abspath("renders/frame")]
    for name, target in zip("bcdgh", files + ["../renders", "/dev/zero"]):
        os.symlink(target, f"linked/{name}.pgm")
    os.mkfifo("linked/pipe.pgm")
    shot = program("pack", "linked", "-")
    assert program("list", "-", data=shot) == b"P5 3 2 255\nnew a.pgm\nheld b.pgm\nheld c.pgm\nheld d.pgm\n"

    os.symlink("linked/a.pgm", "soft")
    os.link("linked/a.pgm", "hard")
    for output in ["linked/a.pgm", "renders/frame", "soft", "hard", "- >> renders/frame"]:
        done = subprocess.run(f'"$PROGRAM" pack linked {output}', shell=True, capture_output=True, timeout=60)
        assert done.returncode == 2 and done.stderr.endswith(b"the output would replace the input\n"), done
    assert pathlib.Path("hard").read_bytes() == pathlib.Path("renders/frame").read_bytes() == PICTURE

    # Each of these comes before the last, so it's the one that's named.
    for name, target in [("i.PGM", "a.pgm/below"), ("f.pgm", "f.pgm"), ("e.pgm", "gone")]:
        os.symlink(target, f"linked/{name}")
        check_refusal(2, f"linked/{name}: it's a link that leads nowhere".encode(), "pack", "linked", "-")

    for taken in ["linked/e.pgm", "linked/e.pgm/", "linked/g.pgm", "linked/", "hard/"]:
        check_refusal(2, b"already exists", "unpack", "-", taken, data=shot)


def check_names():
    stems = ["-", " a", "B", "a", "a\\b", "a\\..\\..\\b", "c:", "é", "e\u0301", "\u202e", "\uffff", "\U0001f600",
             "\U0010fe80", "\U0010fe81", "\U0010fea0", "\U0010ffff", "x" * 251]
    frames = {f"{stem}.pnm".encode(): gray(1, 1, bytes([i])) for i, stem in enumerate(stems)}
    write_folder("odd", frames)
    shot = program("pack", "odd/", "-")
    assert program("list", "-", data=shot) == b"P5 1 1 255\n" + b"".join(b"new %s\n" % name for name in sorted(frames))
    for name, picture in frames.items():
        assert program("decode", "--frame", name, "-", "-", data=shot) == picture

    for folder in ["back/", "./odd/../again", os.path.abspath("absolute"), "y" * 255]:
        program("unpack", "-", folder, data=shot)
        assert read_folder(folder) == frames
    assert os.stat("back").st_mode == os.stat("odd").st_mode
    assert os.stat("back/a.pnm").st_mode == os.stat("odd/a.pnm").st_mode

    # By their bytes, the name that isn't UTF-8 comes before the bad picture.
    write_folder("bad", {b"\xff.txt": b"", b"m\x80.pgm": PICTURE, "mé.pgm".encode(): b""})
    check_refusal(1, b"m\\x{80}.pgm: a frame's name", "pack", "bad", "-")


def check_numbers():
    """A long shot on twos, padded anyhow, that ends with the longest numbers that a disk allows."""
    numbers = [*range(1, 2001), 2**64 - 1, 2**64, 10**248 - 1, 10**248]
    frames = {b"m.%0*d.pgm" % (i % 7, number): gray(1, 1, bytes([i // 2 % 256])) for i, number in enumerate(numbers)}
    write_folder("numbered", frames)
    shot = program("pack", "numbered", "-")
    lines = [b"%s %s\n" % (b"held" if i % 2 else b"new", name) for i, name in enumerate(frames)]
    assert program("list", "-", data=shot) == b"P5 1 1 255\n" + b"".join(lines)
    for number, picture in list(zip(numbers, frames.values()))[-8:]:
        assert program("decode", "--frame", f"m.{number:01000}.pgm", "-", "-", data=shot) == picture

    program("unpack", "-", "numbered again", data=shot)
    assert read_folder("numbered again") == frames


def check_switching():
    """Packs a link that's being switched to and fro between two renders."""
    for render in ["A", "B"]:
        write_folder(render, {b"%d.pgm" % i: gray(1, 1, render.encode()) for i in range(2)})
    shots, has_ended = [program("pack", render, "-") for render in "AB"], threading.Event()
    os.symlink("A", "latest")

    def switch():
        for render in itertools.takewhile(lambda _: not has_ended.is_set(), itertools.cycle("BA")):
            os.symlink(render, "next")
            os.rename("next", "latest")

    threading.Thread(target=switch).start()
    try:
        for _ in range(300):
            done = attempt("pack", "latest", "-")
            assert (done.returncode, done.stdout) in [(0, shots[0]), (0, shots[1]), (2, b"")], done
    finally:
        has_ended.set()


def forged(*names):
    body = program("encode", "-", "-", data=PICTURE)
    contents = [bytes([1, body[4], len(body) - 14]) + body[10:-4]] + [b"\0"] * len(names)
    start = b"FCS\1" + body[5:10] + b"".join(bytes([len(name)]) + name + rest for name, rest in zip(names, contents))
    return with_checksum(start)


def check_forged_names():
    os.mkdir("empty")
    for names in [[b"../a.pgm"], [b"a/../../a.pgm"], [os.path.abspath(b"empty/a.pgm")], [b"a/b.pgm"],
                  [b"a.pgm", b"a.pgm"], [b"a.pgm", b"a.pgm\0.pgm"], [b"a.pgm", b"b.pgm", b"a.pgm"]]:
        check_refusal(1, b"doesn't describe a shot", "unpack", "-", "empty/out", data=forged(*names))
        assert os.listdir("empty") == []
    program("unpack", "-", "empty/out", data=forged(b"a.pgm", b"b.pgm"))
    assert read_folder("empty/out") == {b"a.pgm": PICTURE, b"b.pgm": PICTURE}


check_forged_names()
check_names()
check_numbers()
check_links()
check_switching()
