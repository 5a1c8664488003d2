#!/usr/bin/env python3
"""However the input and the output are given, a run is refused exactly when they're one file, or
when it would replace a file of the input's kind."""
import itertools
import os
import pathlib
import socket
import subprocess
import sys
import tempfile

sys.dont_write_bytecode = True
from formats import gray
from program import program

INPUTS = ["{}", "./{}", "{}.soft", "{}.hard", "- < {}", "- <> {}", "/dev/stdin < {}"]
OUTPUTS = ["{}", "./{}", "{}.soft", "{}.hard", "- >> {}", "- 1<> {}", "/dev/stdout >> {}"]

# A development build of any Stet program prints this when it replaces a file that has a second hard link.
# Other builds mustn't. They can be told by the .needs file that stet writes beside them.
NOTICE = b"A saved file had other names (hard links), which still have the old contents. (said once an hour)\n"
MAY_BE_DEVELOPMENT_BUILD = not os.path.exists(os.environ["PROGRAM"] + ".needs")


def make(name, contents):
    """Returns the file's two hard links."""
    file, soft, hard = (pathlib.Path(name + ending) for ending in ("", ".soft", ".hard"))
    for path in (file, soft, hard):
        path.unlink(missing_ok=True)
    file.write_bytes(contents)
    soft.symlink_to(file)
    os.link(file, hard)
    return file, hard


def shell(arguments):
    return subprocess.run(f'"$PROGRAM" {arguments}', shell=True, capture_output=True, timeout=60)


def check_names(command, given, expected):
    for source, target in itertools.product(INPUTS, OUTPUTS):
        inputs, outputs = make("in", given), make("out", b"")
        done = shell(f"{command} {source.format('in')} {target.format('in')}")
        assert all(path.read_bytes() == given for path in inputs), f"{done.args} changed its input"
        assert done.returncode == 2 and done.stderr.endswith(b"the output would replace the input\n"), done

        done = shell(f"{command} {source.format('in')} {target.format('out')}")
        may_have_notice = MAY_BE_DEVELOPMENT_BUILD and ">" not in target  # A stream's file isn't replaced.
        assert done.returncode == 0 and (done.stderr == b"" or may_have_notice and done.stderr == NOTICE), done
        assert outputs[".hard" in target].read_bytes() == expected, done


def check_spared(command, given, expected):
    """Another file like the input is spared under any name, but streams, pipes and devices aren't examined."""
    make("in", given)
    for target in ["out", "out.soft", "out.hard", "out >> out"]:
        outputs, done = make("out", given), shell(f"{command} in {target}")
        assert done.returncode == 2 and all(path.read_bytes() == given for path in outputs), done

    for target in ["-", "/dev/stdout", "/dev/fd/1", "/proc/self/fd/1"]:
        outputs, done = make("out", given), shell(f"{command} in {target} >> out")
        assert done.returncode == 0 and outputs[0].read_bytes() == given + expected, done

    os.mkfifo(f"{command}.pipe")
    assert shell(f"{command} in {command}.pipe & cat {command}.pipe").stdout == expected
    assert shell(f"{command} in /dev/null").returncode == 0


def through(command, source, target):
    subprocess.run([os.environ["PROGRAM"], command, "-", "-"], stdin=source, stdout=target, check=True, timeout=60)


def check_nameless(command, given, expected):
    """One socket may be both streams, and files may have lost their names."""
    ours, theirs = socket.socketpair()
    ours.sendall(given)
    ours.shutdown(socket.SHUT_WR)
    with theirs:
        through(command, theirs, theirs)
    assert ours.makefile("rb").read() == expected

    with tempfile.TemporaryFile(dir=".") as source, tempfile.TemporaryFile(dir=".") as target:
        os.pwrite(source.fileno(), given, 0)
        through(command, source, target)
        target.seek(0)
        assert target.read() == expected


picture = gray(3, 2, b"aababb")
compressed = program("encode", "-", "-", data=picture)
for case in [("encode", picture, compressed), ("decode", compressed, picture)]:
    check_names(*case)
    check_nameless(*case)
    check_spared(*case)
