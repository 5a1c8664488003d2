#!/usr/bin/env python3
"""Runs generated pictures through the built program on several cores. SEEDS=a:b tries others."""
import os
import random
import sys

sys.dont_write_bytecode = True
from draw_murals import mural
from formats import BORDERS, ROW_RUNS, method_of
from program import run

methods = set()
for seed in range(*map(int, os.environ.get("SEEDS", "0:40").split(":"))):
    print("seed", seed, flush=True)
    picture = mural(random.Random(seed))
    compressed, _ = run("encode", picture)
    assert run("decode", compressed)[0] == picture, "the picture changed"
    methods.add(method_of(compressed))

assert "SEEDS" in os.environ or methods == {ROW_RUNS, BORDERS}, "the pictures have to try both methods"
