#!/usr/bin/env python3
"""Runs generated pictures through the built program on several cores. SEEDS=a:b tries others."""
import os
import random
import sys

sys.dont_write_bytecode = True
from program import run
from draw_murals import mural

methods = set()
for seed in range(*map(int, os.environ.get("SEEDS", "0:40").split(":"))):
    print("seed", seed, flush=True)
    picture = mural(random.Random(seed))
    compressed, _ = run("encode", picture)
    assert run("decode", compressed)[0] == picture, "the picture changed"
    methods.add(compressed[4])

assert "SEEDS" in os.environ or methods == {0, 1}, "the pictures have to try both methods"
