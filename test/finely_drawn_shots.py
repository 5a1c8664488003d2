#!/usr/bin/env python3
"""A still set's shot takes at most half as much as its files, even if its characters are finely drawn."""
import sys

sys.dont_write_bytecode = True
from draw_shots import DRESSED
from shot_round_trip import check_shot

for kind, draw in DRESSED.items():
    check_shot(kind, draw(3840, 2160, 24), max_share=1 / 2)
