#!/usr/bin/env python3
"""Splits the largest chain among its regions in many ways, with the longest codes."""
import random
import sys
from pathlib import Path

sys.path.insert(0, str(Path(__file__).parent.parent / "test"))
import server
from wide import REGIONS, check_chain, evenly, set_up, unevenly

with server.running():
    set_up()
    rng = random.Random(2)
    drawn = [unevenly(rng.randint(2, 100), rng) for _ in range(3)]
    check_chain(40, [evenly(regions) for regions in [10, 100, REGIONS]] + drawn + [evenly(1)])
