#!/usr/bin/env python3
"""Gives the built program, $PROGRAM, 1,000 banks whose fewest menus with one choice are known."""
import os
import sys
from concurrent.futures import ThreadPoolExecutor

sys.path.insert(0, os.path.join(os.path.dirname(__file__), "..", "test"))
from joined_banks import needless_menus

# These weren't used for tuning. The search doesn't promise the fewest, so it may miss a few.
SEEDS, MAX_MISSED = range(3000, 4000), 2

with ThreadPoolExecutor(os.cpu_count()) as pool:
    missed = [seed for seed, count in zip(SEEDS, pool.map(needless_menus, SEEDS)) if count]

print(f"A needless menu with one choice was printed for {len(missed)} of {len(SEEDS):,} banks: {missed}")
assert len(missed) <= MAX_MISSED
