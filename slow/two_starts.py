#!/usr/bin/env python3
"""Gives the built program, $PROGRAM, each of 300 tight banks twice, with different current menus.

The rules and the calls are the same, so the best menu is too. If one run's is much slower than the
other's, the search got stuck. That needs no known best, so the banks can have any shape."""
import os
import random
import sys
from concurrent.futures import ThreadPoolExecutor

sys.path.insert(0, os.path.join(os.path.dirname(__file__), "..", "test"))
import model
from checks import check_that_a_menu_is_found
from tight_banks import tight_bank

# The search doesn't promise the best menu, so a few banks may differ by more than the tolerance.
BANKS, TOLERANCE, MAX_STUCK = 300, 0.01, 15


def gap(seed):
    bank, rows, hidden = tight_bank(random.Random(seed), [20, 30, 45][seed % 3])
    menus = [check_that_a_menu_is_found(f"seed {seed}", start, rows) for start in (bank, bank | {"menu": hidden})]
    totals = [model.total_ms(bank, rows, menu) for menu in menus]
    return max(totals) / min(totals) - 1


with ThreadPoolExecutor(os.cpu_count()) as pool:
    stuck = [each for each in pool.map(gap, range(BANKS)) if each > TOLERANCE]

print(f"The search got stuck on {len(stuck)} of {BANKS} banks, by up to {max(stuck, default=0):.1%}.")
assert len(stuck) <= MAX_STUCK
