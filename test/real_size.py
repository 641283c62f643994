#!/usr/bin/env python3
"""Compares the program's menu with the best that there is, on banks of 20 to 100 destinations."""
import random
import statistics

import model
import solved_banks
from checks import check_that_a_menu_is_found

# The search doesn't promise the best menu, so these banks are fixed. On 360 of their kinds, it was
# at most 0.15% slower than the best.
MAX_EXCESS, MAX_MEAN_EXCESS = 0.002, 0.0005

KINDS = {
    "departments": solved_banks.departments,
    "planted": lambda rng, size: solved_banks.planted(rng, size, keeps_rules=True),
    "planted, with approvals withdrawn": lambda rng, size: solved_banks.planted(rng, size, keeps_rules=False),
}

for kind, make in KINDS.items():
    excesses = []
    for size in [20, 30, 45, 60, 80, 100]:
        bank, rows, best_ms = make(random.Random(size), size)
        assert model.total_ms(bank, rows, bank["menu"]) > 1.1 * best_ms, "there's too little to find"

        menu = check_that_a_menu_is_found(f"{kind}, {size} destinations", bank, rows)
        excesses.append(model.total_ms(bank, rows, menu) / best_ms - 1)
        assert 0 <= excesses[-1] <= MAX_EXCESS, f"{kind}, {size} destinations: {excesses[-1]:.3%} over the best"

    assert statistics.mean(excesses) <= MAX_MEAN_EXCESS, f"{kind}: {excesses}"
