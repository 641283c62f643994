#!/usr/bin/env python3
"""Compares the menus of --relearn with the best that there are, on banks of 20 to 54 destinations, and
tries the example."""
import csv
import json
import pathlib
import random

import model
import solved_banks
from checks import check_that_a_menu_is_found

# The search doesn't promise the best menu, so these banks are fixed.
MAX_EXCESS = 0.002

for size in [20, 30, 42, 54]:
    bank, rows, unlimited_ms = solved_banks.departments(random.Random(size), size)
    stages, all_calls = solved_banks.stages(bank, rows), sum(count for _, count in rows)
    assert stages[-1][1] == unlimited_ms

    for percent in [0, 4, 15, 35, 60]:
        best_ms = min(total_ms for relearned, total_ms in stages if 100 * relearned <= percent * all_calls)
        case = f"{size} destinations at {percent}%"
        excess = model.total_ms(bank, rows, check_that_a_menu_is_found(case, bank, rows, percent)) / best_ms - 1
        assert 0 <= excess <= MAX_EXCESS, f"{case}: {excess:.3%} over the best"

# At this share, the example's quickest script has nothing but Personal loans under Borrowing.
example = pathlib.Path(__file__).parent.parent / "example"
bank = json.loads((example / "menu.json").read_text())
rows = [(name, int(count)) for name, count in csv.reader((example / "calls.csv").read_text().splitlines()[1:])]
assert not model.one_choice_headings(bank, check_that_a_menu_is_found("the example", bank, rows, 20))
