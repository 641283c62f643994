#!/usr/bin/env python3
"""Takes 20 small banks through five stages of --relearn and --save, and dials every route that they ever had."""
import random

import model
from checks import run_and_check
from varied_banks import random_bank

banks_with_lists = 0
for seed in range(150, 170):
    rng, remembered = random.Random(seed), set()
    bank, _ = random_bank(rng)
    for _ in range(5):
        remembered |= model.routes(bank, bank["menu"]).items()
        rows = [(entry["name"], 4 ** rng.randrange(6)) for entry in bank["destinations"]]
        bank = run_and_check(bank, rows, rng.choice([30, 100])) or bank
        for name, route in remembered:
            assert model.reached_by(bank["menu"], route) in (f"-> {name}", "nothing"), f"seed {seed}: {name}"
    banks_with_lists += len(model.retired_keys(bank)) > 1

assert banks_with_lists >= 5, banks_with_lists
