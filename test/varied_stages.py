#!/usr/bin/env python3
"""Dials through the reports of --relearn for 150 small banks, which use all that the files can say."""
import random
from collections import Counter

import model
from checks import run_and_check
from varied_banks import random_bank


def features(bank, menu):
    """Yields what a new menu has put to the test."""
    if menu is None:
        yield "no menu"
        return
    if model.breaches(bank, bank["menu"]):
        yield "a repair"
    if model.one_choice_headings(bank, menu):
        yield "a menu with one choice that stays"

    today = model.menus_by_heading(bank, bank["menu"])
    for heading, choices in model.menus_by_heading(bank, menu).items():
        known, keys = {choice["key"] for choice in today.get(heading, [])}, {choice["key"] for choice in choices}
        free = model.free_keys(bank, model.known_keys(bank, heading))
        yield from (feature for feature, is_present in {
            "a heading that wasn't in use": not known,
            "a newcomer beside a retired key": keys - known and known - keys,
            "the last free key": keys - known and keys - known == set(free),
            "a heading that moved": any(each["name"] in today and each["key"] not in known for each in choices),
        }.items() if is_present)


seen = Counter()
for seed in range(150):
    rng = random.Random(seed)
    bank, rows = random_bank(rng)
    try:
        saved = run_and_check(bank, rows, rng.choice([0, 5, 30, 60, 100]))
        seen.update(set(features(bank, saved and saved["menu"])))
    except Exception as error:
        error.add_note(f"seed {seed}")
        raise

assert len(seen) == 7 and min(seen.values()) >= 3, seen
