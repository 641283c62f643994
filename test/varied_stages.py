#!/usr/bin/env python3
"""Dials through the reports of --relearn for 150 small banks, which use all that the files can say."""
import random
from collections import Counter

import caller
from varied_banks import random_bank


def features(bank, menu):
    """Yields what a new menu has put to the test."""
    if menu is None:
        yield "no menu"
        return
    if caller.breaches(bank, bank["menu"]):
        yield "a repair"
    if caller.one_choice_headings(bank, menu):
        yield "a menu with one choice that stays"

    today = caller.menus_by_heading(bank, bank["menu"])
    for heading, choices in caller.menus_by_heading(bank, menu).items():
        known, keys = {choice["key"] for choice in today.get(heading, [])}, {choice["key"] for choice in choices}
        free = caller.free_keys(bank, caller.known_keys(bank, heading))
        yield from (feature for feature, is_present in {
            "a heading that wasn't in use": not known,
            "a newcomer beside a retired key": keys - known and known - keys,
            "the last free key": keys - known and keys - known == set(free),
            "a heading that moved": any(each["name"] in today and each["key"] not in known for each in choices),
        }.items() if is_present)


seen = Counter()
for seed in range(150):
    rng = random.Random(seed)
    bank, rows = random_bank(rng)
    try:
        seen.update(set(features(bank, caller.new_menu(bank, rows, rng.choice([0, 5, 30, 60, 100])))))
    except Exception as error:
        error.add_note(f"seed {seed}")
        raise

assert len(seen) == 7 and min(seen.values()) >= 3, seen
