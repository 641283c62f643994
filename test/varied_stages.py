#!/usr/bin/env python3
"""Checks the runs of --relearn on 150 small banks, which between them use all that the files can say."""
import model
from varied_banks import check_random_banks


def features(bank, menu):
    today, menus = model.menus_by_heading(bank, bank["menu"]), model.menus_by_heading(bank, menu)
    known = {heading: {choice["key"] for choice in today.get(heading, [])} for heading in menus}
    offered = {heading: {choice["key"] for choice in menus[heading]} for heading in menus}
    given_out = {heading: keys for heading in menus if (keys := offered[heading] - known[heading])}
    return {
        "a repair": model.breaches(bank, bank["menu"]),
        "a menu with one choice that stays": model.one_choice_headings(bank, menu),
        "a heading that wasn't in use": any(not known[heading] for heading in menus),
        "a newcomer beside a retired key": any(known[heading] - offered[heading] for heading in given_out),
        "the last free key": any(
            keys == set(model.free_keys(bank, model.known_keys(bank, heading))) for heading, keys in given_out.items()
        ),
        "a heading that moved": any(
            choice["name"] in today and choice["key"] in keys
            for heading, keys in given_out.items()
            for choice in menus[heading]
        ),
    }


check_random_banks(150, features, shares=[0, 5, 30, 60, 100])
