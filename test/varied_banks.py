#!/usr/bin/env python3
"""Checks the runs on 200 small banks, which between them use all that the files can say."""
import random
from collections import Counter

import model
from checks import run_and_check

# A feature that fewer banks than this have isn't well enough tried.
MIN_BANKS = 3

HEADINGS = ["Cards", "Loans, mortgages", "Help: other", "Épargne", "Main menu"]
DESTINATIONS = ['A "gold" card', "PIN", "pin", "Fees, rates", "余额", "a -> b", "Menu of fees", "1"]
DESTINATIONS += [f"Branch {number}" for number in range(12)]


def random_entry(rng, name, headings):
    entry = {"name": name, "seconds": rng.randint(1, 6000) / 1000}
    approved = [heading for heading in headings if heading != name and rng.random() < 0.6]
    if approved:
        entry["approved_under"] = approved
    if rng.random() < 0.5:
        entry["prompt"] = rng.choice([f"To ask about {name}", "For anything else", "If you're sure, press on"])
    return entry


def random_menu(rng, destinations, unused_headings, keys, may_reserve):
    """Offers these destinations, some of them under headings."""
    choices = []
    while destinations:
        choice = {"reserved": True} if may_reserve and rng.random() < 0.25 else {}
        if unused_headings and (len(destinations) + len(choices) > len(keys) or rng.random() < 0.25):
            size = rng.randint(max(min(len(destinations) + len(choices) - len(keys) + 1, len(keys)), 1), len(keys))
            choice["name"] = unused_headings.pop()
            choice["menu"] = random_menu(rng, destinations[:size], unused_headings, keys, "reserved" in choice)
        else:
            size, choice["name"] = 1, destinations[0]
        choices.append(choice)
        destinations = destinations[size:]
    rng.shuffle(choices)
    return [{"key": key} | choice for key, choice in zip(rng.sample(keys, len(choices)), choices)]


def random_bank(rng):
    reserved_keys = rng.sample(model.KEYPAD, rng.choice([0, 1, 1, 3]))
    free_keys = [key for key in model.KEYPAD if key not in reserved_keys]
    headings = rng.sample(HEADINGS, rng.randint(0, len(HEADINGS)))
    destinations = rng.sample(DESTINATIONS, rng.randint(1, len(free_keys) + (6 if headings else 0)))
    bank = {
        "max_keys": rng.choice([5, 7, 9, 12, 12]),
        "max_depth": rng.randint(2, 4),
        "reserved_keys": [{"key": key, "prompt": f"For option {key}"} for key in reserved_keys],
        "headings": [random_entry(rng, name, headings) for name in headings],
        "destinations": [random_entry(rng, name, headings) for name in destinations],
        "menu": random_menu(rng, destinations, headings[:], free_keys, True),
    }
    for heading in bank["headings"]:
        if rng.random() < 0.5:
            heading["max_keys"] = rng.randint(2, 12)

    # Most choices are approved where they are today, or few banks could keep their rules.
    items = model.entries(bank)
    for choice, under, _, _ in model.walk(items, bank["menu"]):
        entry = items[choice["name"]]
        if under and rng.random() < 0.9:
            entry["approved_under"] = sorted({*entry.get("approved_under", []), *under})

    rows = [(rng.choice(destinations), rng.choice([0, 1, 7, 40, 2500])) for _ in range(2 * len(destinations))]
    return bank, [(destinations[0], 1)] + rows[: rng.randint(0, len(rows))]


def check_random_banks(count, features, shares=None):
    """Checks a run on each of `count` banks, with one of any `shares` for --relearn, and that every feature was tried.

    `features` says of each one, by name, whether a bank's new menu has put it to the test."""
    banks_with = Counter()
    for seed in range(count):
        rng = random.Random(seed)
        bank, rows = random_bank(rng)
        try:
            saved = run_and_check(bank, rows, shares and rng.choice(shares))
        except Exception as error:
            error.add_note(f"seed {seed}")
            raise

        tried = {"no menu": not saved, "a menu": saved} | (features(bank, saved["menu"]) if saved else {})
        banks_with.update({feature: int(bool(is_tried)) for feature, is_tried in tried.items()})

    untried = {feature: banks for feature, banks in banks_with.items() if banks < MIN_BANKS}
    assert not untried, f"too few banks had these features: {untried}"


def old_keys_reach(bank, menu):
    """Yields what the old keys reach, for each destination whose route has changed."""
    new_routes = model.routes(bank, menu)
    for name, route in model.routes(bank, bank["menu"]).items():
        if route != new_routes[name]:
            known = {"nothing": "nothing", f"-> {name}": "their own", "-> Menu " + "-".join(route): "a menu"}
            yield known.get(model.reached_by(menu, route), "another destination")


def features(bank, menu):
    items, left = model.entries(bank), model.one_choice_headings(bank, menu)
    reserved = {stop.choice["name"] for stop in model.walk(items, bank["menu"]) if "reserved" in stop.choice}
    stops = {stop.choice["name"]: stop for stop in model.walk(items, menu)}
    headings = {name for name, stop in stops.items() if "menu" in stop.choice}
    with_prompts = {name for name in stops if "prompt" in items[name]}
    on_symbols = {name for name, stop in stops.items() if stop.choice["key"] in "*#"}
    keys = {name: len(stops[name].choice["menu"]) + len(bank["reserved_keys"]) for name in headings}
    reached = set(old_keys_reach(bank, menu))
    return {
        "a repair": model.breaches(bank, bank["menu"]),
        "no change": model.is_unchanged(bank, menu),
        "a menu with one choice that stays": left,
        "a menu with one choice that goes": len(left) < len(model.one_choice_headings(bank, bank["menu"])),
        "old keys that reach nothing": "nothing" in reached,
        "old keys that reach their own": "their own" in reached,
        "old keys that reach a menu": "a menu" in reached,
        "old keys that reach another destination": "another destination" in reached,
        "a full menu under a lower limit": any(
            keys[name] == items[name].get("max_keys") < bank["max_keys"] for name in headings
        ),
        "a menu over the general limit": any(keys[name] > bank["max_keys"] for name in headings),
        "a heading's own prompt": with_prompts & headings,
        "a destination's own prompt": with_prompts - headings,
        "a heading on * or #": on_symbols & headings,
        "a * or # given out": on_symbols - reserved,
        "a reserved choice in a submenu": any(stops[name].under for name in reserved),
        "a third level": any(len(stop.pressed) == 3 for stop in stops.values()),
    }


if __name__ == "__main__":
    check_random_banks(200, features)
