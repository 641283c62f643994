#!/usr/bin/env python3
"""Dials through the reports for 200 small banks, which between them use all that the files can say."""
import random
from collections import Counter

import model
from checks import run_and_check

HEADINGS = ["Cards", "Loans, mortgages", "Help: other", "Épargne", "Main menu"]
DESTINATIONS = ['A "gold" card', "PIN", "pin", "Fees, rates", "余额", "a -> b", "Menu of fees", "1"]
DESTINATIONS += [f"Branch {number}" for number in range(12)]


def random_entry(rng, name, headings):
    entry = {"name": name, "seconds": rng.randint(1, 6000) / 1000}
    approved = [heading for heading in headings if heading != name and rng.random() < 0.6]
    if approved:
        entry["approved_under"] = approved
    if rng.random() < 0.5:
        entry["prompt"] = rng.choice([f"To ask about {name}", "For anything else", "If you're sure, press on"])
    return entry


def random_menu(rng, destinations, unused_headings, keys, may_reserve):
    """Offers these destinations, some of them under headings."""
    choices = []
    while destinations:
        choice = {"reserved": True} if may_reserve and rng.random() < 0.25 else {}
        if unused_headings and (len(destinations) + len(choices) > len(keys) or rng.random() < 0.25):
            size = rng.randint(max(min(len(destinations) + len(choices) - len(keys) + 1, len(keys)), 1), len(keys))
            choice["name"] = unused_headings.pop()
            choice["menu"] = random_menu(rng, destinations[:size], unused_headings, keys, "reserved" in choice)
        else:
            size, choice["name"] = 1, destinations[0]
        choices.append(choice)
        destinations = destinations[size:]
    rng.shuffle(choices)
    return [{"key": key} | choice for key, choice in zip(rng.sample(keys, len(choices)), choices)]


def random_bank(rng):
    reserved_keys = rng.sample(model.KEYPAD, rng.choice([0, 1, 1, 3]))
    free_keys = [key for key in model.KEYPAD if key not in reserved_keys]
    headings = rng.sample(HEADINGS, rng.randint(0, len(HEADINGS)))
    destinations = rng.sample(DESTINATIONS, rng.randint(1, len(free_keys) + (6 if headings else 0)))
    bank = {
        "max_keys": rng.choice([5, 7, 9, 12, 12]),
        "max_depth": rng.randint(2, 4),
        "reserved_keys": [{"key": key, "prompt": f"For option {key}"} for key in reserved_keys],
        "headings": [random_entry(rng, name, headings) for name in headings],
        "destinations": [random_entry(rng, name, headings) for name in destinations],
        "menu": random_menu(rng, destinations, headings[:], free_keys, True),
    }
    for heading in bank["headings"]:
        if rng.random() < 0.5:
            heading["max_keys"] = rng.randint(2, 12)

    # Most choices are approved where they are today, or few banks could keep their rules.
    items = model.entries(bank)
    for choice, under, _, _ in model.walk(items, bank["menu"]):
        entry = items[choice["name"]]
        if under and rng.random() < 0.9:
            entry["approved_under"] = sorted({*entry.get("approved_under", []), *under})

    rows = [(rng.choice(destinations), rng.choice([0, 1, 7, 40, 2500])) for _ in range(2 * len(destinations))]
    return bank, [(destinations[0], 1)] + rows[: rng.randint(0, len(rows))]


def features(bank, menu):
    """Yields what a new menu has put to the test."""
    if menu is None:
        yield "no menu"
        return
    if model.breaches(bank, bank["menu"]):
        yield "a repair"
    if model.is_unchanged(bank, menu):
        yield "no change"
    left = model.one_choice_headings(bank, menu)
    if left:
        yield "a menu with one choice that stays"
    if len(left) < len(model.one_choice_headings(bank, bank["menu"])):
        yield "a menu with one choice that goes"

    new_routes = model.routes(bank, menu)
    for name, route in model.routes(bank, bank["menu"]).items():
        if route != new_routes[name]:
            known = {"nothing": "nothing", f"-> {name}": "their own", "-> Menu " + "-".join(route): "a menu"}
            yield "old keys that reach " + known.get(model.reached_by(menu, route), "another destination")

    items = model.entries(bank)
    reserved = {stop.choice["name"] for stop in model.walk(items, bank["menu"]) if "reserved" in stop.choice}
    for choice, under, pressed, _ in model.walk(items, menu):
        entry = items[choice["name"]]
        keys = len(choice.get("menu", [])) + len(bank["reserved_keys"])
        yield from (feature for feature, is_present in {
            "a full menu under a lower limit": "menu" in choice and keys == entry.get("max_keys") < bank["max_keys"],
            "a menu over the general limit": keys > bank["max_keys"],
            "a heading's own prompt": "menu" in choice and "prompt" in entry,
            "a destination's own prompt": "menu" not in choice and "prompt" in entry,
            "a heading on * or #": "menu" in choice and choice["key"] in "*#",
            "a * or # given out": choice["key"] in "*#" and choice["name"] not in reserved,
            "a reserved choice in a submenu": under and choice["name"] in reserved,
            "a third level": len(pressed) == 3,
        }.items() if is_present)


if __name__ == "__main__":
    seen = Counter()
    for seed in range(200):
        bank, rows = random_bank(random.Random(seed))
        try:
            saved = run_and_check(bank, rows)
            seen.update(set(features(bank, saved and saved["menu"])))
        except Exception as error:
            error.add_note(f"seed {seed}")
            raise

    assert len(seen) == 17 and min(seen.values()) >= 3, seen
