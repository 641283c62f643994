#!/usr/bin/env python3
"""Checks that the search doesn't get stuck on banks of 20 to 100 destinations that only just fit.

Each bank is built around a hidden menu that keeps its rules and is quicker than its current one."""
import itertools
import random

import model
from checks import check_that_a_menu_is_found
from solved_banks import AGENT, FREE_KEYS, approve, random_calls, with_keys

# The sizes and seeds of banks for which the first search finds no menu.
UNLUCKY = [(30, 5647), (30, 6583), (45, 6572)]


def random_tree(rng, names, depth, room, headings):
    """Offers these names in an uneven tree, and adds the headings that it makes up to `headings`."""
    if len(names) <= room:
        return with_keys([{"name": name} for name in names])

    groups = [[name] for name in names[:room]]
    weights = [rng.choice([0.001, 1, 3]) for _ in groups]
    for name in names[room:]:
        has_room = [len(group) < room ** (depth - 1) for group in groups]
        rng.choices(groups, [weight * fits for weight, fits in zip(weights, has_room)])[0].append(name)

    choices = []
    for group in groups:
        if len(group) == 1:
            choices.append({"name": group[0]})
        else:
            headings.append(f"h{len(headings)}")
            choices.append({"name": headings[-1], "menu": random_tree(rng, group, depth - 1, room, headings)})
    return with_keys(choices)


def tight_bank(rng, size):
    depth = rng.choice([3, 4])
    room = next(room for room in itertools.count(2) if room**depth >= size)
    names, headings = [f"d{number}" for number in range(size)], []
    hidden = random_tree(rng, names, depth, room, headings)
    rows = random_calls(rng, names)

    def entry(name):
        elsewhere = [heading for heading in rng.sample(headings, rng.randint(1, 4)) if heading != name]
        return {"name": name, "seconds": rng.randint(15, 50) / 10, "approved_under": elsewhere}

    # The current menu is no help. Its headings are no longer approved, and it has the rarest calls first.
    rarest_first, width = [name for name, _ in reversed(rows)], len(FREE_KEYS)
    current = with_keys([
        {"name": f"old{at}", "menu": with_keys([{"name": name} for name in rarest_first[at : at + width]])}
        for at in range(0, size, width)
    ])
    bank = {
        "max_keys": room + 1,
        "max_depth": depth,
        "reserved_keys": [AGENT],
        "headings": [*map(entry, headings), *({"name": old["name"], "seconds": 9} for old in current)],
        "destinations": [*map(entry, names)],
        "menu": current,
    }

    items = model.entries(bank)
    approve(items, hidden)
    for choice, _, _, _ in model.walk(items, hidden):
        if "menu" in choice:
            items[choice["name"]]["max_keys"] = len(choice["menu"]) + 1

    assert not model.breaches(bank, hidden)
    assert model.total_ms(bank, rows, hidden) <= model.total_ms(bank, rows, current)
    return bank, rows, hidden


def check_that_the_search_makes_room():
    # The search for speed alone finds no menu for any of these.
    for size, seeds in {20: [8, 9], 30: [5, 10], 45: [4, 5], 60: [1, 2], 80: [1, 2], 100: [0, 1]}.items():
        for seed in seeds:
            bank, rows, _ = tight_bank(random.Random(seed), size)
            check_that_a_menu_is_found(f"{size} destinations, seed {seed}", bank, rows)


def check_that_one_unlucky_search_is_not_the_last():
    for size, seed in UNLUCKY:
        bank, rows, _ = tight_bank(random.Random(seed), size)
        check_that_a_menu_is_found(f"{size} destinations, seed {seed}", bank, rows)


def check_that_it_is_as_quick_as_the_hidden_one():
    for size, seed in [(45, 150), (45, 114), (30, 477)]:
        bank, rows, hidden = tight_bank(random.Random(seed), size)

        # The hidden menu is hard to beat if its shortest waits have the most calls.
        wait_ms = model.waits(bank, hidden)
        rows = list(zip(sorted(wait_ms, key=wait_ms.get), [count for _, count in rows]))

        menu = check_that_a_menu_is_found(f"{size} destinations, seed {seed}", bank, rows)
        excess = model.total_ms(bank, rows, menu) / model.total_ms(bank, rows, hidden) - 1
        assert excess <= 0, f"{size} destinations, seed {seed}: {excess:.1%} slower than the hidden menu"


if __name__ == "__main__":
    check_that_the_search_makes_room()
    check_that_one_unlucky_search_is_not_the_last()
    check_that_it_is_as_quick_as_the_hidden_one()
