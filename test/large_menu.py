#!/usr/bin/env python3
"""Runs the built program, $PROGRAM, on a menu of 504 destinations. It then goes through the printed
script as a caller would, and checks each rule and each figure against what it hears."""
import random

import model
from checks import check_that_a_menu_is_found

MAX_KEYS, MAX_DEPTH = 10, 4
rng = random.Random(1)
headings, destinations = [], []


def define(entries, name, approved_under):
    entries.append({"name": name, "seconds": rng.randint(1500, 5000) / 1000, "approved_under": approved_under})


def build_menu(under, widths):
    menu = []
    for key in range(1, widths[0] + 1):
        name = f"{under[-1] if under else 'topic'}.{key}"
        choice = {"key": str(key), "name": name, "reserved": name in ("topic.3", "topic.3.2", "topic.3.2.1")}
        if len(widths) > 1:
            define(headings, name, under + ["other"])
            choice["menu"] = build_menu(under + [name], widths[1:])
        else:
            define(destinations, name, under + ["other", f"topic.{rng.randint(1, 9)}"])
        menu.append(choice)
    return menu


define(headings, "other", [])
current = build_menu([], [9, 8, 7])
ranked = rng.sample(destinations, len(destinations))
rows = [(entry["name"], 100_000 // rank**2) for rank, entry in enumerate(ranked, 1)]
bank = {
    "max_keys": MAX_KEYS,
    "max_depth": MAX_DEPTH,
    "reserved_keys": [{"key": "0", "prompt": "To speak to an agent"}],
    "headings": headings,
    "destinations": destinations,
    "menu": current,
}

menu = check_that_a_menu_is_found("with no limit", bank, rows)
assert model.total_ms(bank, rows, menu) < model.total_ms(bank, rows, current) / 3

before, after = model.waits(bank, current), model.waits(bank, menu)
assert any(after[name] > before[name] for name in before), "the list of delays wasn't tried"

# A tenth of the calls may have new keys, which buys only a part of that saving.
staged_ms = model.total_ms(bank, rows, check_that_a_menu_is_found("at 10%", bank, rows, relearn=10))
assert model.total_ms(bank, rows, menu) < staged_ms < model.total_ms(bank, rows, current) / 3
