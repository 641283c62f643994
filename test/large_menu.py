#!/usr/bin/env python3
"""Runs the built program, $PROGRAM, on a menu of 504 destinations. It then goes through the printed
script as a caller would, and checks each rule and each figure against what it hears."""
import json
import os
import random
import re
import subprocess

MAX_KEYS, MAX_DEPTH = 10, 4
rng = random.Random(1)
headings, destinations = [], []


def define(entries, name, approved_under):
    entries.append({"name": name, "seconds": rng.randint(1500, 5000) / 1000, "approved_under": approved_under})


def build_menu(under, widths):
    menu = []
    for key in range(1, widths[0] + 1):
        name = f"{under[-1] if under else 'topic'}.{key}"
        choice = {"key": str(key), "name": name, "reserved": name in ("topic.3", "topic.3.2", "topic.3.2.1")}
        if len(widths) > 1:
            define(headings, name, under + ["other"])
            choice["menu"] = build_menu(under + [name], widths[1:])
        else:
            define(destinations, name, under + ["other", f"topic.{rng.randint(1, 9)}"])
        menu.append(choice)
    return menu


define(headings, "other", [])
current = build_menu([], [9, 8, 7])
items = {entry["name"]: entry for entry in headings + destinations}
ranked = rng.sample(destinations, len(destinations))
calls = {entry["name"]: 100_000 // rank**2 for rank, entry in enumerate(ranked, 1)}

with open("menu.json", "w") as file:
    json.dump({
        "max_keys": MAX_KEYS,
        "max_depth": MAX_DEPTH,
        "reserved_keys": [{"key": "0", "prompt": "To speak to an agent"}],
        "headings": headings,
        "destinations": destinations,
        "menu": current,
    }, file)
with open("calls.csv", "w") as file:
    file.write("destination,calls\n" + "".join(f"{name},{count}\n" for name, count in calls.items()))

report = subprocess.check_output([os.environ["PROGRAM"], "menu.json", "calls.csv"], text=True)
*scripts, averages, delays = [section.splitlines() for section in report.split("\n\n")]
script_by_title = {lines[0].split(":")[0]: lines[1:] for lines in scripts}


def read_script(title):
    *lines, last = script_by_title.pop(title)
    assert last == "  To speak to an agent, press 0."
    menu = []
    for line in lines:
        name, key, target = re.fullmatch(r"  For (\S+), press (.)\. +-> (.+)", line).groups()
        menu.append({"key": key, "name": name} | ({} if target == name else {"menu": read_script(target)}))
    keys = [choice["key"] for choice in menu] + ["0"]
    assert len(set(keys)) == len(keys) <= MAX_KEYS
    return menu


def dial(menu, under=(), pressed="", heard_ms=0):
    """Yields each destination with its headings, its keys and the wait for it."""
    for choice in menu:
        heard_ms += round(items[choice["name"]]["seconds"] * 1000)
        if "menu" in choice:
            yield from dial(choice["menu"], under + (choice["name"],), pressed + choice["key"], heard_ms)
        else:
            yield choice["name"], under, pressed + choice["key"], heard_ms


def seconds(ms):
    return f"{ms // 1000}.{ms % 1000:03}"


def average_ms(waits):
    total, count = sum(waits[name] * calls[name] for name in calls), sum(calls.values())
    return (2 * total + count) // (2 * count)


routes = list(dial(read_script("Main menu")))
assert not script_by_title, "no key leads to these menus"
assert sorted(name for name, *_ in routes) == sorted(calls)
for name, under, pressed, _ in routes:
    assert set(under) <= set(items[name]["approved_under"]) and len(pressed) <= MAX_DEPTH
    assert (name == "topic.3.2.1") == (pressed == "321")

before = {name: wait for name, _, _, wait in dial(current)}
after = {name: wait for name, _, _, wait in routes}
assert [line.split()[-2] for line in averages[1:]] == [seconds(average_ms(before)), seconds(average_ms(after))]
assert average_ms(after) < average_ms(before) / 3

slower = [name for name in calls if after[name] > before[name]]
assert slower and sorted(line.split() for line in delays[2:]) == sorted(
    [name, f"{calls[name]:,}", seconds(before[name]), "s", seconds(after[name]), "s"] for name in slower
)
