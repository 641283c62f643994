#!/usr/bin/env python3
"""Checks that a script has the fewest menus with one choice, where there's little time to spend on that.

Each bank is joined from small departments, some far busier than others, that are solved by trying everything.
Its current menu is nearly the quickest, so most of these banks have to keep some menus with one choice."""
import itertools
import random
from collections import Counter, defaultdict, namedtuple

import model
from checks import check_that_a_menu_is_found
from solved_banks import AGENT, approved_routes, department_items, menu_ms, with_keys

# One way to arrange a department, with the time that's spent below its heading.
Script = namedtuple("Script", "time_ms one_choice_menus choice")
Department = namedtuple("Department", "top items calls scripts")


def all_scripts(top, items, calls):
    """Returns every script that keeps the rules, with the quickest first."""
    lengths = {name: model.prompt_ms(entry) for name, entry in items.items()}

    def choice(menus, name):
        callers = menus.get(name, {})
        order = sorted(callers, key=lambda each: -callers[each] / lengths[each])
        return {"name": name} | ({"menu": with_keys([choice(menus, each) for each in order])} if order else {})

    scripts = []
    for routes in itertools.product(*approved_routes(items, top, calls).values()):
        menus = defaultdict(Counter)
        for route in routes:
            for heading, name in itertools.pairwise(route):
                menus[heading][name] += calls[route[-1]]

        offered = [name for callers in menus.values() for name in callers]
        if len(set(offered)) == len(offered) and all(len(menus[name]) < items[name]["max_keys"] for name in menus):
            prompts = [[(lengths[name], count) for name, count in callers.items()] for callers in menus.values()]
            sizes = [*map(len, prompts)]
            scripts.append(Script(sum(map(menu_ms, prompts)), sizes.count(1), choice(menus, top)))
    return sorted(scripts, key=lambda script: script[:2])


def solved_department(rng, top):
    """Its headings are short and its destinations long, so hiding one under a heading often saves time."""
    subheadings = [f"{top}.h{number}" for number in range(rng.randint(1, 3))]
    busyness = rng.choice([1, 1, 30, 1000])
    calls = {f"{top}.d{number}": busyness * rng.randint(1, 9) for number in range(rng.randint(2, 5))}
    items = department_items(
        rng, top, subheadings, calls, approval_chance=0.6, tenths=(20, 90), max_keys=(4, 6), heading_tenths=(8, 30)
    )

    scripts = all_scripts(top, items, calls)
    return Department(top, items, calls, scripts) if scripts else solved_department(rng, top)


def joined_bank(rng):
    """Returns a bank, its calls, and the fewest menus with one choice in any script that's no slower."""
    parts = [solved_department(rng, f"t{number}") for number in range(rng.randint(2, 8))]
    parts.sort(key=lambda part: -sum(part.calls.values()) / model.prompt_ms(part.items[part.top]))

    # All the time that there is to spare comes from the quiet departments.
    current = [rng.choice(part.scripts[:3]) if max(part.calls.values()) < 10 else part.scripts[0] for part in parts]
    entries = [entry for part in parts for entry in part.items.values()]
    bank = {
        "max_keys": len(parts) + 1,
        "max_depth": 4,
        "reserved_keys": [AGENT],
        "headings": [entry for entry in entries if "max_keys" in entry],
        "destinations": [entry for entry in entries if "max_keys" not in entry],
        "menu": with_keys([script.choice | {"reserved": True} for script in current]),
    }

    # The least time for each number of menus with one choice. A dict keeps the last value for a key.
    least_ms = {0: 0}
    for part in parts:
        pairs = itertools.product(least_ms.items(), part.scripts)
        sums = [(count + script.one_choice_menus, time_ms + script.time_ms) for (count, time_ms), script in pairs]
        least_ms = dict(sorted(sums, reverse=True))

    current_ms = sum(script.time_ms for script in current)
    rows = [row for part in parts for row in part.calls.items()]
    return bank, rows, min(count for count, time_ms in least_ms.items() if time_ms <= current_ms)


def needless_menus(seed):
    bank, rows, fewest = joined_bank(random.Random(seed))
    menu = check_that_a_menu_is_found(f"seed {seed}", bank, rows)
    return len(model.one_choice_headings(bank, menu)) - fewest


if __name__ == "__main__":
    # Of the first 1,800 banks, a search of the whole menu at once leaves a needless one in these.
    hard = [128, 216, 241, 398, 492, 518, 692, 751, 1074, 1178, 1227, 1253, 1306, 1388, 1415, 1419, 1493, 1617, 1741]
    missed = [seed for seed in hard if needless_menus(seed)]
    assert not missed, f"a needless menu with one choice, for the seeds {missed}"
