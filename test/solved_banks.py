"""Makes banks of a real size whose best menu is known, without the program's help.

Each function returns a bank, its calls, and the least total of any menu that keeps its rules and
has no heading with one choice. Its current menu has none either."""
import itertools
import math

import model

AGENT = {"key": "0", "prompt": "To speak to an agent"}
FREE_KEYS = model.KEYPAD.replace("0", "")


def with_keys(choices):
    assert len(choices) <= len(FREE_KEYS)
    return [{"key": key} | choice for key, choice in zip(FREE_KEYS, choices)]


def random_calls(rng, names):
    """A few destinations get most of the calls."""
    skew = rng.choice([0.5, 1, 1.5])
    return [(name, int(10_000 / rank**skew)) for rank, name in enumerate(rng.sample(names, len(names)), 1)]


def approve(items, menu):
    for choice, under, _, _ in model.walk(items, menu):
        entry = items[choice["name"]]
        entry["approved_under"] = sorted({*entry["approved_under"], *under})


def planted(rng, size, keeps_rules):
    """A bank of two levels, in which the destinations' prompts have one length and the headings' another.

    If everything were approved, the best menu would give the shortest waits to the most calls, so
    only the pattern of its main menu has to be searched for. That menu is approved, along with a few
    other places for each destination. Approving less than everything can't make a quicker one."""
    least_room = next(room for room in itertools.count(1) if room * room >= size)
    room = min(least_room + rng.choice([0, 0, 1, 3]), len(FREE_KEYS))
    destination_ms, heading_ms = 100 * rng.randint(20, 35), 100 * rng.randint(15, 30)
    names, headings = [f"d{number}" for number in range(size)], [f"h{number}" for number in range(room)]
    rows = sorted(random_calls(rng, names), key=lambda row: -row[1])

    def shortest_waits(pattern):
        places, heard_ms = [], 0
        for position, is_heading in enumerate(pattern):
            heard_ms += heading_ms if is_heading else destination_ms
            lengths = range(1, room + 1) if is_heading else [0]
            places += [(heard_ms + length * destination_ms, position) for length in lengths]
        return sorted(places)[:size]

    def total_ms(pattern):
        return sum(count * wait_ms for (_, count), (wait_ms, _) in zip(rows, shortest_waits(pattern)))

    patterns = itertools.product([False, True], repeat=room)
    pattern = min((each for each in patterns if len(shortest_waits(each)) == size), key=total_ms)
    best = []
    for position, is_heading in enumerate(pattern):
        there = [{"name": name} for (name, _), (_, at) in zip(rows, shortest_waits(pattern)) if at == position]
        best += [{"name": headings[position], "menu": with_keys(there)}] if is_heading and there else there

    rng.shuffle(names)
    rng.shuffle(headings)
    current = with_keys([
        {"name": heading, "menu": with_keys([{"name": name} for name in names[at::room]])}
        for at, heading in enumerate(headings)
    ])
    extra = rng.choice([0, 1, 2] if keeps_rules else [1, 2])
    bank = {
        "max_keys": room + 1,
        "max_depth": 2,
        "reserved_keys": [AGENT],
        "headings": [{"name": name, "seconds": heading_ms / 1000, "approved_under": []} for name in headings],
        "destinations": [
            {"name": name, "seconds": destination_ms / 1000, "approved_under": rng.sample(headings, extra)}
            for name in names
        ],
        "menu": current,
    }
    approve(model.entries(bank), with_keys(best) + (current if keeps_rules else []))
    assert not model.breaches(bank, with_keys(best)) and not model.one_choice_headings(bank, with_keys(best))
    assert model.total_ms(bank, rows, with_keys(best)) == total_ms(pattern)
    return bank, rows, total_ms(pattern)


def menu_ms(choices):
    """The least time that's spent in one menu, given each choice's length and calls. That puts the most
    calls for each second first, which src/model.tests doesn't assume."""
    total_ms, heard_ms = 0, 0
    for length_ms, calls in sorted(choices, key=lambda choice: -choice[1] / choice[0]):
        heard_ms += length_ms
        total_ms += heard_ms * calls
    return total_ms


def department_items(rng, top, subheadings, destinations, approval_chance, tenths, max_keys, heading_tenths=None):
    """Makes up the entries of a department, in which everything is approved under the heading `top`.

    The last three arguments are ranges. A prompt lasts `tenths` of a second, unless headings have their own."""
    items = {}
    for name in [top, *subheadings, *destinations]:
        approved = [top] + [heading for heading in subheadings if heading != name and rng.random() < approval_chance]
        items[name] = {"name": name, "seconds": rng.randint(*tenths) / 10, "approved_under": approved * (name != top)}
        if name not in destinations:
            if heading_tenths:
                items[name]["seconds"] = rng.randint(*heading_tenths) / 10
            items[name]["max_keys"] = rng.randint(*max_keys)
    return items


def approved_routes(items, top, destinations):
    """Lists each destination's ways from a department's heading, as names, with at most three levels below it."""
    subheadings = [name for name in items if name not in destinations and name != top]
    middles = [middle for levels in range(3) for middle in itertools.permutations(subheadings, levels)]

    def is_approved(route):
        return all(set(route[:at]) <= set(items[name]["approved_under"]) for at, name in enumerate(route))

    return {name: [route for middle in middles if is_approved(route := (top, *middle, name))] for name in destinations}


def least_total_ms(items, rows, top, kept=()):
    """Tries every place for each item under the heading `top`, with at most three levels below it.

    `kept` has the routes of any destinations that have to stay where they are."""
    calls, lengths = dict(rows), {name: model.prompt_ms(entry) for name, entry in items.items()}
    destinations = sorted(calls, key=lambda name: -calls[name])
    routes = approved_routes(items, top, destinations) | {route[-1]: [route] for route in kept}

    def place(left, menus, best_ms):
        offered = [name for callers in menus.values() for name in callers]
        is_overfull = any(len(callers) + 1 > items[heading]["max_keys"] for heading, callers in menus.items())
        if is_overfull or len(set(offered)) < len(offered):
            return best_ms

        # Placing a destination adds at least its own prompt, and shortens nobody's wait.
        at_least_ms = sum(calls[name] * lengths[name] for name in left) + sum(
            menu_ms([(lengths[name], count) for name, count in callers.items()]) for callers in menus.values()
        )
        if at_least_ms >= best_ms or sum(len(callers) == 1 for callers in menus.values()) > len(left):
            return best_ms
        if not left:
            return at_least_ms

        for route in routes[left[0]]:
            grown = {heading: dict(callers) for heading, callers in menus.items()}
            for heading, name in itertools.pairwise(route):
                callers = grown.setdefault(heading, {})
                callers[name] = callers.get(name, 0) + calls[left[0]]
            best_ms = place(left[1:], grown, best_ms)
        return best_ms

    return place(destinations, {}, math.inf)


def department(rng, top, size):
    """Returns a heading's choice, its items, their calls and the least time that's spent below it."""
    subheadings = [f"{top}.h{number}" for number in range(3)]
    names = [f"{top}.d{number}" for number in range(size)]
    items = department_items(rng, top, subheadings, names, approval_chance=0.5, tenths=(5, 60), max_keys=(4, 7))
    choice = {"name": top, "reserved": True, "menu": with_keys([
        {"name": heading, "menu": with_keys([{"name": name} for name in names[at::3]])}
        for at, heading in enumerate(subheadings)
    ])}
    approve(items, with_keys([choice]))
    rows = random_calls(rng, names)
    return choice, items, rows, least_total_ms(items, rows, top)


def departments(rng, size):
    """A bank of four levels, whose prompts and limits vary, and whose headings can go under each other.

    Its main menu is full of reserved headings, and no choice is approved outside its own. So each
    of those departments can be solved by itself, by trying everything."""
    count = min(size // 6, len(FREE_KEYS))
    parts = [department(rng, f"t{number}", len(range(number, size, count))) for number in range(count)]
    items = {name: entry for _, items, _, _ in parts for name, entry in items.items()}
    rows = [row for _, _, rows, _ in parts for row in rows]
    bank = {
        "max_keys": count + 1,
        "max_depth": 4,
        "reserved_keys": [AGENT],
        "headings": [entry for entry in items.values() if "max_keys" in entry],
        "destinations": [entry for entry in items.values() if "max_keys" not in entry],
        "menu": with_keys([choice for choice, _, _, _ in parts]),
    }

    tops = [(model.prompt_ms(items[choice["name"]]), sum(dict(rows).values())) for choice, _, rows, _ in parts]
    return bank, rows, menu_ms(tops) + sum(below_ms for _, _, _, below_ms in parts)


def worthwhile(options):
    """Of these pairs of relearned calls and time, keeps each that's quicker than all the cheaper ones."""
    kept = []
    for calls, time_ms in sorted(options):
        if not kept or time_ms < kept[-1][1]:
            kept.append((calls, time_ms))
    return kept


def stages(bank, rows):
    """Lists the least total for each number of relearned calls, in a bank that `departments` made.

    Each department is solved for every set of its destinations that could keep their routes. None of
    its menus can run out of free keys before it's full."""
    items, calls = model.entries(bank), dict(rows)
    tops, options = [], [(0, 0)]
    for choice in bank["menu"]:
        top = choice["name"]
        own_items = {name: entry for name, entry in items.items() if name.split(".")[0] == top}
        own_rows = [(name, count) for name, count in rows if name in own_items]
        routes = [(*stop.under, name) for stop in model.walk(items, [choice]) if (name := stop.choice["name"]) in calls]
        own_calls = sum(count for _, count in own_rows)
        own = worthwhile(
            (own_calls - sum(calls[route[-1]] for route in kept), least_total_ms(own_items, own_rows, top, kept))
            for size in range(len(routes) + 1)
            for kept in itertools.combinations(routes, size)
        )
        options = worthwhile((a + b, a_ms + b_ms) for a, a_ms in options for b, b_ms in own)
        tops.append((model.prompt_ms(items[top]), own_calls))
    return [(relearned, menu_ms(tops) + below_ms) for relearned, below_ms in options]
