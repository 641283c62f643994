"""Runs the built program, $PROGRAM, and goes through its report as a caller would.

A bank is the contents of a menu file, and its calls are rows of (destination, count). The checks are
written from SPEC.md, NOTES.md and README.md, and know only the files and the printed text."""
import copy
import csv
import json
import os
import re
import subprocess
import tempfile
from collections import Counter, namedtuple
from fractions import Fraction

KEYPAD = "1234567890*#"

# A choice as a caller meets it: the headings above it, the keys to it, and the wait for it.
Stop = namedtuple("Stop", "choice under pressed wait_ms")


def run(bank, rows, relearn=None):
    """Returns how the program ended, and what the menu file holds once the new menu is saved over it."""
    with tempfile.TemporaryDirectory(dir=".") as folder:
        paths = [f"{folder}/menu.json", f"{folder}/calls.csv"]
        with open(paths[0], "w", encoding="utf-8") as file:
            json.dump(bank, file, ensure_ascii=False)
        with open(paths[1], "w", encoding="utf-8", newline="") as file:
            csv.writer(file).writerows([("destination", "calls"), *rows])
        options = ["--save", paths[0]] + ([] if relearn is None else ["--relearn", str(relearn)])
        ended = subprocess.run([os.environ["PROGRAM"], *paths, *options], capture_output=True, encoding="utf-8")
        with open(paths[0], encoding="utf-8") as file:
            return ended, json.load(file)


def entries(bank):
    return {entry["name"]: entry for entry in bank["headings"] + bank["destinations"]}


def prompt_ms(entry):
    return round(entry["seconds"] * 1000)


def dial(items, menu, under=(), pressed="", heard_ms=0):
    """Yields a Stop for each heading and destination."""
    for choice in menu:
        heard_ms += prompt_ms(items[choice["name"]])
        yield Stop(choice, under, pressed + choice["key"], heard_ms)
        yield from dial(items, choice.get("menu", []), under + (choice["name"],), pressed + choice["key"], heard_ms)


def waits(bank, menu):
    return {stop.choice["name"]: stop.wait_ms for stop in dial(entries(bank), menu) if "menu" not in stop.choice}


def routes(bank, menu):
    return {stop.choice["name"]: stop.pressed for stop in dial(entries(bank), menu) if "menu" not in stop.choice}


def reached_by(menu, keys):
    """Says where these keys lead, in the report's words."""
    for key in keys:
        choice = next((choice for choice in menu if choice["key"] == key), None)
        if not choice:
            return "nothing"
        if "menu" not in choice:
            return f"-> {choice['name']}"
        menu = choice["menu"]
    return "-> Menu " + "-".join(keys)


def total_ms(bank, rows, menu):
    wait_ms = waits(bank, menu)
    return sum(count * wait_ms[name] for name, count in rows)


def breaches(bank, menu):
    """Lists the ways in which a menu breaks the bank's rules."""
    items = entries(bank)
    stops = list(dial(items, menu))
    found = []
    if sorted(waits(bank, menu)) != sorted(entry["name"] for entry in bank["destinations"]):
        found.append("the destinations differ")
    if len({stop.choice["name"] for stop in stops}) < len(stops):
        found.append("something is offered twice")

    for choice, under, pressed, _ in stops:
        if not set(under) <= set(items[choice["name"]].get("approved_under", [])):
            found.append(f"{choice['name']} isn't approved under {under}")
        if len(pressed) > bank["max_depth"]:
            found.append(f"{choice['name']} is too deep")

    submenus = [(stop.choice["menu"], items[stop.choice["name"]]) for stop in stops if "menu" in stop.choice]
    for choices, heading in [(menu, {})] + submenus:
        keys = [choice["key"] for choice in choices + bank["reserved_keys"]]
        if not choices or not len(set(keys)) == len(keys) <= heading.get("max_keys", bank["max_keys"]):
            found.append(f"{heading.get('name', 'the main menu')} has the keys {keys}")

    leads_to = {stop.pressed: stop.choice["name"] for stop in stops}
    for choice, _, pressed, _ in dial(items, bank["menu"]):
        if choice.get("reserved") and leads_to.get(pressed) != choice["name"]:
            found.append(f"{pressed} no longer leads to {choice['name']}")
    return found


def menus_by_heading(bank, menu):
    submenus = {stop.choice["name"]: stop.choice.get("menu") for stop in dial(entries(bank), menu)}
    return {name: choices for name, choices in ({None: menu} | submenus).items() if choices}


def one_choice_headings(bank, menu):
    return [name for name, choices in menus_by_heading(bank, menu).items() if name and len(choices) == 1]


def relearned_calls(bank, rows, menu):
    old, new = routes(bank, bank["menu"]), routes(bank, menu)
    return sum(count for name, count in rows if old[name] != new[name])


def retired_keys(bank):
    """Returns each list in a menu file by its heading, which is None for the main menu."""
    holders = {None: bank} | {stop.choice["name"]: stop.choice for stop in dial(entries(bank), bank["menu"])}
    return {name: holder["retired_keys"] for name, holder in holders.items() if "retired_keys" in holder}


def known_keys(bank, heading):
    """The keys that callers may remember in a heading's menu."""
    today = menus_by_heading(bank, bank["menu"]).get(heading, [])
    return [choice["key"] for choice in today] + retired_keys(bank).get(heading, [])


def free_keys(bank, taken):
    return [key for key in KEYPAD if key not in taken + [entry["key"] for entry in bank["reserved_keys"]]]


def retired_after(bank, menu):
    lists = {
        heading: sorted({*known_keys(bank, heading)} - {choice["key"] for choice in choices}, key=KEYPAD.index)
        for heading, choices in menus_by_heading(bank, menu).items()
    }
    return {heading: keys for heading, keys in lists.items() if keys}


def check_relearning(bank, rows, menu, percent):
    """Checks what --relearn promises, and that each menu is in its quickest order."""
    assert 100 * relearned_calls(bank, rows, menu) <= percent * sum(count for _, count in rows), "too much is new"
    for name, route in routes(bank, bank["menu"]).items():
        assert reached_by(menu, route) in (f"-> {name}", "nothing"), f"the keys for {name} lead elsewhere"

    items, today, calls = entries(bank), menus_by_heading(bank, bank["menu"]), Counter()
    above = {stop.choice["name"]: stop.under for stop in dial(items, menu)}
    for name, count in rows:
        calls.update(dict.fromkeys([*above[name], name], count))

    for heading, choices in menus_by_heading(bank, menu).items():
        known = {choice["name"]: choice["key"] for choice in today.get(heading, [])}
        free = iter(free_keys(bank, known_keys(bank, heading)))
        for choice in choices:
            assert choice["key"] == (known.get(choice["name"]) or next(free, None)), f"the key of {choice['name']}"
        rates = [Fraction(calls[choice["name"]], prompt_ms(items[choice["name"]])) for choice in choices]
        assert rates == sorted(rates, reverse=True), f"the order under {heading}"


def with_move(bank, menu, name, heading, relearn):
    """Returns a copy in which a choice has moved to a heading's menu, or None if there's no key for it.

    It takes the place of its own heading if that's there and has nothing else, and otherwise goes last."""
    menu = copy.deepcopy(menu)
    menus = menus_by_heading(bank, menu)
    source, choice = next((choices, each) for choices in menus.values() for each in choices if each["name"] == name)
    source.remove(choice)
    target = menus[heading]
    at = next((at for at, each in enumerate(target) if each.get("menu") == []), len(target))
    del target[at : at + 1]

    today = [] if relearn is None else menus_by_heading(bank, bank["menu"]).get(heading, [])
    taken = [each["key"] for each in target] + ([] if relearn is None else known_keys(bank, heading))
    keys = [each["key"] for each in today if each["name"] == name] + free_keys(bank, taken)
    if not keys:
        return None
    target.insert(at, choice | {"key": keys[0]})
    return menu


def check_that_no_menu_is_needless(bank, rows, menu, relearn):
    """Tries to be rid of each menu with one choice, by dropping its heading or giving it a second."""
    left = one_choice_headings(bank, menu)
    assert breaches(bank, bank["menu"]) or len(left) <= len(one_choice_headings(bank, bank["menu"])), left

    items = entries(bank)
    stops = {stop.choice["name"]: stop for stop in dial(items, menu)}
    allowed_calls = Fraction(100 if relearn is None else relearn, 100) * sum(count for _, count in rows)
    for heading in left:
        above, only = stops[heading].under, stops[heading].choice["menu"][0]["name"]
        approved = {name for name in stops if heading in items[name].get("approved_under", [])} - {*above, only}
        for name, to in [(only, above[-1] if above else None)] + [(name, heading) for name in sorted(approved)]:
            other = with_move(bank, menu, name, to, relearn)
            assert not (
                other
                and not breaches(bank, other)
                and len(one_choice_headings(bank, other)) < len(left)
                and total_ms(bank, rows, other) <= total_ms(bank, rows, bank["menu"])
                and relearned_calls(bank, rows, other) <= allowed_calls
            ), f"{heading} needn't have one choice, since {name} could move"


def read_script(bank, sections):
    """Returns the menu that a script describes, in the form of a menu file's."""
    items = entries(bank)
    pages = {title.split(": ")[0]: (title.partition(": ")[2], lines) for title, *lines in sections}
    assert len(pages) == len(sections), "two menus have one title"
    closing = [f"  {entry['prompt']}, press {entry['key']}." for entry in bank["reserved_keys"]]

    def read_page(label, route):
        heading, lines = pages.pop(label)
        end = len(lines) - len(closing)
        assert lines[end:] == closing, f"{label} doesn't end with the reserved keys"
        menu = []
        for line in lines[:end]:
            prompt, key, target = re.fullmatch(r"  (.+), press (.)\.  +-> (.+)", line).groups()
            choice = {"key": key, "name": target}
            if target == "Menu " + "-".join(route + key):
                choice["name"], choice["menu"] = read_page(target, route + key)
            assert key in KEYPAD and prompt == items[choice["name"]].get("prompt", f"For {choice['name']}"), line
            menu.append(choice)
        return heading, menu

    _, menu = read_page("Main menu", "")
    assert not pages, f"no key leads to {list(pages)}"
    return menu


def seconds(ms):
    return f"{ms // 1000}.{ms % 1000:03} s"


def cells(lines):
    return [re.split(r"  +", line.strip()) for line in lines]


def without_marks(menu):
    return [(choice["key"], choice["name"], without_marks(choice.get("menu", []))) for choice in menu]


def rules(bank):
    """All that a menu file says apart from its current menu and retired keys, with the defaults filled in."""
    def filled(entry):
        return {"prompt": f"For {entry['name']}", "approved_under": []} | entry

    stops = dial(entries(bank), bank["menu"])
    return bank | {
        "retired_keys": None,
        "headings": [*map(filled, bank["headings"])],
        "destinations": [*map(filled, bank["destinations"])],
        "menu": {(stop.choice["name"], stop.under, stop.pressed) for stop in stops if stop.choice.get("reserved")},
    }


def check_report(bank, rows, report):
    """Checks each rule and each figure against what a caller hears, and returns the new menu."""
    *script, averages, delays, key_changes = [section.splitlines() for section in report.split("\n\n")]
    menu = read_script(bank, script)
    assert not breaches(bank, menu), breaches(bank, menu)

    before_ms, after_ms = total_ms(bank, rows, bank["menu"]), total_ms(bank, rows, menu)
    is_unchanged = without_marks(menu) == without_marks(bank["menu"])
    assert after_ms <= before_ms, "the calls listen for longer"
    is_gain = after_ms < before_ms or len(one_choice_headings(bank, menu)) < len(one_choice_headings(bank, bank["menu"]))
    assert is_gain or is_unchanged or breaches(bank, bank["menu"]), "it changed for no gain"

    calls = Counter()
    for name, count in rows:
        calls[name] += count
    count = sum(calls.values())
    all_calls = f"{count:,} {'call' if count == 1 else 'calls'}"
    assert cells(averages) == [
        [f"Average wait over {all_calls}"],
        ["Current menu", seconds((2 * before_ms + count) // (2 * count))],
        ["New menu", seconds((2 * after_ms + count) // (2 * count))],
    ] + [["No quicker menu was found, so it's unchanged."]] * is_unchanged, averages

    before, after = waits(bank, bank["menu"]), waits(bank, menu)
    slower = [
        [name, f"{calls[name]:,}", seconds(before[name]), seconds(after[name])]
        for name in (entry["name"] for entry in bank["destinations"])
        if after[name] > before[name]
    ]
    table = [["Destinations that take longer to reach"], ["Destination", "Calls", "Current", "New"], *slower]
    assert cells(delays) == (table if slower else [["No destination takes longer to reach."]]), delays

    old, new = routes(bank, bank["menu"]), routes(bank, menu)
    changed = [entry["name"] for entry in bank["destinations"] if old[entry["name"]] != new[entry["name"]]]
    changed_calls = relearned_calls(bank, rows, menu)
    table = [
        [f"Keys change for {changed_calls:,} of {all_calls} ({-(-100 * changed_calls // count)}%)"],
        ["Destination", "Calls", "Current", "New", "Old keys reach"],
        *([name, f"{calls[name]:,}", "-".join(old[name]), "-".join(new[name]), reached_by(menu, old[name])]
          for name in changed),
    ]
    assert cells(key_changes) == (table if changed else [["No destination's keys change."]]), key_changes
    return menu


def next_bank(bank, rows, relearn=None):
    """Returns the saved file, once it and the report have been checked, or None if no menu was found."""
    ended, saved = run(bank, rows, relearn)
    messages, counted = ended.stderr.splitlines(), dict(rows)
    for name in (entry["name"] for entry in bank["destinations"] if entry["name"] not in counted):
        assert messages and f'"{name}" has no row' in messages.pop(0), f"nobody is told that {name} has no row"

    if ended.returncode == 1:
        assert not ended.stdout and breaches(bank, bank["menu"]), "a menu that keeps the rules was refused"
        assert len(messages) == 1 and ("--relearn" in messages[0]) == (relearn is not None), messages
        assert saved == bank, "a run that failed changed the file"
        return None
    assert (ended.returncode, messages) == (0, []), ended
    menu = check_report(bank, rows, ended.stdout)
    assert without_marks(saved["menu"]) == without_marks(menu), "the saved menu isn't the printed one"
    assert rules(saved) == rules(bank), "the saved rules differ"
    assert retired_keys(saved) == ({} if relearn is None else retired_after(bank, menu)), "the retired keys"
    check_that_no_menu_is_needless(bank, rows, menu, relearn)
    if relearn is not None:
        check_relearning(bank, rows, menu, relearn)
    return saved


def new_menu(bank, rows, relearn=None):
    saved = next_bank(bank, rows, relearn)
    return saved and saved["menu"]
