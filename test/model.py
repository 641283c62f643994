"""Works out what callers hear in a menu, and whether it keeps a bank's rules.

A bank is the contents of a menu file, and its calls are rows of (destination, count). This is written from SPEC.md,
NOTES.md and README.md, and knows nothing of the program."""
import copy
from collections import Counter, namedtuple

KEYPAD = "1234567890*#"

# A choice as a caller meets it: the headings above it, the keys to it, and the wait for it.
Stop = namedtuple("Stop", "choice under pressed wait_ms")


def entries(bank):
    return {entry["name"]: entry for entry in bank["headings"] + bank["destinations"]}


def prompt_ms(entry):
    return round(entry["seconds"] * 1000)


def walk(items, menu, under=(), pressed="", heard_ms=0):
    """Goes through a whole menu, and yields a Stop for each heading and destination."""
    for choice in menu:
        heard_ms += prompt_ms(items[choice["name"]])
        yield Stop(choice, under, pressed + choice["key"], heard_ms)
        yield from walk(items, choice.get("menu", []), under + (choice["name"],), pressed + choice["key"], heard_ms)


def waits(bank, menu):
    return {stop.choice["name"]: stop.wait_ms for stop in walk(entries(bank), menu) if "menu" not in stop.choice}


def routes(bank, menu):
    return {stop.choice["name"]: stop.pressed for stop in walk(entries(bank), menu) if "menu" not in stop.choice}


def reached_by(menu, keys):
    """Says where these keys lead, in the report's words."""
    for key in keys:
        choice = next((choice for choice in menu if choice["key"] == key), None)
        if not choice:
            return "nothing"
        if "menu" not in choice:
            return f"-> {choice['name']}"
        menu = choice["menu"]
    return "-> Menu " + "-".join(keys)


def calls_to(rows):
    calls = Counter()
    for name, count in rows:
        calls[name] += count
    return calls


def total_ms(bank, rows, menu):
    wait_ms = waits(bank, menu)
    return sum(count * wait_ms[name] for name, count in rows)


def breaches(bank, menu):
    """Lists the ways in which a menu breaks the bank's rules."""
    items = entries(bank)
    stops = list(walk(items, menu))
    found = []
    if sorted(waits(bank, menu)) != sorted(entry["name"] for entry in bank["destinations"]):
        found.append("the destinations differ")
    if len({stop.choice["name"] for stop in stops}) < len(stops):
        found.append("something is offered twice")

    for choice, under, pressed, _ in stops:
        if not set(under) <= set(items[choice["name"]].get("approved_under", [])):
            found.append(f"{choice['name']} isn't approved under {under}")
        if len(pressed) > bank["max_depth"]:
            found.append(f"{choice['name']} is too deep")

    submenus = [(stop.choice["menu"], items[stop.choice["name"]]) for stop in stops if "menu" in stop.choice]
    for choices, heading in [(menu, {})] + submenus:
        keys = [choice["key"] for choice in choices + bank["reserved_keys"]]
        if not choices or not len(set(keys)) == len(keys) <= heading.get("max_keys", bank["max_keys"]):
            found.append(f"{heading.get('name', 'the main menu')} has the keys {keys}")

    leads_to = {stop.pressed: stop.choice["name"] for stop in stops}
    for choice, _, pressed, _ in walk(items, bank["menu"]):
        if choice.get("reserved") and leads_to.get(pressed) != choice["name"]:
            found.append(f"{pressed} no longer leads to {choice['name']}")
    return found


def menus_by_heading(bank, menu):
    submenus = {stop.choice["name"]: stop.choice.get("menu") for stop in walk(entries(bank), menu)}
    return {name: choices for name, choices in ({None: menu} | submenus).items() if choices}


def one_choice_headings(bank, menu):
    return [name for name, choices in menus_by_heading(bank, menu).items() if name and len(choices) == 1]


def relearned_calls(bank, rows, menu):
    old, new = routes(bank, bank["menu"]), routes(bank, menu)
    return sum(count for name, count in rows if old[name] != new[name])


def retired_keys(bank):
    """Returns each list in a menu file by its heading, which is None for the main menu."""
    holders = {None: bank} | {stop.choice["name"]: stop.choice for stop in walk(entries(bank), bank["menu"])}
    return {name: holder["retired_keys"] for name, holder in holders.items() if "retired_keys" in holder}


def known_keys(bank, heading):
    """The keys that callers may remember in a heading's menu."""
    today = menus_by_heading(bank, bank["menu"]).get(heading, [])
    return [choice["key"] for choice in today] + retired_keys(bank).get(heading, [])


def free_keys(bank, taken):
    return [key for key in KEYPAD if key not in taken + [entry["key"] for entry in bank["reserved_keys"]]]


def retired_after(bank, menu):
    lists = {
        heading: sorted({*known_keys(bank, heading)} - {choice["key"] for choice in choices}, key=KEYPAD.index)
        for heading, choices in menus_by_heading(bank, menu).items()
    }
    return {heading: keys for heading, keys in lists.items() if keys}


def with_move(bank, menu, name, heading, relearn):
    """Returns a copy in which a choice has moved to a heading's menu, or None if there's no key for it.

    It takes the place of its own heading if that's there and has nothing else, and otherwise goes last."""
    menu = copy.deepcopy(menu)
    menus = menus_by_heading(bank, menu)
    source, choice = next((choices, each) for choices in menus.values() for each in choices if each["name"] == name)
    source.remove(choice)
    target = menus[heading]
    at = next((at for at, each in enumerate(target) if each.get("menu") == []), len(target))
    del target[at : at + 1]

    today = [] if relearn is None else menus_by_heading(bank, bank["menu"]).get(heading, [])
    taken = [each["key"] for each in target] + ([] if relearn is None else known_keys(bank, heading))
    keys = [each["key"] for each in today if each["name"] == name] + free_keys(bank, taken)
    if not keys:
        return None
    target.insert(at, choice | {"key": keys[0]})
    return menu


def without_marks(menu):
    return [(choice["key"], choice["name"], without_marks(choice.get("menu", []))) for choice in menu]


def is_unchanged(bank, menu):
    return without_marks(menu) == without_marks(bank["menu"])


def rules(bank):
    """All that a menu file says apart from its current menu and retired keys, with the defaults filled in."""
    def filled(entry):
        return {"prompt": f"For {entry['name']}", "approved_under": []} | entry

    stops = walk(entries(bank), bank["menu"])
    return bank | {
        "retired_keys": None,
        "headings": [*map(filled, bank["headings"])],
        "destinations": [*map(filled, bank["destinations"])],
        "menu": {(stop.choice["name"], stop.under, stop.pressed) for stop in stops if stop.choice.get("reserved")},
    }
