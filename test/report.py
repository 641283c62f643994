"""Parses a printed report."""
import re
from collections import namedtuple

import model

# The script as a menu file would have it, and then the cells of each table, by row.
Report = namedtuple("Report", "menu averages delays key_changes")


def parse_report(bank, text):
    *script, averages, delays, key_changes = [section.splitlines() for section in text.split("\n\n")]
    return Report(parse_script(bank, script), cells(averages), cells(delays), cells(key_changes))


def parse_script(bank, sections):
    """Returns the menu that a script describes. Its prompts and its reserved keys have to be the bank's."""
    items = model.entries(bank)
    pages = {title.split(": ")[0]: (title.partition(": ")[2], lines) for title, *lines in sections}
    assert len(pages) == len(sections), "two menus have one title"
    closing = [f"  {entry['prompt']}, press {entry['key']}." for entry in bank["reserved_keys"]]

    def parse_page(label, route):
        heading, lines = pages.pop(label)
        end = len(lines) - len(closing)
        assert lines[end:] == closing, f"{label} doesn't end with the reserved keys"
        menu = []
        for line in lines[:end]:
            prompt, key, target = re.fullmatch(r"  (.+), press (.)\.  +-> (.+)", line).groups()
            choice = {"key": key, "name": target}
            if target == "Menu " + "-".join(route + key):
                choice["name"], choice["menu"] = parse_page(target, route + key)
            assert key in model.KEYPAD and prompt == items[choice["name"]].get("prompt", f"For {choice['name']}"), line
            menu.append(choice)
        return heading, menu

    _, menu = parse_page("Main menu", "")
    assert not pages, f"no key leads to {list(pages)}"
    return menu


def cells(lines):
    return [re.split(r"  +", line.strip()) for line in lines]
