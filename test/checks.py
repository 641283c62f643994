"""Checks a run's report, messages and saved file against what model.py makes of its two files."""
from collections import Counter
from fractions import Fraction

import program
from model import (
    breaches, calls_to, entries, free_keys, is_unchanged, known_keys, menus_by_heading, one_choice_headings, prompt_ms,
    reached_by, relearned_calls, retired_after, retired_keys, routes, rules, total_ms, waits, walk, with_move,
    without_marks,
)
from report import parse_report


def run_and_check(bank, rows, relearn=None):
    """Makes every check of a run. Returns the saved file, or None if no menu was found."""
    ended, saved = program.run(bank, rows, relearn)
    messages, counted = ended.stderr.splitlines(), dict(rows)
    for name in (entry["name"] for entry in bank["destinations"] if entry["name"] not in counted):
        assert messages and f'"{name}" has no row' in messages.pop(0), f"nobody is told that {name} has no row"

    if ended.returncode == 1:
        assert not ended.stdout and breaches(bank, bank["menu"]), "a menu that keeps the rules was refused"
        assert len(messages) == 1 and ("--relearn" in messages[0]) == (relearn is not None), messages
        assert saved == bank, "a run that failed changed the file"
        return None
    assert (ended.returncode, messages) == (0, []), ended

    report = parse_report(bank, ended.stdout)
    check_menu(bank, rows, report.menu)
    check_averages(bank, rows, report)
    check_delays(bank, rows, report)
    check_key_changes(bank, rows, report)
    check_saved_file(bank, saved, report.menu, relearn)
    check_that_no_menu_is_needless(bank, rows, report.menu, relearn)
    if relearn is not None:
        check_relearning(bank, rows, report.menu, relearn)
    return saved


def check_that_a_menu_is_found(case, bank, rows, relearn=None):
    """Makes every check of a run on a bank that's known to have a menu, and returns the new one."""
    saved = run_and_check(bank, rows, relearn)
    assert saved, f"{case}: exit code 1 wasn't deserved"
    return saved["menu"]


def check_menu(bank, rows, menu):
    """It has to keep the rules, be no slower, and only differ from the current one for a reason."""
    assert not breaches(bank, menu), breaches(bank, menu)

    before_ms, after_ms = total_ms(bank, rows, bank["menu"]), total_ms(bank, rows, menu)
    assert after_ms <= before_ms, "the calls listen for longer"
    has_fewer = len(one_choice_headings(bank, menu)) < len(one_choice_headings(bank, bank["menu"]))
    is_gain = after_ms < before_ms or has_fewer
    assert is_gain or is_unchanged(bank, menu) or breaches(bank, bank["menu"]), "it changed for no gain"


def check_averages(bank, rows, report):
    count = calls_to(rows).total()
    before_ms, after_ms = total_ms(bank, rows, bank["menu"]), total_ms(bank, rows, report.menu)
    assert report.averages == [
        [f"Average wait over {number_of_calls(count)}"],
        ["Current menu", seconds((2 * before_ms + count) // (2 * count))],
        ["New menu", seconds((2 * after_ms + count) // (2 * count))],
    ] + [["No quicker menu was found, so it's unchanged."]] * is_unchanged(bank, report.menu), report.averages


def check_delays(bank, rows, report):
    calls, before, after = calls_to(rows), waits(bank, bank["menu"]), waits(bank, report.menu)
    slower = [
        [name, f"{calls[name]:,}", seconds(before[name]), seconds(after[name])]
        for name in (entry["name"] for entry in bank["destinations"])
        if after[name] > before[name]
    ]
    table = [["Destinations that take longer to reach"], ["Destination", "Calls", "Current", "New"], *slower]
    assert report.delays == (table if slower else [["No destination takes longer to reach."]]), report.delays


def check_key_changes(bank, rows, report):
    calls, menu = calls_to(rows), report.menu
    old, new = routes(bank, bank["menu"]), routes(bank, menu)
    changed = [entry["name"] for entry in bank["destinations"] if old[entry["name"]] != new[entry["name"]]]
    changed_calls, count = relearned_calls(bank, rows, menu), calls.total()
    table = [
        [f"Keys change for {changed_calls:,} of {number_of_calls(count)} ({-(-100 * changed_calls // count)}%)"],
        ["Destination", "Calls", "Current", "New", "Old keys reach"],
        *([name, f"{calls[name]:,}", "-".join(old[name]), "-".join(new[name]), reached_by(menu, old[name])]
          for name in changed),
    ]
    assert report.key_changes == (table if changed else [["No destination's keys change."]]), report.key_changes


def check_saved_file(bank, saved, menu, relearn):
    assert without_marks(saved["menu"]) == without_marks(menu), "the saved menu isn't the printed one"
    assert rules(saved) == rules(bank), "the saved rules differ"
    assert retired_keys(saved) == ({} if relearn is None else retired_after(bank, menu)), "the retired keys"


def check_that_no_menu_is_needless(bank, rows, menu, relearn):
    """Tries to be rid of each menu with one choice, by dropping its heading or giving it a second."""
    left = one_choice_headings(bank, menu)
    assert breaches(bank, bank["menu"]) or len(left) <= len(one_choice_headings(bank, bank["menu"])), left

    items = entries(bank)
    stops = {stop.choice["name"]: stop for stop in walk(items, menu)}
    allowed_calls = Fraction(100 if relearn is None else relearn, 100) * sum(count for _, count in rows)
    for heading in left:
        above, only = stops[heading].under, stops[heading].choice["menu"][0]["name"]
        approved = {name for name in stops if heading in items[name].get("approved_under", [])} - {*above, only}
        for name, to in [(only, above[-1] if above else None)] + [(name, heading) for name in sorted(approved)]:
            other = with_move(bank, menu, name, to, relearn)
            assert not (
                other
                and not breaches(bank, other)
                and len(one_choice_headings(bank, other)) < len(left)
                and total_ms(bank, rows, other) <= total_ms(bank, rows, bank["menu"])
                and relearned_calls(bank, rows, other) <= allowed_calls
            ), f"{heading} needn't have one choice, since {name} could move"


def check_relearning(bank, rows, menu, percent):
    """Checks what --relearn promises, and that each menu is in its quickest order."""
    assert 100 * relearned_calls(bank, rows, menu) <= percent * sum(count for _, count in rows), "too much is new"
    for name, route in routes(bank, bank["menu"]).items():
        assert reached_by(menu, route) in (f"-> {name}", "nothing"), f"the keys for {name} lead elsewhere"

    items, today, calls = entries(bank), menus_by_heading(bank, bank["menu"]), Counter()
    above = {stop.choice["name"]: stop.under for stop in walk(items, menu)}
    for name, count in rows:
        calls.update(dict.fromkeys([*above[name], name], count))

    for heading, choices in menus_by_heading(bank, menu).items():
        known = {choice["name"]: choice["key"] for choice in today.get(heading, [])}
        free = iter(free_keys(bank, known_keys(bank, heading)))
        for choice in choices:
            assert choice["key"] == (known.get(choice["name"]) or next(free, None)), f"the key of {choice['name']}"
        rates = [Fraction(calls[choice["name"]], prompt_ms(items[choice["name"]])) for choice in choices]
        assert rates == sorted(rates, reverse=True), f"the order under {heading}"


def seconds(ms):
    return f"{ms // 1000}.{ms % 1000:03} s"


def number_of_calls(count):
    return f"{count:,} {'call' if count == 1 else 'calls'}"
