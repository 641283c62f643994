"""Runs the built program, $PROGRAM, on a bank and its calls, as model.py describes them."""
import csv
import json
import os
import subprocess
import tempfile


def run(bank, rows, relearn=None):
    """Returns how the program ended, and what the menu file holds once the new menu is saved over it."""
    with tempfile.TemporaryDirectory(dir=".") as folder:
        paths = [f"{folder}/menu.json", f"{folder}/calls.csv"]
        with open(paths[0], "w", encoding="utf-8") as file:
            json.dump(bank, file, ensure_ascii=False)
        with open(paths[1], "w", encoding="utf-8", newline="") as file:
            csv.writer(file).writerows([("destination", "calls"), *rows])
        options = ["--save", paths[0]] + ([] if relearn is None else ["--relearn", str(relearn)])
        ended = subprocess.run([os.environ["PROGRAM"], *paths, *options], capture_output=True, encoding="utf-8")
        with open(paths[0], encoding="utf-8") as file:
            return ended, json.load(file)
