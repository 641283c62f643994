#!/usr/bin/env python3
"""Changes the menu file while the program runs, in each way and under each name, and checks that no edit is undone."""
import itertools
import os
import pathlib
import subprocess
import tempfile

BANK = pathlib.Path(__file__).parent / "banks" / "small"
MENU, CALLS, REPORT = ((BANK / name).read_text() for name in ["menu.json", "calls.csv", "report.out"])
EDITED = MENU.replace("a new PIN", "a NEW PIN")

# Stet itself says this of any save over a file that has a hard link.
HARD_LINK_REMARK = "A saved file had other names (hard links), which still have the old contents. (said once an hour)\n"

# Each pair is the name that's read and the name that's saved.
NAMES = [
    ("menu.json", "menu.json"),
    ("menu.json", "../bank/menu.json"),
    ("menu.json", "link.json"),
    ("link.json", "menu.json"),
    ("menu.json", "hard.json"),
    ("menu.json", "other.json"),
]


def keep_size_and_time(path):
    before = path.stat()
    path.write_text(EDITED)
    os.utime(path, ns=(before.st_atime_ns, before.st_mtime_ns))


def replace_with(text):
    def replace(path):
        path.with_suffix(".new").write_text(text)
        path.with_suffix(".new").rename(path)

    return replace


EDITS = {
    "rewritten, with the same size and time": keep_size_and_time,
    "added to": lambda path: path.write_text(MENU + "\n"),
    "emptied": lambda path: path.write_text(""),
    "replaced": replace_with(EDITED),
    "replaced by a copy": replace_with(MENU),
    "removed": pathlib.Path.unlink,
}


def contents(folder):
    return {path.name: path.read_text() for path in folder.iterdir() if path.is_file()}


def start(folder, menu, save, pipe):
    """Returns a run that has read its menu, and the pipe on which it's waiting for its calls."""
    os.mkfifo(folder / pipe)
    command = [os.environ["PROGRAM"], menu, pipe, "--save", save]
    run = subprocess.Popen(command, cwd=folder, stdout=subprocess.PIPE, stderr=subprocess.PIPE, text=True)
    return run, open(folder / pipe, "w")


def finish(run, pipe):
    with pipe:
        pipe.write(CALLS)
    report, message = run.communicate()
    message = message.replace(HARD_LINK_REMARK, "")
    assert report == REPORT, message
    assert (run.returncode, message) == (0, "") or (run.returncode == 3 and "has changed" in message), message
    return run.returncode


def new_folder():
    folder = pathlib.Path(tempfile.mkdtemp(dir=".")) / "bank"
    folder.mkdir()
    (folder / "menu.json").write_text(MENU)
    (folder / "other.json").write_text(MENU)
    (folder / "link.json").symlink_to("menu.json")
    (folder / "hard.json").hardlink_to(folder / "menu.json")
    return folder


# Two runs read one file, and the second to finish doesn't undo the first one's save.
folder = new_folder()
first, second = (start(folder, "menu.json", "menu.json", pipe) for pipe in ["first", "second"])
assert (finish(*first), finish(*second)) == (0, 3), "a run undid another's save"
SAVED = contents(folder)["menu.json"]
assert SAVED != MENU

for (menu, save), (kind, edit), is_by_saved_name in itertools.product(NAMES, EDITS.items(), [False, True]):
    folder, file = new_folder(), os.path.basename(save)
    running = start(folder, menu, save, "calls")
    edit(folder / (save if is_by_saved_name else menu))
    edited = contents(folder)
    ending = finish(*running), contents(folder)

    case = f"{menu} saved as {save}, and {save if is_by_saved_name else menu} was {kind}"
    if file != "other.json" and edited.get(file) != MENU:
        assert ending == (3, edited), case
    else:
        assert (ending[0], ending[1][file]) == (0, SAVED), case
        assert all(ending[1][name] == text for name, text in edited.items() if text != MENU and name != file), case
