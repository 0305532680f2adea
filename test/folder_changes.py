#!/usr/bin/env python3
"""Renames, removes and replaces the map's folder and those above it, while an advisor is open.

Each reading has to be answered from what's then at FOLDER's full path, as that was at the start.
"""
import itertools
import os
import random
import shutil
import subprocess
import time
from functools import partial
from pathlib import Path

from harness import CANT_READ, EXAMPLE_MAP, NO_FILE, NO_MOVE, PROGRAM, READING, Advisor, give_up_after, move_to

SITE = Path("site").resolve()
HALL = SITE / "hall"
MAP = HALL / "outlets.map"

# Ways to name HALL, each as the working folder and FOLDER.
SPELLINGS = [
    (SITE, "hall"),
    (HALL, "."),
    (HALL, "../hall"),
    (SITE / "work", "../hall"),
    (SITE.parent, "site/hall/"),
    (SITE.parent, str(HALL)),
]

versions = itertools.count()
rng = random.Random(1)


def write_map(rating=16):
    """Each map has its own name for A5's branch, so an old one would show."""
    if HALL.is_file():
        HALL.unlink()
    HALL.mkdir(parents=True, exist_ok=True)
    Path("new").write_text(EXAMPLE_MAP.replace("B3 L3 16", "V%d L3 %d" % (next(versions), rating)))
    os.rename("new", MAP)


def right_answer():
    try:
        _, branch, _, rating, *_ = MAP.read_text().splitlines()[2].split()
    except OSError as error:
        return CANT_READ + error.strerror
    return move_to(branch) if int(rating) >= 3 else NO_MOVE


def rename(folder):
    if folder.exists():
        folder.rename("old-%d" % next(versions))


def remove(folder):
    shutil.rmtree(folder, ignore_errors=True)


def replace(folder, clear=remove):
    clear(folder)
    write_map()


def roll_back():
    """Brings back a folder that was renamed, which the library may once have been let into."""
    rename(HALL)
    earlier = sorted(Path().glob("old-*/outlets.map"))
    if earlier:
        SITE.mkdir(exist_ok=True)
        rng.choice(earlier).parent.rename(HALL)


def replace_with_file():
    replace(HALL)
    remove(HALL)
    HALL.touch()


REPLACEMENTS = [partial(replace, folder, clear) for folder in [HALL, SITE] for clear in [rename, remove]]
LOSSES = [partial(clear, folder) for folder in [HALL, SITE] for clear in [rename, remove]]
CHANGES = REPLACEMENTS + LOSSES + [write_map, roll_back, replace_with_file]


def change_during_restart(advisor, change):
    """The reading that restarts the library was sent before the change, so either map will do."""
    before = right_answer()
    advisor.kill_library()
    advisor.send()
    with advisor.library_starting():
        change()
    advisor.expect_answer(before, right_answer())


def running(working_folder=SITE, folder="hall", exit_code=0):
    """Starts an advisor on a new site."""
    replace(SITE)
    (SITE / "work").mkdir()
    return Advisor(folder, cwd=working_folder, exit_code=exit_code)


give_up_after(300)

# The folder above is renamed, and there's later a new map at the old path.
for spelling in SPELLINGS:
    with running(*spelling) as advisor:
        advisor.expect(right_answer())
        rename(SITE)
        advisor.expect(NO_FILE)
        advisor.kill_library()
        advisor.expect(NO_FILE)
        write_map(rating=1)
        advisor.expect(NO_MOVE)
        advisor.kill_library()
        advisor.expect(NO_MOVE)

# The folder is replaced while the library starts, and while it restarts.
with running() as advisor:
    with advisor.library_starting():
        replace(HALL)
    advisor.expect(right_answer())
    change_during_restart(advisor, lambda: replace(HALL))
    advisor.expect(right_answer())

for spelling in SPELLINGS:
    # Any replacement may come before the advisor has had its first look at the folder.
    for change in REPLACEMENTS:
        with running(*spelling) as advisor:
            with advisor.library_starting():
                change()
            advisor.expect(right_answer())

    # Any changes may follow each other, between readings or while the library restarts.
    with running(*spelling) as advisor:
        advisor.expect(right_answer())
        for change in rng.sample(CHANGES, len(CHANGES)):
            change()
            advisor.expect(right_answer())
            change_during_restart(advisor, rng.choice(CHANGES))
            advisor.expect(right_answer())

# That first look may fall between the two halves of a replacement.
with running() as advisor:
    with advisor.library_starting():
        remove(HALL)
    time.sleep(0.2)
    write_map()
    advisor.expect(right_answer())

# One that never turns up is a wrong command line.
ended = subprocess.run([PROGRAM, "nowhere"], input=READING, capture_output=True, text=True)
assert (ended.returncode, ended.stdout) == (2, ""), ended
dev_note = "src/outlet_map: it can't use nowhere, which didn't exist when the program started\n"  # Only in a dev build.
assert ended.stderr.removeprefix(dev_note) == "advisor: FOLDER has to be a folder that exists (see --help)\n", ended

# So is a relative one, if the working folder was removed before the start.
os.mkdir("gone")
ended = subprocess.run(["sh", "-c", 'rmdir ../gone && exec "$PROGRAM" hall'], cwd="gone", input=b"")
assert ended.returncode == 2

# A folder that's made just after the start could never be read, so it counts as not there.
with running(folder="late", exit_code=2) as advisor:
    with advisor.library_starting():
        shutil.copytree(HALL, SITE / "late")

# The folder is replaced twice in a row while readings arrive. Each gets a map that has stood since
# it was sent, or finds none there, and one that's sent afterward gets the last.
with running() as advisor:
    advisor.expect(right_answer())
    for _ in range(20):
        answers = [right_answer(), NO_FILE]
        for _ in range(2):
            advisor.send()
            time.sleep(rng.uniform(0, 0.03))
            replace(HALL)
            answers.append(right_answer())
        advisor.expect_answer(*answers)
        advisor.expect_answer(*answers[1:])
        advisor.expect(right_answer())

# The new folder needn't be one that can be listed.
with running() as advisor:
    advisor.expect(right_answer())
    replace(HALL)
    HALL.chmod(0o111)
    advisor.expect(right_answer())
    HALL.chmod(0o755)

# A new process wouldn't help with these links, so the library isn't restarted for every reading.
for link, target in [(MAP, "outlets.map"), (HALL, "")]:
    with running() as advisor:
        advisor.expect(right_answer())
        elsewhere = shutil.copytree(HALL, SITE / "elsewhere")
        rename(link)
        link.symlink_to(elsewhere / target)
        advisor.expect(CANT_READ + "Permission denied")
        library = advisor.library()
        advisor.expect(CANT_READ + "Permission denied")
        assert advisor.library() == library
