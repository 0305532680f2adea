#!/usr/bin/env python3
"""Keeps one advisor open while its map is edited, and never restarts the library by hand.

Whatever came before, each reading has to get the answer that a new advisor would give.
"""
import itertools
import os
import random
import shutil
import tempfile
import time
from pathlib import Path

from harness import EXAMPLE_MAP, MOVE, NO_FILE, NO_MOVE, READING, Advisor, give_up_after

MAP = Path("hall/outlets.map")

# The comment puts every edit past the first block that's read.
EXAMPLE = b"#" * 70_000 + b"\n" + EXAMPLE_MAP.encode()
LOW_RATING = EXAMPLE.replace(b"L3 16", b"L3  1")

# Each gets a different answer. All but the last two have the same size, and None is no file.
VERSIONS = [
    EXAMPLE,
    LOW_RATING,
    EXAMPLE.replace(b"B3", b"C3"),
    EXAMPLE.replace(b"A5 A6", b"A6 A5"),
    EXAMPLE.replace(b"A6", b"A7"),
    EXAMPLE.replace(b"L3", b"L4"),
    EXAMPLE.replace(b"B3", b"B\xff"),
    b"",
    None,
]


def write(path, contents):
    """Every version has the same time."""
    path.write_bytes(contents)
    os.utime(path, (1e9, 1e9))


def in_place(contents):
    write(MAP, contents)


def by_rename(contents):
    write(Path("hall/new"), contents)
    os.rename("hall/new", MAP)


def by_link(contents):
    target = Path(tempfile.mkdtemp(dir="hall"), "map")
    write(target, contents)
    MAP.unlink(missing_ok=True)
    MAP.symlink_to(Path(target.parent.name, "map"))


def in_remade_folder(contents):
    shutil.rmtree("hall")
    os.mkdir("hall")
    write(MAP, contents)


def in_swapped_folder(contents):
    """The old folder, with the old map, is still on the disk."""
    os.rename("hall", tempfile.mkdtemp(dir="."))
    os.mkdir("hall")
    write(MAP, contents)


WAYS = [in_place, by_rename, by_link, in_remade_folder, in_swapped_folder]


def put(version, way=in_place):
    way(version or b"")
    if version is None:
        MAP.unlink()


def new_advisors_answer(version):
    put(version)
    with Advisor("hall") as new_advisor:
        return new_advisor.ask()


def expect_after_edit(version, way, mid_reading=False):
    if mid_reading:
        advisor.send(READING.removesuffix("end\n"))
        time.sleep(0.01)
    put(version, way)
    advisor.expect(answers[version], "end\n" if mid_reading else READING, case=way.__name__)


give_up_after(120)
os.mkdir("hall")
answers = {version: new_advisors_answer(version) for version in VERSIONS}
assert len(set(answers.values())) == len(VERSIONS)
assert (answers[EXAMPLE], answers[LOW_RATING], answers[None]) == (MOVE, NO_MOVE, NO_FILE)

with Advisor("hall") as advisor:
    # Each version follows each other one, in the same file.
    for before, after in itertools.product(VERSIONS, repeat=2):
        expect_after_edit(before, in_place)
        expect_after_edit(after, in_place)

    # Each arrives in each way, before a reading or just before its end.
    edits = list(itertools.product(VERSIONS, WAYS, [False, True]))
    random.Random(1).shuffle(edits)
    for edit in edits:
        expect_after_edit(*edit)
