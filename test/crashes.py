#!/usr/bin/env python3
"""Keeps one advisor open while its library is killed and its map file is changed."""
import os
import shutil
import signal
import tempfile
import time

from harness import CRASHED, EXAMPLE_MAP, MOVE, NO_FILE, TOO_SLOW, UNAVAILABLE
from harness import Advisor, give_up_after, move_to, wait_for_end

BAD_FILE = UNAVAILABLE + "MapError: line 3: the phase has to be L1, L2 or L3"


def write_map(third_branch):
    """Replaces the file by a rename, as an editor does."""
    with open("hall/new", "w") as file:
        file.write(EXAMPLE_MAP.replace("B3 L3", third_branch))
    os.rename("hall/new", "hall/outlets.map")


def move_folder_away():
    if os.path.exists("hall"):
        os.rename("hall", tempfile.mkdtemp(dir="."))


# Ways to lose the map, each with the advisor's answer, and ways to make room for a good one.
SPOILERS = [
    (lambda: write_map("B3 L4"), BAD_FILE),
    (lambda: os.remove("hall/outlets.map"), NO_FILE),
    (lambda: shutil.rmtree("hall"), NO_FILE),
    (move_folder_away, NO_FILE),
]
CLEARERS = [lambda: None, lambda: shutil.rmtree("hall", ignore_errors=True), move_folder_away]

give_up_after(120)
os.mkdir("hall")
with Advisor("hall") as advisor:
    # The advisor waits for a map that isn't there yet.
    advisor.expect(NO_FILE)
    write_map("B3 L3")
    advisor.expect(MOVE)

    # The library reads the file again after each crash.
    for branch in ["C%d" % n for n in range(8)]:
        write_map(branch + " L3")
        advisor.kill_library()
        advisor.expect(move_to(branch))

    # The old layout isn't used when the reload fails.
    os.remove("hall/outlets.map")
    advisor.kill_library()
    advisor.expect(NO_FILE)
    write_map("B3 L4")
    advisor.expect(BAD_FILE)
    write_map("B3 L3")
    advisor.expect(MOVE)

    # The library hangs. A call that it never began goes to its next process.
    os.kill(advisor.library(), signal.SIGSTOP)
    advisor.expect(TOO_SLOW)
    advisor.send()
    time.sleep(1)
    advisor.kill_library()
    advisor.expect_answer(MOVE)

    # The library dies in the middle of a call. A named pipe holds it there, as it reads the map.
    os.remove("hall/outlets.map")
    os.mkfifo("hall/outlets.map")
    advisor.kill_library()
    advisor.send()
    with open("hall/outlets.map", "w"):
        advisor.kill_library()
    advisor.expect_answer(CRASHED)
    write_map("B3 L3")
    advisor.expect(MOVE)

    # Reading the file stalls for good, as it can on a network disk, and then the file is replaced.
    os.remove("hall/outlets.map")
    os.mkfifo("hall/outlets.map")
    advisor.kill_library()
    advisor.expect(TOO_SLOW)
    write_map("B3 L3")
    wait_for_end(advisor.library())
    advisor.expect(MOVE)

    # Whatever the library finds when it restarts, and however that's mended, advice comes back.
    for spoil, reason in SPOILERS:
        for clear in CLEARERS:
            spoil()
            advisor.kill_library()
            advisor.expect(reason)
            clear()
            os.makedirs("hall", exist_ok=True)
            write_map("B3 L3")
            advisor.expect(MOVE)
