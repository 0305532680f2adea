#!/usr/bin/env python3
"""Keeps one advisor open while its library is killed and its map file is changed."""
import os
import shutil
import signal
import subprocess
import tempfile
import time

READING = "A1 3 web\nA2 4 db\nA3 1 web\nA4 1 db\nA5 0\nA6 0\nend\n"
UNAVAILABLE = "no advice: the outlet map is unavailable: "
NO_FILE = UNAVAILABLE + "MapError: can't read the file: No such file or directory"
BAD_FILE = UNAVAILABLE + "MapError: line 3: the phase has to be L1, L2 or L3"


def write_map(third_branch):
    """Replaces the file by a rename, as an editor does."""
    with open("hall/new", "w") as file:
        file.write("A B1 L1 16 A1 A2\nA B2 L2 16 A3 A4\nA %s 16 A5 A6\n" % third_branch)
    os.rename("hall/new", "hall/outlets.map")


def move_folder_away():
    if os.path.exists("hall"):
        os.rename("hall", tempfile.mkdtemp(dir="."))


# Ways to lose the map, each with the advisor's answer, and ways to make room for a good one.
SPOILERS = [
    (lambda: write_map("B3 L4"), BAD_FILE),
    (lambda: os.remove("hall/outlets.map"), NO_FILE),
    (lambda: shutil.rmtree("hall"), NO_FILE),
    (move_folder_away, NO_FILE),
]
CLEARERS = [lambda: None, lambda: shutil.rmtree("hall", ignore_errors=True), move_folder_away]


def move_to(branch):
    return "move web from A1 (branch B1, L1) to A5 (branch %s, L3): strip A goes from 7/2/0 A to 4/2/3 A" % branch


def children(pid):
    return [int(word) for word in subprocess.run(["pgrep", "-P", str(pid)], capture_output=True).stdout.split()]


def library():
    """The advisor's child starts the library's processes."""
    [starter] = children(advisor.pid)
    [pid] = children(starter)
    return pid


def wait_for_end(pid):
    deadline = time.monotonic() + 20
    while os.path.exists("/proc/%d" % pid):
        assert time.monotonic() < deadline, "the library's process is still there"
        time.sleep(0.01)
    time.sleep(0.2)


def kill_library():
    pid = library()
    os.kill(pid, signal.SIGKILL)
    wait_for_end(pid)


def send():
    advisor.stdin.write(READING)
    advisor.stdin.flush()


def read_answer():
    return advisor.stdout.readline().rstrip("\n").partition(": ")[2]


def expect_answer(expected):
    answer = read_answer()
    assert answer == expected, "got %r, and not %r" % (answer, expected)


def expect(expected):
    send()
    expect_answer(expected)


def give_up(*_):
    raise TimeoutError("the advisor is stuck")


signal.signal(signal.SIGALRM, give_up)
signal.alarm(120)
os.mkdir("hall")
advisor = subprocess.Popen([os.environ["PROGRAM"], "hall"], stdin=subprocess.PIPE, stdout=subprocess.PIPE, text=True)
try:
    # The advisor waits for a map that isn't there yet.
    expect(NO_FILE)
    write_map("B3 L3")
    expect(move_to("B3"))

    # The library reads the file again after each crash.
    for branch in ["C%d" % n for n in range(8)]:
        write_map(branch + " L3")
        kill_library()
        expect(move_to(branch))

    # The old layout isn't used when the reload fails.
    os.remove("hall/outlets.map")
    kill_library()
    expect(NO_FILE)
    write_map("B3 L4")
    expect(BAD_FILE)
    write_map("B3 L3")
    expect(move_to("B3"))

    # The library hangs. A call that it never began goes to its next process.
    os.kill(library(), signal.SIGSTOP)
    expect(UNAVAILABLE + "the library didn't answer in time")
    send()
    time.sleep(1)
    kill_library()
    expect_answer(move_to("B3"))

    # The library dies in the middle of a call. A named pipe holds it there, as it reads the map.
    os.remove("hall/outlets.map")
    os.mkfifo("hall/outlets.map")
    kill_library()
    send()
    with open("hall/outlets.map", "w"):
        kill_library()
    expect_answer(UNAVAILABLE + "the library crashed, or gave an impossible answer")
    write_map("B3 L3")
    expect(move_to("B3"))

    # Reading the file stalls for good, as it can on a network disk, and then the file is replaced.
    os.remove("hall/outlets.map")
    os.mkfifo("hall/outlets.map")
    kill_library()
    expect(UNAVAILABLE + "the library didn't answer in time")
    write_map("B3 L3")
    wait_for_end(library())
    expect(move_to("B3"))

    # Whatever the library finds when it restarts, and however that's mended, advice comes back.
    for spoil, reason in SPOILERS:
        for clear in CLEARERS:
            spoil()
            kill_library()
            expect(reason)
            clear()
            os.makedirs("hall", exist_ok=True)
            write_map("B3 L3")
            expect(move_to("B3"))

    advisor.stdin.close()
    assert advisor.wait() == 0
finally:
    advisor.kill()
