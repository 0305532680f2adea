#!/usr/bin/env python3
"""Renames, removes and replaces the map's folder and those above it, while an advisor is open.

Each reading has to be answered from what's then at FOLDER's full path, as that was at the start.
"""
import itertools
import os
import random
import shutil
import signal
import subprocess
import time
from contextlib import contextmanager, suppress
from functools import partial
from pathlib import Path

READING = "A1 3 web\nA2 4 db\nA3 1 web\nA4 1 db\nA5 0\nA6 0\nend\n"
MOVE = "move web from A1 (branch B1, L1) to A5 (branch %s, L3): strip A goes from 7/2/0 A to 4/2/3 A"
NO_MOVE = "no move: none lowers a strip's highest phase within the rules"
CANT_READ = "no advice: the outlet map is unavailable: MapError: can't read the file: "
NO_FILE = CANT_READ + "No such file or directory"

SITE = Path("site").resolve()
HALL = SITE / "hall"
MAP = HALL / "outlets.map"

# Ways to name HALL, each as the working folder and FOLDER.
SPELLINGS = [
    (SITE, "hall"),
    (HALL, "."),
    (HALL, "../hall"),
    (SITE / "work", "../hall"),
    (SITE.parent, "site/hall/"),
    (SITE.parent, str(HALL)),
]

versions = itertools.count()
rng = random.Random(1)


def write_map(rating=16):
    """Each map has its own name for A5's branch, so an old one would show."""
    if HALL.is_file():
        HALL.unlink()
    HALL.mkdir(parents=True, exist_ok=True)
    Path("new").write_text("A B1 L1 16 A1 A2\nA B2 L2 16 A3 A4\nA V%d L3 %d A5 A6\n" % (next(versions), rating))
    os.rename("new", MAP)


def right_answer():
    try:
        _, branch, _, rating, *_ = MAP.read_text().splitlines()[2].split()
    except OSError as error:
        return CANT_READ + error.strerror
    return MOVE % branch if int(rating) >= 3 else NO_MOVE


def rename(folder):
    if folder.exists():
        folder.rename("old-%d" % next(versions))


def remove(folder):
    shutil.rmtree(folder, ignore_errors=True)


def replace(folder, clear=remove):
    clear(folder)
    write_map()


def roll_back():
    """Brings back a folder that was renamed, which the library may once have been let into."""
    rename(HALL)
    earlier = sorted(Path().glob("old-*/outlets.map"))
    if earlier:
        SITE.mkdir(exist_ok=True)
        rng.choice(earlier).parent.rename(HALL)


def replace_with_file():
    replace(HALL)
    remove(HALL)
    HALL.touch()


REPLACEMENTS = [partial(replace, folder, clear) for folder in [HALL, SITE] for clear in [rename, remove]]
LOSSES = [partial(clear, folder) for folder in [HALL, SITE] for clear in [rename, remove]]
CHANGES = REPLACEMENTS + LOSSES + [write_map, roll_back, replace_with_file]


def children(pid):
    return [int(word) for word in Path("/proc/%d/task/%d/children" % (pid, pid)).read_text().split()]


class Advisor:
    def __init__(self, process):
        self.process = process

    def library(self):
        """Waits until the library's process is in its sandbox. The advisor's child starts it."""
        while True:
            with suppress(OSError):
                for pid in itertools.chain(*map(children, children(self.process.pid))):
                    if b"bin/python" in Path("/proc/%d/cmdline" % pid).read_bytes():
                        return pid

    def kill_library(self):
        pid = self.library()
        os.kill(pid, signal.SIGKILL)
        while os.path.exists("/proc/%d" % pid):
            time.sleep(0.005)
        time.sleep(0.2)

    @contextmanager
    def library_starting(self):
        """Holds up a library that's about to start, so that a change lands in the middle of that."""
        pid = self.library()
        os.kill(pid, signal.SIGSTOP)
        try:
            while "(stopped)" not in Path("/proc/%d/status" % pid).read_text():
                pass
            yield
        finally:
            os.kill(pid, signal.SIGCONT)

    def send(self):
        self.process.stdin.write(READING)
        self.process.stdin.flush()

    def expect_one_of(self, *expected):
        answer = self.process.stdout.readline().rstrip("\n").partition(": ")[2]
        assert answer in expected, "with %r, got %r, and not %r" % (self.process.args[1], answer, expected)

    def expect(self, expected):
        self.send()
        self.expect_one_of(expected)

    def change_during_restart(self, change):
        """The reading that restarts the library was sent before the change, so either map will do."""
        before = right_answer()
        self.kill_library()
        self.send()
        with self.library_starting():
            change()
        self.expect_one_of(before, right_answer())


@contextmanager
def running(working_folder=SITE, folder="hall", exit_code=0):
    replace(SITE)
    (SITE / "work").mkdir()
    command = [os.environ["PROGRAM"], folder]
    process = subprocess.Popen(command, cwd=working_folder, stdin=subprocess.PIPE, stdout=subprocess.PIPE, text=True)
    try:
        yield Advisor(process)
        process.stdin.close()
        assert process.stdout.read() == "" and process.wait() == exit_code
    finally:
        process.kill()


def give_up(*_):
    raise TimeoutError("the advisor is stuck")


signal.signal(signal.SIGALRM, give_up)
signal.alarm(300)

# The folder above is renamed, and there's later a new map at the old path.
for spelling in SPELLINGS:
    with running(*spelling) as advisor:
        advisor.expect(right_answer())
        rename(SITE)
        advisor.expect(NO_FILE)
        advisor.kill_library()
        advisor.expect(NO_FILE)
        write_map(rating=1)
        advisor.expect(NO_MOVE)
        advisor.kill_library()
        advisor.expect(NO_MOVE)

# The folder is replaced while the library starts, and while it restarts.
with running() as advisor:
    with advisor.library_starting():
        replace(HALL)
    advisor.expect(right_answer())
    advisor.change_during_restart(lambda: replace(HALL))
    advisor.expect(right_answer())

for spelling in SPELLINGS:
    # Any replacement may come before the advisor has had its first look at the folder.
    for change in REPLACEMENTS:
        with running(*spelling) as advisor:
            with advisor.library_starting():
                change()
            advisor.expect(right_answer())

    # Any changes may follow each other, between readings or while the library restarts.
    with running(*spelling) as advisor:
        advisor.expect(right_answer())
        for change in rng.sample(CHANGES, len(CHANGES)):
            change()
            advisor.expect(right_answer())
            advisor.change_during_restart(rng.choice(CHANGES))
            advisor.expect(right_answer())

# That first look may fall between the two halves of a replacement.
with running() as advisor:
    with advisor.library_starting():
        remove(HALL)
    time.sleep(0.2)
    write_map()
    advisor.expect(right_answer())

# One that never turns up is a wrong command line.
ended = subprocess.run([os.environ["PROGRAM"], "nowhere"], input=READING, capture_output=True, text=True)
assert (ended.returncode, ended.stdout) == (2, ""), ended
dev_note = "src/outlet_map: it can't use nowhere, which didn't exist when the program started\n"  # Only in a dev build.
assert ended.stderr.removeprefix(dev_note) == "advisor: FOLDER has to be a folder that exists (see --help)\n", ended

# So is a relative one, if the working folder was removed before the start.
os.mkdir("gone")
ended = subprocess.run(["sh", "-c", 'rmdir ../gone && exec "$PROGRAM" hall'], cwd="gone", input=b"")
assert ended.returncode == 2

# A folder that's made just after the start could never be read, so it counts as not there.
with running(folder="late", exit_code=2) as advisor:
    with advisor.library_starting():
        shutil.copytree(HALL, SITE / "late")

# The folder is replaced twice in a row while readings arrive. Each gets a map that has stood since
# it was sent, or finds none there, and one that's sent afterward gets the last.
with running() as advisor:
    advisor.expect(right_answer())
    for _ in range(20):
        answers = [right_answer(), NO_FILE]
        for _ in range(2):
            advisor.send()
            time.sleep(rng.uniform(0, 0.03))
            replace(HALL)
            answers.append(right_answer())
        advisor.expect_one_of(*answers)
        advisor.expect_one_of(*answers[1:])
        advisor.expect(right_answer())

# The new folder needn't be one that can be listed.
with running() as advisor:
    advisor.expect(right_answer())
    replace(HALL)
    HALL.chmod(0o111)
    advisor.expect(right_answer())
    HALL.chmod(0o755)

# A new process wouldn't help with these links, so the library isn't restarted for every reading.
for link, target in [(MAP, "outlets.map"), (HALL, "")]:
    with running() as advisor:
        advisor.expect(right_answer())
        elsewhere = shutil.copytree(HALL, SITE / "elsewhere")
        rename(link)
        link.symlink_to(elsewhere / target)
        advisor.expect(CANT_READ + "Permission denied")
        library = advisor.library()
        advisor.expect(CANT_READ + "Permission denied")
        assert advisor.library() == library
