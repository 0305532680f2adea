"""What the scripts in this folder share: the example's hall, and a way to run the built advisor."""
import os
import signal
import subprocess
import time
from contextlib import contextmanager, suppress
from pathlib import Path

PROGRAM = os.environ["PROGRAM"]

EXAMPLE_MAP = "A B1 L1 16 A1 A2\nA B2 L2 16 A3 A4\nA B3 L3 16 A5 A6\n"
READING = "A1 3 web\nA2 4 db\nA3 1 web\nA4 1 db\nA5 0\nA6 0\nend\n"

# The first is the answer to READING with EXAMPLE_MAP.
MOVE = "move web from A1 (branch B1, L1) to A5 (branch B3, L3): strip A goes from 7/2/0 A to 4/2/3 A"
NO_MOVE = "no move: none lowers a strip's highest phase within the rules"
UNAVAILABLE = "no advice: the outlet map is unavailable: "
CANT_READ = UNAVAILABLE + "MapError: can't read the file: "
NO_FILE = CANT_READ + "No such file or directory"
TOO_SLOW = UNAVAILABLE + "the library didn't answer in time"
CRASHED = UNAVAILABLE + "the library crashed, or gave an impossible answer"


def move_to(branch):
    """MOVE, for a map that has another name for A5's branch."""
    return MOVE.replace("B3", branch)


def give_up_after(seconds):
    def give_up(*_):
        raise TimeoutError("the advisor is stuck")

    signal.signal(signal.SIGALRM, give_up)
    signal.alarm(seconds)


def wait_for_end(pid):
    deadline = time.monotonic() + 20
    while os.path.exists("/proc/%d" % pid):
        assert time.monotonic() < deadline, "the library's process is still there"
        time.sleep(0.005)
    time.sleep(0.2)  # The advisor takes a moment to notice.


def _children(pid):
    return [int(word) for word in Path("/proc/%d/task/%d/children" % (pid, pid)).read_text().split()]


class Advisor:
    """Runs the advisor for a `with` block. It then has to exit with exit_code, and print no more."""

    def __init__(self, *arguments, program=PROGRAM, cwd=None, exit_code=0):
        self._exit_code = exit_code
        self._answers = 0
        self._process = subprocess.Popen(
            [program, *arguments], cwd=cwd, stdin=subprocess.PIPE, stdout=subprocess.PIPE, text=True
        )

    def __enter__(self):
        return self

    def __exit__(self, failure, *_):
        try:
            if failure is None:
                self._process.stdin.close()
                ending = (self._process.stdout.read(), self._process.wait())
                assert ending == ("", self._exit_code), ending
        finally:
            self._process.kill()

    def send(self, text=READING):
        self._process.stdin.write(text)
        self._process.stdin.flush()

    def read_answer(self):
        """Returns the next line, without its reading's number."""
        self._answers += 1
        line = self._process.stdout.readline()
        number, _, answer = line.partition(": ")
        assert number == "reading %d" % self._answers and answer.endswith("\n"), line
        return answer[:-1]

    def ask(self, reading=READING):
        self.send(reading)
        return self.read_answer()

    def expect_answer(self, *allowed, case=""):
        """Checks the answer to a reading that's been sent. `case` is only for the failure's message."""
        answer = self.read_answer()
        assert answer in allowed, "with %r, got %r, and not %r\n%s" % (self._process.args[1:], answer, allowed, case)

    def expect(self, expected, reading=READING, case=""):
        self.send(reading)
        self.expect_answer(expected, case=case)

    def library(self):
        """Waits until the library's process is in its sandbox. The advisor's child starts it."""
        while True:
            with suppress(OSError):
                pids = [pid for starter in _children(self._process.pid) for pid in _children(starter)]
                pythons = [pid for pid in pids if b"bin/python" in Path("/proc/%d/cmdline" % pid).read_bytes()]
                if pythons:
                    [pid] = pythons
                    return pid

    def kill_library(self):
        pid = self.library()
        os.kill(pid, signal.SIGKILL)
        wait_for_end(pid)

    @contextmanager
    def library_starting(self):
        """Holds up a library that's about to start, so that a change lands in the middle of that."""
        pid = self.library()
        os.kill(pid, signal.SIGSTOP)
        try:
            while "(stopped)" not in Path("/proc/%d/status" % pid).read_text():
                pass
            yield
        finally:
            os.kill(pid, signal.SIGCONT)
