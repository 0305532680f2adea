"""Loads an outlet map, and answers which branch and phase an outlet feeds.

A map file has a line for each branch. A # starts a comment.

    # strip  branch  phase  breaker (A)  outlets
    A        B1      L1     16           A1 A2 A3

An outlet's name is unique in the file, and a branch's name within its strip. No two strips, and no two
branches of a strip, have names that differ only in the case of the letters A to Z.

    >>> layout = load("outlets.map")
    >>> layout.branch_of("A2").name, layout.phase_of("A2")
    ('B1', 'L1')
"""
import functools
import io
import re
from collections import namedtuple
from decimal import Decimal

PHASES = ("L1", "L2", "L3")

Branch = namedtuple("Branch", "strip name phase rating")

_RATING = re.compile(r"[0-9]+(\.[0-9]{1,3})?")
_MAX_RATING = 1000


class MapError(Exception):
    """The map file can't be read, or has a mistake."""


class OutletMap:
    """A loaded map. Asking about an outlet that it doesn't have raises KeyError."""

    def __init__(self, branches_by_outlet):
        self._branches = branches_by_outlet

    def outlets(self):
        """Returns the outlets' names, in the file's order."""
        return list(self._branches)

    def branch_of(self, outlet):
        return self._branches[outlet]

    def phase_of(self, outlet):
        return self._branches[outlet].phase


def load(path):
    """Reads the map file at path as it stands, or raises MapError."""
    try:
        with open(path, "rb") as file:
            return _parse_contents(file.read())
    except OSError as error:
        raise unreadable(error) from error
    except UnicodeDecodeError as error:
        raise MapError("the file isn't UTF-8") from error


def unreadable(error):
    """Returns the MapError for an OSError that was met on the way to the file."""
    return MapError("can't read the file: %s" % error.strerror)


# Only the bytes can show that a file is unchanged, since an edit may keep its size and its time.
@functools.lru_cache(maxsize=1)
def _parse_contents(contents):
    return parse(io.TextIOWrapper(io.BytesIO(contents), encoding="utf-8-sig"))


def parse(lines):
    """Builds a map from the lines of a map file, or raises MapError."""
    branches_by_outlet = {}
    seen = set()
    strips, names = {}, {}  # How each is spelled, by its name in lowercase.
    for number, line in enumerate(lines, 1):
        words = line.partition("#")[0].split()
        if not words:
            continue

        branch = _parse_branch(number, words)
        if (branch.strip, branch.name) in seen:
            raise _repeated_branch(number, branch)
        seen.add((branch.strip, branch.name))

        for outlet in words[4:]:
            if outlet in branches_by_outlet:
                raise MapError("line %d: outlet %s is listed twice" % (number, outlet))
            branches_by_outlet[outlet] = branch

        # These come after the line's other mistakes.
        strip = strips.setdefault(_lower_ascii(branch.strip), branch.strip)
        if strip != branch.strip:
            raise MapError("line %d: strip %s is also spelled %s" % (number, branch.strip, strip))
        if names.setdefault((strip, _lower_ascii(branch.name)), branch.name) != branch.name:
            raise _repeated_branch(number, branch)

    if not branches_by_outlet:
        raise MapError("the file lists no outlets")
    return OutletMap(branches_by_outlet)


def _repeated_branch(number, branch):
    return MapError("line %d: strip %s already has a branch %s" % (number, branch.strip, branch.name))


def _lower_ascii(name):
    return name.encode().lower()  # Unlike a str's, this changes only A to Z.


def _parse_branch(number, words):
    if len(words) < 5:
        raise MapError("line %d: expected STRIP BRANCH PHASE AMPS OUTLET..." % number)

    strip, name, phase, rating = words[:4]
    if phase not in PHASES:
        raise MapError("line %d: the phase has to be L1, L2 or L3" % number)
    if not _RATING.fullmatch(rating) or not 0 < Decimal(rating) <= _MAX_RATING:
        raise MapError("line %d: the rating has to be 0.001 to %d A, with at most 3 decimals" % (number, _MAX_RATING))
    return Branch(strip, name, phase, Decimal(rating))
