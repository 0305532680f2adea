"""The Python side of outlet_map.stet, which says at its top how a replaced folder gets read."""
from __future__ import annotations

import faulthandler
import os
import threading
from pathlib import PurePath

import outletmap
from stet import Location, ReportedBranch

# Stet can't interrupt a call, so one that takes this long ends the process, which is then started
# again. It's over the 5 s that the advisor waits, so that a slow parse can serve the next reading.
HUNG_SECONDS = 10

MAP_NAME = "outlets.map"


class OutletMap:
    """Loads the file each time that it's asked."""

    def __init__(self, location: Location):
        self._folder = os.fsdecode(location.path)
        self._granted = os.fsdecode(location.real_path)
        self._lock = threading.Lock()  # A call that timed out may still be running.

    def branches(self) -> dict[str, ReportedBranch]:
        with self._lock:
            # Unlike a Timer, this fires even if the call never lets another thread run.
            faulthandler.dump_traceback_later(HUNG_SECONDS, exit=True)
            try:
                loaded = outletmap.load(os.path.join(self._folder, MAP_NAME))
                return {outlet: _report(loaded, outlet) for outlet in loaded.outlets()}
            finally:
                faulthandler.cancel_dump_traceback_later()

    def exit_if_shut_out(self) -> None:
        try:
            folder = _hold(self._folder)
        except OSError as error:
            raise outletmap.unreadable(error) from error
        try:
            if _is_shut_out_of(folder) and self._would_let_in_a_new_process():
                os._exit(1)
        finally:
            os.close(folder)

    def _would_let_in_a_new_process(self) -> bool:
        """The sandbox grants the path that the links led to at the start, and no other."""
        return os.path.realpath(self._folder) == self._granted


def _report(loaded: outletmap.OutletMap, outlet: str) -> ReportedBranch:
    branch = loaded.branch_of(outlet)
    return ReportedBranch(branch.strip, branch.name, loaded.phase_of(outlet), branch.rating)


def _hold(folder: str) -> int:
    """Opens a folder, so that the tests that follow are all of that one, even if it's replaced.

    O_PATH asks for no right to read, so the sandbox allows it for any folder.
    """
    return os.open(folder, getattr(os, "O_PATH", os.O_RDONLY) | os.O_DIRECTORY)


def _is_shut_out_of(folder: int) -> bool:
    """The sandbox can't be asked, so this tries a read that nothing else would refuse."""
    # The folder itself is the better test, as it needs no map, but it may not be listable.
    name = "." if _permissions_allow(folder, ".") else MAP_NAME
    return _is_refused(folder, name) and _permissions_allow(folder, name)


def _permissions_allow(folder: int, name: str) -> bool:
    """Goes by the file's permissions alone, since `access` doesn't see the sandbox."""
    return os.access(name, os.R_OK, dir_fd=folder)


def _is_refused(folder: int, name: str) -> bool:
    """Whether the permissions or the sandbox refuse to open it."""
    # A link may lead out of the folder, which no restart would mend, and a named pipe would block.
    flags = os.O_RDONLY | os.O_NOFOLLOW | os.O_NONBLOCK
    try:
        os.close(os.open(name, flags, dir_fd=folder))
    except OSError as error:
        return isinstance(error, PermissionError)
    return False


def locate(folder: str) -> Location:
    path = _without_climbs(_full_path(PurePath(folder)))
    return Location(os.fsencode(path), os.fsencode(os.path.realpath(path)))


def _full_path(path: PurePath) -> PurePath:
    if path.is_absolute():
        return path

    # PWD was set as this process was launched. getcwd would follow a rename made while Python started.
    return PurePath(os.environ.get("PWD") or os.getcwd(), path)


def _without_climbs(path: PurePath) -> PurePath:
    """Resolves a full path as far as its last `..`, so the folders that it climbs out of needn't stay.

    The rest is kept as it's written, so that any links in it are followed at each reading.
    """
    start, rest = path, PurePath()
    while start.name not in ("..", ""):  # The root's name is empty.
        start, rest = start.parent, start.name / rest
    return PurePath(os.path.realpath(start), rest)


def open(location: Location) -> OutletMap:
    return OutletMap(location)
