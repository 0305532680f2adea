"""The Python side of outlet_map.stet."""
from __future__ import annotations

import faulthandler
import os
import threading
from pathlib import PurePath

import outletmap
from stet import Location, ReportedBranch

# Stet can't interrupt a call, so one that takes this long ends the process, which is then started
# again. It's over the 5 s that the advisor waits, so that a slow parse can serve the next reading.
HUNG_SECONDS = 10

MAP_NAME = "outlets.map"


class OutletMap:
    """Loads the file each time that it's asked."""

    def __init__(self, location: Location):
        self._folder = os.fsdecode(location.path)
        self._granted = os.fsdecode(location.real_path)
        self._lock = threading.Lock()  # A call that timed out may still be running.

    def branches(self) -> dict[str, ReportedBranch]:
        with self._lock:
            # Unlike a Timer, this fires even if the call never lets another thread run.
            faulthandler.dump_traceback_later(HUNG_SECONDS, exit=True)
            try:
                loaded = outletmap.load(os.path.join(self._folder, MAP_NAME))
                return {outlet: _report(loaded, outlet) for outlet in loaded.outlets()}
            finally:
                faulthandler.cancel_dump_traceback_later()

    def exit_if_shut_out(self) -> None:
        try:
            # The sandbox allows this for any folder. Holding it keeps the test below to one folder.
            folder = os.open(self._folder, getattr(os, "O_PATH", os.O_RDONLY) | os.O_DIRECTORY)
        except OSError as error:
            raise outletmap.unreadable(error) from error
        try:
            # If a link now leads elsewhere, a new process would be shut out too.
            if _is_shut_out_of(folder) and os.path.realpath(self._folder) == self._granted:
                os._exit(1)
        finally:
            os.close(folder)


def _report(loaded: outletmap.OutletMap, outlet: str) -> ReportedBranch:
    branch = loaded.branch_of(outlet)
    return ReportedBranch(branch.strip, branch.name, loaded.phase_of(outlet), branch.rating)


def _is_shut_out_of(folder: int) -> bool:
    """Whether the sandbox refuses what the permissions allow, which are all that `access` sees."""
    name = "." if os.access(".", os.R_OK, dir_fd=folder) else MAP_NAME  # It may not be listable.
    try:
        os.close(os.open(name, os.O_RDONLY | os.O_NOFOLLOW | os.O_NONBLOCK, dir_fd=folder))
    except OSError as error:
        return isinstance(error, PermissionError) and os.access(name, os.R_OK, dir_fd=folder)
    return False


def locate(folder: str) -> Location:
    path = PurePath(folder)
    if not path.is_absolute():
        # PWD was set as this process was launched, so a rename while Python started isn't in it.
        path = PurePath(os.environ.get("PWD") or os.getcwd(), path)

    # The folders that `..` climbs out of needn't stay. Links after it are followed at each reading.
    climb = max((at + 1 for at, name in enumerate(path.parts) if name == ".."), default=1)
    path = PurePath(os.path.realpath(PurePath(*path.parts[:climb])), *path.parts[climb:])
    return Location(os.fsencode(path), os.fsencode(os.path.realpath(path)))


def open(location: Location) -> OutletMap:
    return OutletMap(location)
