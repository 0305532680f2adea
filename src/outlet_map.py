"""The Python side of outlet_map.stet."""
from __future__ import annotations

import faulthandler
import os
import threading

import outletmap
from stet import Feed

# Stet can't interrupt a call, so one that takes this long ends the process, which is then started
# again. It's over the 5 s that the advisor waits, so that a slow parse can serve the next reading.
HUNG_SECONDS = 10


class OutletMap:
    """Loads the file each time that it's asked."""

    def __init__(self, folder: str):
        self._folder = folder
        self._granted = _identity(folder)
        self._lock = threading.Lock()  # A call that timed out may still be running.

    def feeds(self) -> dict[str, Feed]:
        with self._lock:
            # Unlike a Timer, this fires even if the call never lets another thread run.
            faulthandler.dump_traceback_later(HUNG_SECONDS, exit=True)
            try:
                loaded = outletmap.load(os.path.join(self._folder, "outlets.map"))
                return {outlet: _feed(loaded, outlet) for outlet in loaded.outlets()}
            finally:
                faulthandler.cancel_dump_traceback_later()

    def exit_if_folder_replaced(self) -> None:
        if _identity(self._folder) not in (self._granted, None):
            os._exit(1)


def _feed(loaded: outletmap.OutletMap, outlet: str) -> Feed:
    branch = loaded.branch_of(outlet)
    return Feed(branch.strip, branch.name, loaded.phase_of(outlet), branch.rating)


def _identity(folder: str) -> tuple[int, int] | None:
    try:
        status = os.stat(folder)
    except OSError:
        return None
    return status.st_dev, status.st_ino


def open(folder: str) -> OutletMap:
    return OutletMap(folder)
