"""The Python side of outlet_map.stet."""
from __future__ import annotations

import os
import threading

import outletmap
from stet import Feed


class OutletMap:
    """Loads the file when it's first asked, and tries again on each call until that succeeds."""

    def __init__(self, path: str):
        self._path = path
        self._loaded = None
        self._lock = threading.Lock()  # A call that timed out may still be running.

    def feeds(self) -> dict[str, Feed]:
        with self._lock:
            if self._loaded is None:
                self._loaded = outletmap.load(self._path)
        return {outlet: self._feed(outlet) for outlet in self._loaded.outlets()}

    def _feed(self, outlet: str) -> Feed:
        branch = self._loaded.branch_of(outlet)
        return Feed(branch.strip, branch.name, self._loaded.phase_of(outlet), branch.rating)


def open(folder: str) -> OutletMap:
    return OutletMap(os.path.join(folder, "outlets.map"))
