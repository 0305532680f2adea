// Asks the Python library for the strips' layout. outlet_map.py answers the port.
import glue
import grants
import reopen
import tasks
import ./layouts {
  ReportedBranch, Layout, Unavailable, has_one_spelling, is_consistent, says_the_same,
}
import ./phases { Phase }

pub foreign type OutletMap

// A folder's full path, as it's read, and with its links resolved, as the sandbox is granted it.
pub data Location { path: List<u8>, real_path: List<u8> }

pub port MapLibrary {
  // Fails if the path is relative, and the working folder has been removed.
  locate(folder: grants.Readable) readonly -> Location fails glue.LibraryError

  // This doesn't read the file, since a crash here couldn't be caught. `branches` does, each time.
  open(location: Location) -> OutletMap

  // One call answers for every outlet, so that an edit can't mix two versions of the map.
  OutletMap.branches(self) readonly within 5s
    -> ok(Map<Text, ReportedBranch>) | failed(glue.LibraryError)
    guarded claim if result is :ok(reported) {
      every _, given in reported { Phase.from_label(given.phase) is not none }
    }

  // The sandbox only lets a process read the folder that was at the path as it started. This ends
  // the process if another is there now, and fails as `branches` would if none is.
  OutletMap.exit_if_shut_out(self) within 5s -> ok | failed(glue.LibraryError)
}

// The handle outlives a crash of the library, whose next process loads the file afresh. The
// folder is located just once, since the working folder may be renamed.
pub fn open(folder: grants.Readable) -> OutletMap {
  location = MapLibrary.locate(folder)
  reopen.after_crash(() => MapLibrary.open(location))
}

// A restart is wasted if the folder is replaced again during it, so one call may need several.
const max_restarts = 20

// Whether the folder was there at the start. If not, the sandbox never lets the library into one.
pub fn has_folder(map: OutletMap) -> Bool {
  // It may be missing for a moment, as it's replaced.
  for _ in 0..max_restarts {
    is_restarted = restart_if_shut_out(map) catch Unavailable(_) {
      _ = tasks.sleep(50ms)
      continue
    }

    if not is_restarted { return true }
  }

  false
}

pub fn layout(map: OutletMap) -> Layout {
  claim if succeeds { is_consistent(result) and has_one_spelling(result) }
  claim if succeeds {
    any MapLibrary.branches(_) returned answer {
      answer is :ok(reported) and says_the_same(result, reported)
    }
  }

  // A crash during the call is a panic, and so is an answer that breaks the guarded claim.
  tasks.isolated(() => ask_library(map)) catch tasks.StopReport(_) {
    fail Unavailable { reason: "the library crashed, or gave an impossible answer" }
  }
}

fn ask_library(map: OutletMap) -> Layout {
  claim if succeeds { is_consistent(result) and has_one_spelling(result) }
  claim if succeeds {
    any MapLibrary.branches(_) returned answer {
      answer is :ok(reported) and says_the_same(result, reported)
    }
  }

  for _ in 0..max_restarts {
    match map.branches() {
      :ok(reported) => return layouts.check(reported)
      :failed(error) => if not restart_if_shut_out(map) {
        fail Unavailable { reason: error.message }
      }
      :malformed => fail Unavailable { reason: "the library gave an impossible answer" }
      :timed_out | :canceled => fail Unavailable { reason: "the library didn't answer in time" }
    }
  }

  fail Unavailable { reason: "its folder keeps being replaced" }
}

// Returns whether the library's process has ended. Fails if there's no folder.
fn restart_if_shut_out(map: OutletMap) -> Bool {
  answer = tasks.isolated(() => map.exit_if_shut_out()) catch tasks.StopReport(_) { return true }
  if answer is :failed(error) { fail Unavailable { reason: error.message } }
  false
}
