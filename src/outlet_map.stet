// Keeps the Python library alive, and asks it for the layout. outlet_map.py answers the port.
//
// The library's sandbox lets a process read only the folder that was at FOLDER's path when that
// process started. So a folder that has been replaced is read like this:
// 1. `open` fixes the folder's full path, once, since the working folder may be renamed.
// 2. The library reads the map from that path for every reading, and fails if it's shut out.
// 3. After any failed read, `restart_if_shut_out` has the library test its sandbox. If that's
//    what stopped it, the library ends its own process, as nothing else can restart it.
// 4. `ask_library` asks again. That starts a new process, which is let into the new folder, and
//    `reopen` gives it the path again.
import glue
import grants
import reopen
import tasks
import ./layouts {
  Layout, ReportedBranch, Unavailable, has_one_spelling, is_consistent, says_the_same,
}
import ./phases { Phase }

pub foreign type OutletMap

// A folder's full path, as it's read, and with its links resolved, as the sandbox is granted it.
pub data Location { path: List<u8>, real_path: List<u8> }

pub port MapLibrary {
  // Fails if the path is relative, and the working folder has been removed.
  locate(folder: grants.Readable) readonly -> Location fails glue.LibraryError

  // This doesn't read the file, since a crash here couldn't be caught. `branches` does, each time.
  open(location: Location) -> OutletMap

  // One call answers for every outlet, so that an edit can't mix two versions of the map.
  OutletMap.branches(self) readonly within 5s
    -> ok(Map<Text, ReportedBranch>) | failed(glue.LibraryError)
    guarded claim if result is :ok(reported) {
      every _, given in reported { Phase.from_label(given.phase) is not none }
    }

  // Ends the process if a new one would be let into the folder and this one isn't. Fails as
  // `branches` would if there's no folder.
  OutletMap.exit_if_shut_out(self) within 5s -> ok | failed(glue.LibraryError)
}

pub data NoFolder {}

type Restart = restarted | not_restarted | no_folder(reason: Text)

// A restart is wasted if the folder is replaced again during it, so one reading may need several.
const max_restarts = 20

// At the start, the folder may be missing for a moment, as it's replaced. These give it a second.
const max_looks_at_start = 20
const pause_while_missing = 50ms

// Waits until the library has been let into the folder. If the folder wasn't there when the program
// started, the sandbox never allows that, even once it's been made, so this fails.
pub fn open(folder: grants.Readable) -> OutletMap {
  location = MapLibrary.locate(folder)
  map = reopen.after_crash(() => MapLibrary.open(location))
  for _ in 0..max_looks_at_start {
    match restart_if_shut_out(map) {
      :not_restarted => return map
      :restarted => {}
      :no_folder(_) => _ = tasks.sleep(pause_while_missing)
    }
  }

  fail NoFolder {}
}

pub fn layout(map: OutletMap) -> Layout {
  claim if succeeds { is_consistent(result) and has_one_spelling(result) }
  claim if succeeds {
    any MapLibrary.branches(_) returned answer {
      answer is :ok(reported) and says_the_same(result, reported)
    }
  }

  // A crash during the call is a panic, and so is an answer that breaks the guarded claim.
  tasks.isolated(() => ask_library(map)) catch tasks.StopReport(_) {
    fail Unavailable { reason: "the library crashed, or gave an impossible answer" }
  }
}

fn ask_library(map: OutletMap) -> Layout {
  claim if succeeds { is_consistent(result) and has_one_spelling(result) }
  claim if succeeds {
    any MapLibrary.branches(_) returned answer {
      answer is :ok(reported) and says_the_same(result, reported)
    }
  }

  for _ in 0..max_restarts {
    match map.branches() {
      :ok(reported) => return layouts.check(reported)
      :failed(error) => match restart_if_shut_out(map) {
        :restarted => continue
        :not_restarted => fail Unavailable { reason: error.message }
        :no_folder(reason) => fail Unavailable { reason }
      }
      :malformed => fail Unavailable { reason: "the library gave an impossible answer" }
      :timed_out | :canceled => fail Unavailable { reason: "the library didn't answer in time" }
    }
  }

  fail Unavailable { reason: "its folder keeps being replaced" }
}

fn restart_if_shut_out(map: OutletMap) -> Restart {
  // The library can't answer once it has ended itself, so success shows up here as a crash. A real
  // crash is just as good, since either way the next call gets a new process.
  answer = tasks.isolated(() => map.exit_if_shut_out()) catch tasks.StopReport(_) {
    return :restarted
  }

  if answer is :failed(error) { :no_folder(error.message) } else { :not_restarted }
}
