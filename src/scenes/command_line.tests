// The folder and the options, as they're typed.
import server/scenarios { CommandResult, run_command }
import /src/phases
import ./common { as_feed, expect_answers, suggested, uneven, with_tool }

test "the folder is required" with scenarios {
  with_tool(() => { expect run_command("").exit_code == 2 })
}

// A test's library is given an empty folder for a missing one, so test/folder_changes.py tries
// that.
test "a file in place of the folder is a wrong command line" with scenarios {
  with_tool(() => {
    expect run_command("testdata/plain/outlets.map", input: as_feed(uneven)) == CommandResult {
      exit_code: 2,
      stderr: "advisor: FOLDER has to be a folder that exists (see --help)\n",
    }
  })
}

test "the folder's path may climb out of another" with scenarios {
  expect_answers("testdata/bad_phase/../plain", [(uneven, suggested)])
}

test "the least gain is written as a current in the feed is" with scenarios {
  word = each(
    "0.0005",
    "0.5000",
    "1000.001",
    "-1",
    "1e1",
    "1,5",
    "1_0",
    "3A",
    "NaN",
    ".5",
    "5.",
    "+1",
    "-0",
    "0",
    "007",
    "1000",
  )
  with_tool(() => {
    ended = run_command("--least-gain={word} testdata/plain")
    expect ended.exit_code == if phases.read_amps(word) is none { 2 } else { 0 }
    expect ended.stdout == ""
  })
}

test "a least gain that's too fine, or is missing, is a wrong command line" with scenarios {
  arguments = each("--least-gain 0.0005 testdata/plain", "testdata/plain --least-gain")
  with_tool(() => {
    ended = run_command(arguments, input: as_feed(uneven))
    expect ended.exit_code == 2 and ended.stdout == ""
  })
}
