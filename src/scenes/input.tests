// How the feed and the map are read, and what happens when one has a mistake.
import server/scenarios { CommandResult, becomes_true, run_command, start_command }
import ./common {
  as_feed, bad_line, evened, expect_answers, no_server, none_lowers, suggested, unavailable, uneven,
  with_tool,
}

test "each reading is answered as it arrives" with scenarios {
  with_tool(() => {
    advisor = start_command("testdata/plain")
    advisor.type_text(as_feed(uneven))
    expect becomes_true(1s, () => advisor.stdout() == "reading 1: {suggested}\n")

    advisor.type_text(as_feed(evened))
    advisor.close_input()
    expect advisor.wait_for_exit(10s) == 0
    expect advisor.stdout().lines()[1] == "reading 2: {none_lowers}"
  })
}

test "a bad reading doesn't stop the advisor" with scenarios {
  expect_answers("testdata/plain", [
    ("A1 3", bad_line(1, no_server)),
    ("\u{1b}[2J 0", "no advice: outlet \u{fffd}[2J isn't in the map"),
    (uneven, suggested),
  ])
}

test "each mistake is named with its line of the feed, and blank lines count" with scenarios {
  expect_answers("testdata/plain", [
    ("\nA1 3 web 2", bad_line(2, "expected OUTLET AMPS SERVER, or OUTLET 0 for a free outlet")),
    ("A1 3", bad_line(4, no_server)),
    ("A1 0, A1 0", bad_line(7, "the outlet is already in this reading")),
    ("{uneven}, A9 0", "no advice: outlet A9 isn't in the map"),
  ])
}

test "the readings before one that's cut off are answered" with scenarios {
  feed = as_feed(uneven).repeat(2).trim_suffix("end\n")
  with_tool(() => {
    expect run_command("testdata/plain", input: feed) == CommandResult {
      exit_code: 1,
      stdout: "reading 1: {suggested}\n",
      stderr: "advisor: the feed stopped partway through a reading\n",
    }
  })
}

test "a reading that's cut off gets no advice" with scenarios {
  with_tool(() => {
    expect run_command("testdata/plain", input: as_feed(uneven).trim_suffix("end\n"))
      == CommandResult {
        exit_code: 1,
        stderr: "advisor: the feed stopped partway through a reading\n",
      }
  })
}

test "nothing is suggested without the map" with scenarios {
  expect_answers("testdata/bad_phase", [
    (uneven, "{unavailable} MapError: line 1: the phase has to be L1, L2 or L3"),
  ])
}

test "a missing map is reported ahead of a bad line" with scenarios {
  missing = "{unavailable} MapError: can't read the file: No such file or directory"
  expect_answers("--follow testdata/misnamed_map", [(uneven, missing), ("A1 x", missing)])
}

// The map also has a byte-order mark, comments and a blank line.
test "the lines of the map and the feed may end in CR LF" with scenarios {
  with_tool(() => {
    expect run_command("testdata/windows_text", input: as_feed(uneven).replace("\n", "\r\n"))
      == CommandResult { stdout: "reading 1: {suggested}\n" }
  })
}
