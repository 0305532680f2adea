// advisor [--follow] [--least-gain AMPS] FOLDER < FEED
//
// Prints a line of advice for each reading in the feed, until the feed ends.
import cli
import grants
import io
import printf
import tasks
import ./follow { Memory, Reply }
import ./outlet_map { OutletMap }
import ./phases { Amps }
import ./readings
import ./wording

// Suggests cord moves that even out a power strip's phases. Reads currents from standard input.
data Options {
  // The library's sandbox needs a folder, to see a map that has been replaced.
  folder: cli.File,      // the folder that has outlets.map
  follow: Bool,          // see each move through before suggesting another
  least_gain: Amps = 0,  // skip moves that gain less, unless a branch is over its rating
}

Options is cli.Cli { folder as "FOLDER", least_gain as "--least-gain AMPS" }

// The library is asked for every reading, so that no advice comes from a map that has been lost.
fn respond(map: OutletMap, outcome: readings.Outcome, least_gain: Amps, memory: Memory) -> Reply {
  proved require if outcome is :complete(reading) { readings.has_one_spelling(reading) }
  claim outlet_map.layout.calls.size == 1
  claim if result is not :plain(:map_unavailable(_)) { outlet_map.layout returned _ }
  claim if outcome is :complete(reading) {
    every outlet_map.layout(_) returned layout {
      identical(result, follow.reply(layout, reading, least_gain, memory))
    }
  }

  claim if outcome is :spoiled(_, _) { result is :plain(:bad_line(_, _) | :map_unavailable(_)) }

  layout = outlet_map.layout(map) catch e { return :plain(:map_unavailable(e.reason)) }
  match outcome {
    :complete(reading) => follow.reply(layout, reading, least_gain, memory)
    :spoiled(line, mistake) => :plain(:bad_line(line, mistake))
  }
}

fn advice_line(count: Int, given: Reply) -> Text {
  "reading {count}: {printf.replace_control_chars(wording.of_reply(given))}\n"
}

// Apart from --help, nothing else is printed, so all advice comes from `respond`.
claim never uses Stdout except [answer, cli.read, cli.report]

fn answer(
  map: OutletMap,
  options: Options,
  edit memory: Memory,
  count: Int,
  outcome: readings.Outcome,
) {
  proved require if outcome is :complete(reading) { readings.has_one_spelling(reading) }
  claim before io.write_stdout(line) {
    last respond(_, asked, least_gain, recalled) returned given
      and identical(asked, outcome)
      and least_gain == options.least_gain
      and identical(recalled, old memory)
      and line == advice_line(count, given).bytes
  }

  claim never uses Stdout except [io.write_stdout]
  claim if succeeds { io.write_stdout.calls.size == 1 }

  // The memory only changes with `--follow`, and then by the reply that was printed.
  claim if not options.follow or outcome is :spoiled(_, _) { identical(memory, old memory) }
  claim if succeeds and options.follow and outcome is :complete(_) {
    follow.remember.calls.size == 1
  }

  claim before follow.remember(_, given, reading) {
    last respond(_, _, _, _) returned printed
      and identical(given, printed)
      and identical(outcome, :complete(reading))
  }

  reply = respond(map, outcome, options.least_gain, memory)
  io.write_stdout(advice_line(count, reply))
  if options.follow and outcome is :complete(reading) {
    follow.remember(edit memory, reply, reading)
  }
}

// Returns the exit code.
fn answer_feed(map: OutletMap, options: Options) -> u8 {
  var parser = readings.Parser.new(), memory = Memory {}, count = 0
  io.each_stdin_line(line => {
    outcome = parser.add(line) else return
    count += 1
    answer(map, options, edit memory, count, outcome)
  }) catch e {
    return io.report(1, "advisor: {e}")
  }

  if parser.is_mid_reading() {
    return io.report(1, "advisor: the feed stopped partway through a reading")
  }

  0
}

// Returns the exit code.
fn refuse_folder(folder: Path) -> u8 {
  // There may be more to say, as for a loop of links.
  _ = io.stat(folder) catch e { return io.report(2, "advisor: {e}") }
  cli.report(cli.invalid("advisor", "FOLDER has to be a folder that exists"))
}

fn main() -> u8 {
  options = cli.read<Options>("advisor") catch e { return cli.report(e) }

  folder = options.folder.path()
  map = outlet_map.open(grants.readable(folder)) catch _ { return refuse_folder(folder) }

  // A return would wait for the library to close, which fails if it's hung. It has nothing to save.
  tasks.quit(answer_feed(map, options))
}
