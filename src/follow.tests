// Random sessions, in which a technician makes and fumbles moves while the map is edited.
import random
import ./drawn_halls { DrawnHall, draw_amps }
import ./model
import ./names { Name }
import ./phases { Phase }
import ./readings { Usage }
import ./wording

// `server` is a number, and each reading spells it in its own way.
data Load { server: Int, current: Amps }
data Socket { name: Text, branch: Int, load: Load? }

// The sockets are in the map's order, and `unplugged` has the cords in the technician's hand.
data Hall { branches: List<Branch>, sockets: List<Socket>, unplugged: List<Load> = [] }

fn draw_load(edit rng: random.Rng) -> Load? {
  if rng.below(3) == 0 { return none }
  Load { server: rng.below(5), current: draw_amps(edit rng, 0, 5) }
}

fn draw_hall(edit rng: random.Rng) -> Hall {
  var hall = Hall { branches: [], sockets: [] }
  for number in 0..6 {
    hall.branches.push(Branch {
      strip: if number < 4 { "A" } else { "B" },
      name: Name("B{number}"),
      phase: Phase.all[number % 3],
      rating: draw_amps(edit rng, 6, 16),
    })
  }

  for number in 0..14 {
    hall.sockets.push(Socket { name: "o{number}", branch: rng.below(6), load: draw_load(edit rng) })
  }

  hall
}

fn Hall.unplug(edit self, at: Int) {
  if @sockets[at].load.take() is some(load) { @unplugged.push(load) }
}

fn Hall.plug(edit self, at: Int) {
  if @sockets[at].load is none { @sockets[at].load = @unplugged.pop() }
}

// Makes one change, which is most often to one of the two outlets of the move.
fn Hall.change(edit self, edit rng: random.Rng, move: Suggestion?) {
  anywhere = rng.below(@sockets.size)
  from = @sockets.find_where(socket => socket.name == move?.cord.outlet.name) else anywhere
  to = @sockets.find_where(socket => socket.name == move?.to.name) else anywhere
  at = [from, to, anywhere][rng.below(3)]
  other_cord = @sockets.find_where(socket => {
    socket.name != @sockets[from].name and socket.load?.server == @sockets[from].load?.server
  })

  branch = @sockets[at].branch
  match rng.below(22) {
    0..=3 => @unplug(from)
    4 => @unplug(anywhere)
    5..=6 => @plug(to)
    7..=10 => @plug(at)
    11 => @sockets[at].load = draw_load(edit rng)
    12..=13 => if edit @sockets[at].load is some(load) { load.current = draw_amps(edit rng, 0, 5) }
    14 => @sockets[at].branch = rng.below(@branches.size)
    15 => @branches[branch].phase = Phase.all[rng.below(3)]
    16 => @branches[branch].rating = draw_amps(edit rng, 2, 16)
    17 => @branches[branch].name = Name("{@branches[branch].name}x")
    18 => @sockets[at].name.add("x")
    19 => rng.shuffle(edit @sockets)
    else => @unplug(other_cord else anywhere)
  }
}

fn Hall.view(self, edit rng: random.Rng) -> DrawnHall {
  spelling = ["srv", "Srv", "SRV"][rng.below(3)]
  DrawnHall.of(edit rng, @sockets.map(socket => {
    usage: Usage = match socket.load {
      some(load) => :powers(Name("{spelling}{load.server}"), load.current)
      none => :free
    }

    (Outlet { name: socket.name, branch: @branches[socket.branch] }, usage)
  }))
}

// Returns the lines that were printed.
fn expect_same_as_model(edit rng: random.Rng) -> List<Text> {
  least_gain: Amps = if rng.below(2) == 0 { 0 } else { draw_amps(edit rng, 0, 3) }
  var hall = draw_hall(edit rng), memory = Memory {}, lines = List<Text>()
  var follower = model.Follower { least_gain: least_gain.units }
  var withdrawn: Suggestion? = none
  for _ in 0..20 {
    var view = hall.view(edit rng)
    expected = if rng.below(10) == 0 {
      lost = hall.sockets[rng.below(hall.sockets.size)].name
      _ = view.reading.swap_remove(lost)
      "no advice: outlet {lost} isn't in the reading"
    } else {
      follower.answer(view.cords, view.free)
    }

    given = reply(view.layout, view.reading, least_gain, memory)
    remember(edit memory, given, view.reading)
    expect wording.of_reply(given) == expected
    lines.push(expected)

    // The technician may not have noticed that a move was withdrawn.
    if given is :withdrawn(move, _) { withdrawn = move }
    for _ in 0..rng.below(4) {
      hall.change(
        edit rng,
        if rng.below(3) == 0 { withdrawn else memory.in_hand?.move } else { memory.in_hand?.move },
      )
    }
  }

  lines
}

test "a session's lines are the model's, word for word" (seed: u64) {
  var rng = random.new(seed)
  _ = expect_same_as_model(edit rng)
}

test "the drawn sessions reach every kind of line" {
  set_time_limit(120s)
  var rng = random.new(1), lines = List<Text>()
  for _ in 0..1000 { lines.append(expect_same_as_model(edit rng)) }
  for (start, part) in [
    ("move", "CAUTION"),
    ("move", "splits"),
    ("withdrawn", "; move"),
    ("withdrawn", "splits"),
    ("withdrawn", "none gains"),
    ("done", "; move"),
    ("done", "splits"),
    ("done", ", not"),
    ("stop", "OVER"),
    ("waiting", "plug it into"),
    ("waiting", "plug it back"),
    ("waiting", "neither"),
    ("waiting", "OVER"),
  ] {
    expect lines.count(line => line.starts_with(start) and line.contains(part)) >= 20
  }

  // A withdrawn move's cord is pulled, both with and without another move in hand.
  for fresh in ["; move", "; no move"] {
    var count = 0
    for at, line in lines[..lines.size - 1] {
      ["withdrawn:", _, "from", outlet, ..] = line.words().list() else continue
      if line.contains(fresh) and lines[at + 1].contains(" is out of {outlet}:") { count += 1 }
    }

    expect count >= 20
  }
}
