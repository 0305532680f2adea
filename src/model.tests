// A slow model, written from the spec. It makes each move, and adds everything up again.
import ./phases { Phase }
import ./wiring { Branch, Cord, Outlet }

fn drawn(cords: [Cord], counts: fn(Branch) -> Bool) -> Int {
  cords.filter(each => counts(each.outlet.branch)).sum(each => each.current.units)
}

fn is_overloaded(cords: [Cord], branch: Branch) -> Bool {
  drawn(cords, on => on == branch) > branch.rating.units
}

fn phase_totals(cords: [Cord], strip: Str) -> List<Int> {
  Phase.all.map(phase => drawn(cords, on => on.strip == strip and on.phase == phase))
}

// None if the move is forbidden, and otherwise lower is better.
fn score(cords: [Cord], index: Int, to: Outlet) -> (Bool, Int, Int, Int)? {
  mover = cords[index]
  if mover.outlet.branch.strip != to.branch.strip { return none }

  var after = copy cords
  after[index].outlet = to
  was = phase_totals(cords, to.branch.strip).sorted()
  now = phase_totals(after, to.branch.strip).sorted()
  if now[2] >= was[2] or now.sum() != was.sum() { return none }

  for at, other in after {
    branch = other.outlet.branch
    if at != index and other.server == mover.server and branch.phase == to.branch.phase {
      return none
    }

    if is_overloaded(after, branch) { return none }
  }

  (caution(cords, index) != "", -was[2], now[2], -now[0])
}

fn caution(cords: [Cord], index: Int) -> Text {
  mover = cords[index]
  var others = copy cords
  _ = others.remove(index)
  others.retain(other => other.server == mover.server)
  if others.is_empty() {
    return ". CAUTION: this is its only cord, so it will lose power"
  }

  idle = if others.all(other => other.current == 0) {
    ". CAUTION: no other cord of it draws current, so it may lose power"
  } else {
    ""
  }

  for other in others {
    var meanwhile = copy cords
    meanwhile[index].outlet = other.outlet
    branch = other.outlet.branch
    if branch != mover.outlet.branch and is_overloaded(meanwhile, branch) {
      return "{idle}. CAUTION: while it's unplugged, {branch_text(branch)} may exceed its rating"
    }
  }

  idle
}

fn is_split(cords: [Cord], index: Int, to: Outlet) -> Bool {
  server = cords[index].server
  on = cords.filter(each => each.server == server).map(each => each.outlet.branch.phase)
  on.size >= 2 and on.all(phase => phase == on[0]) and to.branch.phase != on[0]
}

fn gain(cords: [Cord], index: Int, to: Outlet) -> Int {
  var after = copy cords
  after[index].outlet = to
  was = phase_totals(cords, to.branch.strip)
  now = phase_totals(after, to.branch.strip)
  one = Int(cords[index].outlet.branch.phase)
  other = Int(to.branch.phase)
  max(was[one], was[other]) - max(now[one], now[other])
}

// The move to suggest. The cords and the free outlets are in the map's order.
pub fn best_move(cords: [Cord], free: [Outlet], least_gain: Int) -> (Int, Outlet)? {
  is_urgent = cords.any(each => is_overloaded(cords, each.outlet.branch))
  best_among(cords, free, (index, to) => is_split(cords, index, to) and caution(cords, index) == "")
    else best_among(cords, free, (index, to) => is_urgent or gain(cords, index, to) >= least_gain)
}

fn best_among(cords: [Cord], free: [Outlet], counts: fn(Int, Outlet) -> Bool) -> (Int, Outlet)? {
  var best: ((Bool, Int, Int, Int), Int, Outlet)? = none
  for index in 0..cords.size {
    for to in free {
      this = score(cords, index, to) else continue
      if not counts(index, to) { continue }
      if best is some((lowest, _, _)) and lowest <= this { continue }
      best = (this, index, to)
    }
  }

  best.map(((_, index, to)) => (index, to))
}

// The whole line of advice. The cords and the free outlets are in the map's order.
pub fn advice(cords: [Cord], free: [Outlet], least_gain: Int) -> Text {
  some((index, to)) = best_move(cords, free, least_gain) else return no_move(cords, least_gain)
  move_text(cords, index, to)
}

fn move_text(cords: [Cord], index: Int, to: Outlet) -> Text {
  mover = cords[index]
  strip = to.branch.strip
  var after = copy cords
  after[index].outlet = to
  split = if is_split(cords, index, to) {
    ". This splits its cords, which are all on L{Int(mover.outlet.branch.phase) + 1}"
  } else {
    ""
  }

  "move {mover.server} from {outlet_text(mover.outlet)} to {outlet_text(to)}: "
    + "strip {strip} goes from {currents_text(cords, strip)} to {currents_text(after, strip)}"
    + split
    + caution(cords, index)
}

fn overloaded_names(cords: [Cord]) -> List<Text> {
  var names = List<Text>()
  for each in cords {
    branch = each.outlet.branch
    if is_overloaded(cords, branch) { names.push_unique(branch_text(branch)) }
  }

  names
}

fn no_move(cords: [Cord], least_gain: Int) -> Text {
  names = overloaded_names(cords)
  if names.is_empty() {
    if least_gain != 0 {
      return "no move: none gains {amps_text(least_gain)} A within the rules"
    }

    return "no move: none lowers a strip's highest phase within the rules"
  }

  "no move: OVER THE BREAKER RATING: {names.join(", ")}"
}

fn branch_text(branch: Branch) -> Text { "branch {branch.name} of strip {branch.strip}" }

fn outlet_text(outlet: Outlet) -> Text {
  "{outlet.name} (branch {outlet.branch.name}, L{Int(outlet.branch.phase) + 1})"
}

fn currents_text(cords: [Cord], strip: Str) -> Text {
  "{phase_totals(cords, strip).map(amps_text).join("/")} A"
}

pub fn amps_text(milliamps: Int) -> Text {
  var text = "{milliamps / 1000}.{(milliamps % 1000).zero_pad(3)}"
  while text.ends_with("0") { _ = text.pop() }
  text.trim_suffix(".")
}

// A move, and all the cords of the reading that gave it.
data Given { cords: List<Cord>, index: Int, to: Outlet }

// An advisor that's run with --follow. `history` has each giving of its move since it was fresh,
// and `watched` has the same for the latest move that was withdrawn.
pub data Follower { least_gain: Int, history: List<Given> = [], watched: List<Given> = [] }

pub fn Follower.answer(edit self, cords: [Cord], free: [Outlet]) -> Text {
  before = copy @history
  line = @see_through(cords, free)
  if line.starts_with("waiting") or line.starts_with("stop") { return line }

  var watcher = Follower { least_gain: @least_gain, history: @watched }
  watchers_line = watcher.see_through(cords, free)
  if watchers_line.starts_with("waiting") {
    self = watcher
    return watchers_line
  }

  if line.starts_with("withdrawn") { @watched = before }
  some(last) = @watched.last() else return line
  if line.starts_with("done") or line.contains(" from {last.cords[last.index].outlet.name} (") {
    @watched.clear()
  }

  line
}

// The line for the move in hand.
fn Follower.see_through(edit self, cords: [Cord], free: [Outlet]) -> Text {
  last = @history.last() else return @fresh(cords, free)
  mover = last.cords[last.index]
  (web, from, to) = (mover.server, mover.outlet.name, last.to.name)
  has = cords_of(cords, web)
  var had = List<Cord>()
  for given in @history {
    shown = cords_of(given.cords, web)
    if shown.size >= had.size { had = shown }
  }

  if has.any(each => each.outlet.name == from) {
    return @repeat(cords, free, from, to)
      else "withdrawn: {web} from {from} to {to}; {@fresh(cords, free)}"
  }

  names = overloaded_names(cords)
  ending = if names.is_empty() { "" } else { "; OVER THE BREAKER RATING: {names.join(", ")}" }
  asked = has.filter(each => each.outlet.name == to)
  if not asked.is_empty() or has.size >= had.size {
    added = has.filter(each => had.all(before => before.outlet.name != each.outlet.name))
    plugged = (asked + added)[0].outlet
    if has.count(each => each.outlet.branch.phase == plugged.branch.phase) > 1 {
      phase = "L{Int(plugged.branch.phase) + 1}"
      return "stop: {web} in {plugged.name} shares {phase} with another of its cords{ending}"
    }

    if plugged.name == to { return "done: {web} is in {to}; {@fresh(cords, free)}" }
    return "done: {web} is in {plugged.name}, not {to}; {@fresh(cords, free)}"
  }

  for (was, words) in [(last.to, "plug it into"), (mover.outlet, "plug it back into")] {
    for outlet in free.filter(each => each.name == was.name) {
      if outlet.branch.strip != was.branch.strip { continue }
      if outlet.branch.phase != was.branch.phase { continue }
      if has.any(each => each.outlet.branch.phase == outlet.branch.phase) { continue }
      if is_overloaded(cords + [Cord { ..mover, outlet }], outlet.branch) { continue }
      return "waiting: {web} is out of {from}: {words} {outlet_text(outlet)}{ending}"
    }
  }

  others = free.filter(outlet => {
    outlet.name != from
      and outlet.name != to
      and outlet.branch.strip == mover.outlet.branch.strip
      and has.all(each => each.outlet.branch.phase != outlet.branch.phase)
      and not is_overloaded(cords + [Cord { ..mover, outlet }], outlet.branch)
  })

  offers = others.filter(outlet => outlet.branch.phase == last.to.branch.phase) + others
  if offers.first() is some(outlet) {
    return "waiting: {web} is out of {from}: plug it into {outlet_text(outlet)}{ending}"
  }

  "waiting: {web} is out of {from}: neither {to} nor {from} is safe{ending}"
}

fn cords_of(cords: [Cord], server: Str) -> List<Cord> {
  cords.filter(each => each.server.upper_ascii() == server.upper_ascii())
}

fn Follower.fresh(edit self, cords: [Cord], free: [Outlet]) -> Text {
  @history.clear()
  if best_move(cords, free, @least_gain) is some((index, to)) {
    @history.push(Given { cords, index, to })
  }

  advice(cords, free, @least_gain)
}

// None if the move has to be withdrawn.
fn Follower.repeat(edit self, cords: [Cord], free: [Outlet], from: Str, to: Str) -> Text? {
  index = try cords.find_where(each => each.outlet.name == from)
  outlet = try free.first_where(each => each.name == to)
  if score(cords, index, outlet) is none { return none }

  line = move_text(cords, index, outlet)
  fresh = advice(cords, free, @least_gain)
  if line.contains("CAUTION") and fresh.starts_with("move") and not fresh.contains("CAUTION") {
    return none
  }

  @history.push(Given { cords, index, to: outlet })
  line
}
