// A slow model, written from the spec. It makes each move, and adds everything up again.
import ./phases { Phase }
import ./wiring { Branch, Cord, Outlet }

fn drawn(cords: [Cord], counts: fn(Branch) -> Bool) -> Int {
  cords.filter(each => counts(each.outlet.branch)).sum(each => each.current.units)
}

fn is_overloaded(cords: [Cord], branch: Branch) -> Bool {
  drawn(cords, on => on == branch) > branch.rating.units
}

fn phase_totals(cords: [Cord], strip: Str) -> List<Int> {
  Phase.all.map(phase => drawn(cords, on => on.strip == strip and on.phase == phase))
}

// None if the move is forbidden, and otherwise lower is better.
pub fn score(cords: [Cord], index: Int, to: Outlet) -> (Bool, Int, Int, Int)? {
  mover = cords[index]
  if mover.outlet.branch.strip != to.branch.strip { return none }

  var after = copy cords
  after[index].outlet = to
  was = phase_totals(cords, to.branch.strip).sorted()
  now = phase_totals(after, to.branch.strip).sorted()
  if now[2] >= was[2] or now.sum() != was.sum() { return none }

  for at, other in after {
    branch = other.outlet.branch
    if at != index and other.server == mover.server and branch.phase == to.branch.phase {
      return none
    }

    if is_overloaded(after, branch) { return none }
  }

  (caution(cords, index) != "", -was[2], now[2], -now[0])
}

fn caution(cords: [Cord], index: Int) -> Text {
  mover = cords[index]
  var others = copy cords
  _ = others.remove(index)
  others.retain(other => other.server == mover.server)
  if others.is_empty() {
    return ". CAUTION: this is its only cord, so it will lose power"
  }

  idle = if others.all(other => other.current == 0) {
    ". CAUTION: no other cord of it draws current, so it may lose power"
  } else {
    ""
  }

  for other in others {
    var meanwhile = copy cords
    meanwhile[index].outlet = other.outlet
    branch = other.outlet.branch
    if branch != mover.outlet.branch and is_overloaded(meanwhile, branch) {
      return "{idle}. CAUTION: while it's unplugged, {branch_text(branch)} may exceed its rating"
    }
  }

  idle
}

fn gain(cords: [Cord], index: Int, to: Outlet) -> Int {
  var after = copy cords
  after[index].outlet = to
  was = phase_totals(cords, to.branch.strip)
  now = phase_totals(after, to.branch.strip)
  one = Int(cords[index].outlet.branch.phase)
  other = Int(to.branch.phase)
  max(was[one], was[other]) - max(now[one], now[other])
}

// The whole line of advice. The cords and the free outlets are in the map's order.
pub fn advice(cords: [Cord], free: [Outlet], least_gain: Int) -> Text {
  is_urgent = cords.any(each => is_overloaded(cords, each.outlet.branch))
  var best: ((Bool, Int, Int, Int), Int, Outlet)? = none
  for index in 0..cords.size {
    for to in free {
      this = score(cords, index, to) else continue
      if not is_urgent and gain(cords, index, to) < least_gain { continue }
      if best is some((lowest, _, _)) and lowest <= this { continue }
      best = (this, index, to)
    }
  }

  some((_, index, to)) = best else return no_move(cords, least_gain)
  mover = cords[index]
  strip = to.branch.strip
  var after = copy cords
  after[index].outlet = to
  "move {mover.server} from {outlet_text(mover.outlet)} to {outlet_text(to)}: "
    + "strip {strip} goes from {currents_text(cords, strip)} to {currents_text(after, strip)}"
    + caution(cords, index)
}

fn no_move(cords: [Cord], least_gain: Int) -> Text {
  var names = List<Text>()
  for each in cords {
    branch = each.outlet.branch
    if is_overloaded(cords, branch) { names.push_unique(branch_text(branch)) }
  }

  if names.is_empty() {
    if least_gain != 0 {
      return "no move: none gains {amps_text(least_gain)} A within the rules"
    }

    return "no move: none lowers a strip's highest phase within the rules"
  }

  "no move: OVER THE BREAKER RATING: {names.join(", ")}"
}

fn branch_text(branch: Branch) -> Text { "branch {branch.name} of strip {branch.strip}" }

fn outlet_text(outlet: Outlet) -> Text {
  "{outlet.name} (branch {outlet.branch.name}, L{Int(outlet.branch.phase) + 1})"
}

fn currents_text(cords: [Cord], strip: Str) -> Text {
  "{phase_totals(cords, strip).map(amps_text).join("/")} A"
}

pub fn amps_text(milliamps: Int) -> Text {
  var text = "{milliamps / 1000}.{(milliamps % 1000).zero_pad(3)}"
  while text.ends_with("0") { _ = text.pop() }
  text.trim_suffix(".")
}
