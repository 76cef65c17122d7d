// Where a part program takes the tool, in the manner of meaning.stet. These terms call none of the
// code that reads a program, except that an arc's reach comes from arcs.stet.
import ./arcs { Arc, Circle, Length, Offset }
import ./block { Diameters }
import ./commands { Command, Direction, Distance, Given, XMode }
import ./meaning { earlier, motion, moves, plane, units }
import ./positions { Coordinate, Position }
import ./words { Number }

// ## Modes

pub spec fn distance(so_far: [Command]) -> Given<Distance> {
  decreases so_far.size

  line = so_far.last() else return :absent
  if line.geometry.distance is :absent { distance(earlier(so_far)) } else { line.geometry.distance }
}

pub spec fn center_distance(so_far: [Command]) -> Given<Distance> {
  decreases so_far.size

  line = so_far.last() else return :absent
  said = line.geometry.center_distance
  if said is :absent { center_distance(earlier(so_far)) } else { said }
}

pub spec fn x_mode(so_far: [Command]) -> Given<XMode> {
  decreases so_far.size

  line = so_far.last() else return :absent
  if line.geometry.x_mode is :absent { x_mode(earlier(so_far)) } else { line.geometry.x_mode }
}

// ## Positions

// Where the tool is once the last line has run.
pub spec fn end(so_far: [Command]) -> Position {
  decreases so_far.size

  line = so_far.last() else return Position {}
  drills = moves(so_far) and motion(so_far) == :drilling
  if line.goes_home or line.geometry.ignores_offsets or drills { return Position {} }
  from = after_offsets(line, end(earlier(so_far)))
  (x, z) = (line.geometry.x, line.geometry.z)
  Position {
    x: if x is :absent { from.x } else { arrival(so_far, from.x, radius(so_far, x)) },
    z: if z is :absent { from.z } else { arrival(so_far, from.z, nanometers(so_far, z)) },
  }
}

// Where it is when the last line's move begins.
pub spec fn start(so_far: [Command]) -> Position {
  line = so_far.last() else return Position {}
  after_offsets(line, end(earlier(so_far)))
}

spec fn after_offsets(line: Command, position: Position) -> Position {
  if line.changes_tool or line.geometry.changes_offsets { Position {} } else { position }
}

spec fn arrival(so_far: [Command], from: Coordinate?, named: Int?) -> Coordinate? {
  amount = named else return none
  :just(mode) = distance(so_far) else return none
  origin = (if mode is :absolute { some(0) } else { from }) else return none
  if -(1 << 120) <= origin + amount <= 1 << 120 { origin + amount } else { none }
}

spec fn radius(so_far: [Command], x: Given<Number>) -> Int? {
  amount = nanometers(so_far, x) else return none
  :just(mode) = x_mode(so_far) else return none
  if mode is :diameter { amount / 2 } else { amount }
}

spec fn nanometers(so_far: [Command], word: Given<Number>) -> Int? {
  :just(number) = word else return none
  unit = units(so_far) else return none
  if unit is :inches {
    number.units * 25_400_000 / 100_000
  } else {
    number.units * 1_000_000 / 100_000
  }
}

// ## Diameters

// The lowest and highest X on the last line's way, as radii, if they're known.
pub spec fn reach(so_far: [Command]) -> (Int, Int)? {
  from = start(so_far).x else return none
  to = end(so_far).x else return none
  if moves(so_far) and motion(so_far) is some(:arc(direction)) {
    curve = arc(so_far, direction) else return none
    :within(around) = curve.path() else return none
    return (from + around.low, from + around.high)
  }

  (min(from, to), max(from, to))
}

pub spec fn diameters(so_far: [Command]) -> Diameters? {
  // No X on the way is left out, on either side of the center.
  claim if result is some(passed) and reach(so_far) is some((low, high)) {
    every x in low..=high { passed.least <= 2 * x.abs() <= passed.most }
  }

  (low, high) = reach(so_far) else return none
  Diameters { least: 2 * max(max(low, -high), 0), most: 2 * max(high, -low) }
}

// Returns none unless the last line says all that an arc under G96 needs.
spec fn arc(so_far: [Command], direction: Direction) -> Arc? {
  line = so_far.last() else return none
  if plane(so_far) != :zx or line.geometry.has_p { return none }
  x = between(start(so_far).x, end(so_far).x) else return none
  z = between(start(so_far).z, end(so_far).z) else return none
  around = circle(so_far) else return none
  Arc { end: Offset { x, z }, circle: around, direction }
}

spec fn circle(so_far: [Command]) -> Circle? {
  line = so_far.last() else return none
  said = line.geometry
  if said.i is :absent and said.k is :absent {
    size = as_length(nanometers(so_far, said.r)) else return none
    return :with_radius(size)
  }

  if said.r is not :absent or center_distance(so_far) != :just(:incremental) { return none }
  x = as_length(if said.i is :absent { 0 } else { nanometers(so_far, said.i) }) else return none
  z = as_length(if said.k is :absent { 0 } else { nanometers(so_far, said.k) }) else return none
  :around(Offset { x, z })
}

spec fn between(from: Coordinate?, to: Coordinate?) -> Length? {
  (some(first), some(last)) = (from, to) else return none
  as_length(last - first)
}

spec fn as_length(amount: Int?) -> Length? {
  size = amount else return none
  if -1_000_000_000_000_000_000 <= size <= 1_000_000_000_000_000_000 { size } else { none }
}
