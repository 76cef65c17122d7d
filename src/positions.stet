// Follows the tool's X and Z from line to line, as far as the program says where they are.
import ./block { Diameters }
import ./commands { Command, Distance, Given, Motion, Units, XMode }
import ./words { Number }

// In nanometers. The longest program can't add up to nearly this much.
pub type Coordinate = i128 where -(1 << 120) <= it <= 1 << 120

// `x` is a radius. An axis that's unknown is none.
pub data Position { x: Coordinate? = none, z: Coordinate? = none }

// A line that doesn't move usually ends where it starts.
pub data Move { start: Position, end: Position }

// For a move that goes straight. Returns none if X is unknown at either end.
pub fn Move.diameters(self) -> Diameters? {
  (start, end) = (try @start.x, try @end.x)
  diameters_between(min(start, end), max(start, end))
}

// A negative X counts by its size.
pub fn diameters_between(low: i128, high: i128) -> Diameters {
  require -(1 << 121) <= low <= high <= 1 << 121

  nearest = if low <= 0 <= high { 0 } else { min(low.abs(), high.abs()) }
  Diameters { least: 2 * nearest, most: 2 * max(low.abs(), high.abs()) }
}

pub data Tracker {
  distance: Given<Distance> = :absent,
  center_distance: Given<Distance> = :absent,
  x_mode: Given<XMode> = :absent,
  position: Position = Position {},
}

// `units` are those in force on the line, and `motion` is none unless it moves.
pub fn Tracker.follow(edit self, command: Command, units: Units?, motion: Motion?) -> Move {
  said = command.geometry
  if said.distance is not :absent { @distance = said.distance }
  if said.center_distance is not :absent { @center_distance = said.center_distance }
  if said.x_mode is not :absent { @x_mode = said.x_mode }

  // These act before the line's move.
  start = if command.changes_tool or said.changes_offsets { Position {} } else { @position }

  @position = if command.goes_home or said.ignores_offsets or motion is some(:drilling) {
    Position {}
  } else {
    Position {
      x: if said.x is :absent { start.x } else { @moved(start.x, @radius(said.x, units)) },
      z: if said.z is :absent { start.z } else { @moved(start.z, length_of(said.z, units)) },
    }
  }

  Move { start, end: @position }
}

fn Tracker.moved(self, from: Coordinate?, named: Coordinate?) -> Coordinate? {
  match try @distance.value() {
    :absolute => named
    :incremental => Coordinate.of((try from) + (try named))
  }
}

fn Tracker.radius(self, x: Given<Number>, units: Units?) -> Coordinate? {
  match try @x_mode.value() {
    :diameter => (try length_of(x, units)) / 2  // A length is always even.
    :radius => length_of(x, units)
  }
}

// In nanometers.
pub fn length_of(word: Given<Number>, units: Units?) -> Coordinate? {
  i128((try word.value()).units) * (try units).nm_per_last_place()
}
