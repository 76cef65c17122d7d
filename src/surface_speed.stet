// What G96 needs from a line: a cap, and the diameters that the tool passes through. A line that
// leaves either to be guessed is refused.
import ./arcs { Arc, Circle, Length, Offset }
import ./block { Cap, Diameters }
import ./commands { Command, Direction, Distance, Geometry, Given, Motion, Plane, Units }
import ./positions { Coordinate, Move, diameters_between, length_of }
import ./words { Number, Refusal }

// For a line that has G96.
pub fn read_cap(command: Command) -> Cap {
  if command.ends_surface_speed {
    fail Refusal { reason: "has both G96 and G97, so remove one" }
  }

  if command.compensates == true {
    fail Refusal {
      reason: "has G96 beside G41 or G42, which also read D, so give each its own line",
    }
  }

  if command.speed is none {
    fail Refusal { reason: "needs a surface speed (S) beside its G96" }
  }

  if command.d is :just(number)
      and words.to_whole(number) is some(rpm)
      and Cap.of(rpm) is some(cap) {
    return cap
  }

  fail Refusal { reason: "needs one cap (D) beside its G96, in whole rpm from 1 to 1000000" }
}

// `motion` is none unless the line moves. Returns none if X is unknown and the line doesn't cut.
pub fn diameters(said: Geometry, motion: Motion?, move: Move, modes: ArcModes) -> Diameters? {
  match motion {
    none | some(:rapid) => move.diameters()
    some(:straight) => some(move.diameters() else fail unknown_x())
    some(:arc(direction)) => some(arc_diameters(said, direction, move, modes))
    some(:drilling) => {
      fail Refusal { reason: "has a drilling cycle under G96, so give it a fixed speed with G97" }
    }
  }
}

fn unknown_x() -> Refusal {
  Refusal {
    reason: "cuts under G96 where X is unknown, so first give X in a G90 move, with units and G7 or G8 set",
  }
}

// ## Arcs

// The modes in which an arc's words are read.
pub data ArcModes { units: Units?, plane: Plane?, center_distance: Given<Distance> }

fn arc_diameters(said: Geometry, direction: Direction, move: Move, modes: ArcModes) -> Diameters {
  (some(start_x), some(end_x)) = (move.start.x, move.end.x) else fail unknown_x()
  (some(start_z), some(end_z)) = (move.start.z, move.end.z)
    else fail bad_arc("where Z is unknown, so first give Z in a G90 move")
  if modes.plane != :zx { fail bad_arc("outside the ZX plane, so set G18") }
  if said.has_p { fail bad_arc("with P, so give each turn its own line") }

  end = Offset { x: arc_length(end_x - start_x), z: arc_length(end_z - start_z) }
  match Arc { end, circle: circle(said, modes), direction }.path() {
    :within(reach) => diameters_between(start_x + reach.low, start_x + reach.high)
    :off_its_circle => fail bad_arc("whose end is over 0.05 mm off its circle, so mend one of them")
    :on_any_circle => fail bad_arc("that ends where it starts, so give it I and K in place of R")
  }
}

fn circle(said: Geometry, modes: ArcModes) -> Circle {
  units = modes.units
  has_center = said.i is not :absent or said.k is not :absent
  match (length_of(said.r, units), to_center(said.i, units), to_center(said.k, units)) {
    (some(radius), _, _) if not has_center => :with_radius(arc_length(radius))
    (_, some(x), some(z)) if has_center and said.r is :absent => {
      if modes.center_distance != :just(:incremental) { fail bad_arc("with I and K, so set G91.1") }

      :around(Offset { x: arc_length(x), z: arc_length(z) })
    }
    else => fail bad_arc("that needs either one R, or one I, one K or one of each")
  }
}

// An I or a K that's left out is 0.
fn to_center(word: Given<Number>, units: Units?) -> Coordinate? {
  if word is :absent { 0 } else { length_of(word, units) }
}

fn arc_length(nanometers: i128) -> Length {
  Length.of(nanometers) else fail bad_arc("of over a million kilometers")
}

fn bad_arc(fault: Str) -> Refusal { Refusal { reason: "has an arc under G96 {fault}" } }
