import math { tau }

const mm = 1_000_000

fn at(x: Int, z: Int) -> Offset { Offset { x: x * mm, z: z * mm } }
fn within(low: Int, high: Int) -> Path { :within(Reach { low: low * mm, high: high * mm }) }

fn path(direction: Direction, end: Offset, circle: Circle) -> Path {
  Arc { end, circle, direction }.path()
}

test "toward the left, a clockwise half turn dips and a counterclockwise one swells" {
  circle = each(Circle.with_radius(10 * mm), :around(at(0, -10)))
  expect path(:clockwise, at(0, -20), circle) == within(-10, 0)
  expect path(:counterclockwise, at(0, -20), circle) == within(0, 10)
}

test "a quarter turn between the side and the top has no bulge" {
  circle = each(Circle.with_radius(10 * mm), :around(at(0, -10)))
  expect path(:counterclockwise, at(10, -10), circle) == within(0, 10)
}

// The far side is rounded outward by a nanometer.
test "a negative radius goes the long way around" {
  expect path(:clockwise, at(0, 8), :with_radius(5 * mm)) == within(0, 2)
  expect path(:clockwise, at(0, 8), :with_radius(-5 * mm))
    == :within(Reach { low: 0, high: 8 * mm + 1 })
  expect path(:clockwise, at(10, -10), :with_radius(-10 * mm))
    == :within(Reach { low: -10 * mm - 1, high: 10 * mm })
}

test "an arc that ends where it starts is a full circle, which a radius doesn't place" {
  direction = each(Direction.all)
  expect path(direction, at(0, 0), :around(at(3, 4))) == within(-2, 8)
  expect path(direction, at(0, 0), :with_radius(each(-mm, 0, mm))) == :on_any_circle
}

test "an end may be 0.05 mm off its circle, and then the larger circle counts" {
  circle = Circle.around(at(0, -10))
  expect path(:clockwise, Offset { x: 0, z: -20_050_000 }, circle)
    == :within(Reach { low: -10_050_000, high: 0 })
  expect path(:clockwise, Offset { x: 0, z: -19_950_000 }, circle) == within(-10, 0)
  expect path(:clockwise, Offset { x: 0, z: each(-20_050_010, -19_949_990) }, circle)
    == :off_its_circle

  expect path(:clockwise, at(0, -20), :with_radius(9_950_000)) == within(-10, 0)
  expect path(:clockwise, at(0, -20), :with_radius(each(9_949_990, -9_949_990))) == :off_its_circle
}

test "the largest arcs don't overflow" {
  (x, z) = (each(-longest, 0, longest), each(-longest, 10, longest))
  size = each(-longest, longest)
  circle = each(Circle.with_radius(size), :around(Offset { x: size, z: each(-longest, longest) }))
  expect path(each(Direction.all), Offset { x, z }, circle) is :within(_) | :off_its_circle
}

// ## Against trigonometry

type Microns = Int where -60_000 <= it <= 60_000
type Degrees = Int where 1 <= it <= 359
type Stray = Int where -49 <= it <= 49  // In microns.

fn nearest(nanometers: F64) -> Int { nanometers.round().to_int() else panic("it's small") }

// The X at each of many points along an arc, as its radius changes evenly.
fn walk(center_x: F64, from: F64, sweep: F64, radius: F64, growth: F64) -> List<F64> {
  List.filled_by(4_001, step => {
    part = F64(step) / 4_000.0
    center_x + (radius + growth * part) * (from + sweep * part).sin()
  })
}

// The walk can miss a bulge's very tip, by a few nanometers.
fn expect_covers(found: Path, walked: [F64], slack: F64) {
  :within(reach) = found else panic("the arc is on its circle")
  (low, high) = (F64(reach.low), F64(reach.high))
  expect walked.all(x => low <= x + 0.01 and x - 0.01 <= high)
  expect walked.any(x => x - slack - 100.0 <= low) and walked.any(x => high <= x + slack + 100.0)
}

fn signed(angle: F64, direction: Direction) -> F64 {
  if direction == :clockwise { -angle } else { angle }
}

// From 0 up to a full turn.
fn wrapped(angle: F64) -> F64 { angle - tau * (angle / tau).floor() }

test "an arc around a center reaches all that a walk along it does, and little more" (
  x: Microns,
  z: Microns,
  turn: Degrees,
  stray: Stray,
  direction: Direction,
) {
  center = Offset { x: x * 1_000, z: z * 1_000 }
  (center_x, center_z) = (F64(center.x), F64(center.z))
  (radius, from) = (center_x.hypot(center_z), (-center_x).atan2(-center_z))
  growth = F64(if radius < 50_000.0 { stray.abs() } else { stray }) * 1_000.0
  to = from + signed(F64(turn).to_radians(), direction)
  end = Offset {
    x: nearest(center_x + (radius + growth) * to.sin()),
    z: nearest(center_z + (radius + growth) * to.cos()),
  }

  // Rounding has moved the end a little.
  (end_x, end_z) = (F64(end.x) - center_x, F64(end.z) - center_z)
  sweep = signed(wrapped(signed(end_x.atan2(end_z) - from, direction)), direction)
  walked = walk(center_x, from, sweep, radius, end_x.hypot(end_z) - radius)
  expect_covers(path(direction, end, :around(center)), walked, growth.abs())
}

test "an arc with a radius reaches all that a walk along it does, and no more" (
  x: Microns,
  z: Microns,
  spare: Microns,
  direction: Direction,
) {
  end = Offset { x: x * 1_000, z: z * 1_000 }
  (end_x, end_z) = (F64(end.x), F64(end.z))
  half_chord = end_x.hypot(end_z) / 2.0
  size = nearest(half_chord) + 1 + spare.abs() * 1_000
  found = path(direction, end, :with_radius(if spare < 0 { -size } else { size }))
  if x == 0 and z == 0 {
    expect found == :on_any_circle
    return
  }

  short_way = 2.0 * (half_chord / F64(size)).asin()
  sweep = signed(if spare < 0 { tau - short_way } else { short_way }, direction)

  // The chord is at right angles to the spoke that's halfway along the arc.
  from = end_x.atan2(end_z) - signed(tau / 4.0, direction) - sweep / 2.0
  expect_covers(found, walk(-F64(size) * from.sin(), from, sweep, F64(size), 0.0), 0.0)
}
