// How far an arc in the ZX plane reaches along X. Z is to the right and X is up. Lengths are in
// nanometers from the arc's start, and X is a radius.
import ./commands { Direction }

// A million kilometers, beyond which the squares wouldn't fit.
const longest = 1_000_000_000_000_000_000
pub type Length = Int where -longest <= it <= longest

// How far an arc's end may be off its circle.
const tolerance = 50_000

pub data Offset { x: Length, z: Length }

// A negative radius means more than half a turn.
pub type Circle = with_radius(Length) | around(Offset)

pub data Arc { end: Offset, circle: Circle, direction: Direction }

// Every X from `low` to `high`.
pub data Reach { low: Int, high: Int } where low <= high

pub type Path = within(Reach) | off_its_circle | on_any_circle

pub fn Arc.path(self) -> Path {
  claim never panics
  claim terminates
  claim if result is :within(reach) { reach.low <= min(0, @end.x) and reach.high >= max(0, @end.x) }

  ends = Reach { low: min(0, @end.x), high: max(0, @end.x) }
  match @circle {
    :with_radius(radius) => @path_with_radius(radius, ends)
    :around(center) => @path_around(center, ends)
  }
}

fn Reach.include(edit self, x: Int) { self = Reach { low: min(@low, x), high: max(@high, x) } }

// The center is beside the middle of the chord. Lengths that are called twice are doubled, to keep
// that middle whole.
fn Arc.path_with_radius(self, radius: Length, ends: Reach) -> Path {
  chord_squared = square(@end.x) + square(@end.z)
  if chord_squared == 0 { return :on_any_circle }
  if chord_squared > square(2 * (radius.abs() + tolerance)) { return :off_its_circle }

  // A radius that's a little too small makes half a turn.
  diameter_squared = max(square(2 * radius), chord_squared)
  diameter = root_up(diameter_squared)
  twice_center_shift = component(diameter_squared - chord_squared, @end.z, chord_squared)

  // Whether the circle's top or bottom is between the ends, going the short way around.
  is_between = i128(2 * radius.abs()) * @end.x.abs() < chord_squared
  bulges_up = (@direction == :clockwise) == (@end.z > 0)
  twice_near = diameter - twice_center_shift
  twice_far = diameter + twice_center_shift + 1  // The shift was rounded down.

  var reach = ends
  if radius >= 0 {
    if is_between { reach.include(@beyond_middle(twice_near, bulges_up)) }
  } else {
    reach.include(@beyond_middle(twice_far, bulges_up))
    if not is_between { reach.include(@beyond_middle(twice_near, not bulges_up)) }
  }

  :within(reach)
}

// The X that's half of `twice` above or below the middle of the chord, rounded away from it.
fn Arc.beyond_middle(self, twice: Int, is_above: Bool) -> Int {
  if is_above { (@end.x + twice).ceil_div(2) } else { (@end.x - twice).floor_div(2) }
}

// From the center.
data Spoke { x: Side, z: Side }

// If the end is a little off the circle, the tool may be anywhere between that circle and the one
// through the end, so both count.
fn Arc.path_around(self, center: Offset, ends: Reach) -> Path {
  start = Spoke { x: -center.x, z: -center.z }
  end = Spoke { x: @end.x - center.x, z: @end.z - center.z }
  (start_squared, end_squared) = (start.squared(), end.squared())
  radius = root_up(max(start_squared, end_squared))
  if radius - root(min(start_squared, end_squared)) > tolerance { return :off_its_circle }

  var reach = ends
  (first, last) = if @direction == :counterclockwise { (start, end) } else { (end, start) }
  if passes_top(first, last) { reach.include(center.x + radius) }
  if passes_top(first.opposite(), last.opposite()) { reach.include(center.x - radius) }

  if start_squared != end_squared {
    for (spoke, other_squared) in [(start, end_squared), (end, start_squared)] {
      if spoke.x == 0 and spoke.z == 0 { continue }
      along_x = component(other_squared, spoke.x, spoke.squared())
      reach.include(center.x + spoke.x.sign() * along_x)
      reach.include(center.x + spoke.x.sign() * (along_x + 1))
    }
  }

  :within(reach)
}

fn Spoke.squared(self) -> Square { square(@x) + square(@z) }
fn Spoke.opposite(self) -> Spoke { Spoke { x: -@x, z: -@z } }

// Whether a counterclockwise turn from `first` to `last` passes the circle's top. If they point the
// same way, that's a full turn.
fn passes_top(first: Spoke, last: Spoke) -> Bool {
  is_under_half = i128(first.z) * last.x > i128(first.x) * last.z
  is_full = i128(first.z) * last.x == i128(first.x) * last.z
    and i128(first.x) * last.x + i128(first.z) * last.z >= 0
  if is_under_half { first.z >= 0 and last.z <= 0 } else { is_full or first.z >= 0 or last.z <= 0 }
}

// ## Squares and roots

type Side = Int where -2 * (longest + tolerance) <= it <= 2 * (longest + tolerance)
type Square = i128 where 0 <= it < 9 * i128(longest) * longest
type Root = Int where 0 <= it <= 3 * longest

fn square(side: Side) -> Square { i128(side) * side }

// A vector's size along one axis, rounded down. It's parallel to another vector, which is `along`
// on that axis.
fn component(size_squared: Square, along: Side, other_squared: Square) -> Root {
  require 0 < other_squared, square(along) <= other_squared

  root(size_squared.mul_div(square(along), other_squared, :floor) else never)
}

// Rounded down.
fn root(n: Square) -> Root {
  claim result * result <= n < (result + 1) * (result + 1)

  var low: Root = 0, high: Root = 3 * longest
  while high - low > 1 {
    middle = low + (high - low) / 2
    if i128(middle) * middle <= n { low = middle } else { high = middle }
  }

  low
}

fn root_up(n: Square) -> Root {
  below = root(n)
  if i128(below) * below == n { below } else { below + 1 }
}
