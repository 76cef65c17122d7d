// What one block of a part program asks of a machine, with both knobs at 100%.
import ./machine { Rpm, ToolNumber, top_feed, top_rpm }

// Lengths are whole nanometers, so that a feed in inches converts exactly.
pub const nm_per_mm = 1_000_000
pub type Nanometers = Int where 1 <= it <= top_feed * nm_per_mm

pub type Feed = per_minute(Nanometers) | per_revolution(Nanometers)

pub type Cap = Int where 1 <= it <= top_rpm

// In nanometers a minute. The most is S1000000 in meters.
pub type SurfaceSpeed = Int where 0 <= it <= top_rpm * 1_000_000_000

// Every diameter from `least` to `most`, in nanometers.
pub data Diameters { least: i128, most: i128 } where 0 <= least <= most

// Turning at constant surface speed. `diameters` are those that the tool passes through, and are
// none if X is unknown at either end.
pub data Surface { speed: SurfaceSpeed, cap: Cap, diameters: Diameters? }

// A spindle that's stopped is fixed at 0. The box keeps a long program without G96 small.
pub type Spindle = fixed(Rpm) | surface(Box<Surface>)

pub data Axes { x: Bool = false, y: Bool = false, z: Bool = false }

pub fn Axes.add(edit self, more: Axes) {
  self = Axes { x: @x or more.x, y: @y or more.y, z: @z or more.z }
}

pub data Block {
  line: Int,
  tool: ToolNumber?,  // None if the program hasn't put a tool in the spindle.
  // A T with no M6 on its line. It only selects a tool in RS274/NGC, but many lathes change to it.
  bare_t: ToolNumber? = none,
  spindle: Spindle,
  axes: Axes,   // Those that the block may move.
  feed: Feed?,  // None unless it cuts. A rapid move doesn't follow the feed override.
}
