// What one block of a part program asks of a machine, with both knobs at 100%.
import ./machine { Rpm, ToolNumber, top_feed }

// Lengths are whole nanometers, so that a feed in inches converts exactly.
pub const nm_per_mm = 1_000_000
pub type Nanometers = Int where 1 <= it <= top_feed * nm_per_mm

pub type Feed = per_minute(Nanometers) | per_revolution(Nanometers)

pub data Axes { x: Bool = false, y: Bool = false, z: Bool = false }

pub fn Axes.add(edit self, more: Axes) {
  self = Axes { x: @x or more.x, y: @y or more.y, z: @z or more.z }
}

pub data Block {
  line: Int,
  tool: ToolNumber?,  // None if the program hasn't put a tool in the spindle.
  rpm: Rpm,           // 0 if the spindle is stopped.
  axes: Axes,         // Those that the block may move.
  feed: Feed?,        // None unless it cuts. A rapid move doesn't follow the feed override.
}
