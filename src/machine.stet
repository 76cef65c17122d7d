// A machine's limits and its tool table. Speeds are in rpm, and feeds in mm/min.
import json { Json }
import sql { Row }

pub const top_rpm = 1_000_000
pub const top_feed = 1_000_000
pub const top_percent = 1_000

pub type Rpm = Int where 0 <= it <= top_rpm
pub type FeedRate = Int where 0 <= it <= top_feed
pub type Percent = Int where 0 <= it <= top_percent
pub type ToolNumber = Int where 1 <= it <= 99_999_999

// The settings of one override knob from `min` to `max`, inclusive.
pub data Settings { min: Percent, max: Percent } where min <= 100 <= max, "has to include 100"

pub data Limits {
  min_rpm: Rpm,  // This applies while the spindle turns.
  max_rpm: Rpm,
  // An axis that the machine doesn't have is none.
  max_feed_x: FeedRate? = none,
  max_feed_y: FeedRate? = none,
  max_feed_z: FeedRate? = none,
  // How far the knobs turn.
  feed_knob: Settings,
  spindle_knob: Settings,
} where min_rpm <= max_rpm, "min_rpm can't be over max_rpm"

// The minimums apply while the tool cuts. So by default it can't cut with the spindle stopped.
pub data Tool { min_rpm: Rpm = 1, max_rpm: Rpm, min_feed: FeedRate = 0, max_feed: FeedRate }
  where min_rpm <= max_rpm and min_feed <= max_feed, "a minimum can't be over its maximum"

pub data Machine { limits: Limits, tools: Map<Int, Tool> }

pub Settings is Json
pub Limits is Json { is_saved = true }
pub Tool is Json, Row
