// What each limit of a machine or a tool demands of a block.
import ./block { Block, Nanometers, nm_per_mm }
import ./machine { FeedRate, Machine, Percent, Rpm, Tool, ToolNumber, top_feed, top_rpm }
import ./safety { actual_feed }
import ./speeds { Speed, Speeds }

// A block that breaks several is reported with the first.
pub type Limit =
  | tool_table
  | machine_max_rpm
  | machine_min_rpm
  | tool_max_rpm
  | tool_min_rpm
  | x_axis
  | y_axis
  | z_axis
  | tool_max_feed
  | tool_min_feed

// A speed in rpm, or a feed in nanometers a minute.
pub type Amount = Int where 0 <= it <= top_feed * nm_per_mm * top_rpm
pub type Bound = Int where 0 <= it <= top_feed * nm_per_mm

// Which overrides scale an amount.
pub type Knobs = feed | spindle | both

pub type Uncapped = i128 where 0 <= it <= 1 << 90

// The knobs scale `uncapped`. Under G96 the outcome can't pass `at_cap`, which is the amount with
// the spindle at its cap. The feed knob scales a feed's `at_cap`, but the spindle knob doesn't.
pub data Rate { uncapped: Uncapped, knobs: Knobs, at_cap: Amount? = none }
  where if at_cap is none { uncapped <= top_feed * nm_per_mm * top_rpm } else { knobs != :feed }

// The amount with both knobs at 100%.
pub fn Rate.programmed(self) -> Amount {
  if @at_cap is some(most) and most < @uncapped { most } else { Int(@uncapped) }
}

pub type Demand =
  | nothing
  | missing_tool(ToolNumber?)  // None if no tool has been loaded.
  | missing_axis
  | at_most(Rate, Bound)
  | at_least(Rate, Bound)

// `speeds` are the block's, and `tool` is the tool table's entry for its tool, if it has one.
pub fn demand(limit: Limit, block: Block, speeds: Speeds, machine: Machine, tool: Tool?) -> Demand {
  limits = machine.limits
  Speeds { highest, lowest, has_known_lowest } = speeds
  (is_turning, is_cutting) = (highest.rpm > 0, block.feed is not none)
  match limit {
    :tool_table if tool is none and (is_turning or is_cutting) => :missing_tool(block.tool)
    :tool_table if block.bare_t is some(number) and not machine.tools.has(number) => {
      :missing_tool(number)
    }
    :machine_max_rpm => :at_most(speed_rate(highest), limits.max_rpm)
    :machine_min_rpm if is_turning and has_known_lowest => {
      :at_least(speed_rate(lowest), limits.min_rpm)
    }
    :tool_max_rpm if tool is some(cutter) => :at_most(speed_rate(highest), cutter.max_rpm)
    :tool_min_rpm if is_cutting and tool is some(cutter) => {
      :at_least(speed_rate(lowest), cutter.min_rpm)
    }
    :x_axis if block.axes.x => axis_demand(feed_rate(block, highest), limits.max_feed_x)
    :y_axis if block.axes.y => axis_demand(feed_rate(block, highest), limits.max_feed_y)
    :z_axis if block.axes.z => axis_demand(feed_rate(block, highest), limits.max_feed_z)
    :tool_max_feed if tool is some(cutter) and feed_rate(block, highest) is some(feed) => {
      :at_most(feed, cutter.max_feed * nm_per_mm)
    }
    :tool_min_feed if tool is some(cutter) and feed_rate(block, lowest) is some(feed) => {
      :at_least(feed, cutter.min_feed * nm_per_mm)
    }
    else => :nothing
  }
}

fn axis_demand(feed: Rate?, max_feed: FeedRate?) -> Demand {
  most = max_feed else return :missing_axis
  :at_most(feed else return :nothing, most * nm_per_mm)
}

fn speed_rate(speed: Speed) -> Rate {
  claim every feed: Percent, spindle: Percent {
    result.scaled(feed, spindle) == speed.at(spindle) * 100
  }

  Rate { uncapped: speed.rpm, knobs: :spindle, at_cap: speed.cap }
}

fn feed_rate(block: Block, speed: Speed) -> Rate? {
  claim (result is none) == (block.feed is none)
  claim if result is some(rate) {
    every feed: Percent, spindle: Percent {
      rate.scaled(feed, spindle) == actual_feed(block, feed, speed.at(spindle))
    }
  }

  match try block.feed {
    :per_minute(length) => Rate { uncapped: length, knobs: :feed }
    :per_revolution(length) => Rate {
      uncapped: i128(length) * speed.rpm,
      knobs: :both,
      at_cap: if speed.cap is some(cap) { length * cap } else { none },
    }
  }
}

// Whether it's met with both knobs at 100%.
pub fn Demand.is_met(self) -> Bool {
  match self {
    :nothing => true
    :missing_tool(_) | :missing_axis => false
    :at_most(rate, bound) => rate.programmed() <= bound
    :at_least(rate, bound) => rate.programmed() >= bound
  }
}

pub spec fn Demand.is_met_at(self, feed: Int, spindle: Int) -> Bool {
  match self {
    :nothing => true
    :missing_tool(_) | :missing_axis => false
    :at_most(rate, bound) => rate.scaled(feed, spindle) <= bound * 10_000
    :at_least(rate, bound) => rate.scaled(feed, spindle) >= bound * 10_000
  }
}

// The amount at these settings, times 10,000.
pub spec fn Rate.scaled(self, feed: Int, spindle: Int) -> Int {
  free = match @knobs {
    :feed => @uncapped * feed * 100
    :spindle => @uncapped * spindle * 100
    :both => @uncapped * (feed * spindle)
  }

  most = @at_cap else return free
  min(free, if @knobs is :both { most * feed * 100 } else { most * 10_000 })
}
