// What each limit of a machine or a tool demands of a block.
import ./block { Block, Nanometers, nm_per_mm }
import ./machine { FeedRate, Limits, Rpm, Tool, top_feed, top_rpm }

// A block that breaks several is reported with the first.
pub type Limit =
  | tool_table
  | machine_max_rpm
  | machine_min_rpm
  | tool_max_rpm
  | tool_min_rpm
  | x_axis
  | y_axis
  | z_axis
  | tool_max_feed
  | tool_min_feed

// A speed in rpm, or a feed in nanometers a minute.
pub type Amount = Int where 0 <= it <= top_feed * nm_per_mm * top_rpm
pub type Bound = Int where 0 <= it <= top_feed * nm_per_mm

// Which overrides scale an amount.
pub type Knobs = feed | spindle | both

// `programmed` is the amount with both knobs at 100%.
pub data Rate { programmed: Amount, knobs: Knobs }

pub type Demand = nothing | impossible | at_most(Rate, Bound) | at_least(Rate, Bound)

// `tool` is the tool table's entry for the block's tool, if it has one.
pub fn demand(limit: Limit, block: Block, limits: Limits, tool: Tool?) -> Demand {
  speed = Rate { programmed: block.rpm, knobs: :spindle }
  (is_turning, is_cutting) = (block.rpm > 0, block.feed is not none)
  match limit {
    :tool_table if tool is none and (is_turning or is_cutting) => :impossible
    :machine_max_rpm => :at_most(speed, limits.max_rpm)
    :machine_min_rpm if is_turning => :at_least(speed, limits.min_rpm)
    :tool_max_rpm if tool is some(cutter) => :at_most(speed, cutter.max_rpm)
    :tool_min_rpm if is_cutting and tool is some(cutter) => :at_least(speed, cutter.min_rpm)
    :x_axis if block.axes.x => axis_demand(block, limits.max_feed_x)
    :y_axis if block.axes.y => axis_demand(block, limits.max_feed_y)
    :z_axis if block.axes.z => axis_demand(block, limits.max_feed_z)
    :tool_max_feed if tool is some(cutter) and feed_rate(block) is some(feed) => {
      :at_most(feed, cutter.max_feed * nm_per_mm)
    }
    :tool_min_feed if tool is some(cutter) and feed_rate(block) is some(feed) => {
      :at_least(feed, cutter.min_feed * nm_per_mm)
    }
    else => :nothing
  }
}

fn axis_demand(block: Block, max_feed: FeedRate?) -> Demand {
  most = max_feed else return :impossible
  :at_most(feed_rate(block) else return :nothing, most * nm_per_mm)
}

fn feed_rate(block: Block) -> Rate? {
  match try block.feed {
    :per_minute(length) => Rate { programmed: length, knobs: :feed }
    :per_revolution(length) => Rate { programmed: length * block.rpm, knobs: :both }
  }
}

// Whether it's met with both knobs at 100%.
pub fn Demand.is_met(self) -> Bool {
  match self {
    :nothing => true
    :impossible => false
    :at_most(rate, bound) => rate.programmed <= bound
    :at_least(rate, bound) => rate.programmed >= bound
  }
}

pub spec fn Demand.is_met_at(self, feed: Int, spindle: Int) -> Bool {
  match self {
    :nothing => true
    :impossible => false
    :at_most(rate, bound) => rate.scaled(feed, spindle) <= bound * 10_000
    :at_least(rate, bound) => rate.scaled(feed, spindle) >= bound * 10_000
  }
}

// The amount at these settings, times 10,000.
pub spec fn Rate.scaled(self, feed: Int, spindle: Int) -> Int {
  match @knobs {
    :feed => @programmed * feed * 100
    :spindle => @programmed * spindle * 100
    :both => @programmed * (feed * spindle)
  }
}
