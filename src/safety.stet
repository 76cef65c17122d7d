// What it means for a block to be safe, in exact arithmetic. The claims in overrides.stet are about
// these terms, so they call none of the code that works out a range. `feed` and `spindle` are the
// knobs' settings, in percent.
import ./block { Block, Diameters, Surface }
import ./limits { Limit }
import ./machine { FeedRate, Machine, Tool, ToolNumber }

// ## Speeds, in hundredths of an rpm

// The surface speed over π times the diameter, with π as 355/113, is rounded to whole rpm. The knob
// scales that, and the cap applies last.
pub spec fn speed_at(surface: Surface, diameter: Int, rounds_up: Bool, spindle: Int) -> Int {
  if surface.speed == 0 or spindle == 0 { return 0 }
  if diameter <= 0 { return surface.cap * 100 }
  (over, under) = (surface.speed * 113, diameter * 355)
  rpm = if rounds_up { over.ceil_div(under) } else { over / under }
  min(rpm * spindle, surface.cap * 100)
}

// The speed that's held to each maximum. A tool whose X is unknown may be at the center.
pub spec fn highest_speed(block: Block, spindle: Int) -> Int {
  match block.spindle {
    :fixed(rpm) => rpm * spindle
    :surface(surface) => speed_at(surface, surface.diameters?.least else 0, true, spindle)
  }
}

// The speed that's held to each minimum.
pub spec fn lowest_speed(block: Block, spindle: Int) -> Int {
  match block.spindle {
    :fixed(rpm) => rpm * spindle
    :surface(surface) => {
      if surface.diameters is some(passed) {
        speed_at(surface, passed.most, false, spindle)
      } else {
        0
      }
    }
  }
}

pub spec fn turns(block: Block) -> Bool {
  match block.spindle {
    :fixed(rpm) => rpm > 0
    :surface(surface) => surface.speed > 0
  }
}

pub spec fn lacks_diameter(block: Block) -> Bool {
  block.spindle is :surface(surface) and surface.diameters is none
}

// ## Limits

// The actual feed while the spindle turns at `speed`, in units of which 10^10 make one mm/min.
pub spec fn actual_feed(block: Block, feed: Int, speed: Int) -> Int {
  match block.feed {
    none => 0
    some(:per_minute(length)) => length * feed * 100
    some(:per_revolution(length)) => length * feed * speed
  }
}

pub spec fn in_feed_units(mm_per_minute: Int) -> Int { mm_per_minute * 10_000_000_000 }

pub spec fn listed_tool(block: Block, machine: Machine) -> Tool? {
  if block.tool is some(number) { machine.tools.get(number) } else { none }
}

pub spec fn uses_unlisted_tool(block: Block, machine: Machine) -> Bool {
  listed_tool(block, machine) is none and (turns(block) or block.feed is not none)
}

pub spec fn names_unlisted_tool(block: Block, machine: Machine) -> Bool {
  block.bare_t is some(number) and not machine.tools.has(number)
}

pub spec fn suits_axis(moves: Bool, max_feed: FeedRate?, rate: Int) -> Bool {
  not moves or (max_feed is some(most) and rate <= in_feed_units(most))
}

pub spec fn keeps(limit: Limit, block: Block, machine: Machine, feed: Int, spindle: Int) -> Bool {
  (speed, least_speed) = (highest_speed(block, spindle), lowest_speed(block, spindle))
  (rate, least_rate) = (actual_feed(block, feed, speed), actual_feed(block, feed, least_speed))
  cuts = block.feed is not none
  tool = listed_tool(block, machine)
  match limit {
    :tool_table =>
      not uses_unlisted_tool(block, machine) and not names_unlisted_tool(block, machine)
    :machine_max_rpm => speed <= machine.limits.max_rpm * 100
    :machine_min_rpm => {
      not turns(block) or lacks_diameter(block) or least_speed >= machine.limits.min_rpm * 100
    }
    :tool_max_rpm => if tool is some(it) { speed <= it.max_rpm * 100 } else { true }
    :tool_min_rpm => if cuts and tool is some(it) { least_speed >= it.min_rpm * 100 } else { true }
    :x_axis => suits_axis(block.axes.x, machine.limits.max_feed_x, rate)
    :y_axis => suits_axis(block.axes.y, machine.limits.max_feed_y, rate)
    :z_axis => suits_axis(block.axes.z, machine.limits.max_feed_z, rate)
    :tool_max_feed => if tool is some(it) { rate <= in_feed_units(it.max_feed) } else { true }
    :tool_min_feed => {
      if cuts and tool is some(it) { least_rate >= in_feed_units(it.min_feed) } else { true }
    }
  }
}

pub spec fn is_safe(block: Block, machine: Machine, feed: Int, spindle: Int) -> Bool {
  every limit: Limit { keeps(limit, block, machine, feed, spindle) }
}

// The block would be safe with the tool standing at any one of the diameters that it passes.
pub spec fn is_safe_all_along(block: Block, machine: Machine, feed: Int, spindle: Int) -> Bool {
  :surface(surface) = block.spindle else return true
  passed = surface.diameters else return true
  every diameter in passed.least..=passed.most {
    is_safe(standing_at(block, surface, diameter), machine, feed, spindle)
  }
}

spec fn standing_at(block: Block, surface: Surface, diameter: i128) -> Block {
  require diameter >= 0

  diameters = Diameters { least: diameter, most: diameter }
  Block { ..block, spindle: :surface(Box.of(Surface { ..surface, diameters })) }
}

// `keeps` only looks at the least and the greatest diameter, and this is why that's enough.
pub proof fn extremes_are_worst(block: Block, machine: Machine, feed: Int, spindle: Int) {
  about is_safe_all_along(block, machine, feed, spindle)

  require feed >= 0, spindle >= 0, is_safe(block, machine, feed, spindle)

  claim is_safe_all_along(block, machine, feed, spindle)

  if block.spindle is :surface(surface) and surface.diameters is some(passed) {
    prove every diameter in passed.least..=passed.most {
      is_safe(standing_at(block, surface, diameter), machine, feed, spindle)
    } by {
      // It's no faster there than at the least diameter,
      slows_outward(surface, passed.least, diameter, true, spindle)

      // and no slower than at the greatest.
      slows_outward(surface, diameter, passed.most, false, spindle)
      keeps_within(block, standing_at(block, surface, diameter), machine, feed, spindle)
    }
  }
}

proof fn slows_outward(surface: Surface, inner: Int, outer: Int, rounds_up: Bool, spindle: Int) {
  require 0 <= inner <= outer, spindle >= 0
  claim speed_at(surface, outer, rounds_up, spindle) <= speed_at(surface, inner, rounds_up, spindle)
}

proof fn keeps_within(block: Block, part: Block, machine: Machine, feed: Int, spindle: Int) {
  require feed >= 0, is_safe(block, machine, feed, spindle)
  require part.tool == block.tool, part.bare_t == block.bare_t
  require part.axes == block.axes, part.feed == block.feed
  require turns(part) == turns(block), not lacks_diameter(block)
  require highest_speed(part, spindle) <= highest_speed(block, spindle)
  require lowest_speed(part, spindle) >= lowest_speed(block, spindle)
  claim is_safe(part, machine, feed, spindle)
}

// Of the limits that the block breaks with both knobs at 100%, this one is listed first.
pub spec fn is_first_broken(limit: Limit, block: Block, machine: Machine) -> Bool {
  not keeps(limit, block, machine, 100, 100) and every earlier: Limit {
    if Int(earlier) < Int(limit) { keeps(earlier, block, machine, 100, 100) }
  }
}

// A report names the tool in use, unless the block only fails the tool table for its T.
pub spec fn blamed_tool(block: Block, machine: Machine) -> ToolNumber? {
  if names_unlisted_tool(block, machine) and not uses_unlisted_tool(block, machine) {
    block.bare_t
  } else {
    block.tool
  }
}

pub spec fn are_safe(blocks: [Block], machine: Machine, feed: Int, spindle: Int) -> Bool {
  every block in blocks { is_safe(block, machine, feed, spindle) }
}

// The knobs turn that far, and every block is safe there.
pub spec fn is_usable(blocks: [Block], machine: Machine, feed: Int, spindle: Int) -> Bool {
  machine.limits.feed_knob.min <= feed <= machine.limits.feed_knob.max
    and machine.limits.spindle_knob.min <= spindle <= machine.limits.spindle_knob.max
    and are_safe(blocks, machine, feed, spindle)
}

// The pairs that the knobs pass through when they're turned from 100% a point at a time, feed
// first.
pub spec fn is_even_share(feed: Int, spindle: Int) -> Bool {
  feed == spindle
    or (spindle >= 100 and feed == spindle + 1)
    or (spindle <= 100 and feed == spindle - 1)
}
