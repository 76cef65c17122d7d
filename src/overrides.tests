import ./block { Axes, Feed, nm_per_mm }
import ./machine { Limits, Rpm }

// It has no Y axis.
fn lathe(tool: Tool = Tool { max_rpm: 10_000, max_feed: 10_000 }) -> Machine {
  limits = Limits {
    min_rpm: 50,
    max_rpm: 4_000,
    max_feed_x: 3_000,
    max_feed_z: 6_000,
    feed_knob: Settings { min: 0, max: 200 },
    spindle_knob: Settings { min: 10, max: 150 },
  }

  Machine { limits, tools: Map.of_pairs([(1, tool)]) }
}

fn per_minute(mm: Int) -> Feed { :per_minute(mm * nm_per_mm) }
fn per_revolution(microns: Int) -> Feed { :per_revolution(microns * 1_000) }

fn cut(rpm: Rpm, feed: Feed, axes: Axes = Axes { z: true }) -> Block {
  Block { line: 1, tool: 1, rpm, axes, feed }
}

fn safe(feed: (Percent, Percent), spindle: (Percent, Percent)) -> Verdict {
  :safe(Range {
    feed: Settings { min: feed.0, max: feed.1 },
    spindle: Settings { min: spindle.0, max: spindle.1 },
  })
}

fn broken_limit(block: Block, machine: Machine) -> Limit? {
  :unsafe(offense) = judge([block], machine) else return none
  offense.limit
}

expect judge([], lathe()) == safe((0, 200), (10, 150))

test "a feed per minute only narrows the feed override" {
  machine = lathe(Tool { max_rpm: 10_000, min_feed: 128, max_feed: 288 })
  expect judge([cut(1_000, per_minute(200))], machine) == safe((64, 144), (10, 150))
}

test "the same feed per revolution is shared between the overrides" {
  machine = lathe(Tool { max_rpm: 10_000, min_feed: 128, max_feed: 288 })
  expect judge([cut(1_000, per_revolution(200))], machine) == safe((80, 120), (80, 120))
}

test "the feed override gets the room that the spindle can't use" {
  machine = lathe(Tool { max_rpm: 1_100, max_feed: 288 })
  expect judge([cut(1_000, per_revolution(200))], machine) == safe((0, 130), (10, 110))
}

test "a range is rounded inward" {
  machine = lathe(Tool { min_rpm: 2_000, max_rpm: 3_500, min_feed: 100, max_feed: 500 })
  expect judge([cut(3_000, per_minute(300))], machine) == safe((34, 166), (67, 116))
}

test "a block that's exactly at its limits is safe only at 100%" {
  machine = lathe(Tool { min_rpm: 1_000, max_rpm: 1_000, min_feed: 200, max_feed: 200 })
  expect judge([cut(1_000, per_revolution(200))], machine) == safe((100, 100), (100, 100))
  expect broken_limit(cut(1_000, :per_revolution(200_001)), machine) == :tool_max_feed
}

test "the slowest axis that moves sets the limit" {
  expect judge([cut(1_000, per_minute(2_500))], lathe()) == safe((0, 200), (10, 150))
  diagonal = cut(1_000, per_minute(2_500), Axes { x: true, z: true })
  expect judge([diagonal], lathe()) == safe((0, 120), (10, 150))
}

test "each limit can make a block unsafe" {
  machine = lathe(Tool { min_rpm: 100, max_rpm: 3_000, min_feed: 10, max_feed: 5_000 })
  slow = per_minute(100)
  expect broken_limit(Block { ..cut(1_000, slow), tool: 2 }, machine) == :tool_table
  expect broken_limit(Block { ..cut(1_000, slow), tool: none }, machine) == :tool_table
  expect broken_limit(cut(4_001, slow), machine) == :machine_max_rpm
  expect broken_limit(cut(49, slow), machine) == :machine_min_rpm
  expect broken_limit(cut(3_001, slow), machine) == :tool_max_rpm
  expect broken_limit(cut(99, slow), machine) == :tool_min_rpm
  expect broken_limit(cut(1_000, per_minute(3_001), Axes { x: true }), machine) == :x_axis
  expect broken_limit(cut(1_000, slow, Axes { y: true }), machine) == :y_axis
  expect broken_limit(cut(1_000, per_revolution(6_001)), machine) == :z_axis
  expect broken_limit(cut(1_000, per_minute(5_001)), machine) == :tool_max_feed
  expect broken_limit(cut(1_000, per_revolution(9)), machine) == :tool_min_feed
}

test "the feed override gets a point that can't be shared" {
  machine = lathe(Tool { max_rpm: 10_000, min_feed: 632, max_feed: 1_452 })
  expect judge([cut(1_000, per_revolution(1_000))], machine) == safe((79, 121), (80, 120))
}

// The claims take "first" from the order of this type's cases, so they would allow any order.
expect Limit.all.map(limit => limit.name).join(" ")
  == "tool_table machine_max_rpm machine_min_rpm tool_max_rpm tool_min_rpm "
    + "x_axis y_axis z_axis tool_max_feed tool_min_feed"

test "only a tool that allows it may cut with the spindle stopped" {
  expect broken_limit(cut(0, per_minute(100)), lathe()) == :tool_min_rpm
  probe = Tool { min_rpm: 0, max_rpm: 0, max_feed: 150 }
  expect judge([cut(0, per_minute(100))], lathe(probe)) == safe((0, 150), (10, 150))
}

test "the first offending block is the one reported" {
  (fine, fast) = (cut(1_000, per_minute(100)), cut(5_000, per_minute(100)))
  blocks = [fine, Block { ..fast, line: 2 }, Block { ..fast, line: 3 }]
  expect judge(blocks, lathe()) is :unsafe(offense) and offense.block.line == 2
}

test "the largest feed per revolution at the highest speed doesn't overflow" {
  block = cut(machine.top_rpm, :per_revolution(machine.top_feed * nm_per_mm))
  var fastest = lathe(Tool { max_rpm: machine.top_rpm, max_feed: machine.top_feed })
  fastest.limits.max_rpm = machine.top_rpm
  expect broken_limit(block, fastest) == :z_axis
}
