import ./block { Axes, Cap, Diameters, Feed, Surface, nm_per_mm }
import ./machine { Limits, Rpm }
import ./samples { insert, lathe }

// The lathe, with this as its only tool. Its spindle knob goes down to 10%, to hide fewer limits.
fn fitted(tool: Tool = Tool { max_rpm: 10_000, max_feed: 10_000 }) -> Machine {
  limits = Limits { ..lathe().limits, spindle_knob: Settings { min: 10, max: 150 } }
  Machine { limits, tools: Map.of_pairs([(1, tool)]) }
}

fn per_minute(mm: Int) -> Feed { :per_minute(mm * nm_per_mm) }
fn per_revolution(microns: Int) -> Feed { :per_revolution(microns * 1_000) }

fn cut(rpm: Rpm, feed: Feed, axes: Axes = Axes { z: true }) -> Block {
  Block { line: 1, tool: 1, spindle: :fixed(rpm), axes, feed }
}

fn safe(feed: (Percent, Percent), spindle: (Percent, Percent)) -> Verdict {
  :safe(Range {
    feed: Settings { min: feed.0, max: feed.1 },
    spindle: Settings { min: spindle.0, max: spindle.1 },
  })
}

fn judge(blocks: [Block], machine: Machine) -> Verdict {
  var region = Region.of_knobs(machine)
  region.judge(blocks, machine, proof_only([]))
}

fn broken_limit(block: Block, machine: Machine) -> Limit? {
  :unsafe(offense) = judge([block], machine) else return none
  offense.limit
}

expect judge([], fitted()) == safe((0, 200), (10, 150))

test "a feed per minute only narrows the feed override" {
  machine = fitted(Tool { max_rpm: 10_000, min_feed: 128, max_feed: 288 })
  expect judge([cut(1_000, per_minute(200))], machine) == safe((64, 144), (10, 150))
}

test "the same feed per revolution is shared between the overrides" {
  machine = fitted(Tool { max_rpm: 10_000, min_feed: 128, max_feed: 288 })
  expect judge([cut(1_000, per_revolution(200))], machine) == safe((80, 120), (80, 120))
}

test "the feed override gets the room that the spindle can't use" {
  machine = fitted(Tool { max_rpm: 1_100, max_feed: 288 })
  expect judge([cut(1_000, per_revolution(200))], machine) == safe((0, 130), (10, 110))
}

test "a range is rounded inward" {
  machine = fitted(Tool { min_rpm: 2_000, max_rpm: 3_500, min_feed: 100, max_feed: 500 })
  expect judge([cut(3_000, per_minute(300))], machine) == safe((34, 166), (67, 116))
}

test "a block that's exactly at its limits is safe only at 100%" {
  machine = fitted(Tool { min_rpm: 1_000, max_rpm: 1_000, min_feed: 200, max_feed: 200 })
  expect judge([cut(1_000, per_revolution(200))], machine) == safe((100, 100), (100, 100))
  expect broken_limit(cut(1_000, :per_revolution(200_001)), machine) == :tool_max_feed
}

test "the slowest axis that moves sets the limit" {
  expect judge([cut(1_000, per_minute(2_500))], fitted()) == safe((0, 200), (10, 150))
  diagonal = cut(1_000, per_minute(2_500), Axes { x: true, z: true })
  expect judge([diagonal], fitted()) == safe((0, 120), (10, 150))
}

test "each limit can make a block unsafe" {
  machine = fitted(Tool { min_rpm: 100, max_rpm: 3_000, min_feed: 10, max_feed: 5_000 })
  slow = per_minute(100)
  expect broken_limit(Block { ..cut(1_000, slow), tool: 2 }, machine) == :tool_table
  expect broken_limit(Block { ..cut(1_000, slow), tool: none }, machine) == :tool_table
  expect broken_limit(cut(4_001, slow), machine) == :machine_max_rpm
  expect broken_limit(cut(49, slow), machine) == :machine_min_rpm
  expect broken_limit(cut(3_001, slow), machine) == :tool_max_rpm
  expect broken_limit(cut(99, slow), machine) == :tool_min_rpm
  expect broken_limit(cut(1_000, per_minute(3_001), Axes { x: true }), machine) == :x_axis
  expect broken_limit(cut(1_000, slow, Axes { y: true }), machine) == :y_axis
  expect broken_limit(cut(1_000, per_revolution(6_001)), machine) == :z_axis
  expect broken_limit(cut(1_000, per_minute(5_001)), machine) == :tool_max_feed
  expect broken_limit(cut(1_000, per_revolution(9)), machine) == :tool_min_feed
}

test "the feed override gets a point that can't be shared" {
  machine = fitted(Tool { max_rpm: 10_000, min_feed: 632, max_feed: 1_452 })
  expect judge([cut(1_000, per_revolution(1_000))], machine) == safe((79, 121), (80, 120))
}

// The claims take "first" from the order of this type's cases, so they would allow any order.
expect Limit.all.map(limit => limit.name).join(" ")
  == "tool_table machine_max_rpm machine_min_rpm tool_max_rpm tool_min_rpm "
    + "x_axis y_axis z_axis tool_max_feed tool_min_feed"

test "only a tool that allows it may cut with the spindle stopped" {
  expect broken_limit(cut(0, per_minute(100)), fitted()) == :tool_min_rpm
  probe = Tool { min_rpm: 0, max_rpm: 0, max_feed: 150 }
  expect judge([cut(0, per_minute(100))], fitted(probe)) == safe((0, 150), (10, 150))
}

test "the first offending block is the one reported" {
  (fine, fast) = (cut(1_000, per_minute(100)), cut(5_000, per_minute(100)))
  blocks = [fine, Block { ..fast, line: 2 }, Block { ..fast, line: 3 }]
  expect judge(blocks, fitted()) is :unsafe(offense) and offense.block.line == 2
}

test "the largest feed per revolution at the highest speed doesn't overflow" {
  block = cut(machine.top_rpm, :per_revolution(machine.top_feed * nm_per_mm))
  var fastest = fitted(Tool { max_rpm: machine.top_rpm, max_feed: machine.top_feed })
  fastest.limits.max_rpm = machine.top_rpm
  expect broken_limit(block, fastest) == :z_axis
}

// ## At constant surface speed

// A cut at 200 m/min, between two diameters in millimeters.
fn turn(least: Int, most: Int, cap: Cap = 2_500, feed: Feed = per_revolution(200)) -> Block {
  diameters = Diameters { least: least * nm_per_mm, most: most * nm_per_mm }
  surface = Surface { speed: 200_000_000_000, cap, diameters }
  Block { ..cut(0, feed), spindle: :surface(Box.of(surface)) }
}

test "a speed is rounded up against a maximum, and down against a minimum" {
  machine = fitted(Tool { min_rpm: 1_273, max_rpm: 1_274, max_feed: 600 })
  expect judge([turn(50, 50)], machine) == safe((0, 200), (100, 100))
  expect broken_limit(turn(50, 50), fitted(Tool { max_rpm: 1_273, max_feed: 600 })) == :tool_max_rpm
  expect broken_limit(turn(50, 50), fitted(Tool { ..insert(), min_rpm: 1_274 })) == :tool_min_rpm
}

test "where the cap holds the speed, the spindle knob can open further" {
  expect judge([turn(30, 80)], fitted(insert())) == safe((79, 120), (80, 150))

  // This cap is too high to help, so the knobs share the room.
  expect judge([turn(30, 80, cap: 3_500)], fitted(insert())) == safe((79, 119), (80, 118))
}

test "a cap that's only low enough at some feed settings holds at just those" {
  machine = fitted(Tool { max_rpm: 3_000, max_feed: 600 })
  expect judge([turn(40, 40, cap: 2_000)], machine) == safe((0, 150), (10, 150))
  expect judge([turn(40, 40, cap: 2_200)], machine) == safe((0, 137), (10, 137))
  expect judge([turn(0, 0, cap: 2_000), turn(40, 40, cap: 2_200)], machine)
    == safe((0, 137), (10, 137))
}

test "at the center, the speed is the cap at every setting but 0" {
  var machine = fitted(insert())
  machine.limits.spindle_knob.min = 0
  expect judge([turn(0, 0)], machine) == safe((20, 120), (1, 150))
  expect broken_limit(turn(0, 50, cap: 3_001), machine) == :tool_max_rpm
}

test "a cap can hold the speed or the feed under a minimum" {
  expect broken_limit(turn(50, 50, cap: 49), fitted(insert())) == :machine_min_rpm
  expect broken_limit(turn(50, 50, cap: 499), fitted(insert())) == :tool_min_feed
  expect judge([turn(50, 50, cap: 500)], fitted(insert())) == safe((100, 200), (40, 150))
}

test "a spindle that turns less than once a minute is under the machine's minimum" {
  expect broken_limit(turn(50, each(64_000, 1_000_000_000)), fitted()) == :machine_min_rpm
  expect broken_limit(turn(1_000_000_000, 1_000_000_000), fitted()) == :machine_min_rpm
}

test "with X unknown, the cap is held to each maximum and the machine's minimum isn't checked" {
  idle = Block { ..cut(0, per_minute(1)), feed: none }
  surface = Surface { speed: 1, cap: each(49, 3_000, 3_001), diameters: none }
  verdict = judge([Block { ..idle, spindle: :surface(Box.of(surface)) }], fitted(insert()))
  if surface.cap <= 3_000 {
    expect verdict == safe((0, 200), (10, 150))
  } else {
    expect verdict is :unsafe(Offense { limit: :tool_max_rpm, .. })
  }
}

test "the highest surface speed and feed, next to the center, don't overflow" {
  diameters = Diameters { least: 1, most: 1 }
  surface = Surface { speed: machine.top_rpm * 1_000_000_000, cap: 4_000, diameters }
  block = cut(0, :per_revolution(machine.top_feed * nm_per_mm))
  expect broken_limit(Block { ..block, spindle: :surface(Box.of(surface)) }, fitted()) == :z_axis
}
