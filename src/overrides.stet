// Works out a program's safe override range on a machine.
import ./block { Block }
import ./limits { Bound, Demand, Knobs, Limit, Rate, demand }
import ./machine { Machine, Percent, Settings, Tool, ToolNumber, top_percent }
import ./safety { are_safe, blamed_tool, is_even_share, is_first_broken, is_safe, is_usable, keeps }
import ./speeds { Speeds }

// Any feed setting may be combined with any spindle setting.
pub data Range { feed: Settings, spindle: Settings }

spec fn Range.has(self, feed: Int, spindle: Int) -> Bool {
  @feed.min <= feed <= @feed.max and @spindle.min <= spindle <= @spindle.max
}

// Every pair inside the range keeps every block within its limits.
pub spec fn Range.is_safe_for(self, blocks: [Block], machine: Machine) -> Bool {
  every feed: Percent, spindle: Percent {
    if @has(feed, spindle) { is_usable(blocks, machine, feed, spindle) }
  }
}

// None of the range's four ends could move out by one point.
pub spec fn Range.is_widest_for(self, blocks: [Block], machine: Machine) -> Bool {
  not is_usable(blocks, machine, @feed.max + 1, @spindle.max)
    and not is_usable(blocks, machine, @feed.max, @spindle.max + 1)
    and not is_usable(blocks, machine, @feed.min - 1, @spindle.min)
    and not is_usable(blocks, machine, @feed.min, @spindle.min - 1)
}

// Neither knob takes room that the two could have shared.
pub spec fn Range.is_shared_for(self, blocks: [Block], machine: Machine) -> Bool {
  every feed: Percent, spindle: Percent {
    if is_even_share(feed, spindle) and is_usable(blocks, machine, feed, spindle) {
      @has(feed, spindle)
    }
  }
}

// A block that's unsafe, and what the limit that it breaks demands of it.
pub data Offense { block: Block, limit: Limit, unmet: Demand } where not unmet.is_met()

// The tool that's missing, if that's the fault, or else the one in use.
pub fn Offense.tool(self) -> ToolNumber? {
  if @unmet is :missing_tool(tool) { tool } else { @block.tool }
}

// It names the first limit that its block breaks, and the right tool.
spec fn Offense.is_right_for(self, machine: Machine) -> Bool {
  is_first_broken(@limit, @block, machine) and @tool() == blamed_tool(@block, machine)
}

pub type Verdict = safe(Range) | unsafe(Offense)

// Leaves only the pairs that suit `more` too, and judges those blocks along with the earlier ones.
pub fn Region.judge(
  edit self,
  more: [Block],
  machine: Machine,
  earlier: ProofOnly<List<Block>>,
) -> Verdict {
  spec blocks = earlier + more

  proved require @suits(earlier, machine)

  // A program gets a range exactly when it's safe with both knobs at 100%.
  claim (result is :safe(_)) == are_safe(blocks, machine, 100, 100)

  claim if result is :safe(range) { range.is_safe_for(blocks, machine) }
  claim if result is :safe(range) { range.is_widest_for(blocks, machine) }
  claim if result is :safe(range) { range.is_shared_for(blocks, machine) }
  claim if result is :safe(_) { @suits(blocks, machine) }

  // The offending block is the first unsafe one, and the limit is the first that it breaks.
  claim if result is :unsafe(offense) {
    offense.is_right_for(machine) and any at in 0..more.size {
      more[at] == offense.block and are_safe(earlier + more[..at], machine, 100, 100)
    }
  }

  for at, block in more {
    invariant @suits(earlier + more[..at], machine)

    if @add_block(block, machine) is some(offense) { return :unsafe(offense) }
  }

  :safe(@range())
}

// ## The safe pairs
// Each demand bounds the feed setting, the spindle setting or their product. So however long a
// program is, three intervals describe its safe pairs. The exception is a maximum feed under G96,
// which bounds the product only at the feed settings where the cap alone isn't enough.

data Interval { low: Int, high: Int }

pub type Region {
  feed: Interval,
  spindle: Interval,
  product: Interval,
  // For each feed setting, a maximum for the product that applies from that setting up.
  product_from: [Int; top_percent + 1],
}

fn Interval.has(self, n: Int) -> Bool { @low <= n <= @high }

// It has just the pairs that these blocks allow, which include 100% on both knobs.
pub spec fn Region.suits(self, blocks: [Block], machine: Machine) -> Bool {
  @has(100, 100) and every feed: Percent, spindle: Percent {
    @has(feed, spindle) == is_usable(blocks, machine, feed, spindle)
  }
}

pub fn Region.of_knobs(machine: Machine) -> Region {
  claim result.suits([], machine)

  (feed, spindle) = (machine.limits.feed_knob, machine.limits.spindle_knob)
  Region {
    feed: Interval { low: feed.min, high: feed.max },
    spindle: Interval { low: spindle.min, high: spindle.max },
    product: Interval { low: 0, high: top_percent * top_percent },
    product_from: [top_percent * top_percent; top_percent + 1],
  }
}

fn Region.has(self, feed: Percent, spindle: Percent) -> Bool {
  @feed.has(feed)
    and @spindle.has(spindle)
    and @product.has(feed * spindle)
    and @product_from[..feed + 1].all(most => feed * spindle <= most)
}

// Leaves only the pairs that suit the block too, or returns the first limit that it breaks.
fn Region.add_block(edit self, block: Block, machine: Machine) -> Offense? {
  claim if result is some(offense) { offense.block == block and offense.is_right_for(machine) }
  claim if result is none { is_safe(block, machine, 100, 100) }
  claim if result is none {
    every feed: Percent, spindle: Percent {
      @has(feed, spindle)
        == ((old self).has(feed, spindle) and is_safe(block, machine, feed, spindle))
    }
  }

  (speeds, tool) = (Speeds.of(block), tool_in_use(block, machine))
  for at, limit in Limit.all {
    // The limits so far are kept at 100%, so one that's broken now is the first.
    invariant every done in Limit.all[..at] { keeps(done, block, machine, 100, 100) }

    // The region has lost just the pairs that break one of them.
    invariant every feed: Percent, spindle: Percent {
      @has(feed, spindle)
        == ((old self).has(feed, spindle)
          and every done in Limit.all[..at] { keeps(done, block, machine, feed, spindle) })
    }

    wanted = demand(limit, block, speeds, machine, tool)

    // This is where the code's reading of each limit meets the definition in safety.stet.
    prove every feed: Percent, spindle: Percent {
      wanted.is_met_at(feed, spindle) == keeps(limit, block, machine, feed, spindle)
    }

    if not wanted.is_met() { return Offense { block, limit, unmet: wanted } }
    @add_demand(wanted)
  }

  none
}

fn tool_in_use(block: Block, machine: Machine) -> Tool? { machine.tools.get(try block.tool) }

fn Region.add_demand(edit self, wanted: Demand) {
  require wanted.is_met()
  claim every feed: Percent, spindle: Percent {
    @has(feed, spindle) == ((old self).has(feed, spindle) and wanted.is_met_at(feed, spindle))
  }

  // No setting changes an amount that's 0, so it's still met.
  match wanted {
    :at_most(rate, bound) if rate.uncapped > 0 => @add_maximum(rate, bound)
    :at_least(rate, bound) if rate.uncapped > 0 => @add_minimum(rate, bound)
    else => {}
  }
}

// It's enough that either the uncapped amount or the one at the cap is within the maximum.
fn Region.add_maximum(edit self, rate: Rate, bound: Bound) {
  require rate.uncapped > 0

  high = Int(bound * unchanged(rate.knobs) / rate.uncapped)
  match rate.at_cap {
    some(at_cap) if rate.knobs is :both => {
      if at_cap > 0 and Percent.of(bound * 100 / at_cap + 1) is some(too_fast) {
        @product_from[too_fast] = min(@product_from[too_fast], high)
      }
    }
    some(at_cap) if at_cap <= bound => {}
    else => {
      edit interval = @interval_for(rate.knobs)
      interval.high = min(interval.high, high)
    }
  }
}

// Both have to reach the minimum. No knob changes a speed's cap, so that already does.
fn Region.add_minimum(edit self, rate: Rate, bound: Bound) {
  require rate.uncapped > 0, rate.programmed() >= bound

  edit interval = @interval_for(rate.knobs)
  low = Int((bound * unchanged(rate.knobs) + rate.uncapped - 1) / rate.uncapped)
  interval.low = max(interval.low, low)
  if rate.knobs is :both and rate.at_cap is some(at_cap) and at_cap > 0 {
    @feed.low = max(@feed.low, (bound * 100).ceil_div(at_cap))
  }
}

fn Region.interval_for(self, knobs: Knobs) -> edit Interval {
  match knobs {
    :feed => @feed
    :spindle => @spindle
    :both => @product
  }
}

// The setting, or the product of settings, that leaves an amount as it's programmed.
fn unchanged(knobs: Knobs) -> Int {
  if knobs is :both { 100 * 100 } else { 100 }
}

// ## Choosing a range among them

// The product only grows with each setting, so all that's between two safe corners is safe.
fn Region.range(self) -> Range {
  require @has(100, 100)
  claim every feed: Percent, spindle: Percent {
    if result.has(feed, spindle) { @has(feed, spindle) }
  }

  claim every feed: Percent, spindle: Percent {
    if is_even_share(feed, spindle) and @has(feed, spindle) { result.has(feed, spindle) }
  }

  claim @is_corner(result.feed.max, result.spindle.max, 1)
  claim @is_corner(result.feed.min, result.spindle.min, -1)

  (lowest, highest) = (@corner(-1), @corner(1))
  Range {
    feed: Settings { min: lowest.feed, max: highest.feed },
    spindle: Settings { min: lowest.spindle, max: highest.spindle },
  }
}

data Corner { feed: Percent, spindle: Percent }
type Step = Int where it == -1 or it == 1

spec fn Corner.is_toward(self, step: Step) -> Bool {
  if step == 1 { @feed >= 100 and @spindle >= 100 } else { @feed <= 100 and @spindle <= 100 }
}

spec fn Region.is_corner(self, feed: Percent, spindle: Percent, step: Step) -> Bool {
  @has(feed, spindle)
    and not (Percent.of(feed + step) is some(further) and @has(further, spindle))
    and not (Percent.of(spindle + step) is some(faster) and @has(feed, faster))
}

// Whether both knobs are turned at least as far as they are at `other`.
spec fn Corner.reaches(self, other: Corner, step: Step) -> Bool {
  if step == 1 {
    @feed >= other.feed and @spindle >= other.spindle
  } else {
    @feed <= other.feed and @spindle <= other.spindle
  }
}

// Turns the knobs from 100% by turns, so that they share the room, until neither can go further.
fn Region.corner(self, step: Step) -> Corner {
  require @has(100, 100)
  claim @is_corner(result.feed, result.spindle, step)
  claim result.is_toward(step)
  claim every even: Corner {
    if is_even_share(even.feed, even.spindle) and @has(even.feed, even.spindle) {
      result.reaches(even, step)
    }
  }

  var at = Corner { feed: 100, spindle: 100 }
  loop {
    decreases 2 * top_percent - step * (at.feed + at.spindle)
    invariant @has(at.feed, at.spindle) and at.is_toward(step)

    // The knobs stay level for as long as there's an even share further on.
    invariant every even: Corner {
      if is_even_share(even.feed, even.spindle) and @has(even.feed, even.spindle) {
        at.reaches(even, step) or at.feed == at.spindle
      }
    }

    before = at
    if Percent.of(at.feed + step) is some(feed) and @has(feed, at.spindle) { at.feed = feed }
    if Percent.of(at.spindle + step) is some(spindle) and @has(at.feed, spindle) {
      at.spindle = spindle
    }

    if at == before { return at }
  }
}
