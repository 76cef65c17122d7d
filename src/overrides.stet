// Works out a program's safe override range on a machine.
import ./block { Block }
import ./limits { Bound, Demand, Knobs, Limit, Rate, demand }
import ./machine { Machine, Percent, Settings, Tool, top_percent }

// Any feed setting may be combined with any spindle setting.
pub data Range { feed: Settings, spindle: Settings }

pub data Offense { block: Block, limit: Limit }

pub type Verdict = safe(Range) | unsafe(Offense)

pub fn judge(blocks: [Block], machine: Machine) -> Verdict {
  var region = Region.of_knobs(machine.limits.feed_knob, machine.limits.spindle_knob)
  for block in blocks {
    if region.add_block(block, machine) is some(limit) { return :unsafe(Offense { block, limit }) }
  }

  :safe(region.range())
}

pub fn tool_in_use(block: Block, machine: Machine) -> Tool? { machine.tools.get(try block.tool) }

// ## The safe pairs
// Each demand bounds the feed setting, the spindle setting or their product. So however long a
// program is, three intervals describe all of its safe pairs.

data Interval { low: Int, high: Int }
data Region { feed: Interval, spindle: Interval, product: Interval }

fn Interval.has(self, n: Int) -> Bool { @low <= n <= @high }

fn Region.of_knobs(feed: Settings, spindle: Settings) -> Region {
  Region {
    feed: Interval { low: feed.min, high: feed.max },
    spindle: Interval { low: spindle.min, high: spindle.max },
    product: Interval { low: 0, high: top_percent * top_percent },
  }
}

fn Region.has(self, feed: Percent, spindle: Percent) -> Bool {
  @feed.has(feed) and @spindle.has(spindle) and @product.has(feed * spindle)
}

// Leaves only the pairs that suit the block too, or returns a limit that it breaks at 100%.
fn Region.add_block(edit self, block: Block, machine: Machine) -> Limit? {
  tool = tool_in_use(block, machine)
  for limit in Limit.all {
    wanted = demand(limit, block, machine.limits, tool)
    if not wanted.is_met() { return limit }
    @add_demand(wanted)
  }

  none
}

fn Region.add_demand(edit self, wanted: Demand) {
  require wanted.is_met()

  // No setting changes an amount that's 0, so it's still met.
  match wanted {
    :at_most(rate, bound) if rate.programmed > 0 => {
      edit interval = @interval_for(rate.knobs)
      interval.high = min(interval.high, bound * unchanged(rate.knobs) / rate.programmed)
    }
    :at_least(rate, bound) if rate.programmed > 0 => {
      edit interval = @interval_for(rate.knobs)
      interval.low = max(interval.low, (bound * unchanged(rate.knobs)).ceil_div(rate.programmed))
    }
    else => {}
  }
}

fn Region.interval_for(self, knobs: Knobs) -> edit Interval {
  match knobs {
    :feed => @feed
    :spindle => @spindle
    :both => @product
  }
}

// The setting, or the product of settings, that leaves an amount as it's programmed.
fn unchanged(knobs: Knobs) -> Int {
  if knobs is :both { 100 * 100 } else { 100 }
}

// ## Choosing a range among them

// The product only grows with each setting, so all that's between two safe corners is safe.
fn Region.range(self) -> Range {
  require @has(100, 100)

  (lowest, highest) = (@corner(-1), @corner(1))
  Range {
    feed: Settings { min: lowest.feed, max: highest.feed },
    spindle: Settings { min: lowest.spindle, max: highest.spindle },
  }
}

data Corner { feed: Percent, spindle: Percent }
type Step = Int where it == -1 or it == 1

// Turns the knobs from 100% by turns, so that they share the room, until neither can go further.
fn Region.corner(self, step: Step) -> Corner {
  require @has(100, 100)

  var at = Corner { feed: 100, spindle: 100 }
  loop {
    before = at
    if Percent.of(at.feed + step) is some(feed) and @has(feed, at.spindle) { at.feed = feed }
    if Percent.of(at.spindle + step) is some(spindle) and @has(at.feed, spindle) {
      at.spindle = spindle
    }

    if at == before { return at }
  }
}
