// A verdict on a program, in the form that callers are sent.
import json { Json }
import ./block { Block }
import ./block_delete { Switch }
import ./gcode
import ./limits { Demand, Limit, Rate }
import ./machine { Machine }
import ./meaning { blocks_in, blocks_of, commands_in, lines_of, lines_run }
import ./overrides { Range, Region, Verdict }
import ./safety { are_safe, blamed_tool, is_first_broken, is_safe_all_along, lacks_diameter }

pub type Finding = safe(Range) | unsafe(Problem)
pub Finding is Json { tag = :member("status") }

pub data Problem { line: Int, block: Text, tool: Int?, limit: Limit, reason: Text }

pub fn find(source: Str, machine: Machine) -> Finding {
  spec blocks = blocks_of(source)

  // Any program that could be stored gets a finding.
  claim succeeds == (gcode.check(source) succeeds)
  claim never panics
  claim terminates

  // It gets a range exactly when it's safe with both knobs at 100%.
  claim if succeeds { (result is :safe(_)) == are_safe(blocks, machine, 100, 100) }

  // That range is safe at every pair, can't be widened, and shares the room between the knobs.
  claim if succeeds and result is :safe(range) {
    range.is_safe_for(blocks, machine)
      and range.is_widest_for(blocks, machine)
      and range.is_shared_for(blocks, machine)
  }

  // Whichever way the operator sets the block-delete switch, no line that runs breaks a limit.
  claim if succeeds and result is :safe(range) {
    every switch: Switch {
      range.is_safe_for(blocks_in(lines_run(source, switch)), machine)
    }
  }

  // Under G96 that goes for every diameter on a line's way, and each cut's diameters are known.
  claim if succeeds and result is :safe(range) {
    every block in blocks {
      every feed in range.feed.min..=range.feed.max {
        every spindle in range.spindle.min..=range.spindle.max {
          is_safe_all_along(block, machine, feed, spindle)
        }
      }
    }
  }

  claim if succeeds {
    every block in blocks { block.feed is none or not lacks_diameter(block) }
  }

  // No range comes from a program that has a T, with no M6 on its line, for a tool that's missing.
  claim if succeeds and result is :safe(_) {
    every line in commands_in(lines_run(source, :off)) {
      if line.next_tool is some(some(number)) and not line.changes_tool {
        machine.tools.has(number)
      }
    }
  }

  // Otherwise it's the first unsafe line that's reported, with the first limit that it breaks.
  claim if succeeds and result is :unsafe(problem) {
    any at in 0..blocks.size {
      are_safe(blocks[..at], machine, 100, 100) and problem.is_about(blocks[at], source, machine)
    }
  }

  // The program is run with the switch off and then on, and each run narrows the same region. The
  // first's blocks are dropped before the second's are read, since a request has no room for both.
  var region = Region.of_knobs(machine)
  first = region.judge(gcode.read(source, :off), machine, proof_only([]))
  if not gcode.has_optional_line(source) { return finding_of(first, source, :off) }

  // Even an unsafe program is read both ways, so that it's refused here if storing it would be.
  skipping = gcode.read(source, :on)
  if first is :unsafe(_) { return finding_of(first, source, :off) }

  both = region.judge(skipping, machine, proof_only(blocks_in(lines_run(source, :off))))
  finding_of(both, source, :on)
}

// `switch` is as it was set for the run that ended in this verdict.
fn finding_of(verdict: Verdict, source: Str, switch: Switch) -> Finding {
  proved require if verdict is :unsafe(offense) { 1 <= offense.block.line <= lines_of(source).size }

  match verdict {
    :safe(range) => :safe(range)
    :unsafe(offense) => :unsafe(Problem {
      line: offense.block.line,
      block: gcode.text_of(offense.block, source),
      tool: offense.tool(),
      limit: offense.limit,
      reason: switch.explain(reason(offense.unmet)),
    })
  }
}

spec fn Problem.is_about(self, block: Block, source: Str, machine: Machine) -> Bool {
  @line == block.line
    and (lines_of(source).get(@line - 1) is some(text) and @block.bytes == text.trim())
    and @tool == blamed_tool(block, machine).map(number => Int(number))
    and is_first_broken(@limit, block, machine)
}

fn reason(unmet: Demand) -> Text {
  match unmet {
    :at_most(rate, most) => {
      "{quantity(rate.programmed(), rate)} is over the maximum of {quantity(most, rate)}"
    }
    :at_least(rate, least) => {
      "{quantity(rate.programmed(), rate)} is under the minimum of {quantity(least, rate)}"
    }
    :missing_axis => "the machine doesn't have that axis"
    :missing_tool(some(number)) => "tool {number} isn't in the tool table"
    :missing_tool(none) => "no tool has been loaded with M6"
    :nothing => panic("a limit that's broken demands something")
  }
}

type Millimeters = Decimal(6)

// `amount` is in the same units as `rate`.
fn quantity(amount: Int, rate: Rate) -> Text {
  if rate.knobs is :spindle { return "{amount} rpm" }
  "{Millimeters.units(amount).text().without_trailing_zeros()} mm/min"
}
