// A verdict on a program, in the form that callers are sent.
import json { Json }
import ./block { Block }
import ./gcode
import ./limits { Limit, Rate, demand }
import ./machine { Machine }
import ./overrides { Offense, Range }

pub type Finding = safe(Range) | unsafe(Problem)
pub Finding is Json { tag = :member("status") }

pub data Problem { line: Int, block: Text, tool: Int?, limit: Limit, reason: Text }

pub fn find(source: Str, machine: Machine) -> Finding {
  match overrides.judge(gcode.read(source), machine) {
    :safe(range) => :safe(range)
    :unsafe(Offense { block, limit }) => :unsafe(Problem {
      line: block.line,
      block: gcode.text_of(block, source),
      tool: block.tool,
      limit,
      reason: reason(limit, block, machine),
    })
  }
}

fn reason(limit: Limit, block: Block, machine: Machine) -> Text {
  match demand(limit, block, machine.limits, overrides.tool_in_use(block, machine)) {
    :at_most(rate, most) => {
      "{quantity(rate.programmed, rate)} is over the maximum of {quantity(most, rate)}"
    }
    :at_least(rate, least) => {
      "{quantity(rate.programmed, rate)} is under the minimum of {quantity(least, rate)}"
    }
    :impossible if limit != :tool_table => "the machine doesn't have that axis"
    :impossible if block.tool is some(number) => "tool {number} isn't in the tool table"
    :impossible => "no tool has been loaded with M6"
    :nothing => panic("a limit that's broken demands something")
  }
}

type Millimeters = Decimal(6)

// `amount` is in the same units as `rate`.
fn quantity(amount: Int, rate: Rate) -> Text {
  if rate.knobs is :spindle { return "{amount} rpm" }
  "{Millimeters.units(amount).text().without_trailing_zeros()} mm/min"
}
