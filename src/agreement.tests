// Compares findings with the two plain models, on generated machines and programs.
import ./findings { Finding }
import ./gcode
import ./lathe_model
import ./limits { Limit }
import ./machine { Machine }
import ./overrides { Range }
import ./plain_model { Setup }

// What's asked of a model. Each works its answers out by itself.
trait Model {
  written(self) -> List<Text>
  ending(self) -> Text
  fault(self) -> Fault?
  is_safe_at(self, feed: Int, spindle: Int) -> Bool
}

// How the last line that was added is unsafe.
data Fault { limit: Limit, tool: Int? }

plain_model.Program is Model {
  fn written(self) -> List<Text> { @lines }
  fn ending(self) -> Text { plain_model.ending }
  fn is_safe_at(self, feed: Int, spindle: Int) -> Bool { @allows(feed, spindle) }

  fn fault(self) -> Fault? {
    Fault { limit: try @limit_broken_by_last_line(), tool: @tool_blamed_for_last_line() }
  }
}

lathe_model.Program is Model {
  fn written(self) -> List<Text> { @lines }
  fn ending(self) -> Text { lathe_model.ending }
  fn is_safe_at(self, feed: Int, spindle: Int) -> Bool { @allows(feed, spindle) }
  fn fault(self) -> Fault? {
    Fault { limit: try @limit_broken_by_last_line(), tool: @tool }
  }
}

// A program's lines, with their slashes. One copy of the model is given every step, and the other
// only those that aren't optional.
data Runs<P> { lines: List<Text>, full: P, short: P }

fn Runs.source<P: Model>(self) -> Text { "{@lines.join("\n")}\n{@full.ending()}\n" }

fn Runs.allow<P: Model>(self, feed: Int, spindle: Int) -> Bool {
  @full.is_safe_at(feed, spindle) and @short.is_safe_at(feed, spindle)
}

fn range_in(finding: Finding) -> Range {
  :safe(range) = finding else panic("the model finds it safe")
  range
}

fn expect_widest_safe<P: Model>(range: Range, runs: Runs<P>) {
  Range { feed, spindle } = range
  expect runs.allow(feed.max, spindle.max) and runs.allow(feed.min, spindle.min)
  expect not runs.allow(feed.max + 1, spindle.max)
  expect not runs.allow(feed.max, spindle.max + 1)
  expect not runs.allow(feed.min - 1, spindle.min)
  expect not runs.allow(feed.min, spindle.min - 1)
}

fn blames_skipping(reason: Str) -> Bool { reason.ends_with("(with optional lines skipped)") }

// A step that's refused or unsafe is checked and then left out, so that the later ones count too.
fn expect_agreement<P: Model + Copy>(
  start: P,
  machine: Machine,
  are_optional: [Bool],
  add_step: fn(edit P, Int) -> Bool,
) {
  var runs = Runs { lines: start.written(), full: start, short: start }
  for at, is_optional in are_optional {
    var next = copy runs
    reads_full = add_step(edit next.full, at)
    reads_short = is_optional or add_step(edit next.short, at)

    // A model words some steps from its own state, so the two may not have run the same line.
    added = next.full.written().split_off(runs.full.written().size)
    if not is_optional and added != next.short.written().split_off(runs.short.written().size) {
      continue
    }

    next.lines += added.map(line => if is_optional { "/{line}" } else { line })
    (source, last_line) = (next.source(), next.lines.size)
    if not reads_full or not reads_short {
      expect findings.find(source, machine) fails gcode.Unreadable { line, reason }
        and (line, blames_skipping(reason)) == (last_line, reads_full)
    } else if (next.full.fault() else next.short.fault()) is some(fault) {
      expect findings.find(source, machine) is :unsafe(problem)
        and (problem.line, problem.limit, problem.tool) == (last_line, fault.limit, fault.tool)
        and problem.block == next.lines[last_line - 1]
        and blames_skipping(problem.reason) == (next.full.fault() is none)
    } else {
      expect_widest_safe(range_in(findings.find(source, machine)), next)
      runs = next
    }
  }

  range = range_in(findings.find(runs.source(), machine))
  for feed in range.feed.min..=range.feed.max {
    for spindle in range.spindle.min..=range.spindle.max { expect runs.allow(feed, spindle) }
  }
}

test "a finding agrees with a plain model at every pair in its range" (
  setup: Setup,
  steps: [plain_model.Step; 60],
) {
  machine = setup.machine()
  start = plain_model.Program.on(machine)
  expect_agreement(start, machine, [false; 60], (program, at) => program.add(steps[at]))
}

test "a finding agrees with a plain model, with the switch off and on" (
  setup: Setup,
  steps: [plain_model.Step; 60],
  are_optional: [Bool; 60],
) {
  machine = setup.machine()
  start = plain_model.Program.on(machine)
  expect_agreement(start, machine, are_optional, (program, at) => program.add(steps[at]))
}

test "a finding agrees with a plain model at every diameter on the tool's way" (
  has_narrow_spindle: Bool,
  has_slow_x: Bool,
  steps: [lathe_model.Step; 40],
) {
  x: plain_model.Axis = if has_slow_x { :medium } else { :fast }
  machine = Setup { has_narrow_spindle, x, y: :fast, z: :fast }.machine()
  start = lathe_model.Program.on(machine)
  expect_agreement(start, machine, [false; 40], (program, at) => program.add(steps[at]))
}

test "a finding under G96 agrees with a plain model, with the switch off and on" (
  has_narrow_spindle: Bool,
  steps: [lathe_model.Step; 40],
  are_optional: [Bool; 40],
) {
  machine = Setup { has_narrow_spindle, x: :fast, y: :fast, z: :fast }.machine()
  start = lathe_model.Program.on(machine)
  expect_agreement(start, machine, are_optional, (program, at) => program.add(steps[at]))
}
