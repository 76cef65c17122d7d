// Programs with optional lines, on the lathe in README.md.
import ./findings { Finding }
import ./gcode
import ./lathe_model
import ./limits { Limit }
import ./machine { Machine }
import ./overrides { Range }
import ./plain_model { Setup }
import ./samples { outcome_of, turned }

// `steps` begin at line 4.
fn outcome(steps: Str) -> Text { outcome_of("G21 G95|T1 M6|S1000 M3|{steps}|M30") }

test "an optional line that doesn't cut leaves the range as it is" {
  expect outcome("/M8|G1 Z-30 F0.2|/M1") == "80-120 80-120"
  line = each("/", "/ (measure here)", "/N50 M9", "M9 (1/2 done)", "\t/ M9", "/\r")
  expect outcome("G1 Z-30 F0.2|{line}") == "80-120 80-120"
}

test "an optional cut counts toward the range" {
  expect outcome("G1 Z-30 F0.2|/G1 Z-32 F0.24") == "80-110 80-109"
}

test "an optional line that's unsafe is reported with its slash" {
  expect outcome("G1 Z-30 F0.2|{each("", " \t")}/G1 Z-32 F0.3")
    == "tool_max_feed at 5, /G1 Z-32 F0.3: 300 mm/min is over the maximum of 288 mm/min"
}

test "what an optional line sets holds for the lines after it" {
  expect outcome("G1 Z-30 F0.2|/F0.3|Z-32")
    == "tool_max_feed at 6, Z-32: 300 mm/min is over the maximum of 288 mm/min"
}

test "any other slash is refused, and so is an optional line that can't be read" {
  line = each("//M9", "/2 M9", "N50 /M9", "G1 Z-64/2")
  expect outcome("G1 Z-30 F0.2|{line}")
    == "refused: 5 has something other than words such as G1 and X2.5"
  expect outcome("G1 Z-30 F0.2|/G33 Z-40 K1") == "refused: 5 has G33, which isn't supported"
}

// ## With the block-delete switch on

const skipped: Str = "(with optional lines skipped)"

test "a range also suits the feed or speed that a skipped line would have changed" {
  expect outcome("F0.24|/F0.2|G1 Z-30") == "80-110 80-109"
  expect outcome("S1200|/S1000|G1 Z-30 F0.2") == "80-110 80-109"
  expect outcome("F0.16|/G1 Z-1 F0.2|G1 Z-30") == "89-120 90-120"
}

test "a line that's unsafe after another is skipped is reported, and the reason says so" {
  too_fast = "300 mm/min is over the maximum of 288 mm/min {skipped}"
  expect outcome("F0.3|/F0.2|G1 Z-30") == "tool_max_feed at 6, G1 Z-30: {too_fast}"
  expect outcome("F0.3|/T2 M6 M3|G1 Z-30") == "tool_max_feed at 6, G1 Z-30: {too_fast}"
  expect outcome("M5|/M3|G1 Z-30 F0.2")
    == "tool_min_rpm at 6, G1 Z-30 F0.2: 0 rpm is under the minimum of 1 rpm {skipped}"
}

test "a fault with every line run is reported first" {
  too_fast = "400 mm/min is over the maximum of 288 mm/min"
  expect outcome("F0.3|/F0.2|G1 Z-30|/Z-32 F0.4") == "tool_max_feed at 7, /Z-32 F0.4: {too_fast}"
  expect outcome("F0.3|/F0.4|G1 Z-30") == "tool_max_feed at 6, G1 Z-30: {too_fast}"
  expect outcome("/F0.2|G1 Z-30|G33") == "refused: 6 has G33, which isn't supported"
}

test "optional lines that undo what they set are run or skipped together" {
  expect outcome("G1 Z-30 F0.2|/M5|/M0 (measure)|/M3|Z-32") == "80-120 80-120"
  expect outcome("G1 Z-30 F0.2|/S500|/Z-31 F0.4|/S1000 F0.2|Z-32") == "80-120 80-120"
}

test "a program can't rely on what only an optional line sets" {
  expect outcome("/G1 Z-30 F0.2|G1 Z-32") == "refused: 5 needs a feed (F) to be set {skipped}"
  expect outcome_of("/G21|G95 F0.2|M30")
    == "refused: 2 needs units (G20 or G21) to be set {skipped}"
  expect outcome("/G1 Z-30 F0.2|/Z-32") == "80-120 80-120"
}

test "an optional line can't be a program's end" {
  expect outcome_of("G21|/M30")
    == "refused: 2 is the last, and no M2 or M30 has ended the program {skipped}"
  expect outcome("/M30") == "refused: 5 comes after the program's end"
  expect outcome_of("M30|/M9") == "refused: 2 comes after the program's end"
}

test "under G96, a cut is also checked from where a skipped move leaves the tool" {
  expect turned("G0 X40 Z0|G96 D2500 S160 M3|G0 X60|G1 Z-20 F0.2") == "77-200 77-150"
  expect turned("G0 X40 Z0|G96 D2500 S160 M3|/G0 X60|G1 Z-20 F0.2") == "77-156 77-150"
  expect turned("G0 X20 Z0|G96 D2500 S160 M3|/G0 X60|G1 Z-20 F0.3")
    == "tool_max_feed at 6, G1 Z-20 F0.3: 750 mm/min is over the maximum of 600 mm/min {skipped}"
}

test "under G96, a skipped move can't leave a cut's path to be guessed" {
  unknown = turned("/G0 X60 Z0|G96 D2500 S160 M3|G1 Z-20 F0.2")
  expect unknown.starts_with("refused: 5 cuts under G96 where X is unknown")
    and unknown.ends_with(skipped)
  expect turned("G0 X60 Z5|/Z0|G96 D2500 S160 M3|G2 Z-20 K-10 F0.2")
    == "refused: 6 has an arc under G96 whose end is over 0.05 mm off its circle, so mend one of them {skipped}"
}

// ## Against the plain models
// One copy of a model is given every step, and another only those that aren't optional.

trait Model {
  written(self) -> List<Text>
  broken_limit(self) -> Limit?
  is_safe_at(self, feed: Int, spindle: Int) -> Bool
}

plain_model.Program is Model {
  fn written(self) -> List<Text> { @lines }
  fn broken_limit(self) -> Limit? { @limit_broken_by_last_line() }
  fn is_safe_at(self, feed: Int, spindle: Int) -> Bool { @allows(feed, spindle) }
}

lathe_model.Program is Model {
  fn written(self) -> List<Text> { @lines }
  fn broken_limit(self) -> Limit? { @limit_broken_by_last_line() }
  fn is_safe_at(self, feed: Int, spindle: Int) -> Bool { @allows(feed, spindle) }
}

fn both_allow<P: Model>(full: P, short: P, feed: Int, spindle: Int) -> Bool {
  full.is_safe_at(feed, spindle) and short.is_safe_at(feed, spindle)
}

fn expect_widest_safe<P: Model>(finding: Finding, full: P, short: P) {
  :safe(Range { feed, spindle }) = finding else panic("the model finds it safe")
  expect both_allow(full, short, feed.max, spindle.max)
    and both_allow(full, short, feed.min, spindle.min)
  expect not both_allow(full, short, feed.max + 1, spindle.max)
  expect not both_allow(full, short, feed.max, spindle.max + 1)
  expect not both_allow(full, short, feed.min - 1, spindle.min)
  expect not both_allow(full, short, feed.min, spindle.min - 1)
}

// A step that's refused or unsafe is checked and then left out, so that the later ones count too.
fn expect_agreement<P: Model + Copy>(
  start: P,
  machine: Machine,
  are_optional: [Bool],
  add_step: fn(edit P, Int) -> Bool,
) {
  var full = copy start, short = copy start, lines = start.written()
  for at, is_optional in are_optional {
    var next_full = copy full, next_short = copy short
    reads_full = add_step(edit next_full, at)
    reads_short = is_optional or add_step(edit next_short, at)

    // A model words some steps from its own state, so the two may not have run the same line.
    added = next_full.written().split_off(full.written().size)
    if not is_optional and added != next_short.written().split_off(short.written().size) {
      continue
    }

    longer = lines + added.map(line => if is_optional { "/{line}" } else { line })
    source = "{longer.join("\n")}\nM5 M30"
    if not reads_full or not reads_short {
      expect findings.find(source, machine) fails gcode.Unreadable { line, reason }
        and (line, reason.ends_with(skipped)) == (longer.size, reads_full)
    } else if (next_full.broken_limit() else next_short.broken_limit()) is some(limit) {
      expect findings.find(source, machine) is :unsafe(problem)
        and (problem.line, problem.limit) == (longer.size, limit)
        and problem.block == longer[longer.size - 1]
        and problem.reason.ends_with(skipped) == (next_full.broken_limit() is none)
    } else {
      expect_widest_safe(findings.find(source, machine), next_full, next_short)
      (full, short, lines) = (next_full, next_short, longer)
    }
  }
}

test "a finding agrees with a plain model, with the switch off and on" (
  setup: Setup,
  steps: [plain_model.Step; 60],
  are_optional: [Bool; 60],
) {
  machine = setup.machine()
  start = plain_model.Program.on(machine)
  expect_agreement(start, machine, are_optional, (program, at) => program.add(steps[at]))
}

test "a finding under G96 agrees with a plain model, with the switch off and on" (
  has_narrow_spindle: Bool,
  steps: [lathe_model.Step; 40],
  are_optional: [Bool; 40],
) {
  machine = Setup { has_narrow_spindle, x: :fast, y: :fast, z: :fast }.machine()
  start = lathe_model.Program.on(machine)
  expect_agreement(start, machine, are_optional, (program, at) => program.add(steps[at]))
}
