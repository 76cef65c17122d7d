// Programs with optional lines, on the lathe in README.md.
import ./findings
import ./gcode
import ./turning { lathe }

// A bar stands for a line feed.
fn outcome_of(program: Str) -> Text {
  finding = findings.find(
    program.replace("|", "\n"),
    lathe(),
  ) catch gcode.Unreadable { line, reason } {
    return "refused: {line} {reason}"
  }

  match finding {
    :safe(range) => "{range.feed.min}-{range.feed.max} {range.spindle.min}-{range.spindle.max}"
    :unsafe(problem) => "{problem.limit.name} at {problem.line}, {problem.block}: {problem.reason}"
  }
}

// `steps` begin at line 4.
fn outcome(steps: Str) -> Text { outcome_of("G21 G95|T1 M6|S1000 M3|{steps}|M30") }

test "an optional line that doesn't cut leaves the range as it is" {
  expect outcome("/M8|G1 Z-30 F0.2|/M1") == "80-120 80-120"
  line = each("/", "/ (measure here)", "/N50 M9", "M9 (1/2 done)", "\t/ M9", "/\r")
  expect outcome("G1 Z-30 F0.2|{line}") == "80-120 80-120"
}

test "an optional cut counts toward the range" {
  expect outcome("G1 Z-30 F0.2|/G1 Z-32 F0.24") == "80-110 80-109"
}

test "an optional line that's unsafe is reported with its slash" {
  expect outcome("G1 Z-30 F0.2|{each("", " \t")}/G1 Z-32 F0.3")
    == "tool_max_feed at 5, /G1 Z-32 F0.3: 300 mm/min is over the maximum of 288 mm/min"
}

test "what an optional line sets holds for the lines after it" {
  expect outcome("G1 Z-30 F0.2|/F0.3|Z-32")
    == "tool_max_feed at 6, Z-32: 300 mm/min is over the maximum of 288 mm/min"
}

test "any other slash is refused, and so is an optional line that can't be read" {
  line = each("//M9", "/2 M9", "N50 /M9", "G1 Z-64/2")
  expect outcome("G1 Z-30 F0.2|{line}")
    == "refused: 5 has something other than words such as G1 and X2.5"
  expect outcome("G1 Z-30 F0.2|/G33 Z-40 K1") == "refused: 5 has G33, which isn't supported"
}
