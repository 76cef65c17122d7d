// What the tests of programs and their findings share. The server's scenes have their own helpers.
import ./findings
import ./gcode
import ./machine { Limits, Machine, Settings, Tool }

// The lathe in README.md, with a second tool. It has no Y axis.
pub fn lathe() -> Machine {
  limits = Limits {
    min_rpm: 50,
    max_rpm: 4_000,
    max_feed_x: 3_000,
    max_feed_z: 6_000,
    feed_knob: Settings { min: 0, max: 200 },
    spindle_knob: Settings { min: 50, max: 150 },
  }

  first = Tool { max_rpm: 3_000, min_feed: 128, max_feed: 288 }
  Machine { limits, tools: Map.of_pairs([(1, first), (2, insert())]) }
}

// The lathe's tool 2.
pub fn insert() -> Tool { Tool { max_rpm: 3_000, min_feed: 100, max_feed: 600 } }

// A test may write a program on one line, with a bar for each line feed.
pub fn source_of(barred: Str) -> Text { barred.replace("|", "\n") }

// Returns the program's range on the lathe, with the feed's first, or else why it has none.
pub fn outcome_of(barred: Str) -> Text {
  finding = findings.find(source_of(barred), lathe()) catch gcode.Unreadable { line, reason } {
    return "refused: {line} {reason}"
  }

  match finding {
    :safe(range) => "{range.feed.min}-{range.feed.max} {range.spindle.min}-{range.spindle.max}"
    :unsafe(problem) => "{problem.limit.name} at {problem.line}, {problem.block}: {problem.reason}"
  }
}

// The outcome of `steps`, which begin at line 3, with tool 2 loaded and all the modes that G96
// needs.
pub fn turned(steps: Str) -> Text { outcome_of("G18 G21 G7 G90 G91.1 G95|T2 M6|{steps}|M30") }
