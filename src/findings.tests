import ./machine { Limits, Settings, Tool }

fn lathe() -> Machine {
  knob = Settings { min: 50, max: 150 }
  limits = Limits {
    min_rpm: 50,
    max_rpm: 4_000,
    max_feed_z: 6_000,
    feed_knob: knob,
    spindle_knob: knob,
  }

  Machine {
    limits,
    tools: Map.of_pairs([(1, Tool { max_rpm: 3_000, min_feed: 20, max_feed: 288 })]),
  }
}

fn found(steps: Str) -> Finding { find("G21 G95\n{steps}\nM30", lathe()) }

fn why(steps: Str) -> Text {
  :unsafe(problem) = found(steps) else return "safe"
  problem.reason
}

expect json.encode(found("T1 M6 S1000 M3 G1 Z1 F0.2"))
  == `{"status":"safe","feed":{"min":50,"max":120},"spindle":{"min":50,"max":120}}`

// The feed is the same, so it's the new speed that breaks the limit.
expect json.encode(found("T1 M6 S1000 M3 G1 Z1 F0.2\nS1501\n  Z2 (finish)"))
  == `{"status":"unsafe","line":4,"block":"Z2 (finish)","tool":1,"limit":"tool_max_feed",`
    + `"reason":"300.2 mm/min is over the maximum of 288 mm/min"}`

expect why("T1 M6 S4001 M3") == "4001 rpm is over the maximum of 4000 rpm"
expect why("T1 M6 G1 Z1 F0.2") == "0 rpm is under the minimum of 1 rpm"
expect why("T1 M6 S50 M3 G1 Z1 F0.2") == "10 mm/min is under the minimum of 20 mm/min"
expect why("G0 Y1") == "the machine doesn't have that axis"
expect why("T2 M6 S100 M3") == "tool 2 isn't in the tool table"
expect why("T1 S100 M3") == "no tool has been loaded with M6"

// ## A plain model
// It works from the steps that a program was written from, so it also checks the reading of G-code.

type Hundreds = Int where 1 <= it <= 32
type Length = Int where 1 <= it <= 300

// A length is in mm a minute, or in microns or ten-thousandths of an inch a revolution.
type Step = speed(Hundreds) | by_minute(Length) | by_turn(Length) | by_inch_turn(Length) | cut

fn written(step: Step) -> Text {
  match step {
    :speed(hundreds) => "S{hundreds * 100}"
    :by_minute(mm) => "G21 G94 F{mm}"
    :by_turn(microns) => "G21 G95 F0.{microns.zero_pad(3)}"
    :by_inch_turn(length) => "G20 G95 F.{length.zero_pad(4)}"
    :cut => "G1 Z1"
  }
}

// Returns the position of the first step that `lathe`'s tool 1 can't take at these settings.
fn first_unsafe(steps: [Step], feed: Int, spindle: Int) -> Int? {
  var rpm = 1_000, nanometers = 100_000_000, is_by_turn = false
  for at, step in steps {
    match step {
      :speed(hundreds) => rpm = hundreds * 100
      :by_minute(mm) => {
        nanometers = mm * 1_000_000
        is_by_turn = false
      }
      :by_turn(microns) => {
        nanometers = microns * 1_000
        is_by_turn = true
      }
      :by_inch_turn(length) => {
        nanometers = length * 2_540
        is_by_turn = true
      }
      :cut => {
        rate = nanometers * feed * (if is_by_turn { rpm * spindle } else { 100 })
        if not (20 * 10_000_000_000 <= rate <= 288 * 10_000_000_000) { return at }
      }
    }

    if not (50 * 100 <= rpm * spindle <= 3_000 * 100) { return at }
  }

  none
}

test "a finding agrees with a plain model at every pair in its range" (steps: List<Step>) {
  lines = steps.map(step => written(step)).join("\n")
  match find("G21 G94 F100 T1 M6 S1000 M3\n{lines}\nM30", lathe()) {
    :unsafe(problem) => expect first_unsafe(steps, 100, 100) == problem.line - 2
    :safe(range) => for feed in range.feed.min..=range.feed.max {
      for spindle in range.spindle.min..=range.spindle.max {
        expect first_unsafe(steps, feed, spindle) is none
      }
    }
  }
}
