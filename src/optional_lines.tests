// Programs with optional lines, on the lathe in README.md.
import ./samples { outcome_of, turned }

// `steps` begin at line 4.
fn outcome(steps: Str) -> Text { outcome_of("G21 G95|T1 M6|S1000 M3|{steps}|M30") }

test "an optional line that doesn't cut leaves the range as it is" {
  expect outcome("/M8|G1 Z-30 F0.2|/M1") == "80-120 80-120"
  line = each("/", "/ (measure here)", "/N50 M9", "M9 (1/2 done)", "\t/ M9", "/\r")
  expect outcome("G1 Z-30 F0.2|{line}") == "80-120 80-120"
}

test "an optional cut counts toward the range" {
  expect outcome("G1 Z-30 F0.2|/G1 Z-32 F0.24") == "80-110 80-109"
}

test "an optional line that's unsafe is reported with its slash" {
  expect outcome("G1 Z-30 F0.2|{each("", " \t")}/G1 Z-32 F0.3")
    == "tool_max_feed at 5, /G1 Z-32 F0.3: 300 mm/min is over the maximum of 288 mm/min"
}

test "what an optional line sets holds for the lines after it" {
  expect outcome("G1 Z-30 F0.2|/F0.3|Z-32")
    == "tool_max_feed at 6, Z-32: 300 mm/min is over the maximum of 288 mm/min"
}

test "any other slash is refused, and so is an optional line that can't be read" {
  line = each("//M9", "/2 M9", "N50 /M9", "G1 Z-64/2")
  expect outcome("G1 Z-30 F0.2|{line}")
    == "refused: 5 has something other than words such as G1 and X2.5"
  expect outcome("G1 Z-30 F0.2|/G33 Z-40 K1") == "refused: 5 has G33, which isn't supported"
}

// ## With the block-delete switch on

const skipped: Str = "(with optional lines skipped)"

test "a range also suits the feed or speed that a skipped line would have changed" {
  expect outcome("F0.24|/F0.2|G1 Z-30") == "80-110 80-109"
  expect outcome("S1200|/S1000|G1 Z-30 F0.2") == "80-110 80-109"
  expect outcome("F0.16|/G1 Z-1 F0.2|G1 Z-30") == "89-120 90-120"
}

test "a line that's unsafe after another is skipped is reported, and the reason says so" {
  too_fast = "300 mm/min is over the maximum of 288 mm/min {skipped}"
  expect outcome("F0.3|/F0.2|G1 Z-30") == "tool_max_feed at 6, G1 Z-30: {too_fast}"
  expect outcome("F0.3|/T2 M6 M3|G1 Z-30") == "tool_max_feed at 6, G1 Z-30: {too_fast}"
  expect outcome("M5|/M3|G1 Z-30 F0.2")
    == "tool_min_rpm at 6, G1 Z-30 F0.2: 0 rpm is under the minimum of 1 rpm {skipped}"
}

test "a fault with every line run is reported first" {
  too_fast = "400 mm/min is over the maximum of 288 mm/min"
  expect outcome("F0.3|/F0.2|G1 Z-30|/Z-32 F0.4") == "tool_max_feed at 7, /Z-32 F0.4: {too_fast}"
  expect outcome("F0.3|/F0.4|G1 Z-30") == "tool_max_feed at 6, G1 Z-30: {too_fast}"
  expect outcome("/F0.2|G1 Z-30|G33") == "refused: 6 has G33, which isn't supported"
}

test "a program that can't be read with its lines skipped is refused, even if it's unsafe too" {
  expect outcome("/F0.3|G1 Z-30") == "refused: 5 needs a feed (F) to be set {skipped}"
}

test "optional lines that undo what they set are run or skipped together" {
  expect outcome("G1 Z-30 F0.2|/M5|/M0 (measure)|/M3|Z-32") == "80-120 80-120"
  expect outcome("G1 Z-30 F0.2|/S500|/Z-31 F0.4|/S1000 F0.2|Z-32") == "80-120 80-120"
}

test "a program can't rely on what only an optional line sets" {
  expect outcome("/G1 Z-30 F0.2|G1 Z-32") == "refused: 5 needs a feed (F) to be set {skipped}"
  expect outcome_of("/G21|G95 F0.2|M30")
    == "refused: 2 needs units (G20 or G21) to be set {skipped}"
  expect outcome("/G1 Z-30 F0.2|/Z-32") == "80-120 80-120"
}

test "an optional line can't be a program's end" {
  expect outcome_of("G21|/M30")
    == "refused: 2 is the last, and no M2 or M30 has ended the program {skipped}"
  expect outcome("/M30") == "refused: 5 comes after the program's end"
  expect outcome_of("M30|/M9") == "refused: 2 comes after the program's end"
}

test "under G96, a cut is also checked from where a skipped move leaves the tool" {
  expect turned("G0 X40 Z0|G96 D2500 S160 M3|G0 X60|G1 Z-20 F0.2") == "77-200 77-150"
  expect turned("G0 X40 Z0|G96 D2500 S160 M3|/G0 X60|G1 Z-20 F0.2") == "77-156 77-150"
  expect turned("G0 X20 Z0|G96 D2500 S160 M3|/G0 X60|G1 Z-20 F0.3")
    == "tool_max_feed at 6, G1 Z-20 F0.3: 750 mm/min is over the maximum of 600 mm/min {skipped}"
}

test "under G96, a skipped move can't leave a cut's path to be guessed" {
  unknown = turned("/G0 X60 Z0|G96 D2500 S160 M3|G1 Z-20 F0.2")
  expect unknown.starts_with("refused: 5 cuts under G96 where X is unknown")
    and unknown.ends_with(skipped)
  expect turned("G0 X60 Z5|/Z0|G96 D2500 S160 M3|G2 Z-20 K-10 F0.2")
    == "refused: 6 has an arc under G96 whose end is over 0.05 mm off its circle, so mend one of them {skipped}"
}
