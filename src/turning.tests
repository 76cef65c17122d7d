// Programs that turn at constant surface speed, on the lathe in README.md.
import ./samples { outcome_of, turned }

test "a cut at one diameter has the range of that speed, however the tool got there" {
  approach = each("G0 X50 Z2", "G8 G0 X25 Z2", "G0 X60 Z2|G91 X-10")
  expect turned("{approach}|G96 D2500 S200 M3|G1 Z-30 F0.2") == "63-156 63-150"
  expect turned("{approach}|G96 D2500 S200 M3|G1 Z-30 F0.2|G97 S2400") == "63-188 63-125"
}

test "facing to the center reaches the cap" {
  expect turned("G96 D2500 S200 M3|G0 X50 Z0|G1 X-1 F0.2") == "63-120 63-150"
  expect turned("G96 D3500 S200 M3|G0 X50 Z0|G1 X-1 F0.2")
    == "tool_max_rpm at 3, G96 D3500 S200 M3: 3500 rpm is over the maximum of 3000 rpm"
}

test "a cap that's only reached under an override still opens the range" {
  expect turned("G0 X50 Z2|G96 D2500 S200 M3|G1 X30 F0.2|G1 X80") == "79-120 80-150"
}

test "an unsafe line's reason gives its worst speed or feed" {
  expect turned("G0 X50 Z0|G96 D2500 S200 M3|G1 X-50 F0.25")
    == "tool_max_feed at 5, G1 X-50 F0.25: 625 mm/min is over the maximum of 600 mm/min"
  expect turned("G0 X50 Z0|G96 D2500 S200 M3|G1 X160 F0.25")
    == "tool_min_feed at 5, G1 X160 F0.25: 99.25 mm/min is under the minimum of 100 mm/min"
  expect turned("G0 X50 Z0|G96 D5000 S200 M3|X20")
    == "tool_max_rpm at 5, X20: 3184 rpm is over the maximum of 3000 rpm"
  expect turned("G0 X50 Z0|G96 D2500 S200 M3|X90000000000000")
    == "machine_min_rpm at 5, X90000000000000: 0 rpm is under the minimum of 50 rpm"
}

test "an arc is checked at its bulge" {
  circle = each("R10", "I0 K-10", "K-10")
  expect turned("G0 X60 Z0|G96 D2500 S160 M3|G2 X60 Z-20 {circle} F0.2") == "77-156 77-150"
  expect turned("G0 X60 Z0|G96 D2500 S160 M3|G3 X60 Z-20 {circle} F0.2") == "89-200 89-150"
  expect turned("G0 X60 Z0|G96 D2500 S160 M3|G2 X60 Z-20 {circle} F0.5")
    == "tool_max_feed at 5, G2 X60 Z-20 {circle} F0.5: 637 mm/min is over the maximum of 600 mm/min"
}

test "an arc needs only one of I and K" {
  expect turned("G0 X60 Z0|G96 D2500 S160 M3|G2 X80 Z-10 I10 F0.2") == "89-200 89-150"
  expect turned("G0 X60 Z0|G96 D2500 S160 M3|G2 X60 Z-20 F0.2")
    .starts_with("refused: 5 has an arc under G96 that needs")
}

test "a surface speed may be in feet, and a feed may be by the minute" {
  expect turned("G20|G0 X2 Z0.1|G96 D2500 S600 M3|G1 Z-1 F0.01") == "59-144 59-143"
  expect turned("G0 X50 Z2|G96 D2500 S200 M3|G94 G1 Z-30 F300") == "34-200 50-150"
}

test "the machine's minimum is checked again on the line after X becomes known" {
  expect turned("G96 D2500 S10 M3|G0 X66|M5") == "0-200 50-150"
  expect turned("G96 D2500 S10 M3|G0 X66")
    == "machine_min_rpm at 5, M30: 48 rpm is under the minimum of 50 rpm"
}

test "S0 stops the spindle, wherever the tool is" {
  expect turned("G96 D9000 S0 M3|G0 X0 Z0") == "0-200 50-150"
  expect turned("G0 X0 Z0|G96 D2500 S0 M3|G1 Z-1 F0.2")
    == "tool_min_rpm at 5, G1 Z-1 F0.2: 0 rpm is under the minimum of 1 rpm"
}

test "the highest S is held to the cap, at the smallest diameter that can be written" {
  expect turned("G0 X0.00001 Z0|G96 D2500 S1000000 M3|G1 Z-1 F0.2") == "20-120 50-150"
}

test "no range rests on a guess" {
  unknown_x = "cuts under G96 where X is unknown"
  expect turned("G96 S200 M3").starts_with("refused: 3 needs one cap (D)")
  expect turned("G96 D2500 S200 M3|G1 X50 Z2 F0.2").starts_with("refused: 4 {unknown_x}")
  expect turned("G0 X50 Z2|G96 D2500 S200 M3|G55|G1 Z-30 F0.2")
    .starts_with("refused: 6 {unknown_x}")
  expect turned("G0 X50 Z2|G96 D2500 S200 M3|G97") == "refused: 5 needs a speed (S) to be set"
  expect turned("G0 X50 Z2|G96 D2500 S200 M3|G2 X50 Z-30 R10 F0.2")
    .starts_with("refused: 5 has an arc under G96 whose end is over 0.05 mm off")

  without_g7 = "G18 G21 G90 G91.1 G95|T2 M6|G0 X50 Z2|G96 D2500 S200 M3|G1 Z-30 F0.2|M30"
  expect outcome_of(without_g7).starts_with("refused: 5 {unknown_x}")
}
