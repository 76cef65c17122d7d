import ./block { Axes, Surface }
import ./samples { source_of }

const preamble: Str = "G21 G94 G17\nT1 M6 S1000 M3 F100"

// Returns the block of the last of `steps`, which follow the preamble.
fn last_block(steps: Str) -> Block {
  blocks = read("{preamble}\n{steps}\nM30", :off)
  blocks[blocks.size - 2]
}

fn moved(steps: Str) -> Text {
  axes = last_block(steps).axes
  [("X", axes.x), ("Y", axes.y), ("Z", axes.z)].filter(axis => axis.1).map(axis => axis.0).join("")
}

fn refusal(source: Str) -> Text {
  check(source) catch e { return "{e.line} {e.reason}" }
  "none"
}

test "a block has the modes that earlier lines set" {
  expect last_block("G1 X1\n(a comment)\n\nY2") == Block {
    line: 6,
    tool: 1,
    spindle: :fixed(1_000),
    axes: Axes { y: true },
    feed: :per_minute(100_000_000),
  }
}

test "feeds are read in the line's mode and units" {
  expect last_block("F0.25 G95 G1 Z1").feed == :per_revolution(250_000)
  expect last_block("G20\nG95 F0.00125\nG1 Z1").feed == :per_revolution(31_750)
  expect last_block("G20\nF10\nG1 Z1").feed == :per_minute(254_000_000)
  expect last_block("G21 G94\nG1 Z1").feed == :per_minute(100_000_000)
}

test "a line that doesn't cut has no feed" {
  expect last_block(each("G0 X1", "G1 F50", "G1 X1\nG28 Z0", "G0 G30 Z0", "G1 X1\nM8")).feed is none
}

test "a return to home leaves the kind of move as it was" {
  expect last_block("G1 X1\nG28 Z0\nX2").feed is not none
}

test "a speed applies from its own line, while the spindle runs" {
  expect last_block("S2000").spindle == :fixed(2_000)
  expect last_block("M5\nS2000").spindle == :fixed(0)
  expect last_block("M5\nS2000\nM4").spindle == :fixed(2_000)
}

test "a tool is in use from its M6, which stops the spindle" {
  expect last_block("T2") is Block { tool: some(1), spindle: :fixed(1_000), .. }
  expect last_block("T2\nM6") is Block { tool: some(2), spindle: :fixed(0), .. }
  expect last_block("M3 M6 T2") is Block { tool: some(2), spindle: :fixed(1_000), .. }
  expect last_block("T0 M6").tool is none
}

test "an arc moves both axes of its plane" {
  expect moved("G2 X1 R5") == "XY" and moved("G3 X1 Z1 R5") == "XYZ"
  expect moved("G18 G2 I5") == "XZ" and moved("G19 G2 J5\nK5") == "YZ"
}

test "a drilling cycle feeds across its plane, at each hole" {
  expect moved("G81 Z-5 R1\nX5") == "XZ" and moved("G81 Z-5 R1\nR2") == "Z"
  expect moved("G18 G83") == "Y" and moved("G19 G83") == "X"
  expect last_block("G81 Z-5 R1\nX5").feed is not none
  expect last_block("G81 Z-5 R1\nG80 G0 X5").feed is none
}

test "cutter compensation moves both axes, until the cutter is back on the path" {
  expect moved("G41 G1 X1") == "XY"
  expect moved("G41 G1 X1\nG40\nX2") == "XY"
  expect moved("G41 G1 X1\nG40\nX2\nX3") == "X"
}

test "the cutter goes back to the path in the plane where it left it" {
  expect moved("G41 G1 X1\nG40 G18\nX2") == "XY"
  expect moved("G41 G1 X1\nG18\nX2") == "XYZ"
  expect moved("G41 G1 X1\nG18\nX2\nX3") == "XZ"
}

test "no mode is assumed" {
  expect refusal("G94 F1\nM2") == "1 needs units (G20 or G21) to be set"
  expect refusal("G21\nF1\nM2") == "2 needs a feed mode (G94 or G95) to be set"
  expect refusal("G21 G94\nF1\nG2 I1\nM2") == "3 needs a plane (G17, G18 or G19) to be set"
  expect refusal(each("G21\nX1\nM2", "G0 X1\nG80 X2\nM2"))
    == "2 needs a kind of move (such as G0 or G1) to be set"
  expect refusal("M3\nM2") == "1 needs a speed (S) to be set"
  expect refusal("M6\nM2") == "1 needs a tool (T) to be set"
}

test "a feed doesn't outlast its mode or its units" {
  change = each("G95", "G20", "F0")
  expect refusal("{preamble}\n{change}\nG1 X1\nM2") == "4 needs a feed (F) to be set"
}

test "an F can only share a line with units that are already in force" {
  change = each("G21\nG20 F10", "G20\nF10 G21", "\nG21 F10", "\nF0 G20")
  expect refusal("G94 {change}\nM2")
    == "2 has an F that would be read before its G20 or G21, so set the units on an earlier line"
  expect last_block("G21 F10\nG1 Z1").feed == :per_minute(10_000_000)
}

test "a feed that's out of range, or a cut toward home, is refused" {
  feed = each("G21\nF1000000.00001", "G20\nF39371", "G20\nF90000000000000")
  expect refusal("G94 {feed}\nM2") == "2 has a feed of over a kilometer"
  expect refusal("{preamble}\nG1 G28 Z0\nM2") == "3 has both a return to home and a cut"
}

test "a program has one end" {
  expect refusal("") == "1 is the last, and no M2 or M30 has ended the program"
  expect refusal(preamble) == "2 is the last, and no M2 or M30 has ended the program"
  expect refusal("M30\nG0 X1") == "2 comes after the program's end"
  expect refusal("%\r\nO12 (shaft)\r\nM30\r\n%\r\n") == "none"
}

test "a block's text is its line" {
  source = "%\r\n\r\n  N5 G0 X1 (clear)\r\nM2"
  expect text_of(read(source, :off)[0], source) == "N5 G0 X1 (clear)"
}

// ## Constant surface speed

const turning: Str = "G18 G21 G7 G90 G91.1 G95|G0 X50 Z2 F0.2|G96 D2500 S200 M3"

// `steps` are separated by bars, and begin at line 4.
fn under_g96(steps: Str) -> Text { source_of("{turning}|{steps}|M30") }

// Describes the spindle in the last of `steps`, in millimeters.
fn spindle_in(steps: Str) -> Text {
  blocks = read(under_g96(steps), :off)
  match blocks[blocks.size - 2].spindle {
    :fixed(rpm) => "{rpm} rpm"
    :surface(Surface { speed, cap, diameters }) => {
      passed = diameters.map(it => "{it.least / 1_000_000}-{it.most / 1_000_000}") else "?"
      "{speed / 1_000_000} at {passed} up to {cap}"
    }
  }
}

test "a surface speed is in meters or feet a minute, and a later one keeps the cap" {
  expect spindle_in(each("M8", "G21", "G94", "D9", "G41 D1", "M5|M3"))
    == "200000 at 50-50 up to 2500"
  expect spindle_in("G21 S150") == "150000 at 50-50 up to 2500"
  expect spindle_in("G96 G40 D1000000 S0") == "0 at 50-50 up to 1000000"
  expect spindle_in("M5 G20|S600 M3") == "182880 at 50-50 up to 2500"
  expect spindle_in(each("M5", "T1 M6")) == "0 rpm"
  expect spindle_in("T1 M6 M3") == "200000 at ? up to 2500"
}

test "G97 forgets an S only when it ends G96" {
  expect spindle_in(each("G97 S900", "G20 G97 S900", "G97 S900|G97|G20")) == "900 rpm"
  expect refusal(under_g96("G97")) == "4 needs a speed (S) to be set"
  expect refusal(under_g96("G97 M5|M3")) == "5 needs a speed (S) to be set"
  expect last_block("G97").spindle == :fixed(1_000)
}

test "a surface speed has its units from an earlier line, and doesn't outlast them" {
  early = "has an S that would be read before its G20 or G21, so set the units on an earlier line"
  expect refusal(under_g96(each("G20 S600", "G20 S0", "G20 G96 D9 S600"))) == "4 {early}"
  expect refusal("G21 G96 D9 S1\nM2") == "1 {early}"
  expect refusal("G96 D9 S1\nM2") == "1 needs units (G20 or G21) to be set"
  expect refusal(under_g96("G20")) == "4 needs a speed (S) to be set"
  expect refusal(under_g96("G20 M5|G21|M3")) == "6 needs a speed (S) to be set"
}

test "a G96 line has its own speed and cap, and nothing that would clash with them" {
  cap = each("", "D0", "D-1", "D2.5", "D1000001", "D1 D2")
  expect refusal(under_g96("G96 S200 {cap}"))
    == "4 needs one cap (D) beside its G96, in whole rpm from 1 to 1000000"
  expect refusal(under_g96("G96 D9")) == "4 needs a surface speed (S) beside its G96"
  expect refusal(under_g96("G97 G96 D9 S1")) == "4 has both G96 and G97, so remove one"
  expect refusal(under_g96("G96 D9 S1 G4{each(1, 2)}"))
    == "4 has G96 beside G41 or G42, which also read D, so give each its own line"
}

test "a line passes through every diameter between its ends" {
  motion = each("G0", "G1")
  expect spindle_in("{motion} X30") == "200000 at 30-50 up to 2500"
  expect spindle_in("{motion} X-60") == "200000 at 0-60 up to 2500"
  expect spindle_in("X-60|{motion} X-20") == "200000 at 20-60 up to 2500"
  expect spindle_in("G41 {motion} Z-9") == "200000 at 50-50 up to 2500"
}

test "a line that doesn't cut has no diameters if X is unknown at either end" {
  steps = each("G55", "G55 X40", "G28 X50", "G53 X50", "G43|X40", "G49|G91 X1|M8")
  expect spindle_in(steps) == "200000 at ? up to 2500"
  expect spindle_in("G55 X40|G1 Z1") == "200000 at 40-40 up to 2500"
}

test "a cut with X unknown at either end is refused, and so is a drilling cycle" {
  steps =
    each("G55|G1 Z1", "G55|G1 X40", "M8|G55 G1 X40", "M8|G53 G1 Z1", "G28 M5|G1 Z1", "G1|X1 X2")
  expect refusal(under_g96(steps))
    == "5 cuts under G96 where X is unknown, so first give X in a G90 move, with units and G7 or G8 set"
  expect refusal(under_g96("G81 Z-5 R1"))
    == "4 has a drilling cycle under G96, so give it a fixed speed with G97"
  expect refusal(under_g96("G97 S900|G81 Z-5 R1|G80 G96 D9 S1|G1 Z1"))
    .starts_with("7 cuts under G96")
}

test "an arc passes through its bulge, and its I, K and R are never diameters" {
  expect spindle_in("G2 Z-18 {each("R10", "I0 K-10")}") == "200000 at 30-50 up to 2500"
  expect spindle_in("G3 X50 Z-18 R10|G91 Z-10 R5") == "200000 at 50-60 up to 2500"
  expect spindle_in(each("G2 I-5 K0", "G8 G3 I-5 K0")) == "200000 at 30-50 up to 2500"
  expect spindle_in("G2 Z-78 R40") == "200000 at 0-50 up to 2500"
  expect spindle_in("X-50|G2 Z-18 R10") == "200000 at 50-70 up to 2500"
  expect spindle_in("G20 M5|S1 M3 F1 G91 G3 Z-2 R1") == "304 at 50-100 up to 2500"
}

test "an arc may leave out its I or its K, which is then 0" {
  expect spindle_in(each("G2 Z-18 K-10", "G2 I-5", "G3 Z-18 I0 K-10|G2 I-5"))
    == "200000 at 30-50 up to 2500"
  expect arc_fault("G2 Z-18 I0")
    == "4 whose end is over 0.05 mm off its circle, so mend one of them"
  expect arc_fault("G90.1 G2 {each("K-10", "I-5")}") == "4 with I and K, so set G91.1"
}

fn arc_fault(steps: Str) -> Text {
  refusal(under_g96(steps)).replace("has an arc under G96 ", "")
}

test "an arc under G96 is refused unless its whole path is known" {
  expect arc_fault("G55 X50|G2 X50 Z-18 R10")
    == "5 where Z is unknown, so first give Z in a G90 move"
  expect arc_fault("G55 Z2|G2 X50 Z-18 R10").starts_with("5 cuts under G96 where X is unknown")
  expect arc_fault("G1{each(7, 9)} G2 Z-18 R10") == "4 outside the ZX plane, so set G18"
  expect arc_fault("G2 Z-18 R10 P1") == "4 with P, so give each turn its own line"
  expect arc_fault("{each("G90.1", "G90.1 G91.1")} G2 I0 K-10") == "4 with I and K, so set G91.1"
  expect refusal(under_g96("G2 I0 K-10").replace("G91.1", "")).ends_with("so set G91.1")
  expect arc_fault("G90.1 G2 Z-18 R10") == "none"
  expect arc_fault("G2 R10") == "4 that ends where it starts, so give it I and K in place of R"
  expect arc_fault("G2 Z-18.11 {each("R10", "I0 K-10")}")
    == "4 whose end is over 0.05 mm off its circle, so mend one of them"
  expect arc_fault("G2 Z-18 R1000000000001") == "4 of over a million kilometers"
}

test "an arc under G96 needs one circle, and two values for a word aren't taken for 0" {
  circle =
    each("", "J1", "R10 I0 K-10", "R10 K-10", "R10 I0", "R10 R11", "I0 K-10 K1", "I0 I1 K-10")
  expect arc_fault("G2 Z-18 {circle}")
    == "4 that needs either one R, or one I, one K or one of each"
}

test "an arc is told what its circle needs exactly when it has none of the forms in that advice" {
  (r, i, k) = (each(0..=2), each(0..=2), each(0..=2))
  circle = ["", "R5", "R5 R6"][r] + ["", "I-3", "I-3 I1"][i] + ["", "K-4", "K-4 K1"][k]
  fault = arc_fault("G2 Z-6 {circle}")
  if (r, i, k) is (1, 0, 0) | (0, 1, 0) | (0, 0, 1) | (0, 1, 1) {
    expect not fault.contains("needs")
  } else {
    expect fault == "4 that needs either one R, or one I, one K or one of each"
  }
}

test "an arc before G96 only has to say where it ends" {
  expect spindle_in("G97 S1|G17 G2 X40 R1 P2|G96 D9 S1") == "1000 at 40-40 up to 9"
}

test "without G96, nothing about a position is refused" {
  steps = each(
    "G90 G91 G7 G8 G1 X1 X2 D1 D2.5",
    "G2 X1 R0 I1 P2",
    "G91 G8 G1 X90000000000000\nX90000000000000",
  )
  expect last_block(steps).spindle == :fixed(1_000)
}
