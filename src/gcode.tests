const preamble: Str = "G21 G94 G17\nT1 M6 S1000 M3 F100"

// Returns the block of the last of `steps`, which follow the preamble.
fn last_block(steps: Str) -> Block {
  blocks = read("{preamble}\n{steps}\nM30")
  blocks[blocks.size - 2]
}

fn moved(steps: Str) -> Text {
  axes = last_block(steps).axes
  [("X", axes.x), ("Y", axes.y), ("Z", axes.z)].filter(axis => axis.1).map(axis => axis.0).join("")
}

fn refusal(source: Str) -> Text {
  _ = read(source) catch e { return "{e.line} {e.reason}" }
  "none"
}

test "a block has the modes that earlier lines set" {
  expect last_block("G1 X1\n(a comment)\n\nY2") == Block {
    line: 6,
    tool: 1,
    spindle: :fixed(1_000),
    axes: Axes { y: true },
    feed: :per_minute(100_000_000),
  }
}

test "feeds are read in the line's mode and units" {
  expect last_block("F0.25 G95 G1 Z1").feed == :per_revolution(250_000)
  expect last_block("G20\nG95 F0.00125\nG1 Z1").feed == :per_revolution(31_750)
  expect last_block("G20\nF10\nG1 Z1").feed == :per_minute(254_000_000)
  expect last_block("G21 G94\nG1 Z1").feed == :per_minute(100_000_000)
}

test "a line that doesn't cut has no feed" {
  expect last_block(each("G0 X1", "G1 F50", "G1 X1\nG28 Z0", "G0 G30 Z0", "G1 X1\nM8")).feed is none
}

test "a return to home leaves the kind of move as it was" {
  expect last_block("G1 X1\nG28 Z0\nX2").feed is not none
}

test "a speed applies from its own line, while the spindle runs" {
  expect last_block("S2000").spindle == :fixed(2_000)
  expect last_block("M5\nS2000").spindle == :fixed(0)
  expect last_block("M5\nS2000\nM4").spindle == :fixed(2_000)
}

test "a tool is in use from its M6, which stops the spindle" {
  expect last_block("T2") is Block { tool: some(1), spindle: :fixed(1_000), .. }
  expect last_block("T2\nM6") is Block { tool: some(2), spindle: :fixed(0), .. }
  expect last_block("M3 M6 T2") is Block { tool: some(2), spindle: :fixed(1_000), .. }
  expect last_block("T0 M6").tool is none
}

test "an arc moves both axes of its plane" {
  expect moved("G2 X1 R5") == "XY" and moved("G3 X1 Z1 R5") == "XYZ"
  expect moved("G18 G2 I5") == "XZ" and moved("G19 G2 J5\nK5") == "YZ"
}

test "a drilling cycle feeds across its plane, at each hole" {
  expect moved("G81 Z-5 R1\nX5") == "XZ" and moved("G81 Z-5 R1\nR2") == "Z"
  expect moved("G18 G83") == "Y" and moved("G19 G83") == "X"
  expect last_block("G81 Z-5 R1\nX5").feed is not none
  expect last_block("G81 Z-5 R1\nG80 G0 X5").feed is none
}

test "cutter compensation moves both axes, until the cutter is back on the path" {
  expect moved("G41 G1 X1") == "XY"
  expect moved("G41 G1 X1\nG40\nX2") == "XY"
  expect moved("G41 G1 X1\nG40\nX2\nX3") == "X"
}

test "the cutter goes back to the path in the plane where it left it" {
  expect moved("G41 G1 X1\nG40 G18\nX2") == "XY"
  expect moved("G41 G1 X1\nG18\nX2") == "XYZ"
  expect moved("G41 G1 X1\nG18\nX2\nX3") == "XZ"
}

test "no mode is assumed" {
  expect refusal("G94 F1\nM2") == "1 needs units (G20 or G21) to be set"
  expect refusal("G21\nF1\nM2") == "2 needs a feed mode (G94 or G95) to be set"
  expect refusal("G21 G94\nF1\nG2 I1\nM2") == "3 needs a plane (G17, G18 or G19) to be set"
  expect refusal(each("G21\nX1\nM2", "G0 X1\nG80 X2\nM2"))
    == "2 needs a kind of move (such as G0 or G1) to be set"
  expect refusal("M3\nM2") == "1 needs a speed (S) to be set"
  expect refusal("M6\nM2") == "1 needs a tool (T) to be set"
}

test "a feed doesn't outlast its mode or its units" {
  change = each("G95", "G20", "F0")
  expect refusal("{preamble}\n{change}\nG1 X1\nM2") == "4 needs a feed (F) to be set"
}

test "an F can only share a line with units that are already in force" {
  change = each("G21\nG20 F10", "G20\nF10 G21", "\nG21 F10", "\nF0 G20")
  expect refusal("G94 {change}\nM2")
    == "2 has an F that would be read before its G20 or G21, so set the units on an earlier line"
  expect last_block("G21 F10\nG1 Z1").feed == :per_minute(10_000_000)
}

test "a feed that's out of range, or a cut toward home, is refused" {
  feed = each("G21\nF1000000.00001", "G20\nF39371", "G20\nF90000000000000")
  expect refusal("G94 {feed}\nM2") == "2 has a feed of over a kilometer"
  expect refusal("{preamble}\nG1 G28 Z0\nM2") == "3 has both a return to home and a cut"
}

test "a program has one end" {
  expect refusal("") == "1 is the last, and no M2 or M30 has ended the program"
  expect refusal(preamble) == "2 is the last, and no M2 or M30 has ended the program"
  expect refusal("M30\nG0 X1") == "2 comes after the program's end"
  expect refusal("%\r\nO12 (shaft)\r\nM30\r\n%\r\n") == "none"
}

test "a block's text is its line" {
  source = "%\r\n\r\n  N5 G0 X1 (clear)\r\nM2"
  expect text_of(read(source)[0], source) == "N5 G0 X1 (clear)"
}
