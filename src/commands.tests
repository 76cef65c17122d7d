fn command(line: Str) -> Command { read(words.split(line)) }

test "a line's words make one command" {
  expect command("N5 G21 G95 G18 G1 X2 Z-1 F0.2 S800 M4 T3 M6 M8") == Command {
    units: :millimeters,
    feed_mode: :per_revolution,
    feed: 0.2,
    speed: 800,
    runs_spindle: true,
    next_tool: some(some(3)),
    changes_tool: true,
    plane: :zx,
    motion: :straight,
    axes: Axes { x: true, z: true },
    geometry: Geometry { x: :just(2), z: :just(-1) },
  }
}

expect command("T0").next_tool == some(none)
expect command("G0 G80") == Command { motion: :rapid, cancels_motion: true }
expect command("G4 G61 G98 H1") == Command {}
expect command("G97 G97") == Command { ends_surface_speed: true }
expect command("G96 D2500") == Command { starts_surface_speed: true, d: :just(2_500) }

expect command("G54 G90 G91.1 G7 I1 K2 R3 P4").geometry == Geometry {
  distance: :just(:absolute),
  center_distance: :just(:incremental),
  x_mode: :just(:diameter),
  i: :just(1),
  k: :just(2),
  r: :just(3),
  has_p: true,
  changes_offsets: true,
}

test "words that only place the tool may be repeated, and then have a value only if they agree" {
  expect command("X1 X1 G91 G91").geometry
    == Geometry { x: :just(1), distance: :just(:incremental) }
  expect command("X1 X2 X1 G90 G91").geometry
    == Geometry { x: :conflicting, distance: :conflicting }
}

test "a word that could change a speed or a feed unseen is refused" {
  word = each(
    "G93",
    "G50",
    "G33",
    "G76",
    "G84",
    "G68",
    "G92",
    "G1.5",
    "G-1",
    "M98",
    "M99",
    "M19",
    "M3.5",
    "A90",
    "C1",
    "U2",
    "W2",
    "E1",
    "F-1",
    "S-1",
    "S10.5",
    "S1000001",
    "T-1",
    "T1.5",
    "T100000000",
  )
  expect command(word) fails Refusal { reason } and reason == "has {word}, which isn't supported"
}

test "two words of one kind are refused" {
  line =
    each("G0 G1", "G94 G95", "G20 G21", "G17 G18", "G40 G41", "M3 M5", "F1 F2", "S1 S2", "T0 T2")
  expect command(line) fails Refusal { .. }
}
