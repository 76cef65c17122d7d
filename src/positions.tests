import ./commands
import ./words

type Millimeters = Decimal(6)

fn Position.shown(self) -> Text {
  [@x, @z]
    .map(axis => match axis {
      some(nm) => Millimeters.units(Int(nm)).text().without_trailing_zeros()
      none => "?"
    })
    .join(" ")
}

// Returns the move of the last of `lines`, which are separated by bars.
fn last_move(lines: Str) -> Move {
  var tracker = Tracker {}, units: Units? = none
  var move = Move { start: Position {}, end: Position {} }
  for line in lines.split('|') {
    command = commands.read(words.split(line))
    units = command.units else units
    move = tracker.follow(command, units, command.motion)
  }

  move
}

// The radius and Z at which `lines` leave a tool that starts at a diameter of 50 and Z2.
fn end_of(lines: Str) -> Text { last_move("G21 G90 G7 X50 Z2|{lines}").end.shown() }

test "X and Z are followed in either distance mode, units and meaning of X" {
  expect end_of("M8") == "25 2"
  expect end_of("X-10") == "-5 2"
  expect end_of("G8 X10 Z-3") == "10 -3"
  expect end_of("G91 X-10|Z-1|G8|X0.5") == "20.5 1"
  expect end_of("G20") == "25 2"
  expect end_of("G20 X0.00001|G91 Z1") == "0.000127 27.4"
}

test "an axis is unknown until the modes needed to read it are set" {
  expect last_move(each("G21 G90 G7", "G90 G7 X2 Z1", "G21 G7 X2 Z1")).end.shown() == "? ?"
  expect last_move("G21 G90 X2 Z1|G7").end.shown() == "? 1"
  expect last_move("G21 G91 G7 X2 Z1").end.shown() == "? ?"
}

test "both axes are lost to a tool change, an offset, a return to home or a drilling cycle" {
  loss = each("M6", "G28", "G30 X1 Z1", "G43", "G49", "G53 X1 Z1", "G54", "G59", "G81 X1 Z1")
  expect end_of(loss) == "? ?"
  expect end_of("{loss}|G91 X1 Z1") == "? ?"
  expect end_of("{loss}|X4") == "2 ?"
}

test "a move on the line of a tool change or an offset starts nowhere known, and ends as it says" {
  move = last_move("G21 G90 G7 X50 Z2|X4 {each("M6", "G43", "G49", "G54", "G59")}")
  expect move.start.shown() == "? ?" and move.end.shown() == "2 ?"
}

test "words that contradict each other leave their axes unknown" {
  expect end_of("X1 X2 Z3") == "? 3"
  expect end_of("G7 G8|X1 Z3") == "? 3"
  expect end_of("G90 G91|Z3") == "25 ?"
  expect end_of("G90 G91|G90 Z3") == "25 3"
}

test "the largest numbers add up exactly" {
  largest = "X92233720368547.75807"
  expect last_move("G20 G90 G8 {largest}|G91 {largest}").end.x == i128(Int.max_value()) * 508
}
