// What the words of one line say, whatever came before it. A word that isn't listed here is
// refused, since it might change a speed or a feed.
import ./block { Axes }
import ./machine { Rpm, ToolNumber }
import ./vocabulary { both, clash, command_of, is_listed, is_understood, meaning_of }
import ./words { Number, Refusal, Word }

pub type Motion = rapid | straight | arc(Direction) | drilling
pub type Direction = clockwise | counterclockwise
pub type Plane = xy | zx | yz
pub type Units = inches | millimeters
pub type FeedMode = per_minute | per_revolution
pub type Distance = absolute | incremental
pub type XMode = diameter | radius

// The length of a Number's last decimal place.
pub fn Units.nm_per_last_place(self) -> Int {
  match self {
    :inches => 254
    :millimeters => 10
  }
}

// What a line says in words that only G96 relies on. Other programs may contradict themselves in
// these, so that isn't refused here.
pub type Given<T> = absent | just(T) | conflicting

pub fn Given.value<T: Plain>(self) -> T? {
  if self is :just(value) { value } else { none }
}

// What a line doesn't mention is none, false or absent.
pub data Command {
  units: Units? = none,
  feed_mode: FeedMode? = none,
  feed: Number? = none,
  speed: Rpm? = none,  // Under G96 it's a surface speed, with the same limits.
  starts_surface_speed: Bool = false,
  ends_surface_speed: Bool = false,
  d: Given<Number> = :absent,  // Beside G96 it's the cap.
  runs_spindle: Bool? = none,
  next_tool: ToolNumber?? = none,  // T0 selects no tool.
  changes_tool: Bool = false,
  plane: Plane? = none,
  compensates: Bool? = none,  // For the cutter's radius.
  cancels_motion: Bool = false,
  motion: Motion? = none,
  goes_home: Bool = false,
  axes: Axes = Axes {},
  has_arc_or_cycle_words: Bool = false,
  ends_program: Bool = false,
  geometry: Geometry = Geometry {},
}

// The words that say where the tool goes.
pub data Geometry {
  distance: Given<Distance> = :absent,
  center_distance: Given<Distance> = :absent,  // For an arc's I and K.
  x_mode: Given<XMode> = :absent,
  x: Given<Number> = :absent,
  z: Given<Number> = :absent,
  i: Given<Number> = :absent,
  k: Given<Number> = :absent,
  r: Given<Number> = :absent,
  has_p: Bool = false,
  changes_offsets: Bool = false,
  ignores_offsets: Bool = false,
}

pub fn read(words: [Word]) -> Command {
  claim succeeds == is_understood(words)
  claim if succeeds { result == command_of(words) }

  var command = Command {}
  for at, word in words {
    invariant command == command_of(words[..at]) and is_understood(words[..at])

    command.add(word)
  }

  command
}

fn Command.add(edit self, word: Word) {
  claim succeeds == (is_listed(word) and not clash(old self, meaning_of(word)))
  claim if succeeds { self == both(old self, meaning_of(word)) }

  match word.letter {
    'G' => @add_g_code(word)
    'M' => @add_m_code(word)
    'F' if word.number >= 0 => set_once(edit @feed, word.number, word)
    'S' if word.whole_number() is some(n) and Rpm.of(n) is some(rpm) => {
      set_once(edit @speed, rpm, word)
    }
    'T' if word.whole_number() is some(n) and (n == 0 or ToolNumber.of(n) is not none) => {
      set_once(edit @next_tool, ToolNumber.of(n), word)
    }
    'X' => {
      @axes.x = true
      give(edit @geometry.x, word.number)
    }
    'Y' => @axes.y = true
    'Z' => {
      @axes.z = true
      give(edit @geometry.z, word.number)
    }
    'I' | 'J' | 'K' | 'R' => {
      @has_arc_or_cycle_words = true
      if word.letter == 'I' { give(edit @geometry.i, word.number) }
      if word.letter == 'K' { give(edit @geometry.k, word.number) }
      if word.letter == 'R' { give(edit @geometry.r, word.number) }
    }
    'D' => give(edit @d, word.number)
    'P' => @geometry.has_p = true
    // Offsets, repeats, labels and pecks.
    'H' | 'L' | 'N' | 'O' | 'Q' => {}
    else => fail unsupported(word)
  }
}

fn Command.add_g_code(edit self, word: Word) {
  if word.number == 90.1 or word.number == 91.1 {
    give(edit @geometry.center_distance, if word.number == 90.1 { :absolute } else { :incremental })
    return
  }

  match word.whole_number() else fail unsupported(word) {
    0 => set_once(edit @motion, :rapid, word)
    1 => set_once(edit @motion, :straight, word)
    2 => set_once(edit @motion, :arc(:clockwise), word)
    3 => set_once(edit @motion, :arc(:counterclockwise), word)
    73 | 81 | 82 | 83 | 85 | 89 => set_once(edit @motion, :drilling, word)
    80 => @cancels_motion = true
    17 => set_once(edit @plane, :xy, word)
    18 => set_once(edit @plane, :zx, word)
    19 => set_once(edit @plane, :yz, word)
    20 => set_once(edit @units, :inches, word)
    21 => set_once(edit @units, :millimeters, word)
    28 | 30 => @goes_home = true
    40 => set_once(edit @compensates, false, word)
    41 | 42 => set_once(edit @compensates, true, word)
    94 => set_once(edit @feed_mode, :per_minute, word)
    95 => set_once(edit @feed_mode, :per_revolution, word)
    96 => @starts_surface_speed = true
    97 => @ends_surface_speed = true
    7 => give(edit @geometry.x_mode, :diameter)
    8 => give(edit @geometry.x_mode, :radius)
    90 => give(edit @geometry.distance, :absolute)
    91 => give(edit @geometry.distance, :incremental)
    43 | 49 | 54..=59 => @geometry.changes_offsets = true
    53 => @geometry.ignores_offsets = true
    // Dwells, blending, and where a drilling cycle retracts to.
    4 | 61 | 64 | 98 | 99 => {}
    else => fail unsupported(word)
  }
}

fn Command.add_m_code(edit self, word: Word) {
  match word.whole_number() else fail unsupported(word) {
    2 | 30 => @ends_program = true
    3 | 4 => set_once(edit @runs_spindle, true, word)
    5 => set_once(edit @runs_spindle, false, word)
    6 => @changes_tool = true
    0 | 1 | 7 | 8 | 9 => {}  // Pauses and coolant.
    else => fail unsupported(word)
  }
}

fn set_once<T>(edit slot: T?, take value: T, word: Word) {
  if slot is not none {
    fail Refusal { reason: "has {word.text()} after another word of the same kind" }
  }

  slot = some(value)
}

fn give<T: Plain + Equal>(edit slot: Given<T>, value: T) {
  slot = if slot is :absent or slot == :just(value) { :just(value) } else { :conflicting }
}

fn unsupported(word: Word) -> Refusal {
  Refusal { reason: "has {word.text()}, which isn't supported" }
}
