// What the words of one line say, whatever came before it. A word that isn't listed here is
// refused, since it might change a speed or a feed.
import ./block { Axes }
import ./machine { Rpm, ToolNumber }
import ./vocabulary { both, clash, command_of, is_listed, is_understood, meaning_of }
import ./words { Number, Refusal, Word }

pub type Motion = rapid | straight | arc | drilling
pub type Plane = xy | zx | yz
pub type Units = inches | millimeters
pub type FeedMode = per_minute | per_revolution

// What a line doesn't mention is none or false.
pub data Command {
  units: Units? = none,
  feed_mode: FeedMode? = none,
  feed: Number? = none,
  speed: Rpm? = none,
  runs_spindle: Bool? = none,
  next_tool: ToolNumber?? = none,  // T0 selects no tool.
  changes_tool: Bool = false,
  plane: Plane? = none,
  compensates: Bool? = none,  // For the cutter's radius.
  cancels_motion: Bool = false,
  motion: Motion? = none,
  goes_home: Bool = false,
  axes: Axes = Axes {},
  has_arc_or_cycle_words: Bool = false,
  ends_program: Bool = false,
}

pub fn read(words: [Word]) -> Command {
  claim succeeds == is_understood(words)
  claim if succeeds { result == command_of(words) }

  var command = Command {}
  for at, word in words {
    invariant command == command_of(words[..at]) and is_understood(words[..at])

    command.add(word)
  }

  command
}

fn Command.add(edit self, word: Word) {
  claim succeeds == (is_listed(word) and not clash(old self, meaning_of(word)))
  claim if succeeds { self == both(old self, meaning_of(word)) }

  match word.letter {
    'G' => @add_g_code(word)
    'M' => @add_m_code(word)
    'F' if word.number >= 0 => set_once(edit @feed, word.number, word)
    'S' if word.whole_number() is some(n) and Rpm.of(n) is some(rpm) => {
      set_once(edit @speed, rpm, word)
    }
    'T' if word.whole_number() is some(n) and (n == 0 or ToolNumber.of(n) is not none) => {
      set_once(edit @next_tool, ToolNumber.of(n), word)
    }
    'X' => @axes.x = true
    'Y' => @axes.y = true
    'Z' => @axes.z = true
    'I' | 'J' | 'K' | 'R' => @has_arc_or_cycle_words = true
    // Offsets, repeats, labels, dwells and pecks.
    'D' | 'H' | 'L' | 'N' | 'O' | 'P' | 'Q' => {}
    else => fail unsupported(word)
  }
}

fn Command.add_g_code(edit self, word: Word) {
  if word.number == 90.1 or word.number == 91.1 { return }  // How an arc's center is given.

  match word.whole_number() else fail unsupported(word) {
    0 => set_once(edit @motion, :rapid, word)
    1 => set_once(edit @motion, :straight, word)
    2 | 3 => set_once(edit @motion, :arc, word)
    73 | 81 | 82 | 83 | 85 | 89 => set_once(edit @motion, :drilling, word)
    80 => @cancels_motion = true
    17 => set_once(edit @plane, :xy, word)
    18 => set_once(edit @plane, :zx, word)
    19 => set_once(edit @plane, :yz, word)
    20 => set_once(edit @units, :inches, word)
    21 => set_once(edit @units, :millimeters, word)
    28 | 30 => @goes_home = true
    40 => set_once(edit @compensates, false, word)
    41 | 42 => set_once(edit @compensates, true, word)
    94 => set_once(edit @feed_mode, :per_minute, word)
    95 => set_once(edit @feed_mode, :per_revolution, word)
    // These only dwell or change where a move ends, apart from G97, the one spindle mode allowed.
    4 | 7 | 8 | 43 | 49 | 53..=59 | 61 | 64 | 90 | 91 | 97 | 98 | 99 => {}
    else => fail unsupported(word)
  }
}

fn Command.add_m_code(edit self, word: Word) {
  match word.whole_number() else fail unsupported(word) {
    2 | 30 => @ends_program = true
    3 | 4 => set_once(edit @runs_spindle, true, word)
    5 => set_once(edit @runs_spindle, false, word)
    6 => @changes_tool = true
    0 | 1 | 7 | 8 | 9 => {}  // Pauses and coolant.
    else => fail unsupported(word)
  }
}

fn set_once<T>(edit slot: T?, take value: T, word: Word) {
  if slot is not none {
    fail Refusal { reason: "has {word.text()} after another word of the same kind" }
  }

  slot = some(value)
}

fn unsupported(word: Word) -> Refusal {
  Refusal { reason: "has {word.text()}, which isn't supported" }
}
