// What a line's words ask for, in whatever order they come. The claims in commands.stet are about
// these terms, so they call none of the code that reads a command.
import ./block { Axes }
import ./commands { Command, Geometry, Given }
import ./machine { Rpm, ToolNumber }
import ./words { Number, Word }

pub spec fn command_of(line: [Word]) -> Command {
  word = line.last() else return Command {}
  both(command_of(line[..line.size - 1]), meaning_of(word))
}

// All that either asks for.
pub spec fn both(a: Command, b: Command) -> Command {
  Command {
    units: a.units else b.units,
    feed_mode: a.feed_mode else b.feed_mode,
    feed: a.feed else b.feed,
    speed: a.speed else b.speed,
    starts_surface_speed: a.starts_surface_speed or b.starts_surface_speed,
    ends_surface_speed: a.ends_surface_speed or b.ends_surface_speed,
    d: agreed(a.d, b.d),
    runs_spindle: a.runs_spindle else b.runs_spindle,
    next_tool: if a.next_tool is none { b.next_tool } else { a.next_tool },
    changes_tool: a.changes_tool or b.changes_tool,
    plane: a.plane else b.plane,
    compensates: a.compensates else b.compensates,
    cancels_motion: a.cancels_motion or b.cancels_motion,
    motion: a.motion else b.motion,
    goes_home: a.goes_home or b.goes_home,
    axes: Axes { x: a.axes.x or b.axes.x, y: a.axes.y or b.axes.y, z: a.axes.z or b.axes.z },
    has_arc_or_cycle_words: a.has_arc_or_cycle_words or b.has_arc_or_cycle_words,
    ends_program: a.ends_program or b.ends_program,
    geometry: both_geometries(a.geometry, b.geometry),
  }
}

spec fn both_geometries(a: Geometry, b: Geometry) -> Geometry {
  Geometry {
    distance: agreed(a.distance, b.distance),
    center_distance: agreed(a.center_distance, b.center_distance),
    x_mode: agreed(a.x_mode, b.x_mode),
    x: agreed(a.x, b.x),
    z: agreed(a.z, b.z),
    i: agreed(a.i, b.i),
    k: agreed(a.k, b.k),
    r: agreed(a.r, b.r),
    has_p: a.has_p or b.has_p,
    changes_offsets: a.changes_offsets or b.changes_offsets,
    ignores_offsets: a.ignores_offsets or b.ignores_offsets,
  }
}

spec fn agreed<T: Plain + Equal>(a: Given<T>, b: Given<T>) -> Given<T> {
  if a is :absent { b } else if b is :absent or a == b { a } else { :conflicting }
}

// Whether both set the same thing, so that one would have to be ignored.
pub spec fn clash(a: Command, b: Command) -> Bool {
  (a.units is not none and b.units is not none)
    or (a.feed_mode is not none and b.feed_mode is not none)
    or (a.feed is not none and b.feed is not none)
    or (a.speed is not none and b.speed is not none)
    or (a.runs_spindle is not none and b.runs_spindle is not none)
    or (a.next_tool is not none and b.next_tool is not none)
    or (a.plane is not none and b.plane is not none)
    or (a.compensates is not none and b.compensates is not none)
    or (a.motion is not none and b.motion is not none)
}

// Every word is one that README.md lists, and none clashes with those before it.
pub spec fn is_understood(line: [Word]) -> Bool {
  every at, word in line {
    is_listed(word) and not clash(command_of(line[..at]), meaning_of(word))
  }
}

pub spec fn meaning_of(word: Word) -> Command {
  code = word.number.units / one
  given: Given<Number> = :just(word.number)
  match (word.letter, code) {
    ('F', _) => Command { feed: word.number }
    ('S', _) => Command { speed: Rpm.of(code) }
    ('T', _) => Command { next_tool: some(ToolNumber.of(code)) }
    ('X', _) => Command { axes: Axes { x: true }, geometry: Geometry { x: given } }
    ('Y', _) => Command { axes: Axes { y: true } }
    ('Z', _) => Command { axes: Axes { z: true }, geometry: Geometry { z: given } }
    ('I', _) => Command { has_arc_or_cycle_words: true, geometry: Geometry { i: given } }
    ('J', _) => Command { has_arc_or_cycle_words: true }
    ('K', _) => Command { has_arc_or_cycle_words: true, geometry: Geometry { k: given } }
    ('R', _) => Command { has_arc_or_cycle_words: true, geometry: Geometry { r: given } }
    ('D', _) => Command { d: given }
    ('P', _) => Command { geometry: Geometry { has_p: true } }
    ('G', 0) => Command { motion: :rapid }
    ('G', 1) => Command { motion: :straight }
    ('G', 2) => Command { motion: :arc(:clockwise) }
    ('G', 3) => Command { motion: :arc(:counterclockwise) }
    ('G', 7) => Command { geometry: Geometry { x_mode: :just(:diameter) } }
    ('G', 8) => Command { geometry: Geometry { x_mode: :just(:radius) } }
    ('G', 17) => Command { plane: :xy }
    ('G', 18) => Command { plane: :zx }
    ('G', 19) => Command { plane: :yz }
    ('G', 20) => Command { units: :inches }
    ('G', 21) => Command { units: :millimeters }
    ('G', 28 | 30) => Command { goes_home: true }
    ('G', 40) => Command { compensates: false }
    ('G', 41 | 42) => Command { compensates: true }
    ('G', 43 | 49 | 54..=59) => Command { geometry: Geometry { changes_offsets: true } }
    ('G', 53) => Command { geometry: Geometry { ignores_offsets: true } }
    ('G', 73 | 81..=83 | 85 | 89) => Command { motion: :drilling }
    ('G', 80) => Command { cancels_motion: true }
    ('G', 90) if word.number == 90.1 => {
      Command { geometry: Geometry { center_distance: :just(:absolute) } }
    }
    ('G', 91) if word.number == 91.1 => {
      Command { geometry: Geometry { center_distance: :just(:incremental) } }
    }
    ('G', 90) => Command { geometry: Geometry { distance: :just(:absolute) } }
    ('G', 91) => Command { geometry: Geometry { distance: :just(:incremental) } }
    ('G', 94) => Command { feed_mode: :per_minute }
    ('G', 95) => Command { feed_mode: :per_revolution }
    ('G', 96) => Command { starts_surface_speed: true }
    ('G', 97) => Command { ends_surface_speed: true }
    ('M', 2 | 30) => Command { ends_program: true }
    ('M', 3 | 4) => Command { runs_spindle: true }
    ('M', 5) => Command { runs_spindle: false }
    ('M', 6) => Command { changes_tool: true }
    else => Command {}
  }
}

pub spec fn is_listed(word: Word) -> Bool {
  (code, is_whole) = (word.number.units / one, word.number.units % one == 0)
  match word.letter {
    'G' if not is_whole => word.number == 90.1 or word.number == 91.1
    'G' => {
      code is 0..=4 | 7 | 8 | 17..=21 | 28 | 30 | 40..=43 | 49 | 53..=59 | 61 | 64 | 73
        or code is 80..=83 | 85 | 89..=91 | 94..=99
    }
    'M' => is_whole and code is 0..=9 | 30
    'F' => word.number >= 0
    'S' => is_whole and 0 <= code <= 1_000_000
    'T' => is_whole and 0 <= code <= 99_999_999
    else => word.letter is 'D' | 'H'..='L' | 'N'..='R' | 'X'..='Z'
  }
}

const one = 100_000  // In a Number's units.
