// What a part program asks of a machine on each line. The claims in gcode.stet are about these
// terms, so they call none of the code that reads a program. They keep no state: each looks back
// through `so_far`, which is the program up to and including the line in question.
import ./block { Axes, Block, Cap, Feed, Nanometers, Spindle, Surface }
import ./block_delete { Switch }
import ./commands { Command, FeedMode, Motion, Plane, Units }
import ./machine { Rpm, ToolNumber }
import ./safety { lacks_diameter }
import ./travel { diameters }
import ./vocabulary { command_of, is_understood }
import ./wording { is_optional, words_of }
import ./words { Number }

// ## Programs

// Those with the block-delete switch off, and then those with it on, if it has any line to skip.
pub spec fn blocks_of(source: Str) -> [Block] {
  blocks = blocks_in(lines_run(source, :off))
  if has_optional_line(source) { blocks + blocks_in(lines_run(source, :on)) } else { blocks }
}

pub spec fn has_optional_line(source: Str) -> Bool {
  lines_of(source).any(line => is_optional(line))
}

// A line that's skipped is as good as empty.
pub spec fn lines_run(source: Str, switch: Switch) -> [List<u8>] {
  lines_of(source).map(line => if switch is :on and is_optional(line) { [] } else { line })
}

// The switch makes no difference to a program without an optional line.
pub proof fn only_optional_lines_are_skipped(source: Str, switch: Switch) {
  require not has_optional_line(source)
  claim lines_run(source, switch) == lines_of(source)
  claim blocks_of(source) == blocks_in(lines_of(source))
}

// A line ends with LF or CR LF, which the last one may leave out.
pub spec fn lines_of(source: Str) -> [List<u8>] {
  without_last(source.bytes, '\n').parts('\n').map(line => without_last(line, '\r'))
}

pub spec fn without_last(text: [u8], byte: u8) -> List<u8> {
  if text.last() == byte { text[..text.size - 1] } else { text }
}

// There's one for each line that has any words.
pub spec fn blocks_in(lines: [List<u8>]) -> [Block] {
  require lines.size <= Int.max_value()
  claim every block in result { 1 <= block.line <= lines.size }
  claim if needs_no_guess(lines) {
    every block in result { block.feed is none or not lacks_diameter(block) }
  }

  // Each T without M6 ends up in a block. That's how `findings.find` gets from the blocks being
  // safe to its claim about the text: that no such T names a tool which the machine doesn't have.
  claim every line in commands_in(lines) {
    if bare_t(line) is some(number) { result.any(block => block.bare_t == number) }
  }

  last = lines.last() else return []
  before = blocks_in(lines[..lines.size - 1])
  if words_of(last) == some([]) {
    before
  } else {
    before + [block_of(commands_in(lines), lines.size)]
  }
}

pub spec fn commands_in(lines: [List<u8>]) -> [Command] {
  lines.map(line => command_of(words_of(line) else []))
}

pub spec fn block_of(so_far: [Command], line: Int) -> Block {
  require 0 <= line <= Int.max_value()

  Block {
    line,
    tool: loaded_tool(so_far),
    bare_t: if so_far.last() is some(last) { bare_t(last) } else { none },
    spindle: spindle(so_far),
    axes: moved_axes(so_far),
    feed: if cuts(so_far) { feed(so_far) } else { none },
  }
}

// Every line is made of known words, and relies on nothing that the program hasn't set.
pub spec fn needs_no_guess(lines: [List<u8>]) -> Bool {
  last = lines.last() else return true
  words = words_of(last) else return false
  is_understood(words)
    and has_what_it_needs(commands_in(lines))
    and needs_no_guess(lines[..lines.size - 1])
}

pub spec fn has_what_it_needs(so_far: [Command]) -> Bool {
  line = so_far.last() else return true
  uses_plane =
    moves(so_far) and (motion(so_far) is some(:arc(_) | :drilling) or compensates(so_far))
  (line.feed is none or (units(so_far) is not none and units(so_far) == units(earlier(so_far))))
    and (not line.changes_tool or selected_tool(so_far) is not none)
    and (not is_turning(so_far) or speed(so_far) is not none)
    and (not moves(so_far) or motion(so_far) is not none)
    and (not uses_plane or plane(so_far) is not none)
    and (not cuts(so_far) or feed(so_far) is not none)
    and has_what_g96_needs(so_far)
}

// Its cap is given, its S has units from an earlier line, and every cut's diameters are known.
pub spec fn has_what_g96_needs(so_far: [Command]) -> Bool {
  line = so_far.last() else return true
  is_complete = line.speed is not none and cap_of(line) is not none
  clashes = line.ends_surface_speed or line.compensates == true
  has_units = units(so_far) is not none and units(so_far) == units(earlier(so_far))
  (not line.starts_surface_speed or (is_complete and not clashes))
    and (cap(so_far) is none or line.speed is none or has_units)
    and (cap(so_far) is none or not cuts(so_far) or diameters(so_far) is not none)
}

pub spec fn earlier(so_far: [Command]) -> [Command] { so_far[..max(so_far.size - 1, 0)] }

// What the last line to mention a setting said.
spec fn latest<T: Exact>(so_far: [Command], said: fn(Command) -> T?) -> T? {
  decreases so_far.size

  line = so_far.last() else return none
  if said(line) is some(value) { some(value) } else { latest(earlier(so_far), said) }
}

// ## Tools, speeds and feeds

pub spec fn selected_tool(so_far: [Command]) -> ToolNumber?? {
  latest(so_far, line => line.next_tool)
}

pub spec fn units(so_far: [Command]) -> Units? { latest(so_far, line => line.units) }
pub spec fn feed_mode(so_far: [Command]) -> FeedMode? { latest(so_far, line => line.feed_mode) }

// The one that was selected at the last M6.
pub spec fn loaded_tool(so_far: [Command]) -> ToolNumber? {
  decreases so_far.size

  line = so_far.last() else return none
  if line.changes_tool { selected_tool(so_far) else none } else { loaded_tool(earlier(so_far)) }
}

// The tool that a line's T names, unless the line has M6. T0 names none.
spec fn bare_t(line: Command) -> ToolNumber? {
  if line.next_tool is some(some(number)) and not line.changes_tool { number } else { none }
}

// M6 stops the spindle, unless its line also starts it.
pub spec fn is_turning(so_far: [Command]) -> Bool {
  latest(so_far, line => if line.changes_tool {
    some(line.runs_spindle == true)
  } else {
    line.runs_spindle
  }) == true
}

// The D of the last G96, unless G97 has ended that mode.
pub spec fn cap(so_far: [Command]) -> Cap? {
  decreases so_far.size

  line = so_far.last() else return none
  if line.starts_surface_speed { return cap_of(line) }
  if line.ends_surface_speed { none } else { cap(earlier(so_far)) }
}

spec fn cap_of(line: Command) -> Cap? {
  :just(number) = line.d else return none
  if number.units % 100_000 == 0 { Cap.of(number.units / 100_000) } else { none }
}

// The last S, unless it was a surface speed and the mode or the units have changed since.
pub spec fn speed(so_far: [Command]) -> Rpm? {
  decreases so_far.size

  line = so_far.last() else return none
  before = earlier(so_far)
  if line.speed is not none { return line.speed }
  has_changed = line.ends_surface_speed or units(so_far) != units(before)
  if cap(before) is not none and has_changed { none } else { speed(before) }
}

// Under G96, S is in meters or feet a minute.
pub spec fn spindle(so_far: [Command]) -> Spindle {
  if not is_turning(so_far) { return :fixed(0) }
  number = speed(so_far) else 0
  most = cap(so_far) else return :fixed(number)
  nanometers = number * if units(so_far) == :inches { 12 * 25_400_000 } else { 1_000_000_000 }
  :surface(Box.of(Surface { speed: nanometers, cap: most, diameters: diameters(so_far) }))
}

// A program without G96 turns at its last S, and can't be refused for what G96 needs.
pub proof fn only_g96_needs_positions(so_far: [Command]) {
  require every line in so_far { not line.starts_surface_speed }
  claim cap(so_far) is none and has_what_g96_needs(so_far)
  claim speed(so_far) == latest(so_far, line => line.speed)
  claim spindle(so_far) == :fixed(if is_turning(so_far) { speed(so_far) else 0 } else { 0 })

  if not so_far.is_empty() { only_g96_needs_positions(earlier(so_far)) }
}

// The last F, unless the units or the mode have changed since it was read. RS274/NGC reads an F
// after its line's feed mode, but before its line's units.
pub spec fn feed(so_far: [Command]) -> Feed? {
  decreases so_far.size

  // It's the feed that a controller runs at, whichever units that was left in.
  claim every left_in: Units {
    if result is not none { result == feed_on_controller(so_far, left_in) }
  }

  line = so_far.last() else return none
  before = earlier(so_far)
  unit = units(before) else return none
  if units(so_far) != unit { return none }
  if line.feed is some(number) { return feed_of(number, unit, so_far) }
  if feed_mode(before) == feed_mode(so_far) { feed(before) } else { none }
}

// The last F, as it's read by a controller that was in the units `left_in` when the program began.
spec fn feed_on_controller(so_far: [Command], left_in: Units) -> Feed? {
  decreases so_far.size

  line = so_far.last() else return none
  number = line.feed else return feed_on_controller(earlier(so_far), left_in)
  feed_of(number, units(earlier(so_far)) else left_in, so_far)
}

spec fn feed_of(number: Number, unit: Units, so_far: [Command]) -> Feed? {
  mode = feed_mode(so_far) else return none
  nm_per_unit = if unit is :inches { 25_400_000 } else { 1_000_000 }
  nanometers = number.units * nm_per_unit / 100_000
  if not 1 <= nanometers <= 1_000_000_000_000 { return none }
  if mode is :per_revolution { :per_revolution(nanometers) } else { :per_minute(nanometers) }
}

// ## Moves

pub spec fn plane(so_far: [Command]) -> Plane? { latest(so_far, line => line.plane) }

pub spec fn compensates(so_far: [Command]) -> Bool {
  latest(so_far, line => line.compensates) == true
}

pub spec fn motion(so_far: [Command]) -> Motion? {
  decreases so_far.size

  line = so_far.last() else return none
  if line.motion is not none or line.cancels_motion { line.motion } else { motion(earlier(so_far)) }
}

// A return to home doesn't count, since it has a path and a speed of its own.
pub spec fn moves(so_far: [Command]) -> Bool {
  line = so_far.last() else return false
  is_arc_or_hole = motion(so_far) is some(:arc(_) | :drilling)
    and (line.motion is not none or line.has_arc_or_cycle_words)
  not line.goes_home and (line.axes.x or line.axes.y or line.axes.z or is_arc_or_hole)
}

pub spec fn cuts(so_far: [Command]) -> Bool { moves(so_far) and motion(so_far) != :rapid }

// The plane in which the last move left the cutter beside the path, if it did.
pub spec fn offset_plane(so_far: [Command]) -> Plane? {
  decreases so_far.size

  if so_far.is_empty() { return none }
  if not moves(so_far) { return offset_plane(earlier(so_far)) }
  if compensates(so_far) { plane(so_far) } else { none }
}

spec fn moved_axes(so_far: [Command]) -> Axes {
  line = so_far.last() else return Axes {}
  Axes {
    x: line.axes.x or moves_unnamed(so_far, :yz),
    y: line.axes.y or moves_unnamed(so_far, :zx),
    z: line.axes.z or moves_unnamed(so_far, :xy),
  }
}

// Whether the line may move the axis that's at right angles to `normal`, without naming it.
spec fn moves_unnamed(so_far: [Command], normal: Plane) -> Bool {
  moves(so_far)
    and ((motion(so_far) == :drilling and plane(so_far) == normal)
      or ((motion(so_far) is some(:arc(_)) or compensates(so_far)) and plane(so_far) != normal)
      or (offset_plane(earlier(so_far)) is some(left_in) and left_in != normal))
}
