// Follows a program's modes from line to line, as a machine's controller does. No mode is assumed,
// since what a controller starts in depends on how it's set up.
import ./block { Axes, Block, Cap, Diameters, Feed, Nanometers, Spindle, Surface }
import ./commands { Command, FeedMode, Motion, Plane, Units }
import ./machine { Rpm, ToolNumber }
import ./meaning { block_of }
import ./positions { Tracker }
import ./surface_speed { ArcModes }
import ./travel
import ./words { Number, Refusal }

pub type Controller {
  units: Units? = none,
  feed_mode: FeedMode? = none,
  feed: Feed? = none,
  cap: Cap? = none,  // None unless G96 is in force.
  speed: Rpm? = none,
  runs_spindle: Bool = false,
  next_tool: ToolNumber?? = none,
  tool: ToolNumber? = none,
  plane: Plane? = none,
  compensates: Bool = false,
  // The axes along which the cutter is beside the path. The next move takes it back, even if that
  // comes after G40 or in another plane.
  off_path: Axes = Axes {},
  motion: Motion? = none,
  tracker: Tracker = Tracker {},
  pub readonly has_ended: Bool = false,
}

pub fn Controller.new() -> Controller { Controller {} }

// Whether it holds what those lines have set.
pub spec fn Controller.follows(self, so_far: [Command]) -> Bool {
  @units == meaning.units(so_far)
    and @feed_mode == meaning.feed_mode(so_far)
    and @feed == meaning.feed(so_far)
    and @cap == meaning.cap(so_far)
    and @speed == meaning.speed(so_far)
    and @runs_spindle == meaning.is_turning(so_far)
    and @next_tool == meaning.selected_tool(so_far)
    and @tool == meaning.loaded_tool(so_far)
    and @plane == meaning.plane(so_far)
    and @compensates == meaning.compensates(so_far)
    and @off_path
      == if meaning.offset_plane(so_far) is some(plane) { along(plane) } else { Axes {} }
    and @motion == meaning.motion(so_far)
    and @tracker.distance == travel.distance(so_far)
    and @tracker.center_distance == travel.center_distance(so_far)
    and @tracker.x_mode == travel.x_mode(so_far)
    and @tracker.position == travel.end(so_far)
    and @has_ended == so_far.any(command => command.ends_program)
    and (@feed is none or @units is not none)
    and (not @runs_spindle or @speed is not none)
}

// The words take effect in RS274/NGC's order, whatever their order in the line.
pub fn Controller.run(
  edit self,
  command: Command,
  line: Int,
  earlier: ProofOnly<List<Command>>,
) -> Block {
  proved require @follows(earlier) and line >= 0
  claim if succeeds { @follows(earlier + [command]) }
  claim if succeeds { result == block_of(earlier + [command], line) }
  claim if succeeds { meaning.has_what_it_needs(earlier + [command]) }

  if @has_ended { fail Refusal { reason: "comes after the program's end" } }

  @set_speed(command)  // This needs the units from before the line.
  @set_feed(command)
  @set_tool(command)
  @start_or_stop_spindle(command)
  @set_path(command)
  @has_ended = command.ends_program

  speed = if @runs_spindle { @speed else fail needs("a speed (S)") } else { 0 }
  (axes, feed) = @move(command)
  diameters = @track_position(command)
  bare_t = if command.changes_tool { none } else { command.next_tool else none }
  Block { line, tool: @tool, bare_t, spindle: @spindle(speed, diameters), axes, feed }
}

fn Controller.set_speed(edit self, command: Command) {
  changes_units = command.units is not none and command.units != @units
  if @cap is not none and (command.ends_surface_speed or changes_units) { @speed = none }
  if command.ends_surface_speed { @cap = none }
  if command.starts_surface_speed { @cap = surface_speed.read_cap(command) }

  if @cap is not none and command.speed is not none {
    if changes_units { fail read_before_units("an S") }
    if @units is none { fail needs("units (G20 or G21)") }
  }

  @speed = command.speed else @speed
}

fn Controller.set_feed(edit self, command: Command) {
  (units, mode) = (command.units else @units, command.feed_mode else @feed_mode)

  // RS274/NGC reads this F in the old units, or in whichever the controller was left in.
  if command.feed is not none and units != @units { fail read_before_units("an F") }

  // Controllers disagree on what the last F means after such a change.
  if units != @units or mode != @feed_mode { @feed = none }
  @units = units
  @feed_mode = mode

  if command.feed is some(number) {
    @feed = to_feed(
      number,
      units else fail needs("units (G20 or G21)"),
      mode else fail needs("a feed mode (G94 or G95)"),
    )
  }
}

// Returns none for F0.
fn to_feed(number: Number, units: Units, mode: FeedMode) -> Feed? {
  if number == 0 { return none }

  some(some(length)) = number.units.checked_mul(units.nm_per_last_place())
      .map(nm => Nanometers.of(nm))
    else fail Refusal { reason: "has a feed of over a kilometer" }
  match mode {
    :per_minute => :per_minute(length)
    :per_revolution => :per_revolution(length)
  }
}

fn Controller.set_tool(edit self, command: Command) {
  if command.next_tool is not none { @next_tool = command.next_tool }
  if command.changes_tool { @tool = @next_tool else fail needs("a tool (T)") }
}

// M6 stops it, unless the same line starts it again.
fn Controller.start_or_stop_spindle(edit self, command: Command) {
  if command.changes_tool { @runs_spindle = false }
  @runs_spindle = command.runs_spindle else @runs_spindle
}

fn Controller.set_path(edit self, command: Command) {
  @plane = command.plane else @plane
  @compensates = command.compensates else @compensates
  if command.cancels_motion { @motion = none }
  @motion = command.motion else @motion
}

// Returns the axes that the line may move, and its feed if it cuts.
fn Controller.move(edit self, command: Command) -> (Axes, Feed?) {
  if command.goes_home {
    if command.motion is some(motion) and motion is not :rapid {
      fail Refusal { reason: "has both a return to home and a cut" }
    }

    return (command.axes, none)
  }

  if not @is_move(command) { return (Axes {}, none) }
  motion = @motion else fail needs("a kind of move (such as G0 or G1)")

  // These move axes that the line needn't name.
  var axes = command.axes
  axes.add(@off_path)
  if motion is :arc(_) or @compensates { axes.add(along(@known_plane())) }
  if motion is :drilling { axes.add(across(@known_plane())) }
  @off_path = if @compensates { along(@known_plane()) } else { Axes {} }

  (axes, if motion is :rapid { none } else { some(@feed else fail needs("a feed (F)")) })
}

// Follows the tool through every line, since a later G96 starts from wherever it is. Under G96,
// this returns the diameters that it passes, and refuses a cut whose path isn't known.
fn Controller.track_position(edit self, command: Command) -> Diameters? {
  motion = if not command.goes_home and @is_move(command) { @motion } else { none }
  move = @tracker.follow(command, @units, motion)
  if @cap is none { return none }

  modes = ArcModes { units: @units, plane: @plane, center_distance: @tracker.center_distance }
  surface_speed.diameters(command.geometry, motion, move, modes)
}

fn Controller.spindle(self, speed: Rpm, diameters: Diameters?) -> Spindle {
  if not @runs_spindle { return :fixed(0) }
  cap = @cap else return :fixed(speed)
  nm_per_unit = if @units is some(:inches) { 304_800_000 } else { 1_000_000_000 }
  :surface(Box.of(Surface { speed: speed * nm_per_unit, cap, diameters }))
}

// A full circle, or a hole where the tool already is, names no axis.
fn Controller.is_move(self, command: Command) -> Bool {
  command.axes != Axes {}
    or command.motion is some(:arc(_) | :drilling)
    or (command.has_arc_or_cycle_words and @motion is some(:arc(_) | :drilling))
}

fn Controller.known_plane(self) -> Plane { @plane else fail needs("a plane (G17, G18 or G19)") }

fn along(plane: Plane) -> Axes { Axes { x: plane != :yz, y: plane != :zx, z: plane != :xy } }
fn across(plane: Plane) -> Axes { Axes { x: plane == :yz, y: plane == :zx, z: plane == :xy } }

fn read_before_units(word: Str) -> Refusal {
  Refusal {
    reason: "has {word} that would be read before its G20 or G21, so set the units on an earlier line",
  }
}

fn needs(what: Str) -> Refusal { Refusal { reason: "needs {what} to be set" } }
