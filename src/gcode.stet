// Reads a part program, following its modes from line to line as a controller does. No mode is
// assumed, since what a controller starts in depends on how it's set up.
import ./block { Axes, Block, Feed, Nanometers }
import ./commands { Command, FeedMode, Motion, Plane, Units }
import ./machine { Rpm, ToolNumber }
import ./words { Number, Refusal }

pub const max_lines = 1_000_000

pub data Unreadable { line: Int, reason: Text }

// Returns a block for each line that has any words.
pub fn read(source: Str) -> List<Block> {
  var blocks = List<Block>(), controller = Controller {}, line = 0
  for text in lines(source) {
    line += 1
    if line > max_lines {
      fail Unreadable { line, reason: "is past the most lines allowed" }
    }

    {
      found = words.split(text.trim_suffix("\r"))
      if not found.is_empty() { blocks.push(controller.run(commands.read(found), line)) }
    } catch refusal {
      fail Unreadable { line, reason: refusal.reason }
    }
  }

  // A program that was cut short would get a range that's too wide for the whole of it.
  if not controller.has_ended {
    fail Unreadable { line, reason: "is the last, and no M2 or M30 has ended the program" }
  }

  blocks
}

// Returns the text of one of `read`'s blocks.
pub fn text_of(block: Block, source: Str) -> Str {
  (lines(source).get(block.line - 1) else panic("the block is from this source")).trim()
}

fn lines(source: Str) -> Parts { source.trim_suffix("\n").split('\n') }

type Controller {
  units: Units? = none,
  feed_mode: FeedMode? = none,
  feed: Feed? = none,
  speed: Rpm? = none,
  runs_spindle: Bool = false,
  next_tool: ToolNumber?? = none,
  tool: ToolNumber? = none,
  plane: Plane? = none,
  compensates: Bool = false,
  // The axes along which the cutter is beside the path. The next move takes it back, even if that
  // comes after G40 or in another plane.
  off_path: Axes = Axes {},
  motion: Motion? = none,
  has_ended: Bool = false,
}

// The words take effect in RS274/NGC's order, whatever their order in the line.
fn Controller.run(edit self, command: Command, line: Int) -> Block {
  if @has_ended { fail Refusal { reason: "comes after the program's end" } }

  @set_feed(command)
  @set_spindle(command)
  @set_path(command)
  @has_ended = command.ends_program

  rpm = if @runs_spindle { @speed else fail needs("a speed (S)") } else { 0 }
  (axes, feed) = @move(command)
  Block { line, tool: @tool, rpm, axes, feed }
}

fn Controller.set_feed(edit self, command: Command) {
  (units, mode) = (command.units else @units, command.feed_mode else @feed_mode)

  // Controllers disagree on what the last F means after such a change.
  if units != @units or mode != @feed_mode { @feed = none }
  @units = units
  @feed_mode = mode

  if command.feed is some(number) {
    @feed = to_feed(
      number,
      units else fail needs("units (G20 or G21)"),
      mode else fail needs("a feed mode (G94 or G95)"),
    )
  }
}

// Returns none for F0.
fn to_feed(number: Number, units: Units, mode: FeedMode) -> Feed? {
  if number == 0 { return none }

  nm_per_last_place = match units {
    :inches => 254
    :millimeters => 10
  }

  some(some(length)) = number.units.checked_mul(nm_per_last_place).map(nm => Nanometers.of(nm))
    else fail Refusal { reason: "has a feed of over a kilometer" }
  match mode {
    :per_minute => :per_minute(length)
    :per_revolution => :per_revolution(length)
  }
}

fn Controller.set_spindle(edit self, command: Command) {
  @speed = command.speed else @speed
  if command.next_tool is not none { @next_tool = command.next_tool }
  if command.changes_tool {
    @tool = @next_tool else fail needs("a tool (T)")
    @runs_spindle = false
  }

  @runs_spindle = command.runs_spindle else @runs_spindle
}

fn Controller.set_path(edit self, command: Command) {
  @plane = command.plane else @plane
  @compensates = command.compensates else @compensates
  if command.cancels_motion { @motion = none }
  @motion = command.motion else @motion
}

// Returns the axes that the line may move, and its feed if it cuts.
fn Controller.move(edit self, command: Command) -> (Axes, Feed?) {
  if command.goes_home {
    if command.motion is some(motion) and motion is not :rapid {
      fail Refusal { reason: "has both a return to home and a cut" }
    }

    return (command.axes, none)
  }

  if not @is_move(command) { return (Axes {}, none) }
  motion = @motion else fail needs("a kind of move (such as G0 or G1)")

  // These move axes that the line needn't name.
  var axes = command.axes
  axes.add(@off_path)
  if motion is :arc or @compensates { axes.add(along(@known_plane())) }
  if motion is :drilling { axes.add(across(@known_plane())) }
  @off_path = if @compensates { along(@known_plane()) } else { Axes {} }

  (axes, if motion is :rapid { none } else { some(@feed else fail needs("a feed (F)")) })
}

// A full circle, or a hole where the tool already is, names no axis.
fn Controller.is_move(self, command: Command) -> Bool {
  command.axes != Axes {}
    or command.motion is some(:arc | :drilling)
    or (command.has_arc_or_cycle_words and @motion is some(:arc | :drilling))
}

fn Controller.known_plane(self) -> Plane { @plane else fail needs("a plane (G17, G18 or G19)") }

fn along(plane: Plane) -> Axes { Axes { x: plane != :yz, y: plane != :zx, z: plane != :xy } }
fn across(plane: Plane) -> Axes { Axes { x: plane == :yz, y: plane == :zx, z: plane == :xy } }

fn needs(what: Str) -> Refusal { Refusal { reason: "needs {what} to be set" } }
