// A slow, plain model of a machine that runs a program. It works from the steps that the program is
// written from, and calls none of the service's code, so it also checks the reading of G-code.
import ./limits { Limit }
import ./machine { FeedRate, Limits, Machine, Settings, Tool }

// ## Machines
// Their limits are close to the speeds and feeds that are drawn, so that each of them often binds.

pub type Axis = medium | slow | fast | missing
pub data Setup { has_narrow_spindle: Bool, x: Axis, y: Axis, z: Axis }

table max_feed(axis: Axis) -> FeedRate? {
  :medium  => 340
  :slow    => 230
  :fast    => 5_000
  :missing => none
}

pub fn Setup.machine(self) -> Machine {
  limits = Limits {
    min_rpm: if @has_narrow_spindle { 650 } else { 50 },
    max_rpm: if @has_narrow_spindle { 1_850 } else { 4_000 },
    max_feed_x: max_feed(@x),
    max_feed_y: max_feed(@y),
    max_feed_z: max_feed(@z),
    feed_knob: Settings { min: 40, max: 160 },
    spindle_knob: Settings { min: 50, max: 150 },
  }

  tools = Map.of_pairs([
    (1, Tool { max_rpm: 3_000, min_feed: 20, max_feed: 288 }),
    (2, Tool { min_rpm: 750, max_rpm: 1_450, min_feed: 110, max_feed: 450 }),
    (3, Tool { min_rpm: 0, max_rpm: 5_000, max_feed: 2_000 }),
  ])
  Machine { limits, tools }
}

// ## Programs

pub type Hundreds = Int where 0 <= it <= 32
pub type Length = Int where 1 <= it <= 300
pub type Pocket = Int where 0 <= it <= 4  // The tool table has 1 to 3.

// Each mode's F has `places` decimal places, of which the last is `nanometers` long.
pub table Mode    | codes: Str | places: Int | nanometers: Int | is_by_turn: Bool {
  mm_a_minute     | "G21 G94"  | 0           | 1_000_000       | false
  mm_a_turn       | "G21 G95"  | 3           | 1_000           | true
  inches_a_minute | "G20 G94"  | 1           | 2_540_000       | false
  inches_a_turn   | "G20 G95"  | 4           | 2_540           | true
}

fn Mode.units(self) -> Str { @codes[..3] }

pub table Plane | code: Str | along: Str | across: Str {
  xy            | "G17"     | "XY"       | "Z"
  zx            | "G18"     | "ZX"       | "Y"
  yz            | "G19"     | "YZ"       | "X"
}

pub table Motion | code: Str {
  straight       | "G1"
  rapid          | "G0"
  clockwise      | "G2"
  anticlockwise  | "G3"
  drill          | "G81"
  peck           | "G83"
}

pub type Named = x | y | z | xy | xz | yz | xyz

fn Named.letters(self) -> Text { @name.upper_ascii() }

pub type Step =
  | move(Motion, Named)
  | move_again(Named)
  | feed(Mode, Length)
  | mode_then_feed(Mode, Length)
  | feed_again(Length)
  | mode(Mode)
  | speed(Hundreds)
  | spindle(Bool)
  | select_tool(Pocket)
  | load_selected_tool
  | load_tool_and_start(Pocket)
  | plane(Plane)
  | compensation(Bool)
  | cancel_cycle
  | go_home(Named)
  | comment

// What the machine does on one line. `nanometers` is none unless it cuts, and `pocket` is 0 unless
// it has a T and no M6.
data Action { tool: Int?, pocket: Int, rpm: Int, axes: Text, nanometers: Int?, is_by_turn: Bool }

pub type Program {
  machine: Machine,
  pub readonly lines: List<Text> = ["G17 G1 T1 M6 S1000 M3"],
  actions: List<Action> = [],
  mode: Mode? = none,
  length: Int? = none,
  speed: Int = 1_000,
  is_turning: Bool = true,
  selected: Int = 1,
  tool: Int? = 1,
  plane: Plane = :xy,
  motion: Motion? = :straight,
  compensates: Bool = false,
  offset_axes: Text = "",
}

pub fn Program.on(machine: Machine) -> Program {
  var program = Program { machine }
  program.record("", none)
  program
}

pub const ending: Str = "M30"

// Returns false if the last new line relies on something that isn't set, or has an F beside units
// that no earlier line has put in force.
pub fn Program.add(edit self, step: Step) -> Bool {
  if step is :mode_then_feed(mode, _) { _ = @add(:mode(mode)) }
  @lines.push(@written(step))
  match step {
    :move(motion, named) => {
      @motion = motion
      return @move(named)
    }
    :move_again(named) => return @move(named)
    :feed(mode, length) => {
      if mode.units() != (@mode else return false).units() { return false }
      @mode = mode
      @length = length
    }
    :mode_then_feed(_, length) | :feed_again(length) => {
      if @mode is none { return false }
      @length = length
    }
    :mode(mode) => {
      if mode != @mode { @length = none }
      @mode = mode
    }
    :speed(hundreds) => @speed = hundreds * 100
    :spindle(is_on) => @is_turning = is_on
    :select_tool(pocket) => {
      @selected = pocket
      @record("", none, pocket)
      return true
    }
    :load_selected_tool => @load(@selected, starts: false)
    :load_tool_and_start(pocket) => @load(pocket, starts: true)
    :plane(plane) => @plane = plane
    :compensation(is_on) => @compensates = is_on
    :cancel_cycle => @motion = none
    :go_home(_) | :comment => {}
  }

  @record(if step is :go_home(named) { named.letters() } else { "" }, none)
  true
}

fn Program.written(self, step: Step) -> Text {
  match step {
    :move(motion, named) => "{motion.code} {end_point(named)}"
    :move_again(named) => end_point(named)
    :feed(mode, length) => "{feed_word(mode, length)} {mode.codes}"
    :mode_then_feed(_, length) | :feed_again(length) => feed_word(@mode else :mm_a_minute, length)
    :mode(mode) => mode.codes
    :speed(hundreds) => "S{hundreds * 100}"
    :spindle(is_on) => if is_on { "M4" } else { "M5" }
    :select_tool(pocket) => "T{pocket}"
    :load_selected_tool => "M6"
    :load_tool_and_start(pocket) => "M3 M6 T{pocket}"
    :plane(plane) => plane.code
    :compensation(is_on) => if is_on { "G41 D1" } else { "G40" }
    :cancel_cycle => "G80"
    :go_home(named) => "G28 {end_point(named)}"
    :comment => "(G1 X1 F9999)"
  }
}

fn end_point(named: Named) -> Text {
  named.letters().bytes.map(axis => "{Char(axis)}-1.5").join(" ")
}

fn feed_word(mode: Mode, length: Int) -> Text {
  digits = length.zero_pad(mode.places)
  point = digits.size - mode.places
  "F{digits[..point]}.{digits[point..]}"
}

fn Program.load(edit self, pocket: Int, starts: Bool) {
  @selected = pocket
  @tool = if pocket == 0 { none } else { pocket }
  @is_turning = starts
}

fn Program.move(edit self, named: Named) -> Bool {
  motion = @motion else return false
  if motion is not :rapid and @length is none { return false }

  unnamed = match motion {
    :rapid | :straight => ""
    :clockwise | :anticlockwise => @plane.along
    :drill | :peck => @plane.across
  }

  offset_before = replace(edit @offset_axes, if @compensates { @plane.along } else { "" })
  axes = "{named.letters()}{unnamed}{offset_before}{@offset_axes}"
  nanometers = if @mode is some(mode) { @length.map(n => n * mode.nanometers) } else { none }
  @record(axes, if motion is :rapid { none } else { nanometers })
  true
}

fn Program.record(edit self, axes: Str, nanometers: Int?, pocket: Int = 0) {
  rpm = if @is_turning { @speed } else { 0 }
  is_by_turn = @mode is some(mode) and mode.is_by_turn
  @actions.push_unique(Action { tool: @tool, pocket, rpm, axes, nanometers, is_by_turn })
}

// ## Limits

// Every earlier line has to be safe.
pub fn Program.limit_broken_by_last_line(self) -> Limit? {
  @actions.filter_map(action => action.broken_limit(@machine, 100, 100)).first()
}

// Every earlier line has to be safe, so a missing pocket can only be the last one's.
pub fn Program.tool_blamed_for_last_line(self) -> Int? {
  @actions.first_where(action => action.lacks_pocket(@machine))?.pocket else @tool
}

pub fn Program.allows(self, feed: Int, spindle: Int) -> Bool {
  Limits { feed_knob, spindle_knob, .. } = @machine.limits
  feed_knob.min <= feed <= feed_knob.max
    and spindle_knob.min <= spindle <= spindle_knob.max
    and @actions.all(action => action.broken_limit(@machine, feed, spindle) is none)
}

// A feed in nanometers, times two percentages, is this many times what it is in millimeters.
const feed_scale = 1_000_000 * 100 * 100

fn Action.broken_limit(self, machine: Machine, feed: Int, spindle: Int) -> Limit? {
  limits = machine.limits
  speed = @rpm * spindle
  rate = (@nanometers else 0) * feed * (if @is_by_turn { speed } else { 100 })
  cuts = @nanometers is not none
  tool = machine.tools.get(@tool else 0)

  if tool is none and (cuts or @rpm > 0) { return :tool_table }
  if @lacks_pocket(machine) { return :tool_table }
  if speed > limits.max_rpm * 100 { return :machine_max_rpm }
  if @rpm > 0 and speed < limits.min_rpm * 100 { return :machine_min_rpm }
  if tool is some(it) and speed > it.max_rpm * 100 { return :tool_max_rpm }
  if cuts and tool is some(it) and speed < it.min_rpm * 100 { return :tool_min_rpm }
  if @axes.has('X') and is_too_fast(rate, limits.max_feed_x) { return :x_axis }
  if @axes.has('Y') and is_too_fast(rate, limits.max_feed_y) { return :y_axis }
  if @axes.has('Z') and is_too_fast(rate, limits.max_feed_z) { return :z_axis }
  if tool is some(it) and rate > it.max_feed * feed_scale { return :tool_max_feed }
  if cuts and tool is some(it) and rate < it.min_feed * feed_scale { return :tool_min_feed }
  none
}

fn Action.lacks_pocket(self, machine: Machine) -> Bool {
  @pocket != 0 and not machine.tools.has(@pocket)
}

fn is_too_fast(rate: Int, axis_limit: FeedRate?) -> Bool {
  rate > (axis_limit else return true) * feed_scale
}
