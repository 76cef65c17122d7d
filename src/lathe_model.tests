// A slow, plain model of a lathe under G96. It walks the tool along each move, and tries the limits
// at every diameter on the way. It works from the steps that the program is written from, and calls
// none of the service's code.
import ./limits { Limit }
import ./machine { Machine }

// ## Programs
// The tool keeps to a grid of 0.05 inches, so that each point can be written in either units.

const nm_per_notch = 1_270_000

pub type Notches = Int where -12 <= it <= 40
pub type Radius = Int where 1 <= it <= 12
pub type Quarters = Int where 1 <= it <= 4
pub type Tens = Int where 0 <= it <= 40
pub type CapHundreds = Int where 1 <= it <= 32
pub type Hundredths = Int where 5 <= it <= 30
pub type Listed = Int where 1 <= it <= 3

// In counterclockwise order, with Z to the right and X up.
pub table Spoke | x: Int | z: Int {
  right         | 0      | 1
  up            | 1      | 0
  left          | 0      | -1
  down          | -1     | 0
}

pub table Loss | code: Str | spares_move: Bool {
  work_offset  | "G55"     | true
  tool_offset  | "G43 H1"  | true
  no_offset    | "G49"     | true
  machine_move | "G53"     | false
  home         | "G28"     | false
}

// How an arc's circle is written.
pub type Form = radius | i_and_k | i_or_k

pub type Step =
  | cut_to(Notches)
  | rapid_to(Notches, Notches)
  | cut_along(Notches)
  | arc(Spoke, Radius, Quarters, Bool, Form)
  | surface_speed(Tens, CapHundreds)
  | speed(Tens)
  | fixed_speed(Tens?)
  | feed(Hundredths, Bool)
  | units(Bool, Tens?)
  | incremental(Bool)
  | radius_mode(Bool)
  | spindle(Bool)
  | change_tool(Listed)
  | lose_position(Loss, Notches?)
  | drill

// What the lathe does at one point of a line. Speeds are rounded both ways, and are none at the
// center.
data Instant {
  tool: Int,
  is_turning: Bool,
  rpm: (Int, Int)?,
  cap: Int?,
  is_placed: Bool,
  axes: Text,
  feed: (Int, Bool)?,  // In nanometers, and whether it's by the turn.
}

pub type Program {
  machine: Machine,
  pub readonly lines: List<Text> = [
    "G18 G21 G7 G90 G91.1 T3 M6",
    "G95 F0.15 G0 X50.8 Z0",
    "G96 D1400 S150 M3",
  ],
  instants: List<Instant> = [],
  pub readonly tool: Int = 3,
  is_turning: Bool = true,
  cap: Int? = 1_400,
  speed: Int? = 150,
  feed: (Int, Bool)? = (150_000, true),
  in_inches: Bool = false,
  is_incremental: Bool = false,
  in_radii: Bool = false,
  x: Int? = 20,
  z: Int? = 0,
}

pub fn Program.on(machine: Machine) -> Program {
  var program = Program { machine }
  _ = program.pass([20], "XZ", cuts: false)
  program
}

// The last line stops the spindle, or it would be checked at the diameter where the tool stands.
pub const ending: Str = "M5 M30"

// Adds one line. Returns false if that has to be refused.
pub fn Program.add(edit self, step: Step) -> Bool {
  match step {
    :cut_to(x) => {
      @lines.push("G1 {@x_word(x)}")
      return @pass(@go_to_x(x), "X", cuts: true)
    }
    :rapid_to(x, z) => {
      @lines.push("G0 {@x_word(x)} {@z_word(z)}")
      @go_to_z(z)
      return @pass(@go_to_x(x), "XZ", cuts: false)
    }
    :cut_along(z) => {
      @lines.push("G1 {@z_word(z)}")
      @go_to_z(z)
      return @pass([@x], "Z", cuts: true)
    }
    :arc(from, radius, quarters, is_clockwise, form) => {
      return @arc(from, radius, quarters, is_clockwise, form)
    }
    :surface_speed(tens, hundreds) => {
      (@speed, @cap) = (tens * 10, hundreds * 100)
      @lines.push("G96 S{tens * 10} D{hundreds * 100}")
    }
    :speed(tens) => {
      @speed = tens * 10
      @lines.push("S{tens * 10}")
    }
    :fixed_speed(tens) => {
      if @cap is not none { @speed = none }
      @cap = none
      if tens is some(n) { @speed = n * 50 }
      @lines.push(if tens is some(n) { "G97 S{n * 50}" } else { "G97" })
    }
    :feed(hundredths, is_by_turn) => {
      notches = if is_by_turn { hundredths } else { hundredths * 1_000 }
      @feed = (notches * nm_per_notch / 100, is_by_turn)
      @lines.push("{if is_by_turn { "G95" } else { "G94" }} F{@length(notches, per: 100)}")
    }
    :units(in_inches, tens) => {
      stop = if tens is some(n) { "S{n * 10}" } else { "M5" }
      @lines.push("{if in_inches { "G20" } else { "G21" }} {stop}")
      if in_inches != @in_inches {
        if @cap is not none and tens is not none { return false }
        if @cap is not none { @speed = none }
        (@in_inches, @feed) = (in_inches, none)
      }

      if tens is some(n) { @speed = n * 10 } else { @is_turning = false }
    }
    :incremental(is_on) => {
      @is_incremental = is_on
      @lines.push(if is_on { "G91" } else { "G90" })
    }
    :radius_mode(is_on) => {
      @in_radii = is_on
      @lines.push(if is_on { "G8" } else { "G7" })
    }
    :spindle(is_on) => {
      @is_turning = is_on
      @lines.push(if is_on { "M3" } else { "M5" })
    }
    :change_tool(tool) => {
      (@tool, @is_turning, @x, @z) = (tool, true, none, none)
      @lines.push("T{tool} M6 M3")
    }
    :lose_position(loss, to) => {
      (@x, @z) = (none, none)
      x = to else {
        @lines.push(loss.code)
        return @pass([none], "", cuts: false)
      }

      @lines.push("{loss.code} G0 {@x_word(x)}")
      if loss.spares_move { _ = @go_to_x(x) }
      return @pass([none], "X", cuts: false)
    }
    :drill => {
      (@x, @z) = (none, none)
      @lines.push("G81 Z-1 R1")
      return @pass([none], "YZ", cuts: true)
    }
  }

  @pass([@x], "", cuts: false)
}

type Number = Decimal(5)

fn Program.length(self, notches: Int, per: Int = 1) -> Text {
  Number.units(notches * (if @in_inches { 5_000 } else { 127_000 }) / per).text()
}

fn Program.x_word(self, to: Int) -> Text {
  notches = if @is_incremental { to - (@x else 0) } else { to }
  "X{@length(if @in_radii { notches } else { 2 * notches })}"
}

fn Program.z_word(self, to: Int) -> Text {
  "Z{@length(if @is_incremental { to - (@z else 0) } else { to })}"
}

// Returns each X on the way.
fn Program.go_to_x(edit self, to: Int) -> List<Int?> {
  from = @x
  if from is not none or not @is_incremental { @x = to }
  start = from else return [none]
  List.filled_by((to - start).abs() + 1, n => some(min(start, to) + n))
}

fn Program.go_to_z(edit self, to: Int) {
  if @z is not none or not @is_incremental { @z = to }
}

fn Program.arc(
  edit self,
  from: Spoke,
  radius: Int,
  quarters: Int,
  is_clockwise: Bool,
  form: Form,
) -> Bool {
  is_placed = @x is not none and @z is not none
  (center_x, center_z) = ((@x else 0) - radius * from.x, (@z else 0) - radius * from.z)
  spokes = List.filled_by(quarters + 1, n => {
    Spoke.all[(Int(from) + if is_clockwise { 4 - n } else { n }) % 4]
  })

  (x, z) = (center_x + radius * spokes[quarters].x, center_z + radius * spokes[quarters].z)
  (i, k) = ("I{@length(-radius * from.x)}", "K{@length(-radius * from.z)}")
  circle = match form {
    :radius => "R{@length(if quarters > 2 { -radius } else { radius })}"
    :i_and_k => "{i} {k}"
    :i_or_k => if from.x == 0 { k } else { i }
  }

  @lines.push("G{if is_clockwise { 2 } else { 3 }} {@x_word(x)} {@z_word(z)} {circle}")
  if @cap is not none and (not is_placed or (form is :radius and quarters == 4)) { return false }

  // X only turns back where a quarter ends.
  walked = spokes.flat_map(spoke => @go_to_x(center_x + radius * spoke.x))
  @go_to_z(z)
  @pass(walked, "XZ", cuts: true)
}

// Takes the tool through each X in `walked`. Returns false if the line has to be refused.
fn Program.pass(edit self, walked: [Int?], axes: Str, cuts: Bool) -> Bool {
  if (@is_turning and @speed is none) or (cuts and @feed is none) { return false }
  is_placed = @cap is none or not walked.has(none)
  if cuts and not is_placed { return false }

  speed = if @is_turning { @speed else 0 } else { 0 }
  for x in walked {
    diameter = if is_placed { 2 * (x else 0).abs() * nm_per_notch } else { 0 }
    @instants.push_unique(Instant {
      tool: @tool,
      is_turning: speed > 0,
      rpm: if @cap is none or speed == 0 { (speed, speed) } else { @rpm_at(speed, diameter) },
      cap: @cap,
      is_placed,
      axes,
      feed: if cuts { @feed } else { none },
    })
  }

  true
}

fn Program.rpm_at(self, speed: Int, diameter: Int) -> (Int, Int)? {
  if diameter == 0 { return none }
  nm_a_minute = speed * if @in_inches { 12 * 25_400_000 } else { 1_000_000_000 }
  ((nm_a_minute * 113).floor_div(355 * diameter), (nm_a_minute * 113).ceil_div(355 * diameter))
}

// ## Limits

// Every earlier line has to be safe.
pub fn Program.limit_broken_by_last_line(self) -> Limit? {
  @instants.filter_map(instant => instant.broken_limit(@machine, 100, 100)).min_by(it => Int(it))
}

pub fn Program.allows(self, feed: Int, spindle: Int) -> Bool {
  limits = @machine.limits
  limits.feed_knob.min <= feed <= limits.feed_knob.max
    and limits.spindle_knob.min <= spindle <= limits.spindle_knob.max
    and @instants.all(instant => instant.broken_limit(@machine, feed, spindle) is none)
}

// In hundredths of an rpm, rounded down and then up. No knob here turns to 0.
fn Instant.speeds(self, spindle: Int) -> (Int, Int) {
  cap = (@cap else 1_000_000) * 100
  (down, up) = @rpm else return (cap, cap)
  (min(down * spindle, cap), min(up * spindle, cap))
}

// A feed in nanometers, times two percentages, is this many times what it is in millimeters.
const feed_scale = 1_000_000 * 100 * 100

fn Instant.rate(self, feed: Int, speed: Int) -> Int {
  (nanometers, is_by_turn) = @feed else return 0
  nanometers * feed * if is_by_turn { speed } else { 100 }
}

fn Instant.broken_limit(self, machine: Machine, feed: Int, spindle: Int) -> Limit? {
  limits = machine.limits
  tool = machine.tools.get(@tool) else return :tool_table
  (slow, fast) = @speeds(spindle)
  (cuts, rate) = (@feed is not none, @rate(feed, fast))

  if fast > limits.max_rpm * 100 { return :machine_max_rpm }
  if @is_turning and @is_placed and slow < limits.min_rpm * 100 { return :machine_min_rpm }
  if fast > tool.max_rpm * 100 { return :tool_max_rpm }
  if cuts and slow < tool.min_rpm * 100 { return :tool_min_rpm }
  if @axes.has('X') and rate > (limits.max_feed_x else -1) * feed_scale { return :x_axis }
  if @axes.has('Y') and rate > (limits.max_feed_y else -1) * feed_scale { return :y_axis }
  if @axes.has('Z') and rate > (limits.max_feed_z else -1) * feed_scale { return :z_axis }
  if rate > tool.max_feed * feed_scale { return :tool_max_feed }
  if cuts and @rate(feed, slow) < tool.min_feed * feed_scale { return :tool_min_feed }
  none
}
