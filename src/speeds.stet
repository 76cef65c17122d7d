// How fast a block turns the spindle at its fastest and at its slowest.
import ./block { Block, Cap, Surface }
import ./machine { Percent, top_rpm }
import ./safety { highest_speed, lacks_diameter, lowest_speed, speed_at, turns }

// Near the center, a surface speed can ask for far more than any spindle does.
pub type Wanted = Int where 0 <= it <= top_rpm * 1_000_000_000

// The spindle knob scales `rpm`, and then any cap applies.
pub data Speed { rpm: Wanted, cap: Cap? = none } where cap is not none or rpm <= top_rpm

// In hundredths of an rpm.
pub spec fn Speed.at(self, spindle: Int) -> Int {
  if @cap is some(cap) { min(@rpm * spindle, cap * 100) } else { @rpm * spindle }
}

pub data Speeds { highest: Speed, lowest: Speed, has_known_lowest: Bool = true }

pub spec fn Speeds.are_of(self, block: Block, spindle: Int) -> Bool {
  @highest.at(spindle) == highest_speed(block, spindle)
    and @lowest.at(spindle) == lowest_speed(block, spindle)
    and (@highest.rpm > 0) == turns(block)
    and @has_known_lowest != lacks_diameter(block)
}

pub fn Speeds.of(block: Block) -> Speeds {
  claim every spindle: Percent { result.are_of(block, spindle) }

  match block.spindle {
    :fixed(rpm) => Speeds { highest: Speed { rpm }, lowest: Speed { rpm } }
    :surface(surface) if surface.diameters is some(passed) => Speeds {
      highest: at_diameter(surface, passed.least, rounds_up: true),
      lowest: at_diameter(surface, passed.most, rounds_up: false),
    }
    :surface(surface) => Speeds {
      highest: at_diameter(surface, 0, rounds_up: true),
      lowest: Speed { rpm: 0 },
      has_known_lowest: false,
    }
  }
}

fn at_diameter(surface: Surface, diameter: i128, rounds_up: Bool) -> Speed {
  require diameter >= 0
  claim every spindle: Percent {
    result.at(spindle) == speed_at(surface, diameter, rounds_up, spindle)
  }

  claim if rounds_up { (result.rpm > 0) == (surface.speed > 0) }

  cap = surface.cap
  if surface.speed == 0 { return Speed { rpm: 0, cap } }

  // At the center, even 1% reaches the cap.
  if diameter == 0 { return Speed { rpm: cap * 100, cap } }

  // Less than one turn a minute.
  if diameter >= surface.speed {
    return Speed { rpm: if rounds_up { 1 } else { 0 }, cap }
  }

  // π is 355/113.
  (over, under) = (surface.speed * 113, Int(diameter) * 355)
  Speed { rpm: if rounds_up { over.ceil_div(under) } else { over / under }, cap }
}
