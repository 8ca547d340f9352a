// The swinging door: one straight line that's stretched to each new sample, for as long as it stays
// within the tolerance of all the samples that it passes.
//
// The textbook door stays open while *some* line from the hinge fits, and then draws a different
// one, which can stray by nearly twice the tolerance. This one tests the line that will be drawn.
must not panic

import server/store
import ./segment { Point, is_near }
import ./units { Tolerance }

pub type Door {
  pub readonly tolerance: Tolerance,
  pub readonly hinge: Point,  // the kept point where the line starts
  pub readonly tip: Point,    // the newest sample, where it ends

  // Of the samples since the hinge, these two most limit how far the line can swing down and up. A
  // line that's near both is near all the others, so those needn't be remembered.
  pub readonly floor: Point,
  pub readonly ceiling: Point,
} where hinge.time < floor.time <= tip.time and hinge.time < ceiling.time <= tip.time

pub Door is store.Row

data Slope { rise: Int, run: Int }

fn slope(from: Point, to: Point, offset: Int) -> Slope {
  require -units.max_value <= offset <= units.max_value

  Slope { rise: to.value + offset - from.value, run: to.time - from.time }
}

fn Slope.is_at_most(self, other: Slope) -> Bool {
  i128(@rise) * other.run <= i128(other.rise) * @run
}

fn Door.lowest_slope(self, sample: Point) -> Slope { slope(@hinge, sample, -@tolerance) }

fn Door.highest_slope(self, sample: Point) -> Slope { slope(@hinge, sample, @tolerance) }

fn Door.admits(self, end: Point) -> Bool {
  line = slope(@hinge, end, 0)
  @lowest_slope(@floor).is_at_most(line) and line.is_at_most(@highest_slope(@ceiling))
}

// Whether the door's line is near `sample`, and will be however it swings.
pub spec fn Door.protects(self, sample: Point) -> Bool {
  @hinge.time < sample.time <= @tip.time
    and @admits(@tip)
    and @lowest_slope(sample).is_at_most(@lowest_slope(@floor))
    and @highest_slope(@ceiling).is_at_most(@highest_slope(sample))
}

pub proof fn protected_is_near(door: Door, sample: Point) {
  require door.protects(sample)
  claim is_near(door.hinge, door.tip, sample, door.tolerance)
}

pub fn Door.new(tolerance: Tolerance, hinge: Point, tip: Point) -> Door {
  require hinge.time < tip.time
  claim result.protects(tip)

  Door { tolerance, hinge, tip, floor: tip, ceiling: tip }
}

// Returns the door with its line stretched to `next`, or none if that would stray too far.
pub fn Door.swing_to(self, next: Point) -> Door? {
  require @tip.time < next.time

  claim if result is some(door) {
    door.hinge == @hinge and door.tip == next and door.tolerance == @tolerance
  }

  // No sample is ever let out of its tolerance.
  claim if result is some(door) { door.protects(next) }
  claim if result is some(door) {
    every sample: Point {
      if @protects(sample) { door.protects(sample) }
    }
  }

  // The door only shuts if the line would really stray from one of its samples.
  claim if result is none {
    not is_near(@hinge, next, @floor, @tolerance) or not is_near(@hinge, next, @ceiling, @tolerance)
  }

  claim if result is some(door) {
    (door.floor == @floor or door.floor == next)
      and (door.ceiling == @ceiling or door.ceiling == next)
  }

  if not @admits(next) { return none }
  floor = if @lowest_slope(@floor).is_at_most(@lowest_slope(next)) { next } else { @floor }
  ceiling = if @highest_slope(next).is_at_most(@highest_slope(@ceiling)) { next } else { @ceiling }
  Door { ..self, tip: next, floor, ceiling }
}
