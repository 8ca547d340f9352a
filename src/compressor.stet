// Decides which of an unbroken series of good samples to keep, one sample at a time.
part series

import ./door { Door, protected_is_near }
import ./segment { Point, is_near }
import ./signals { Kind }

// A compressor holds the newest sample, its "tip", until the next one shows whether it's needed.
pub type Compressor =
  | needed(Point)   // The tip starts a line, or is a switch's change.
  | repeat(Point)   // The tip only shows that a switch hasn't changed.
  | swinging(Door)  // The tip ends a straight line that may yet be stretched.

pub fn Compressor.tip(self) -> Point {
  match self {
    :needed(point) | :repeat(point) => point
    :swinging(door) => door.tip
  }
}

// Makes `next` the tip. Returns the old tip if it has to be kept.
pub fn Compressor.add(edit self, kind: Kind, next: Point) -> Point? {
  require @tip().time < next.time
  claim @tip() == next

  tip = @tip()
  match kind {
    :analog(tolerance) => {
      if self is :swinging(door) and door.swing_to(next) is some(swung) {
        self = :swinging(swung)
        return none
      }

      self = :swinging(Door(tolerance, tip, next))
      tip
    }
    :switch => {
      is_needed = self is not :repeat(_)
      self = if next.value == tip.value { :repeat(next) } else { :needed(next) }
      if is_needed { tip } else { none }
    }
  }
}
