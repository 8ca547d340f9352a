// Decides which of an unbroken series of good samples to keep, one sample at a time.
part series

import ./door { Door, protected_is_near }
import ./segment { Point, is_near }
import ./signals { Kind }

// A compressor holds the newest sample, its "tip", until the next one shows whether it's needed.
pub type Compressor =
  | needed(Point)   // The tip starts a line, is a back door's hinge, or is a switch's change.
  | repeat(Point)   // The tip only shows that a switch hasn't changed.
  | swinging(Door)  // The tip ends a straight line that may yet be stretched.

pub fn Compressor.tip(self) -> Point {
  match self {
    :needed(point) | :repeat(point) => point
    :swinging(door) => door.tip
  }
}

// Whether a compressor may become `next` while it keeps just `keep`. It may only forget its tip if
// that repeats a switch's value, or if the same line goes on and protects all that it did.
pub spec fn Compressor.leads_to(self, kind: Kind, next: Compressor, keep: Point?) -> Bool {
  if keep is some(point) and point != @tip() { return false }
  match (kind, next) {
    (:analog(tolerance), :swinging(door)) => door.protects(door.tip)
      and if keep is not none {
        door.hinge == @tip() and door.tolerance == tolerance
      } else {
        self is :swinging(was)
          and door.hinge == was.hinge
          and door.tolerance == was.tolerance
          and every sample: Point {
            if was.protects(sample) { door.protects(sample) }
          }
      }
    (:switch, :needed(tip) | :repeat(tip)) =>
      (keep is none) == (self is :repeat(_)) and (next is :repeat(_)) == (tip.value == @tip().value)
    else => false
  }
}

// Makes `next` the tip. Returns the old tip if it has to be kept.
pub fn Compressor.add(edit self, kind: Kind, next: Point) -> Point? {
  require @tip().time < next.time
  claim @tip() == next
  claim (old self).leads_to(kind, self, result)

  tip = @tip()
  match kind {
    :analog(tolerance) => {
      if self is :swinging(door) and door.swing_to(next) is some(swung) {
        self = :swinging(swung)
        return none
      }

      self = :swinging(Door(tolerance, tip, next))
      tip
    }
    :switch => {
      is_needed = self is not :repeat(_)
      self = if next.value == tip.value { :repeat(next) } else { :needed(next) }
      if is_needed { tip } else { none }
    }
  }
}
