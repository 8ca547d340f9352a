// Counts the points that would be left if a curve's points were compressed again.
import ./compressor { Compressor }
import ./segment { Point }
import ./units { Tolerance }

pub type Thinning {
  tolerance: Tolerance = 0,
  line: Compressor? = none,
  pub readonly count: Size = 0,  // This includes the end of the current line.
}

pub fn Thinning.new() -> Thinning { Thinning {} }

// This is for the lines that start from now on.
pub fn Thinning.set_tolerance(edit self, tolerance: Tolerance) { @tolerance = tolerance }

pub fn Thinning.add(edit self, point: Point, starts_line: Bool) {
  if not starts_line and edit @line is some(line) {
    if line.add(:analog(@tolerance), point) is not none { @count += 1 }
  } else {
    @line = :needed(point)
    @count += 1
  }
}

// What to thin by, to guess how many points `asked` would have kept from the start. The signal's
// `own` tolerance has been spent already, and the two are taken to add as independent errors do.
pub fn estimate_tolerance(own: Tolerance, asked: Tolerance) -> Tolerance {
  require own <= asked

  // It's √(asked² − own²), rounded down.
  claim result * result <= asked * asked - own * own < (result + 1) * (result + 1)

  // Leaving the tolerance as it is gives no room to drop a bend.
  claim if asked == own { result == 0 }

  // The square needs an i128, which has no isqrt, and a float's root isn't exact to a millionth.
  square = i128(asked) * asked - i128(own) * own
  var low: Tolerance = 0, high = asked + 1
  while high - low > 1 {
    // The root is at least `low`, and less than `high`.
    invariant low * low <= square < high * high

    middle = (low + high) / 2
    if i128(middle) * middle <= square { low = middle } else { high = middle }
  }

  low
}
