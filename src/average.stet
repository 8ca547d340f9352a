// A time-weighted average, added up one piece of the curve at a time.
import ./segment { Point }
import ./signals { Kind }
import ./units { Period, Time, Value }

pub type Average {
  doubled_area: i128 = 0,  // doubled, so that a trapezoid's is a whole number
  pub readonly covered: Time = 0,
}

pub fn Average.new() -> Average { Average {} }

// Adds the part of the curve between two joined points that lies inside the period.
pub fn Average.add(edit self, kind: Kind, from: Point, to: Point, period: Period) {
  start = max(from.time, period.from)
  end = min(to.time, period.to)
  if start >= end { return }

  doubled_height = match kind {
    :analog(_) => kind.redraw(from, to, start) + kind.redraw(from, to, end)
    :switch => 2 * from.value
  }

  @doubled_area += i128(doubled_height) * (end - start)
  @covered += end - start
}

// Returns none if no line covers any of the period.
pub fn Average.value(self) -> Value? {
  @doubled_area.div_round(2 * @covered, :half_even).map(mean => Value(mean))
}
