// A time-weighted average, added up one piece of the curve at a time, and only rounded at the end.
import ./segment { Point }
import ./signals { Kind }
import ./units { Interval, Period, Time, Value }

// The area under the curve is doubled, so that a whole trapezoid's is a whole number. A piece that
// an edge of the period cuts may leave a fraction too. There are at most two, so their sum fits.
pub type Average {
  doubled_area: i128 = 0,
  numerator: i128 = 0,
  denominator: i128 = 1,
  pub readonly covered: Time = 0,
}

pub fn Average.new() -> Average { Average {} }

// Adds the part of the curve between two joined points that lies inside the period.
pub fn Average.add(edit self, kind: Kind, from: Point, to: Point, period: Period) {
  start = max(from.time, period.from)
  end = min(to.time, period.to)
  if start >= end { return }

  rise = match kind {
    :analog(_) => to.value - from.value
    :switch => 0
  }

  // The heights at `start` and `end` add up to 2 * from.value + lift / duration. Dividing before
  // multiplying by the width keeps that within an i128.
  (duration, width) = (to.time - from.time, end - start)
  lift = i128(rise) * (start + end - 2 * from.time)
  @doubled_area += (lift.floor_div(duration) + 2 * from.value) * width
  @add_fraction(lift.floor_mod(duration) * width, duration)
  @covered += width
}

fn Average.add_fraction(edit self, numerator: i128, denominator: Interval) {
  @doubled_area += numerator / denominator
  rest = numerator % denominator
  if rest == 0 { return }

  @numerator = @numerator * denominator + rest * @denominator
  @denominator *= denominator
}

// Returns none if no line covers any of the period.
pub fn Average.value(self) -> Value? {
  // The rounding only turns at whole doubled areas, so a half can stand in for any fraction.
  whole = @doubled_area + @numerator / @denominator
  halves = 2 * whole + if @numerator % @denominator == 0 { 0 } else { 1 }
  halves.div_round(4 * @covered, :half_even).map(mean => Value(mean))
}
