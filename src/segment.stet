// Points, and the straight line between two of them.
must not panic

import ./units { Time, Value }

pub data Point { time: Time, value: Value }

// Whether `sample` is within `tolerance` of the exact line through `from` and `to`. Both sides are
// multiplied by the line's duration, so that nothing is rounded.
pub spec fn is_near(from: Point, to: Point, sample: Point, tolerance: Int) -> Bool {
  duration = to.time - from.time
  rise = (to.value - from.value) * (sample.time - from.time)
  (sample.value - tolerance - from.value) * duration <= rise
    and rise <= (sample.value + tolerance - from.value) * duration
}

// The line's value at a time, rounded down to a millionth.
pub fn value_at(from: Point, to: Point, time: Time) -> Value {
  require from.time <= time <= to.time, from.time < to.time
  claim min(from.value, to.value) <= result <= max(from.value, to.value)

  // Rounding never takes the line out of a sample's tolerance.
  claim every sample: Point, tolerance: Int {
    if sample.time == time and is_near(from, to, sample, tolerance) {
      sample.value - tolerance <= result <= sample.value + tolerance
    }
  }

  rise = i128(to.value - from.value) * (time - from.time)
  Value(from.value + rise.floor_div(to.time - from.time))
}

test "a line across the whole range of times and values doesn't overflow" {
  from = Point { time: 0, value: units.max_value }
  to = Point { time: units.max_time, value: -units.max_value }
  expect value_at(from, to, 0) == units.max_value
  expect value_at(from, to, units.max_time / 2) == 0
  expect value_at(from, to, units.max_time) == -units.max_value
}
