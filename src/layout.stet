// How a History's rows fit together, in terms that its claims can use.
part of history

// Each stretch is stored under the time of its first sample, a signal's stretches never overlap,
// and each recent one still exists.
pub spec fn History.is_orderly(self) -> Bool {
  are_keyed = every id: Size, start: Time {
    if @stretches.row((id, start)) is some(stretch) { stretch.first.time == start }
  }

  are_apart = every id: Size, start: Time, next: Time {
    if @stretches.row((id, start)) is some(stretch) and start < next <= stretch.last.time {
      @stretches.row((id, next)) is none
    }
  }

  do_recent_ones_exist = every id: Size {
    if @recent_stretches.row(id) is some(start) { @stretches.row((id, start)) is not none }
  }

  are_keyed and are_apart and do_recent_ones_exist
}

pub spec fn History.tuned(self, signal: Signal) -> Tuned { @tolerances.of(signal) }

spec fn History.has(self, signal: Signal, stretch: Stretch) -> Bool {
  @stretches.row((signal.id, stretch.first.time)) == stretch
}

// Whether the time is in one of the signal's stretches, and so not in a gap.
pub spec fn History.covers(self, signal: Signal, time: Time) -> Bool {
  any stretch: Stretch { @has(signal, stretch) and stretch.spans(time) }
}

// Whether the signal has no samples, of any quality.
pub spec fn History.is_blank(self, signal: Signal) -> Bool {
  every time: Time { not @covers(signal, time) }
}

// Whether each of the signal's stretches has the points that it needs, and there are no others.
pub spec fn History.is_sound(self, signal: Signal) -> Bool {
  do_stretches_fit = every stretch: Stretch {
    if @has(signal, stretch) { stretch.fits(@points, @tuned(signal)) }
  }

  are_points_covered = every time: Time {
    if @points.row((signal.id, time)) is not none { @covers(signal, time) }
  }

  @is_orderly() and @tolerances.is_sound(signal) and do_stretches_fit and are_points_covered
}

// Whether the history stands for a sample. `add` claims that this is true from when a sample is
// added, and `reading_at` claims what it means for the curve.
pub spec fn History.records(self, signal: Signal, sample: Sample) -> Bool {
  any stretch: Stretch {
    @has(signal, stretch) and stretch.records(@points, @tuned(signal), sample)
  }
}

// Whether a signal has the same stretches and points in both histories.
pub spec fn History.agrees_on(self, other: History, id: Size) -> Bool {
  every time: Time {
    @stretches.row((id, time)) == other.stretches.row((id, time))
      and @points.row((id, time)) == other.points.row((id, time))
  }
}

// How far the curve may be from a good sample that has that time.
spec fn History.allowance(self, signal: Signal, time: Time) -> Int {
  if @tuned(signal).kind_at(time) is :analog(tolerance) { tolerance } else { 0 }
}

spec fn is_within(one: Reading, other: Reading, distance: Int) -> Bool {
  if (one, other) is (:good(a), :good(b)) { -distance <= a - b <= distance } else { one == other }
}

// Whether nothing is known to have happened between two samples, and their quality is the same.
spec fn are_neighbors(signal: Signal, earlier: Sample, later: Sample) -> Bool {
  later.boot == earlier.boot
    and later.number == earlier.number + 1
    and 0 < later.time - earlier.time <= signal.definition.max_silence
    and ((earlier.reading, later.reading) is (:good(_), :good(_))
      or earlier.reading == later.reading)
}

// Whether a new sample closes the gap from `earlier` to `later`. One of them is the sample, and the
// other is its neighbor, at the near end of the nearest stretch.
spec fn History.is_closed_by(
  self,
  signal: Signal,
  sample: Sample,
  earlier: Sample,
  later: Sample,
) -> Bool {
  are_neighbors(signal, earlier, later)
    and is_vacant(@stretches, signal.id, earlier.time, later.time - 1)
    and any stretch: Stretch {
      @has(signal, stretch)
        and ((earlier, later) == (stretch.last, sample)
          or (earlier, later) == (sample, stretch.first))
    }
}

// Whether there's no gap between two samples, and a switch's value or bad quality lasts from the
// one until the very time of the other.
spec fn History.links(self, signal: Signal, earlier: Sample, later: Sample) -> Bool {
  is_unbroken = every time: Time {
    if earlier.time <= time <= later.time { @covers(signal, time) }
  }

  is_unbroken and every sample: Sample {
    if is_implied(@tuned(signal), earlier, later, sample) { @records(signal, sample) }
  }
}

spec fn History.has_end(self, signal: Signal, sample: Sample) -> Bool {
  any stretch: Stretch {
    @has(signal, stretch) and (stretch.first == sample or stretch.last == sample)
  }
}

pub spec fn History.has_point(self, signal: Signal, point: Point) -> Bool {
  @points.row((signal.id, point.time)) == point.value
    or any end: Sample { @has_end(signal, end) and end.point() == point }
}

// **Switches.** Where a switch's value differs from a microsecond before, there's a kept point.
pub proof fn change_is_kept(history: History, signal: Signal, previous: Sample, change: Sample) {
  require history.is_sound(signal), signal.definition.kind is :switch
  require history.records(signal, previous), history.records(signal, change)
  require previous.time + 1 == change.time, previous.reading != change.reading
  claim if change.point() is some(point) { history.has_point(signal, point) }
}

// Whether this history still records and covers all of a signal that `before` did, and has the same
// tolerances up to then.
pub spec fn History.extends(self, before: History, signal: Signal) -> Bool {
  covers_all = every time: Time {
    if before.covers(signal, time) { @covers(signal, time) }
  }

  is_past_fixed = every covered: Time, time: Time {
    if before.covers(signal, covered) and time <= covered {
      @tuned(signal).tolerance_at(time) == before.tuned(signal).tolerance_at(time)
    }
  }

  covers_all and is_past_fixed and every sample: Sample {
    if before.records(signal, sample) { @records(signal, sample) }
  }
}

pub spec fn History.is_unused(self, id: Size) -> Bool {
  is_vacant(@stretches, id, -1, units.max_time)
    and is_vacant(@points, id, -1, units.max_time)
    and @tolerances.is_unused(id)
}

// Whether a time's place is ready for a sample: it's after the earlier stretch, with no point
// since.
spec fn History.is_gap(self, signal: Signal, place: Place, time: Time) -> Bool {
  end = place.earlier?.last.time else -1
  end < time
    and is_vacant(@points, signal.id, end, time)
    and @tuned(signal).follows(place.span)
    and if place.earlier is some(earlier) { earlier.fits(@points, @tuned(signal)) }
}
