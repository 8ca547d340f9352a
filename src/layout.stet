// How a History's rows fit together, in terms that its claims can use.
part of history

// Each stretch is stored under the time of its first sample, a signal's stretches never overlap,
// and each bookmark names a stretch.
pub spec fn History.is_orderly(self) -> Bool {
  are_keyed = every id: Size, start: Time {
    if @stretches.row((id, start)) is some(stretch) { stretch.first.time == start }
  }

  are_apart = every id: Size, start: Time, next: Time {
    if @stretches.row((id, start)) is some(stretch) and start < next <= stretch.last.time {
      @stretches.row((id, next)) is none
    }
  }

  are_bookmarks_current = every id: Size {
    if @bookmarks.row(id) is some(start) { @stretches.row((id, start)) is not none }
  }

  are_keyed and are_apart and are_bookmarks_current
}

spec fn History.has(self, signal: Signal, stretch: Stretch) -> Bool {
  @stretches.row((signal.id, stretch.first.time)) == stretch
}

// Whether the time is in one of the signal's stretches, and so not in a gap.
pub spec fn History.covers(self, signal: Signal, time: Time) -> Bool {
  any stretch: Stretch { @has(signal, stretch) and stretch.spans(time) }
}

// Whether each of the signal's stretches has the points that it needs, and there are no others.
pub spec fn History.is_sound(self, signal: Signal) -> Bool {
  do_stretches_fit = every stretch: Stretch {
    if @has(signal, stretch) { stretch.fits(@points, signal) }
  }

  are_points_covered = every time: Time {
    if @points.row((signal.id, time)) is not none { @covers(signal, time) }
  }

  @is_orderly() and do_stretches_fit and are_points_covered
}

// Whether the history stands for a sample. `add` claims that this is true from when a sample is
// added, and `reading_at` claims what it means for the curve.
pub spec fn History.records(self, signal: Signal, sample: Sample) -> Bool {
  any stretch: Stretch {
    @has(signal, stretch) and stretch.records(@points, signal, sample)
  }
}

// Whether a signal has the same stretches and points in both histories.
pub spec fn History.agrees_on(self, other: History, id: Size) -> Bool {
  every time: Time {
    @stretches.row((id, time)) == other.stretches.row((id, time))
      and @points.row((id, time)) == other.points.row((id, time))
  }
}

// How far the curve may be from a good sample.
spec fn allowance(signal: Signal) -> Int {
  if signal.definition.kind is :analog(tolerance) { tolerance } else { 0 }
}

spec fn is_within(one: Reading, other: Reading, distance: Int) -> Bool {
  if (one, other) is (:good(a), :good(b)) { -distance <= a - b <= distance } else { one == other }
}
