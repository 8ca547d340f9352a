// Reads a signal's curve, its kept points and its stretches.
part of history

pub fn History.has_samples(self, signal: Signal) -> Bool {
  claim if @is_orderly() { result == not @is_blank(signal) }

  @stretch_through(signal, units.max_time) is not none
}

// Where one request last read a signal's curve, which makes it quicker to read nearby. It never
// changes an answer.
pub type Cursor { recent_leg: Leg? = none, recent_segment: Period = all_time }

pub fn Cursor.new() -> Cursor { Cursor {} }

// How far back and ahead the kept points on either side of a time are likely to be. A segment is
// the time from one kept point to the next.
fn likely_bounds(recent_segment: Period, time: Time) -> (Int, Int) {
  Period { from, to } = recent_segment
  if from <= time < to { return (from, to) }
  reach = 2 * (to - from)
  (time - reach, time + reach)
}

// What the redrawn curve shows at a time, or none in a gap.
pub fn History.reading_at(self, signal: Signal, time: Time, edit cursor: Cursor) -> Reading? {
  claim if @is_sound(signal) { (result is not none) == @covers(signal, time) }

  // **Tolerance.** The curve is close enough to each recorded sample, and has its quality.
  claim if @is_sound(signal) {
    every sample: Sample {
      if @records(signal, sample) and sample.time == time {
        result is some(drawn) and is_within(drawn, sample.reading, @allowance(signal, sample.time))
      }
    }
  }

  if cursor.recent_leg?.has(time) != true { cursor.recent_leg = @signposts.leg_at(signal, time) }
  stretch = try @stretch_through(signal, time, cursor.recent_leg)
  if time > stretch.last.time { return none }
  @reading_in(signal, stretch, time, edit cursor.recent_segment)
}

fn History.reading_in(
  self,
  signal: Signal,
  stretch: Stretch,
  time: Time,
  edit recent_segment: Period,
) -> Reading {
  require stretch.first.time <= time <= stretch.last.time
  claim if stretch.fits(@points, @tuned(signal)) {
    every sample: Sample {
      if stretch.records(@points, @tuned(signal), sample) and sample.time == time {
        is_within(result, sample.reading, @allowance(signal, sample.time))
      }
    }
  }

  end = stretch.last.point() else return stretch.last.reading
  (back, ahead) = likely_bounds(recent_segment, time)
  from = @point_through(signal, stretch, time, back)
  to = @point_after(signal, stretch, time, ahead) else end
  recent_segment = Period { from: from.time, to: to.time }
  drawn = signal.definition.kind.redraw(from, to, time)
  prove every sample: Point {
    if stretch.fits(@points, @tuned(signal))
        and stretch.redraws(@points, @tuned(signal), sample)
        and sample.time == time {
      (drawn - sample.value).abs() <= @allowance(signal, sample.time)
    }
  } by {
    if time < end.time {
      neighbors_redraw(stretch, @points, @tuned(signal), from, to, sample)
      if sample != from {
        // Rounding the line's value doesn't take it out of the tolerance.
        redrawn_within_tolerance(@tuned(signal).kind_at(time), from, to, sample)
      }
    }
  }

  :good(drawn)
}

pub type Visit = go_on | stop

// Visits, in order, the points that it takes to redraw a period. Where a line crosses an edge of
// the period, that includes the point beyond it. `visit` is also told whether the point starts a
// line.
pub fn History.visit_points(self, signal: Signal, period: Period, visit: fn(Point, Bool) -> Visit) {
  @visit_stretches(signal, period, stretch => {
    end = stretch.last.point() else return :go_on
    if end.time < period.from or stretch.first.time > period.to { return :go_on }

    if end.time > period.from and stretch.first != stretch.last {
      start = @point_through(signal, stretch, period.from)
      if visit(start, start.time == stretch.first.time) is :stop or start.time >= period.to {
        return :stop
      }

      for row in @points.all().after((signal.id, start.time)).before((signal.id, end.time)) {
        point = Point { time: row.key().1, value: row.value() }
        if visit(point, false) is :stop or point.time >= period.to { return :stop }
      }
    }

    visit(end, end.time == stretch.first.time)
  })
}

// Visits, in order, the stretches that reach into a period. Where an edge of the period is between
// two stretches, that includes the one beyond it.
pub fn History.visit_stretches(self, signal: Signal, period: Period, visit: fn(Stretch) -> Visit) {
  start = @stretch_through(signal, period.from)?.first.time else period.from
  var rows = @stretches.all().under(signal.id).from((signal.id, start))
  while rows.next() is some(row) {
    stretch = row.value()
    if visit(stretch) is :stop or stretch.last.time >= period.to { return }

    // The walk would now step over each of this stretch's scars. If there are many, it's quicker to
    // start a new one beyond them.
    if stretch.scars.are_many() {
      rows = @stretches.all().under(signal.id).after((signal.id, stretch.last.time))
    }
  }
}
