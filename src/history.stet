// All that's stored of the signals' samples. It keeps growing, so it's on disk.
part layout, proofs/history

import server/store
import ./compressor { redrawn_within_tolerance }
import ./samples { Outcome, Reading, Sample }
import ./segment { Point }
import ./signals { Change, Signal }
import ./signposts { Leg, Signposts }
import ./stretch {
  Growth, Repair, Stretch, is_implied, neighbors_redraw, repair_loses_nothing,
  stretch_is_undisturbed, stretch_outlasts_retuning,
}
import ./timeline { is_vacant }
import ./tolerances { Span, Tolerances, Tuned, past_is_undisturbed, span_is_followed }
import ./units { Period, Time, Value, all_time }

type Key = (Size, Time)  // a signal's id, and a time

pub type History {
  // By the time of their first sample.
  stretches: store.Table<Key, Stretch, store.OnDisk> = store.Table(),
  // The points that each good stretch keeps between its first and its last. Those two may yet be
  // dropped, and a removed row would slow each search that passes it, so the stretch holds them.
  points: store.Table<Key, Value, store.OnDisk> = store.Table(),
  // Each table that's named `recent_…`, here and in the two fields below, remembers where a signal
  // was last looked up. Its next sample is likely to fall there too, which spares a search on disk.
  recent_stretches: store.Table<Size, Time> = store.Table(),  // by their keys in `stretches`
  recent_segments: store.Table<Size, Period, store.Unsaved> = store.Table(),
  pub readonly signposts: Signposts = Signposts(),
  pub readonly tolerances: Tolerances = Tolerances(),
}

pub History is store.Tables { recent_stretches as "bookmarks" }

pub fn History.new() -> History { History {} }

// ## Writing

pub fn History.add(edit self, signal: Signal, sample: Sample) -> Outcome {
  spec before = old self
  spec was_sound = before.is_sound(signal)

  // The rows still fit together, and no other signal's are touched.
  claim if before.is_orderly() { @is_orderly() }
  claim if was_sound { @is_sound(signal) }
  claim every id: Size {
    if id != signal.id {
      @agrees_on(before, id) and @tolerances.agrees_on(before.tolerances, id)
    }
  }

  claim identical(@tolerances.changes, before.tolerances.changes)

  // **Tolerance.** A sample that's added is recorded, and stays so whatever arrives later.
  claim if was_sound and result is :added { @records(signal, sample) }
  claim if was_sound { @extends(before, signal) }

  // **Conflicts.** A sample is added exactly if nothing covers its time, or else changes nothing.
  claim if was_sound { (result is :added) == not before.covers(signal, sample.time) }
  claim if result is not :added { @agrees_on(before, signal.id) }

  // A recorded sample that's sent again is a repeat, and one that contradicts it isn't.
  claim if was_sound and before.records(signal, sample) { result is :repeated }
  claim if was_sound and result is not :conflicting {
    every first: Sample {
      if before.records(signal, first) and first.time == sample.time {
        first.boot == sample.boot
          and is_within(first.reading, sample.reading, 2 * @allowance(signal, sample.time))
      }
    }
  }

  // **Gaps.** The only time that's newly covered is between the sample and a neighbor.
  claim if was_sound {
    every time: Time {
      if @covers(signal, time) and not before.covers(signal, time) and time != sample.time {
        any from: Sample, to: Sample {
          before.is_closed_by(signal, sample, from, to) and from.time < time < to.time
        }
      }
    }
  }

  // **Repairs.** That time is always covered, whichever of the two came first.
  claim if was_sound and result is :added {
    every from: Sample, to: Sample {
      if before.is_closed_by(signal, sample, from, to) { @links(signal, from, to) }
    }
  }

  // Nothing is made up: each stretch's ends, and each kept point, are real samples.
  claim if was_sound {
    every end: Sample {
      if @has_end(signal, end) { before.has_end(signal, end) or end == sample }
    }
  }

  claim if was_sound {
    every point: Point {
      if @has_point(signal, point) { before.has_point(signal, point) or sample.point() == point }
    }
  }

  // The sample's stretch is remembered, or later lookups would be slow.
  claim if before.is_orderly() {
    @recent_stretches.row(signal.id) is some(start)
      and @stretches.row((signal.id, start)) is some(recent)
      and recent.spans(sample.time)
  }

  span = @tolerances.turn_to(signal, sample.time)
  proof if was_sound { span_is_followed(@tuned(signal), span) }
  leg = @signposts.turn_to(signal, sample.time)
  earlier = @stretch_through(signal, sample.time, leg)
  if earlier is some(around) and sample.time <= around.last.time {
    // No other stretch spans that time, so whatever is recorded there is in this one.
    prove every first: Sample {
      if was_sound and before.records(signal, first) and first.time == sample.time {
        around.records(@points, @tuned(signal), first)
      }
    }

    @remember(signal, around)
    var recent_segment = @recent_segments.get(signal.id) else all_time
    is_repeat = @accounts_for(signal, span, around, sample, edit recent_segment)
    @recent_segments.put(signal.id, recent_segment)
    return if is_repeat { :repeated } else { :conflicting }
  }

  // The sample is in a gap, so no point lies between it and the stretch before.
  prove if was_sound { not before.covers(signal, sample.time) }
  prove if was_sound {
    is_vacant(
      @points,
      signal.id,
      if earlier is some(previous) { previous.last.time } else { -1 },
      sample.time,
    )
  }

  var stretch = Stretch(sample)
  prove if was_sound {
    stretch.fits(@points, @tuned(signal)) and stretch.records(@points, @tuned(signal), sample)
  }

  if earlier is some(neighbor)
      and @join(signal, span, neighbor, stretch, :forward) is some(joined) {
    stretch = joined
  }

  prove if was_sound {
    stretch.fits(@points, @tuned(signal)) and stretch.records(@points, @tuned(signal), sample)
  }

  later = @stretch_after(signal, sample.time)

  // The first join only touched points before the sample.
  proof if was_sound and later is some(neighbor) {
    stretch_is_undisturbed(neighbor, before.points, @points, @tuned(signal))
    prove is_vacant(@points, signal.id, sample.time, neighbor.first.time - 1)
  }

  if later is some(neighbor) and @join(signal, span, stretch, neighbor, :backward) is some(joined) {
    @stretches.remove((signal.id, neighbor.first.time))
    covered = Period { from: joined.first.time, to: joined.last.time }
    @signposts.update(signal, leg, covered, joined.scars, [stretch.scars, neighbor.scars])
    stretch = joined
  }

  @stretches.put((signal.id, stretch.first.time), stretch)
  @remember(signal, stretch)
  prove if before.is_orderly() { @is_orderly() }
  proof if was_sound { merge_loses_nothing(before, self, signal, stretch) }
  :added
}

fn History.remember(edit self, signal: Signal, stretch: Stretch) {
  start = stretch.first.time
  if @recent_stretches.get(signal.id) != start { @recent_stretches.put(signal.id, start) }
}

// If two stretches join, this updates their points, and returns the stretch for the caller to save.
fn History.join(
  edit self,
  signal: Signal,
  span: Span,
  earlier: Stretch,
  later: Stretch,
  growth: Growth,
) -> Stretch? {
  // **Repairs.** Every sample of either stretch is still redrawn well enough.
  claim if result is some(joined)
      and @tuned(signal).follows(span)
      and earlier.fits(old @points, @tuned(signal))
      and later.fits(old @points, @tuned(signal))
      and is_vacant(old @points, signal.id, earlier.last.time, later.first.time - 1) {
    joined.takes_over(earlier, later, old @points, @points, @tuned(signal))
  }

  joint = try earlier.join(later, signal.definition, span, growth)
  if joint.keep is some(point) and earlier.first.time < point.time {
    @points.put((signal.id, point.time), point.value)
  }

  if joint.drop is some(time) {
    @points.remove((signal.id, time))  // It only has a row if an older build wrote the stretch.
  } else if later.first != later.last and later.first.point() is some(seam) {
    @points.put((signal.id, seam.time), seam.value)
  }

  spec repair = Repair {
    signal: @tuned(signal),
    earlier,
    later,
    joint,
    before: old @points,
    after: @points,
  }

  proof if repair.is_proper() { repair_loses_nothing(repair) }
  joint.stretch
}

// The original may have been dropped, so a repeat can't be compared with it. It passes for one
// if its number has been seen, and it agrees with the curve.
fn History.accounts_for(
  self,
  signal: Signal,
  span: Span,
  stretch: Stretch,
  sample: Sample,
  edit recent_segment: Period,
) -> Bool {
  if sample.boot != stretch.first.boot { return false }
  if sample.number < stretch.first.number or sample.number > stretch.last.number { return false }

  match (@reading_in(signal, stretch, sample.time, edit recent_segment), sample.reading) {
    (:good(drawn), :good(value)) => (drawn - value).abs() <= span.change.tolerance
    (recorded, reading) => recorded == reading
  }
}

// Returns false, and changes nothing, if the change comes too late for a sample that's recorded.
pub fn History.retune(edit self, signal: Signal, change: Change) -> Bool {
  require signal.definition.kind is :analog(_)
  spec before = old self
  spec was_sound = before.is_sound(signal)

  // No stretch or point is touched, and nor is another signal.
  claim identical(self, History { ..before, tolerances: @tolerances })
  claim every id: Size {
    if id != signal.id { @tolerances.agrees_on(before.tolerances, id) }
  }

  // **Tolerance.** Every sample is still recorded, and has the tolerance that it had.
  claim if was_sound { @is_sound(signal) and @extends(before, signal) }

  // **Changes.** One is taken exactly if it already stands, or is later than every sample.
  claim if was_sound {
    result
      == (before.tuned(signal).change_at(change.time) == change.tolerance or every time: Time {
        if before.covers(signal, time) { time < change.time }
      })
  }

  // It then stands, and so does every other.
  claim if was_sound {
    every time: Time {
      @tuned(signal).change_at(time)
        == if result and time == change.time {
          some(change.tolerance)
        } else {
          before.tuned(signal).change_at(time)
        }
    }
  }

  // A client that got no reply can send a change again, even after samples have come.
  if @tolerances.span_at(signal, change.time).change == change { return true }

  newest = @stretch_through(signal, units.max_time)
  if newest is some(stretch) and change.time <= stretch.last.time { return false }
  @tolerances.set(signal, change)
  proof if was_sound { signal_is_undisturbed(before, self, signal) }
  true
}

// For a signal that has no samples, and whose id will never be used again.
pub fn History.undefine(edit self, signal: Signal) { @tolerances.undefine(signal) }

// ## Reading

pub fn History.has_samples(self, signal: Signal) -> Bool {
  claim if @is_orderly() { result == not @is_blank(signal) }

  @stretch_through(signal, units.max_time) is not none
}

// Where one request last read a signal's curve, which makes it quicker to read nearby. It never
// changes an answer.
pub type Cursor { recent_leg: Leg? = none, recent_segment: Period = all_time }

pub fn Cursor.new() -> Cursor { Cursor {} }

// How far back and ahead the kept points on either side of a time are likely to be. A segment is
// the time from one kept point to the next.
fn likely_bounds(recent_segment: Period, time: Time) -> (Int, Int) {
  Period { from, to } = recent_segment
  if from <= time < to { return (from, to) }
  reach = 2 * (to - from)
  (time - reach, time + reach)
}

// What the redrawn curve shows at a time, or none in a gap.
pub fn History.reading_at(self, signal: Signal, time: Time, edit cursor: Cursor) -> Reading? {
  claim if @is_sound(signal) { (result is not none) == @covers(signal, time) }

  // **Tolerance.** The curve is close enough to each recorded sample, and has its quality.
  claim if @is_sound(signal) {
    every sample: Sample {
      if @records(signal, sample) and sample.time == time {
        result is some(drawn) and is_within(drawn, sample.reading, @allowance(signal, sample.time))
      }
    }
  }

  if cursor.recent_leg?.has(time) != true { cursor.recent_leg = @signposts.leg_at(signal, time) }
  stretch = try @stretch_through(signal, time, cursor.recent_leg)
  if time > stretch.last.time { return none }
  @reading_in(signal, stretch, time, edit cursor.recent_segment)
}

fn History.reading_in(
  self,
  signal: Signal,
  stretch: Stretch,
  time: Time,
  edit recent_segment: Period,
) -> Reading {
  require stretch.first.time <= time <= stretch.last.time
  claim if stretch.fits(@points, @tuned(signal)) {
    every sample: Sample {
      if stretch.records(@points, @tuned(signal), sample) and sample.time == time {
        is_within(result, sample.reading, @allowance(signal, sample.time))
      }
    }
  }

  end = stretch.last.point() else return stretch.last.reading
  (back, ahead) = likely_bounds(recent_segment, time)
  from = @point_through(signal, stretch, time, back)
  to = @point_after(signal, stretch, time, ahead) else end
  recent_segment = Period { from: from.time, to: to.time }
  drawn = signal.definition.kind.redraw(from, to, time)
  prove every sample: Point {
    if stretch.fits(@points, @tuned(signal))
        and stretch.redraws(@points, @tuned(signal), sample)
        and sample.time == time {
      (drawn - sample.value).abs() <= @allowance(signal, sample.time)
    }
  } by {
    if time < end.time {
      neighbors_redraw(stretch, @points, @tuned(signal), from, to, sample)
      if sample != from {
        // Rounding the line's value doesn't take it out of the tolerance.
        redrawn_within_tolerance(@tuned(signal).kind_at(time), from, to, sample)
      }
    }
  }

  :good(drawn)
}

pub type Visit = go_on | stop

// Visits, in order, the points that it takes to redraw a period. Where a line crosses an edge of
// the period, that includes the point beyond it. `visit` is also told whether the point starts a
// line.
pub fn History.visit_points(self, signal: Signal, period: Period, visit: fn(Point, Bool) -> Visit) {
  @visit_stretches(signal, period, stretch => {
    end = stretch.last.point() else return :go_on
    if end.time < period.from or stretch.first.time > period.to { return :go_on }

    if end.time > period.from and stretch.first != stretch.last {
      start = @point_through(signal, stretch, period.from)
      if visit(start, start.time == stretch.first.time) is :stop or start.time >= period.to {
        return :stop
      }

      for row in @points.all().after((signal.id, start.time)).before((signal.id, end.time)) {
        point = Point { time: row.key().1, value: row.value() }
        if visit(point, false) is :stop or point.time >= period.to { return :stop }
      }
    }

    visit(end, end.time == stretch.first.time)
  })
}

// Visits, in order, the stretches that reach into a period. Where an edge of the period is between
// two stretches, that includes the one beyond it.
pub fn History.visit_stretches(self, signal: Signal, period: Period, visit: fn(Stretch) -> Visit) {
  start = @stretch_through(signal, period.from)?.first.time else period.from
  var rows = @stretches.all().under(signal.id).from((signal.id, start))
  while rows.next() is some(row) {
    stretch = row.value()
    if visit(stretch) is :stop or stretch.last.time >= period.to { return }

    // The walk would now step over each of this stretch's scars. If there are many, it's quicker to
    // start a new one beyond them.
    if stretch.scars.are_many() {
      rows = @stretches.all().under(signal.id).after((signal.id, stretch.last.time))
    }
  }
}

// The good stretch's latest row in `points` that isn't after `time`, or else its first point.
fn History.point_through(
  self,
  signal: Signal,
  stretch: Stretch,
  time: Time,
  guess: Int = 0,
) -> Point {
  if stretch.first.time < time
      and timeline.last_near(@points, signal.id, stretch.first.time, time, guess)
        is some((at, value)) {
    return Point { time: at, value }
  }

  stretch.first.point() else panic("the stretch is good")
}

// The stretch's earliest row in `points` that's after `time`.
fn History.point_after(self, signal: Signal, stretch: Stretch, time: Time, guess: Int) -> Point? {
  (at, value) = try timeline.first_near(@points, signal.id, time, stretch.last.time, guess)
  Point { time: at, value }
}

// The stretch that the signal's last sample fell in, which is quicker to find than any other.
pub fn History.recent_stretch(self, signal: Signal) -> Stretch? {
  @stretches.get((signal.id, try @recent_stretches.get(signal.id)))
}

// The latest stretch that doesn't start after `time`. If the caller has the time's leg, from
// `signposts`, that spares a search.
pub fn History.stretch_through(self, signal: Signal, time: Time, leg: Leg? = none) -> Stretch? {
  // No recent stretch, signpost or leg ever changes the answer.
  claim if @is_orderly() {
    match result {
      some(found) => @has(signal, found)
        and found.first.time <= time
        and is_vacant(@stretches, signal.id, found.first.time, time)
      none => is_vacant(@stretches, signal.id, -1, time)
    }
  }

  // Of the leg's stretches, only the first may have many scars, so don't walk into that.
  var start = (leg else @signposts.leg_at(signal, time)).start
  if @recent_stretches.get(signal.id) is some(recent) and (start else 0) <= recent <= time {
    start = recent
  }

  if start is some(from) and from <= time and @stretches.get((signal.id, from)) is some(known) {
    if time <= known.last.time { return known }
    return timeline.last(@stretches, signal.id, known.last.time + 1, time)?.1 else known
  }

  timeline.last(@stretches, signal.id, 0, time)?.1
}

// The latest stretch that doesn't start after `time`, and the earliest that does.
pub fn History.stretches_around(self, signal: Signal, time: Time) -> (Stretch?, Stretch?) {
  earlier = @stretch_through(signal, time)
  (earlier, @stretch_after(signal, earlier?.last.time else time))
}

// The earliest stretch that starts after `time`. From inside a stretch, this walks over its scars.
fn History.stretch_after(self, signal: Signal, time: Time) -> Stretch? {
  claim if @is_orderly() {
    match result {
      some(found) => @has(signal, found)
        and time < found.first.time
        and is_vacant(@stretches, signal.id, time, found.first.time - 1)
      none => is_vacant(@stretches, signal.id, time, units.max_time)
    }
  }

  timeline.first(@stretches, signal.id, time, units.max_time)?.1
}
