// All that's stored of the signals' samples. It keeps growing, so it's on disk. This file has the
// tables, and each way to change them.
part layout, reading, searching, proofs/history

import server/store
import ./compressor { redrawn_within_tolerance }
import ./older_data
import ./samples { Outcome, Reading, Sample }
import ./segment { Point }
import ./signals { Change, Signal }
import ./signposts { Leg, Signposts }
import ./stretch {
  Growth, Repair, Stretch, is_implied, neighbors_redraw, repair_loses_nothing,
  stretch_is_undisturbed, stretch_outlasts_retuning,
}
import ./timeline { is_vacant }
import ./tolerances { Span, Tolerances, Tuned, past_is_undisturbed, span_is_followed }
import ./units { Period, Time, Value, all_time }

type Key = (Size, Time)  // a signal's id, and a time

pub type History {
  // By the time of their first sample.
  stretches: store.Table<Key, Stretch, store.OnDisk> = store.Table(),
  // The points that each good stretch keeps between its first and its last. Those two may yet be
  // dropped, and a removed row would slow each search that passes it, so the stretch holds them.
  points: store.Table<Key, Value, store.OnDisk> = store.Table(),
  // Each table that's named `recent_…`, here and in the two fields below, remembers where a signal
  // was last looked up. Its next sample is likely to fall there too, which spares a search on disk.
  recent_stretches: store.Table<Size, Time> = store.Table(),  // by their keys in `stretches`
  recent_segments: store.Table<Size, Period, store.Unsaved> = store.Table(),
  pub readonly signposts: Signposts = Signposts(),
  pub readonly tolerances: Tolerances = Tolerances(),
}

pub History is store.Tables { recent_stretches as "bookmarks" }

pub fn History.new() -> History { History {} }

pub fn History.add(edit self, signal: Signal, sample: Sample) -> Outcome {
  spec before = old self
  spec was_sound = before.is_sound(signal)

  // The rows still fit together, and no other signal's are touched.
  claim if before.is_orderly() { @is_orderly() }
  claim if was_sound { @is_sound(signal) }
  claim every id: Size {
    if id != signal.id {
      @agrees_on(before, id) and @tolerances.agrees_on(before.tolerances, id)
    }
  }

  claim identical(@tolerances.changes, before.tolerances.changes)

  // **Tolerance.** A sample that's added is recorded, and stays so whatever arrives later.
  claim if was_sound and result is :added { @records(signal, sample) }
  claim if was_sound { @extends(before, signal) }

  // **Conflicts.** A sample is added exactly if nothing covers its time, or else changes nothing.
  claim if was_sound { (result is :added) == not before.covers(signal, sample.time) }
  claim if result is not :added { @agrees_on(before, signal.id) }

  // A recorded sample that's sent again is a repeat, and one that contradicts it isn't.
  claim if was_sound and before.records(signal, sample) { result is :repeated }
  claim if was_sound and result is not :conflicting {
    every first: Sample {
      if before.records(signal, first) and first.time == sample.time {
        first.boot == sample.boot
          and is_within(first.reading, sample.reading, 2 * @allowance(signal, sample.time))
      }
    }
  }

  // **Gaps.** The only time that's newly covered is between the sample and a neighbor.
  claim if was_sound {
    every time: Time {
      if @covers(signal, time) and not before.covers(signal, time) and time != sample.time {
        any from: Sample, to: Sample {
          before.is_closed_by(signal, sample, from, to) and from.time < time < to.time
        }
      }
    }
  }

  // **Repairs.** That time is always covered, whichever of the two came first.
  claim if was_sound and result is :added {
    every from: Sample, to: Sample {
      if before.is_closed_by(signal, sample, from, to) { @links(signal, from, to) }
    }
  }

  // Nothing is made up: each stretch's ends, and each kept point, are real samples.
  claim if was_sound {
    every end: Sample {
      if @has_end(signal, end) { before.has_end(signal, end) or end == sample }
    }
  }

  claim if was_sound {
    every point: Point {
      if @has_point(signal, point) { before.has_point(signal, point) or sample.point() == point }
    }
  }

  // The sample's stretch is remembered, or later lookups would be slow.
  claim if before.is_orderly() {
    @recent_stretches.row(signal.id) is some(start)
      and @stretches.row((signal.id, start)) is some(recent)
      and recent.spans(sample.time)
  }

  // A sample never alters a time that's already covered.
  place = @turn_to(signal, sample.time)
  if place.earlier is some(around) and sample.time <= around.last.time {
    return @judge(signal, place, around, sample)
  }

  // Any other starts as a stretch of its own, and joins its neighbor on either side, if it has one.
  var stretch = @join_earlier(signal, place, sample)
  proof if was_sound { later_is_undisturbed(before, self, signal, sample.time) }
  stretch = @join_later(signal, place, stretch)
  @stretches.put((signal.id, stretch.first.time), stretch)
  @remember(signal, stretch)

  // The joined stretch overlaps no other, and records all that its parts did.
  prove if before.is_orderly() { @is_orderly() }
  proof if was_sound { merge_loses_nothing(before, self, signal, stretch) }
  :added
}

// Returns the stretch that now ends with the sample, for the caller to save.
fn History.join_earlier(edit self, signal: Signal, place: Place, sample: Sample) -> Stretch {
  claim if (old self).is_gap(signal, place, sample.time) {
    result.fits(@points, @tuned(signal)) and result.records(@points, @tuned(signal), sample)
  }

  claim every time: Time {
    if time > sample.time {
      @points.row((signal.id, time)) == (old @points).row((signal.id, time))
    }
  }

  alone = Stretch(sample)
  earlier = place.earlier else return alone
  prove if @is_gap(signal, place, sample.time) {
    alone.fits(@points, @tuned(signal)) and alone.records(@points, @tuned(signal), sample)
  }

  @join(signal, place.span, earlier, alone, :forward) else alone
}

// If the next stretch joins this one, its row is removed. Returns the stretch to save.
fn History.join_later(edit self, signal: Signal, place: Place, stretch: Stretch) -> Stretch {
  later = @stretch_after(signal, stretch.last.time) else return stretch
  joined = @join(signal, place.span, stretch, later, :backward) else return stretch
  @stretches.remove((signal.id, later.first.time))
  covered = Period { from: joined.first.time, to: joined.last.time }
  @signposts.update(signal, place.leg, covered, joined.scars, [stretch.scars, later.scars])
  joined
}

// If two stretches join, this updates their points, and returns the stretch for the caller to save.
fn History.join(
  edit self,
  signal: Signal,
  span: Span,
  earlier: Stretch,
  later: Stretch,
  growth: Growth,
) -> Stretch? {
  // **Repairs.** Every sample of either stretch is still redrawn well enough.
  claim if result is some(joined)
      and @tuned(signal).follows(span)
      and earlier.fits(old @points, @tuned(signal))
      and later.fits(old @points, @tuned(signal))
      and is_vacant(old @points, signal.id, earlier.last.time, later.first.time - 1) {
    joined.takes_over(earlier, later, old @points, @points, @tuned(signal))
  }

  joint = try earlier.join(later, signal.definition, span, growth)
  if joint.earlier_end is some(point) { @points.put((signal.id, point.time), point.value) }
  if joint.later_start is some(point) {
    @points.put((signal.id, point.time), point.value)
  } else if later.line_start() is some(dropped) {
    older_data.remove_first_row(edit @points, signal.id, dropped)
  }

  spec repair = Repair {
    signal: @tuned(signal),
    earlier,
    later,
    joint,
    before: old @points,
    after: @points,
  }

  proof if repair.is_proper() { repair_loses_nothing(repair) }
  joint.stretch
}

// Tells a repeat from a conflict, for a sample whose time is in `stretch`. The original may be
// gone, so it passes for a repeat if its number has been seen, and it agrees with the curve.
fn History.judge(
  edit self,
  signal: Signal,
  place: Place,
  stretch: Stretch,
  sample: Sample,
) -> Outcome {
  @remember(signal, stretch)
  was_seen = sample.boot == stretch.first.boot
    and stretch.first.number <= sample.number <= stretch.last.number
  if not was_seen { return :conflicting }

  var recent_segment = @recent_segments.get(signal.id) else all_time
  recorded = @reading_in(signal, stretch, sample.time, edit recent_segment)
  @recent_segments.put(signal.id, recent_segment)
  agrees = match (recorded, sample.reading) {
    (:good(drawn), :good(value)) => (drawn - value).abs() <= place.span.change.tolerance
    else => recorded == sample.reading
  }

  if agrees { :repeated } else { :conflicting }
}

// Returns false, and changes nothing, if the change comes too late for a sample that's recorded.
pub fn History.retune(edit self, signal: Signal, change: Change) -> Bool {
  require signal.definition.kind is :analog(_)
  spec before = old self
  spec was_sound = before.is_sound(signal)

  // No stretch or point is touched, and nor is another signal.
  claim identical(self, History { ..before, tolerances: @tolerances })
  claim every id: Size {
    if id != signal.id { @tolerances.agrees_on(before.tolerances, id) }
  }

  // **Tolerance.** Every sample is still recorded, and has the tolerance that it had.
  claim if was_sound { @is_sound(signal) and @extends(before, signal) }

  // **Changes.** One is taken exactly if it already stands, or is later than every sample.
  claim if was_sound {
    result
      == (before.tuned(signal).change_at(change.time) == change.tolerance or every time: Time {
        if before.covers(signal, time) { time < change.time }
      })
  }

  // It then stands, and so does every other.
  claim if was_sound {
    every time: Time {
      @tuned(signal).change_at(time)
        == if result and time == change.time {
          some(change.tolerance)
        } else {
          before.tuned(signal).change_at(time)
        }
    }
  }

  // A client that got no reply can send a change again, even after samples have come.
  if @tolerances.span_at(signal, change.time).change == change { return true }

  newest = @stretch_through(signal, units.max_time)
  if newest is some(stretch) and change.time <= stretch.last.time { return false }
  @tolerances.set(signal, change)
  proof if was_sound { signal_is_undisturbed(before, self, signal) }
  true
}

// For a signal that has no samples, and whose id will never be used again.
pub fn History.undefine(edit self, signal: Signal) { @tolerances.undefine(signal) }
