// Which tolerance each signal has at each time. Its definition counts as a change at time 0, unless
// a stored one has replaced that.
part tuned

import server/store
import ./signals { Change, Definition, Kind, Signal }
import ./timeline { Timeline, is_vacant }
import ./units { Time, Tolerance }

// The time for which a change is in force, which is through `end`.
pub data Span { change: Change, end: Time }

pub fn Span.has(self, time: Time) -> Bool { @change.time <= time <= @end }

pub type Tolerances {
  pub readonly changes: Timeline<Tolerance> = store.Table(),
  // The span that the signal's last sample or change fell in. Read it by `recent_span`.
  recent_spans: store.Table<Size, Span> = store.Table(),
}

pub Tolerances is store.Tables { recent_spans as "bookmarks" }

pub fn Tolerances.new() -> Tolerances { Tolerances {} }

// The span of a signal that's never been retuned.
fn as_defined(signal: Signal) -> Span {
  change = Change { time: 0, tolerance: signal.definition.kind.tolerance() }
  Span { change, end: units.max_time }
}

// A signal has a row from its first change on. Until then it has just one span, which is all of
// time, so nothing is ever searched for.
fn Tolerances.recent_span(self, signal: Signal) -> Span {
  @recent_spans.get(signal.id) else as_defined(signal)
}

// This replaces any change that has the same time.
pub fn Tolerances.set(edit self, signal: Signal, change: Change) {
  require signal.definition.kind is :analog(_)
  claim if (old self).is_sound(signal) { @is_sound(signal) }
  claim every id: Size {
    if id != signal.id { @agrees_on(old self, id) }
  }

  claim every time: Time {
    @of(signal).change_at(time)
      == if time == change.time {
        some(change.tolerance)
      } else {
        (old self).of(signal).change_at(time)
      }
  }

  end = @span_at(signal, change.time).end
  @changes.put((signal.id, change.time), change.tolerance)
  @recent_spans.put(signal.id, Span { change, end })
}

// Frees the memory of a signal whose id will never be used again. Its rows stay in `changes`, where
// nothing reads them, since there may be too many to remove in one transaction.
pub fn Tolerances.undefine(edit self, signal: Signal) { @recent_spans.remove(signal.id) }

// Whether the signal has any change but its defined tolerance at time 0.
pub fn Tolerances.is_retuned(self, signal: Signal) -> Bool {
  @span_at(signal, 0) != as_defined(signal)
}

pub fn Tolerances.span_at(self, signal: Signal, time: Time) -> Span {
  // The recent span never changes the answer.
  claim result.has(time)
  claim if @is_sound(signal) { @of(signal).has_span(result) }

  recent = @recent_span(signal)
  if recent.has(time) { recent } else { @search(signal, time) }
}

// Like `span_at`, but this remembers the span.
pub fn Tolerances.turn_to(edit self, signal: Signal, time: Time) -> Span {
  claim result.has(time)
  claim if (old self).is_sound(signal) { @is_sound(signal) and @of(signal).has_span(result) }
  claim every id: Size {
    if id != signal.id { @agrees_on(old self, id) }
  }

  recent = @recent_span(signal)
  if recent.has(time) { return recent }

  span = @search(signal, time)
  @recent_spans.put(signal.id, span)
  span
}

fn Tolerances.search(self, signal: Signal, time: Time) -> Span {
  claim result.has(time) and @of(signal).has_span(result)

  var span = as_defined(signal)
  if timeline.last(@changes, signal.id, 0, time) is some((since, tolerance)) {
    span.change = Change { time: since, tolerance }
  }

  if timeline.first(@changes, signal.id, time, units.max_time) is some((next, _)) {
    span.end = next - 1
  }

  span
}

// Goes through a signal's changes in order of time, which is far quicker than searching for each.
pub type Walk {
  pub readonly change: Change,
  next: Change?,
  rest: store.Iter<(Size, Time), Tolerance, store.OnDisk>,
}

// The walk starts at the change that's in force at `time`.
pub fn Tolerances.walk_from(self, signal: Signal, time: Time) -> Walk {
  var rest = @changes.all().under(signal.id).after((signal.id, time))
  next = rest.next().map(change_in)
  Walk { change: @span_at(signal, time).change, next, rest }
}

// Moves on to the next change, or returns false if there's none through `end`.
pub fn Walk.step(edit self, end: Time) -> Bool {
  next = @next else return false
  if next.time > end { return false }

  @change = next
  @next = @rest.next().map(change_in)
  true
}

fn change_in(row: store.IterRow<(Size, Time), Tolerance>) -> Change {
  Change { time: row.key().1, tolerance: row.value() }
}
