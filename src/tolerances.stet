// Which tolerance each signal has at each time. Its definition counts as a change at time 0, unless
// a stored one has replaced that.
part tuned

import server/store
import ./signals { Change, Definition, Kind, Signal }
import ./timeline { Timeline, is_vacant }
import ./units { Time, Tolerance }

// The time for which a change is in force, which is through `end`.
pub data Span { change: Change, end: Time }

pub fn Span.has(self, time: Time) -> Bool { @change.time <= time <= @end }

pub type Tolerances {
  pub readonly changes: Timeline<Tolerance> = store.Table(),
  // For each signal that has a row in `changes`, the span that a sample or a change last fell in.
  // It spares most samples a search on disk.
  bookmarks: store.Table<Size, Span> = store.Table(),
}

pub Tolerances is store.Tables

pub fn Tolerances.new() -> Tolerances { Tolerances {} }

// The span of a signal that's never been retuned.
fn as_defined(signal: Signal) -> Span {
  change = Change { time: 0, tolerance: signal.definition.kind.tolerance() }
  Span { change, end: units.max_time }
}

// This replaces any change that has the same time.
pub fn Tolerances.set(edit self, signal: Signal, change: Change) {
  require signal.definition.kind is :analog(_)
  claim if (old self).is_sound(signal) { @is_sound(signal) }
  claim every id: Size {
    if id != signal.id { @agrees_on(old self, id) }
  }

  claim every time: Time {
    @of(signal).change_at(time)
      == if time == change.time {
        some(change.tolerance)
      } else {
        (old self).of(signal).change_at(time)
      }
  }

  end = @span_at(signal, change.time).end
  @changes.put((signal.id, change.time), change.tolerance)
  @bookmarks.put(signal.id, Span { change, end })
}

// Frees the memory of a signal whose id will never be used again. Its rows stay in `changes`, where
// nothing reads them, since there may be too many to remove in one transaction.
pub fn Tolerances.undefine(edit self, signal: Signal) { @bookmarks.remove(signal.id) }

// Whether the signal has any change but its defined tolerance at time 0.
pub fn Tolerances.is_retuned(self, signal: Signal) -> Bool {
  @span_at(signal, 0) != as_defined(signal)
}

pub fn Tolerances.span_at(self, signal: Signal, time: Time) -> Span {
  // The bookmark never changes the answer.
  claim result.has(time)
  claim if @is_sound(signal) { @of(signal).has_span(result) }

  bookmarked = @bookmarks.get(signal.id) else return as_defined(signal)
  if bookmarked.has(time) { bookmarked } else { @search(signal, time) }
}

// Like `span_at`, but this moves the bookmark there.
pub fn Tolerances.turn_to(edit self, signal: Signal, time: Time) -> Span {
  claim result.has(time)
  claim if (old self).is_sound(signal) { @is_sound(signal) and @of(signal).has_span(result) }
  claim every id: Size {
    if id != signal.id { @agrees_on(old self, id) }
  }

  bookmarked = @bookmarks.get(signal.id) else return as_defined(signal)
  if bookmarked.has(time) { return bookmarked }

  span = @search(signal, time)
  @bookmarks.put(signal.id, span)
  span
}

fn Tolerances.search(self, signal: Signal, time: Time) -> Span {
  claim result.has(time) and @of(signal).has_span(result)

  var span = as_defined(signal)
  if timeline.last(@changes, signal.id, 0, time) is some((since, tolerance)) {
    span.change = Change { time: since, tolerance }
  }

  if timeline.first(@changes, signal.id, time, units.max_time) is some((next, _)) {
    span.end = next - 1
  }

  span
}

// Goes through a signal's changes in order of time, which is far quicker than searching for each.
pub type Walk {
  pub readonly change: Change,
  next: Change?,
  rest: store.Iter<(Size, Time), Tolerance, store.OnDisk>,
}

// The walk starts at the change that's in force at `time`.
pub fn Tolerances.walk_from(self, signal: Signal, time: Time) -> Walk {
  var rest = @changes.all().under(signal.id).after((signal.id, time))
  next = rest.next().map(change_in)
  Walk { change: @span_at(signal, time).change, next, rest }
}

// Moves on to the next change, or returns false if there's none through `end`.
pub fn Walk.step(edit self, end: Time) -> Bool {
  next = @next else return false
  if next.time > end { return false }

  @change = next
  @next = @rest.next().map(change_in)
  true
}

fn change_in(row: store.IterRow<(Size, Time), Tolerance>) -> Change {
  Change { time: row.key().1, tolerance: row.value() }
}
