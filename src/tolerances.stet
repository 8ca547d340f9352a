// Which tolerance each signal has at each time. Its definition counts as a change at time 0, unless
// a stored one has replaced that.
import server/store
import ./signals { Change, Signal }
import ./timeline { Timeline }
import ./units { Time, Tolerance }

// The time for which a change is in force, which is through `end`.
pub data Span { change: Change, end: Time }

pub fn Span.has(self, time: Time) -> Bool { @change.time <= time <= @end }

pub type Tolerances {
  changes: Timeline<Tolerance> = store.Table(),
  // For each signal that has a row in `changes`, the span that a sample or a change last fell in.
  // It spares most samples a search on disk.
  bookmarks: store.Table<Size, Span> = store.Table(),
}

pub Tolerances is store.Tables

pub fn Tolerances.new() -> Tolerances { Tolerances {} }

// The span of a signal that's never been retuned.
fn as_defined(signal: Signal) -> Span {
  change = Change { time: 0, tolerance: signal.definition.kind.tolerance() }
  Span { change, end: units.max_time }
}

// This replaces any change that has the same time.
pub fn Tolerances.set(edit self, signal: Signal, change: Change) {
  end = @span_at(signal, change.time).end
  @changes.put((signal.id, change.time), change.tolerance)
  @bookmarks.put(signal.id, Span { change, end })
}

// Whether the signal has any change but its defined tolerance at time 0.
pub fn Tolerances.is_retuned(self, signal: Signal) -> Bool {
  @span_at(signal, 0) != as_defined(signal)
}

pub fn Tolerances.span_at(self, signal: Signal, time: Time) -> Span {
  bookmarked = @bookmarks.get(signal.id) else return as_defined(signal)
  if bookmarked.has(time) { bookmarked } else { @search(signal, time) }
}

// Like `span_at`, but this moves the bookmark there.
pub fn Tolerances.turn_to(edit self, signal: Signal, time: Time) -> Span {
  bookmarked = @bookmarks.get(signal.id) else return as_defined(signal)
  if bookmarked.has(time) { return bookmarked }

  span = @search(signal, time)
  @bookmarks.put(signal.id, span)
  span
}

fn Tolerances.search(self, signal: Signal, time: Time) -> Span {
  var span = as_defined(signal)
  if timeline.last(@changes, signal.id, 0, time) is some((since, tolerance)) {
    span.change = Change { time: since, tolerance }
  }

  if timeline.first(@changes, signal.id, time, units.max_time) is some((next, _)) {
    span.end = next - 1
  }

  span
}

// Goes through a signal's changes in order of time, which is far quicker than searching for each.
pub type Walk {
  pub readonly change: Change,
  next: Change?,
  rest: store.Iter<(Size, Time), Tolerance, store.OnDisk>,
}

// The walk starts at the change that's in force at `time`.
pub fn Tolerances.walk_from(self, signal: Signal, time: Time) -> Walk {
  var rest = @changes.all().under(signal.id).after((signal.id, time))
  next = rest.next().map(change_in)
  Walk { change: @span_at(signal, time).change, next, rest }
}

// Moves on to the next change, or returns false if there's none through `end`.
pub fn Walk.step(edit self, end: Time) -> Bool {
  next = @next else return false
  if next.time > end { return false }

  @change = next
  @next = @rest.next().map(change_in)
  true
}

fn change_in(row: store.IterRow<(Size, Time), Tolerance>) -> Change {
  Change { time: row.key().1, tolerance: row.value() }
}
