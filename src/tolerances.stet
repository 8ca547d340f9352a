// Which tolerance each signal has at each time. Its definition counts as a change at time 0, unless
// a stored one has replaced that.
import server/store
import ./signals { Signal }
import ./timeline { Timeline }
import ./units { Time, Tolerance }

// A tolerance that's in force from `time`, inclusive, until the signal's next change.
pub data Change { time: Time, tolerance: Tolerance }

pub type Tolerances {
  changes: Timeline<Tolerance> = store.Table(),
  // Each signal's last row in `changes`. It spares most samples a search on disk.
  latest: store.Table<Size, Change> = store.Table(),
}

pub Tolerances is store.Tables

pub fn Tolerances.new() -> Tolerances { Tolerances {} }

fn defined(signal: Signal) -> Change {
  Change { time: 0, tolerance: signal.definition.kind.tolerance() }
}

// This replaces any change that has the same time.
pub fn Tolerances.set(edit self, signal: Signal, change: Change) {
  @changes.put((signal.id, change.time), change.tolerance)
  if @last(signal).time <= change.time { @latest.put(signal.id, change) }
}

fn Tolerances.last(self, signal: Signal) -> Change { @latest.get(signal.id) else defined(signal) }

// Whether the signal has any change but its defined tolerance at time 0.
pub fn Tolerances.is_retuned(self, signal: Signal) -> Bool { @last(signal) != defined(signal) }

// The latest change that isn't after `time`.
pub fn Tolerances.in_force(self, signal: Signal, time: Time) -> Change {
  last = @last(signal)
  if last.time <= time { return last }

  (since, tolerance) = timeline.last(@changes, signal.id, 0, time) else return defined(signal)
  Change { time: since, tolerance }
}

// The earliest change that's after `time`.
pub fn Tolerances.after(self, signal: Signal, time: Time) -> Change? {
  if @last(signal).time <= time { return none }

  (since, tolerance) = try timeline.first(@changes, signal.id, time, units.max_time)
  Change { time: since, tolerance }
}
