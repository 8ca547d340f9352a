// What a controller reports, and when two reports have a gap between them.
must not panic

import ./segment { Point }
import ./units { Interval, Time, Value }

// A controller picks a new boot number whenever it starts its numbering again. Otherwise, sample 5
// from before a restart could pass for the neighbor of sample 6 from after it.
pub type Boot = u64
pub type Number = Int where it >= 0

pub type Quality = good | uncertain | bad

// Only a good reading has a value, so no other can be drawn.
pub type Reading = good(Value) | uncertain | bad

pub data Sample { boot: Boot, number: Number, time: Time, reading: Reading }

pub fn Sample.quality(self) -> Quality {
  match @reading {
    :good(_) => :good
    :uncertain => :uncertain
    :bad => :bad
  }
}

pub fn Sample.point(self) -> Point? {
  :good(value) = @reading else return none
  Point { time: @time, value }
}

pub type Gap =
  | missing(first: Number, last: Number)
  | restart  // The numbering started again, so there's no telling what was lost.
  | silence  // No number is missing, but the samples are too far apart.

pub fn gap_between(earlier: Sample, later: Sample, max_silence: Interval) -> Gap? {
  if later.boot != earlier.boot or later.number <= earlier.number { return :restart }
  if later.number - earlier.number > 1 { return :missing(earlier.number + 1, later.number - 1) }
  if later.time - earlier.time > max_silence { return :silence }
  none
}

// What became of a sample that was offered to a signal's history.
pub type Outcome =
  | added
  | repeated     // The history already accounts for it.
  | conflicting  // The history says something else about that time, and stays as it was.
