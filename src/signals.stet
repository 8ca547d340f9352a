// What an engineer says about a signal before its samples arrive.
import ./segment { Point }
import ./units { Interval, Time, Tolerance, Value }

const max_name_size = 128

const name_characters =
  ascii_set_where(c => c is 'a'..='z' | 'A'..='Z' | '0'..='9' | '.' | '_' | '-' | '/' | ':')

pub type Name = Text
  where 1 <= it.size <= max_name_size and it.bytes.all(byte => name_characters.has(byte))

// An analog signal is redrawn with straight lines, and a switch holds each value until the next.
pub type Kind = analog(Tolerance) | switch

pub fn Kind.tolerance(self) -> Tolerance {
  match self {
    :analog(tolerance) => tolerance
    :switch => 0
  }
}

// A switch has no tolerance to change.
pub fn Kind.tuned_to(self, tolerance: Tolerance) -> Kind {
  if self is :switch { :switch } else { :analog(tolerance) }
}

// The redrawn value at a time between two neighboring points.
pub fn Kind.redraw(self, from: Point, to: Point, time: Time) -> Value {
  require from.time <= time <= to.time

  // The curve goes through the kept points.
  claim if time == to.time { result == to.value }
  claim if time == from.time and time < to.time { result == from.value }

  if time == to.time { return to.value }
  match self {
    :analog(_) => segment.value_at(from, to, time)
    :switch => from.value
  }
}

pub data Definition {
  kind: Kind,
  max_silence: Interval,  // Samples that are further apart than this have a gap between them.
}

// The id stands for the name in the key of each stored point, where a name would take more room.
pub data Signal { id: Size, definition: Definition }

// A tolerance that's in force from `time`, inclusive, until the signal's next change.
pub data Change { time: Time, tolerance: Tolerance }
