// What an engineer says about a signal before its samples arrive.
import ./units { Interval, Tolerance }

const max_name_size = 128

const name_characters =
  ascii_set_where(c => c is 'a'..='z' | 'A'..='Z' | '0'..='9' | '.' | '_' | '-' | '/' | ':')

pub type Name = Text
  where 1 <= it.size <= max_name_size and it.bytes.all(byte => name_characters.has(byte))

// An analog signal is redrawn with straight lines, and a switch holds each value until the next.
pub type Kind = analog(Tolerance) | switch

pub data Definition {
  kind: Kind,
  max_silence: Interval,  // Samples that are further apart than this have a gap between them.
}
