// Chooses the order in which a batch's samples are added. That's oldest first, except where they
// carry on a backlog that's coming newest first, and so belong to a line's back door.
//
// The order only ever decides which points are kept. Samples that could get in each other's way are
// always added oldest first, so that the same ones are refused.
import ./history { History }
import ./samples { Sample }
import ./signals { Signal }

// A sample, and its position in its batch.
pub data Line { position: Size, sample: Sample }

// `lines` are one signal's, in order of time. Those with the same time stay in the order they have.
pub fn arrange(history: History, signal: Signal, edit lines: [Line]) {
  if signal.definition.kind is :switch { return }  // It keeps the same points in any order.

  // Most batches come in order, and this spares them a search.
  if history.recent_stretch(signal) is some(recent) and are_numbered_on(recent.last, lines) {
    return
  }

  var start = 0
  while lines.size - start > 1
      and history.stretches_around(signal, lines[start].sample.time) is (earlier, some(later)) {
    end = start + lines[start..].partition_point(line => line.sample.time < later.first.time)
    if is_backlog(earlier?.last, lines[start..end], later.first) {
      lines[start..end].sort_by(line => -line.sample.time)
    }

    start = end
  }
}

// Whether the lines lead up to `next` without contradicting each other, and none goes on from
// `previous`. Those two are the ends of the gap that they fall in.
fn is_backlog(previous: Sample?, lines: [Line], next: Sample) -> Bool {
  goes_on = previous is some(end) and lines.any(line => is_next_number(end, line.sample))
  is_next_number(lines[lines.size - 1].sample, next)
    and not goes_on
    and every i in 1..lines.size { are_in_step(lines[i - 1].sample, lines[i].sample) }
}

fn are_numbered_on(previous: Sample, lines: [Line]) -> Bool {
  every i in 0..lines.size {
    is_next_number(if i == 0 { previous } else { lines[i - 1].sample }, lines[i].sample)
  }
}

fn is_next_number(earlier: Sample, later: Sample) -> Bool {
  later.boot == earlier.boot and later.number - earlier.number == 1
}

// Whether the numbers rise, or one sample was listed twice.
fn are_in_step(earlier: Sample, later: Sample) -> Bool {
  earlier.number < later.number or (earlier.number == later.number and earlier.time == later.time)
}
