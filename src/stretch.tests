import ./samples { Number, Reading }
import ./signals { Change }

const steam = Definition { kind: :analog(1), max_silence: 15 }
const pump = Definition { kind: :switch, max_silence: 15 }
const unchanged = Span { change: Change { time: 0, tolerance: 1 }, end: units.max_time }

fn sample(number: Number, reading: Reading) -> Sample {
  Sample { boot: 1, number, time: number * 10, reading }
}

fn joined(definition: Definition, earlier: Stretch, later: Stretch) -> Joint {
  earlier.join(later, definition, unchanged, :forward) else panic("they're neighbors")
}

test "a line breaks at a missing number, a restart, a silence or a change of quality" {
  start = Stretch(sample(1, :good(0)))
  next = sample(2, :good(0))
  growth = each(Growth.all)
  span = each(unchanged, Span { ..unchanged, end: 15 })
  expect start.join(Stretch(Sample { ..next, time: 25 }), steam, span, growth) is not none

  stranger = each(
    Sample { ..next, number: 3 },
    Sample { ..next, number: 1 },
    Sample { ..next, boot: 2 },
    Sample { ..next, time: 26 },
    Sample { ..next, reading: :uncertain },
    Sample { ..next, reading: :bad },
  )
  expect start.join(Stretch(stranger), steam, span, growth) is none
}

test "a switch keeps the point where it resumed only if that was a change" {
  later = joined(pump, Stretch(sample(2, :good(1))), Stretch(sample(3, :good(1)))).stretch
  expect joined(pump, Stretch(sample(1, :good(1))), later).later_start is none
  expect joined(pump, Stretch(sample(1, :good(0))), later).later_start == later.first.point()
}
