import ../signals { Kind }
import ../testing/states { ask, example }
import ../testing/twins { PageSize, twins }
import ../units { format }

test "CURVE redraws a signal at regular times, in pages" {
  expect ask(example(), "CURVE steam 5 125 15")
    == ["OK 9", "5 gap", "20 5", "35 9", "50 6", "65 gap", "80 0", "95 bad", "110 2", "125 gap"]
  expect ask(example(), "CURVE pump 25 26 0.000001", 2)
    == ["OK 2 more 25.000002", "25 0", "25.000001 1"]
}

// ## Generated samples

type Step = Int where 1 <= it <= 9

test "CURVE lists each step once, over any period and in pages of any size" (
  seed: u32,
  size: PageSize,
  step: Step,
) {
  both = twins(seed, each(Kind.analog(4), Kind.switch))
  curve = List.filled_by(both.periods[0].to + 3, time => match both.model.reading_at(time) {
    some(:good(value)) => "{format(time)} {format(value)}"
    some(:uncertain) => "{format(time)} uncertain"
    some(:bad) => "{format(time)} bad"
    none => "{format(time)} gap"
  })

  for period in both.periods {
    rows = both.all_pages(:curve(step), period, size)
    expect rows == curve[period.from..=period.to].chunks(step).map(chunk => copy chunk[0])
  }
}
