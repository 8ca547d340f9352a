import random
import ./history { History }
import ./samples { Sample }
import ./testing/plant { signal_of }

const end = 600

// A few samples are lost, and the rest come in runs that go either way, in any order.
fn arrivals(edit rng: random.Rng) -> List<Size> {
  var numbers = List.filled_by(end, number => Size(number))
  for _ in 0..rng.below(5) { _ = numbers.remove(rng.below(numbers.size)) }

  var runs = List<List<Size>>()
  for run in numbers.chunks(1 + rng.below(each(1, 4, 80))) {
    runs.push(if rng.below(4) == 0 { copy run } else { run.reversed() })
  }

  rng.shuffle(edit runs)
  runs.flat_map(run => run)
}

fn covered_periods(history: History, signal: Signal) -> List<Period> {
  var periods = List<Period>()
  history.visit_stretches(signal, Period { from: 0, to: end }, stretch => {
    periods.push(Period { from: stretch.first.time, to: stretch.last.time })
    :go_on
  })

  periods
}

test "a walk that skips a stretch's scars misses no stretch" (seed: u32) {
  signal = signal_of(:switch)
  var rng = random.new(seed), history = History()
  numbers = arrivals(edit rng)
  for number in numbers {
    _ = history.add(signal, Sample { boot: 1, number, time: number, reading: :good(1) })
  }

  periods = covered_periods(history, signal)
  expect periods.flat_map(it => List.filled_by(it.to - it.from + 1, i => Size(it.from + i)))
    == numbers.sorted()
}

// A History in memory has no removed rows, so this notes for itself where each would be.
test "a leg never leads a search into a stretch that has many removed rows" (seed: u32) {
  signal = signal_of(:switch)
  var rng = random.new(seed), history = History(), removed = List<Time>()
  for number in arrivals(edit rng) {
    if history.stretch_through(signal, number + 1)?.first.time == number + 1 {
      removed.push(number + 1)
    }

    sample = Sample { boot: 1, number, time: number, reading: :good(1) }
    for id in [0, 1] { expect history.add(signal_of(:switch, id), sample) == :added }
    if rng.below(20) > 0 { continue }

    starts = covered_periods(history, signal)
      .filter(period => removed.count(time => period.from < time <= period.to) >= many_scars)
      .map(period => period.from)
    for time in [number, number + 1, rng.below(end), rng.below(end)] {
      leg = history.signposts.leg_at(signal, time)
      expect leg.start == starts.last_where(start => start <= time) and time <= leg.end
      expect not starts.any(start => time < start <= leg.end)
    }
  }

  expect history.signposts.signs.count_under(signal.id) <= removed.size / many_scars
}

fn Signposts.steps_from(self, key: (Size, Time)) -> Int {
  if @signs.get(key) is some(:see(other)) { 1 + @steps_from((key.0, other)) } else { 0 }
}

test "stretches that are joined one after another leave no long chain of signposts" {
  signal = signal_of(:switch)
  size = many_scars + 2
  seams = List.filled_by(20, i => i * size)
  rest = List.filled_by(20 * size, number => number).filter(number => not seams.has(number))
  var history = History()
  for number in rest.reversed() + each(seams, seams.reversed()) {
    expect history.add(signal, Sample { boot: 1, number, time: number, reading: :bad }) == :added
  }

  steps = history.signposts.signs.all().keys().map(key => history.signposts.steps_from(key))
  expect steps.sorted() == [0] + List.filled(19, 1)
}
