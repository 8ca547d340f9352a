// A made-up controller and an unreliable network, for comparing a History with the samples that it
// was given.
import random
import ../history { History }
import ../samples { Boot, Reading, Sample }
import ../signals { Change, Definition, Kind, Signal }
import ../units { Time }

const max_silence = 6

// A generated signal moves by up to 6 at each sample, so these range from exact to loose.
pub type SmallTolerance = Int where 0 <= it <= 12

pub fn signal_of(kind: Kind, id: Size = 1) -> Signal {
  Signal { id, definition: Definition { kind, max_silence } }
}

pub data Plant {
  signal: Signal,
  history: History,
  received: List<Sample>,  // in order of time, and without repeats
  end: Time,               // later than all of them
}

// Samples that are mostly good and regular, with some faults, restarts and silences.
pub fn generate(edit rng: random.Rng, kind: Kind, scale: Int = 1) -> List<Sample> {
  var made = List<Sample>(), boot: Boot = 0, number = 0, time = 0, value = 0, fault: Reading? = none
  for _ in 0..rng.below(60) {
    number += 1
    time += 1 + rng.below(if rng.below(15) == 0 { 3 * max_silence } else { max_silence })
    if rng.below(25) == 0 {
      boot += 1
      if rng.below(2) == 0 { number = 0 }
    }

    match kind {
      :analog(_) => value += rng.below(13) - 6
      :switch => if rng.below(3) == 0 { value = 1 - value }
    }

    match rng.below(24) {
      0 => fault = :bad
      1 => fault = :uncertain
      2..=12 => fault = none
      else => {}
    }

    made.push(Sample { boot, number, time, reading: fault else :good(value * scale) })
  }

  made
}

// Loses, repeats and delays some of the samples.
pub fn transmit(edit rng: random.Rng, sent: [Sample]) -> List<Sample> {
  var prompt = List<Sample>(), late = List<Sample>()
  odds = 3 + rng.below(20)
  for sample in sent {
    match rng.below(odds) {
      0 | 1 => late.push(sample)
      2 => {
        prompt.push(sample)
        late.push(sample)
      }
      3 => {}
      else => prompt.push(sample)
    }
  }

  rng.shuffle(edit late)
  prompt + late
}

// Delivers a few samples from anywhere, and the rest outward from those, in both directions at
// once.
pub fn spread(edit rng: random.Rng, sent: [Sample]) -> List<Sample> {
  var arrivals = List<Sample>(), unsent = copy sent
  while not unsent.is_empty() {
    beside = unsent.filter(sample => arrivals.any(seen => (seen.number - sample.number).abs() == 1))
    choices = if beside.is_empty() or rng.below(15) == 0 { unsent } else { beside }
    next = choices[rng.below(choices.size)]
    arrivals.push(next)
    unsent.retain(sample => sample != next)
  }

  arrivals
}

// Slips in altered copies of some samples, which may arrive before the originals or after them.
pub fn contradict(edit rng: random.Rng, take arrivals: List<Sample>) -> List<Sample> {
  for _ in 0..rng.below(arrivals.size / 2 + 1) {
    var stranger = arrivals[rng.below(arrivals.size)]
    nudge = rng.below(13) - 6
    match rng.below(8) {
      0 => stranger.boot += 1
      1 => stranger.number = max(stranger.number + nudge, 0)
      2 | 3 => stranger.time = max(stranger.time + nudge, 0)
      4 => stranger.reading = if nudge < 0 { :bad } else { :uncertain }
      else => stranger.reading = :good((stranger.point()?.value else 0) + nudge)
    }

    arrivals.insert(rng.below(arrivals.size + 1), stranger)
  }

  arrivals
}

pub type Event = sample(Sample) | change(Change)

// Slips in changes of tolerance, on and between the samples' times. Many are planned before any
// sample arrives, and the rest come at any moment, so some of them are too late.
pub fn retune(edit rng: random.Rng, arrivals: [Sample]) -> List<Event> {
  var events = arrivals.map(sample => Event.sample(sample))
  for _ in 0..=rng.below(arrivals.size / 2 + 1) {
    near = rng.choice(arrivals)?.time else 0
    change = Change { time: max(near + rng.below(5) - 2, 0), tolerance: 4 * rng.below(4) }
    events.insert(if rng.below(2) == 0 { 0 } else { rng.below(events.size + 1) }, :change(change))
  }

  events
}

// Samples that are late, or newest first, or contradicted, with changes among them.
pub fn eventful(edit rng: random.Rng, kind: Kind) -> List<Event> {
  sent = generate(edit rng, kind)
  var arrivals = if rng.below(2) == 0 { transmit(edit rng, sent) } else { spread(edit rng, sent) }

  if rng.below(2) == 0 { arrivals = contradict(edit rng, arrivals) }
  retune(edit rng, arrivals)
}

// A history of just the signals on either side, which mustn't show through.
pub fn surroundings(edit rng: random.Rng, kind: Kind, scale: Int = 1) -> History {
  var history = History()
  for id in [0, 2] {
    for sample in generate(edit rng, kind, scale).first_items(5) {
      _ = history.add(signal_of(kind, id), sample)
    }

    if kind is :analog(_) {
      expect history.retune(signal_of(kind, id), Change { time: 100, tolerance: 99 })
    }
  }

  history
}

// Each value is a small multiple of `scale`.
pub fn run(seed: u32, kind: Kind, scale: Int = 1) -> Plant {
  var rng = random.new(seed)
  var history = surroundings(edit rng, kind, scale)
  signal = signal_of(kind)
  var received = List<Sample>()
  sent = generate(edit rng, kind, scale)
  for sample in transmit(edit rng, sent) {
    expect history.add(signal, sample) == if received.has(sample) { :repeated } else { :added }
    received.push_unique(sample)
  }

  received.sort_by(sample => sample.time)
  Plant { signal, history, received, end: (sent.last()?.time else 0) + 3 }
}

// Whether nothing is known to have happened between two samples.
pub fn have_no_gap(earlier: Sample, later: Sample) -> Bool {
  earlier.boot == later.boot
    and earlier.number + 1 == later.number
    and later.time <= earlier.time + max_silence
}

// Whether two samples have no gap between them, and the same quality.
pub fn are_neighbors(earlier: Sample, later: Sample) -> Bool {
  have_no_gap(earlier, later)
    and ((earlier.reading, later.reading) is (:good(_), :good(_))
      or earlier.reading == later.reading)
}

// Whether a line should cover all the time from `from` to `to`, which has no sample inside it.
pub fn Plant.has_line(self, from: Int, to: Int) -> Bool {
  for i in 1..@received.size {
    (earlier, later) = (@received[i - 1], @received[i])
    if earlier.time <= from and to <= later.time {
      return are_neighbors(earlier, later) and earlier.reading is :good(_)
    }
  }

  false
}
