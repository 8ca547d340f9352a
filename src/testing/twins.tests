// Gives a History and a Model the same samples, so that a test can compare their answers.
import random
import ../history { History }
import ../queries { default_page_size }
import ../requests { Question }
import ../signals { Kind, Signal }
import ../units { Period }
import ./model { Model }
import ./plant { Event }
import ./states { ask_history }

pub type PageSize = Int where 1 <= it <= 8

pub data Twins { history: History, signal: Signal, model: Model, periods: List<Period> }

// What befalls the samples, besides being lost, repeated and delayed.
pub type Trouble = contradicted | retuned

// A history and a model that were given the same samples and changes, and some periods to ask them
// about. Each period's edges are on a sample or a change, or just beside one.
pub fn twins(seed: u32, kind: Kind, trouble: Trouble = :contradicted) -> Twins {
  var rng = random.new(seed), expected = Model(kind), edges: List<Int> = [0]
  var history = plant.surroundings(edit rng, kind)
  signal = plant.signal_of(kind)
  sent = plant.generate(edit rng, kind)
  transmitted = plant.transmit(edit rng, sent)
  events = match trouble {
    :contradicted => plant.contradict(edit rng, transmitted).map(sample => Event.sample(sample))
    :retuned => plant.retune(edit rng, transmitted)
  }

  for event in events {
    time = match event {
      :sample(sample) => {
        expect history.add(signal, sample) == expected.add(sample)
        sample.time
      }
      :change(change) => {
        expect history.retune(signal, change) == expected.retune(change)
        change.time
      }
    }

    edges.extend([max(time - 1, 0), time, time + 1])
  }

  Twins { history, signal, model: expected, periods: periods_between(edit rng, edges) }
}

fn periods_between(edit rng: random.Rng, edges: [Int]) -> List<Period> {
  var periods: List<Period> = [Period { from: 0, to: edges.max() else 0 }]
  for _ in 0..12 {
    (a, b) = (edges[rng.below(edges.size)], edges[rng.below(edges.size)])
    periods.push(Period { from: min(a, b), to: max(a, b) })
    periods.push(Period { from: a, to: a + rng.below(3) })
  }

  periods
}

pub fn Twins.ask(self, question: Question, period: Period, size: Int = default_page_size) -> Text {
  ask_history(@history, @signal, period, question, size)
}

// Follows a listing from page to page, as README.md tells a client to.
pub fn Twins.all_pages(self, question: Question, period: Period, size: PageSize) -> List<Text> {
  var rows = List<Text>(), from = period.from
  loop {
    reply = @ask(question, Period { ..period, from }, size).lines().map(line => copy line)
    page = reply[1..]
    expect page.size <= size + 1
    rows.extend(page)
    if reply[0] == "OK {page.size}" { return rows }

    word = reply[0].strip_prefix("OK {page.size} more ") else panic("the header counts the rows")
    next = units.parse(word) else panic("it's a time")
    expect page.size >= size and from < next <= period.to
    from = next
  }
}
