import ./queries
import ./requests
import ./units

fn state_with(definition: Str) -> State {
  :define(name, defined) = requests.parse("DEFINE {definition}") else panic("it's a definition")
  var state = State()
  state.define(name, defined)
  state
}

// Records one batch, all of whose samples have to be added.
fn send(edit state: State, lines: [Text]) {
  batch = batches.parse("BATCH 1 1\n{lines.join("\n")}") else panic("it has a header")
  expect record(edit state, batch.reports) == List.filled(lines.size, Verdict.read(:added))
}

// Each batch lists its own samples oldest first.
fn send_newest_first(edit state: State, lines: [Text], batch_size: Int) {
  for batch in lines.reversed().chunks(batch_size) { send(edit state, batch.reversed()) }
}

fn ask(state: State, request: Str) -> List<Text> {
  :query(query) = requests.parse(request) else panic("it's a query")
  queries.answer(state, query).lines().map(line => copy line)
}

fn drawn_at(state: State, name: Str, time: Int) -> Int {
  row = ask(state, "CURVE {name} {time} {time} 1")[1]
  units.parse(row.words().list()[1]) else panic("there's a line at that time")
}

test "a flat backlog that comes newest first keeps at most four points" {
  var state = state_with("flat analog 0.5 60")
  lines = List.filled_by(1000, i => "flat {i + 1} {i + 1} 5 good")
  send_newest_first(edit state, lines, each(1, 10))

  points = ask(state, "POINTS flat 0 9999")[1..]
  expect points.size <= 4
  expect points.first() == "1 5 start" and points.last() == "1000 5 joined"
  expect ask(state, "AVERAGE flat 0 9999") == ["OK 5 999"]
}

test "a backlog is compressed while live samples go on arriving" {
  var state = state_with("ramp analog 0 60"), numbers = List.filled_by(100, i => i + 1)
  for i in 0..100 { numbers.extend([201 + i, 200 - i]) }
  for n in numbers { send(edit state, ["ramp {n} {n} {2 * n} good"]) }

  expect ask(state, "POINTS ramp 0 999")[1..].size <= 4
  expect ask(state, "GAPS ramp 1 300") == ["OK 0"]
  expect ask(state, "CURVE ramp 150 150 1") == ["OK 1", "150 300"]
}

test "a wave keeps about as few points newest first as in order" {
  values = List.filled_by(3600, i => (80.0 + 5.0 * (F64(i + 1) / 300.0).sin()).to_fixed(3))
  lines = List.filled_by(3600, i => "wave {i + 1} {i + 1} {values[i]} good")
  var in_order = state_with("wave analog 0.05 60"), backward = state_with("wave analog 0.05 60")
  batch_size = each(1, 10, 60)
  for batch in lines.chunks(batch_size) { send(edit in_order, batch) }
  send_newest_first(edit backward, lines, batch_size)

  expect ask(in_order, "POINTS wave 0 9999")[0] == "OK 33"
  expect ask(backward, "POINTS wave 0 9999")[1..].size <= 45
  for i, value in values {
    sample = units.parse(value) else panic("it's a decimal")
    expect (drawn_at(backward, "wave", i + 1) - sample).abs() <= 50_000
  }
}

test "a line that's stretched at both ends stays near the samples in its middle" {
  var state = state_with("both analog 1 60")
  send(edit state, ["both 3 30 0 good", "both 4 40 0.9 good", "both 5 50 0 good"])
  send(edit state, ["both 2 20 -0.2 good"])
  send(edit state, ["both 6 60 -0.2 good"])
  expect -100_000 <= drawn_at(state, "both", 40) <= 1_900_000
}
