// Sets up a State, and talks to it in the protocol's words, with no server or disk.
import ../batches { Verdict }
import ../history { History }
import ../intake { record_lines }
import ../queries { default_page_size }
import ../requests { Question }
import ../signals { Signal }
import ../state { State, state_of }
import ../units { Period }

// Each definition is what follows the word DEFINE. The lines are then sent as one batch.
pub fn state_with(definitions: [Str], lines: [Str] = []) -> State {
  var state = State()
  for words in definitions {
    :define(name, definition) = requests.parse("DEFINE {words}") else panic("it's a definition")
    state.define(name, definition)
  }

  send(edit state, lines)
  state
}

// Records one batch, all of whose samples have to be added.
pub fn send(edit state: State, lines: [Str], boot: Int = 1) {
  expect record_lines(edit state, lines, boot) == List.filled(lines.size, Verdict.read(:added))
}

pub fn ask(state: State, request: Str, page_size: Int = default_page_size) -> List<Text> {
  :query(query) = requests.parse(request) else panic("it's a query")
  queries.answer(state, query, page_size).lines().map(line => copy line)
}

// Like `ask`, for a history that the test has built itself. The reply is one text.
pub fn ask_history(
  history: History,
  signal: Signal,
  period: Period,
  question: Question,
  page_size: Int = default_page_size,
) -> Text {
  queries.answer(state_of(signal, history), :about("flow", period, question), page_size)
}

// The time or the value in one column of a reply's row.
pub fn number_in(row: Str, column: Int) -> Int {
  units.parse(row.words().list()[column]) else panic("it's a number")
}

pub const steam_and_pump: List<Text> = ["steam analog 0.5 60", "pump switch 60"]

// Steam rises and falls, loses samples 6 and 7, and then has a spell of bad quality.
pub fn example() -> State {
  state_with(steam_and_pump, [
    "steam 1 10 0 good",
    "steam 2 20 5.2 good",
    "steam 3 30 10 good",
    "steam 4 40 7.9 good",
    "steam 5 50 6 good",
    "steam 8 80 0 good",
    "steam 9 90 0 bad",
    "steam 10 100 0 bad",
    "steam 11 110 2 good",
    "steam 12 120 2 good",
    "pump 1 10 0 good",
    "pump 2 20 0 good",
    "pump 3 25.000001 1 good",
    "pump 4 30 1 good",
  ])
}
