// Sets up a State, and talks to it in the protocol's words, with no server or disk.
import ../batches { Verdict }
import ../intake { record_lines }
import ../queries { default_page_size }
import ../requests
import ../state { State }
import ../units

// Each definition is what follows the word DEFINE. The lines are then sent as one batch.
pub fn state_with(definitions: [Str], lines: [Str] = []) -> State {
  var state = State()
  for words in definitions {
    :define(name, definition) = requests.parse("DEFINE {words}") else panic("it's a definition")
    state.define(name, definition)
  }

  send(edit state, lines)
  state
}

// Records one batch, all of whose samples have to be added.
pub fn send(edit state: State, lines: [Str], boot: Int = 1) {
  expect record_lines(edit state, lines, boot) == List.filled(lines.size, Verdict.read(:added))
}

pub fn ask(state: State, request: Str, page_size: Int = default_page_size) -> List<Text> {
  :query(query) = requests.parse(request) else panic("it's a query")
  queries.answer(state, query, page_size).lines().map(line => copy line)
}

// The time or the value in one column of a reply's row.
pub fn number_in(row: Str, column: Int) -> Int {
  units.parse(row.words().list()[column]) else panic("it's a number")
}
