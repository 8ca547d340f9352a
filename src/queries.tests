// Each command's own tests are in answers/.
import ./testing/states { ask, example }

test "a query is rejected for a signal that isn't defined, or a period that runs backward" {
  expect ask(example(), "POINTS oil 0 1") fails Rejection.undefined
  request = each("POINTS steam 2 1", "POINTS steam 1", "POINTS steam 1 2 3", "CURVE steam 1 2 0")
  expect ask(example(), request) fails Rejection.arguments
}
