// The values that an engineer reads back. answers/ has each command's other tests.
import server/scenarios
import ../main { ask, send, with_server }

with scenarios

test "a switch may have any values, and its average weighs each by its time" {
  with_server(() => {
    expect ask("DEFINE v switch 60") == "OK"
    lines = ["v 1 0 0 good", "v 2 10 2 good", "v 3 20 2 good", "v 4 40 -1 good", "v 5 50 -1 good"]
    expect send(lines) == "ACK 1 aaaaa"
    expect ask("POINTS v 0 99") == "OK 4\n0 0 start\n10 2 joined\n40 -1 joined\n50 -1 joined"
    expect ask("AVERAGE v 0 99") == "OK 1 50"
  })
}

test "below zero too, CURVE rounds down and AVERAGE to the nearest millionth" {
  with_server(() => {
    expect ask("DEFINE d analog 0 60") == "OK"
    expect send(["d 1 0 0 good", "d 2 3 -1 good"]) == "ACK 1 aa"
    expect ask("CURVE d 1 2 1") == "OK 2\n1 -0.333334\n2 -0.666667"
    expect ask("AVERAGE d 0 2") == "OK -0.333333 2"
  })
}
