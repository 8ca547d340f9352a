// Samples that contradict each other, and clocks that are wrong.
import tasks
import server/scenarios { power_loss, start }
import ../main { ask, send, send_datagram, with_server }

with scenarios

// ## Two samples at one time

test "of a switch's two changes at one time, the second is refused and leaves a gap" {
  with_server(() => {
    expect ask("DEFINE pump switch 60") == "OK"
    lines = ["pump 1 10 0 good", "pump 2 20 1 good", "pump 3 20 0 good", "pump 4 30 0 good"]
    expect send(lines) == "ACK 1 aaca"
    expect send(lines) == "ACK 1 rrcr"
    expect ask("CURVE pump 15 30 5") == "OK 4\n15 0\n20 1\n25 gap\n30 0"
    expect ask("GAPS pump 0 99") == "OK 3\n0 10 unrecorded\n20 30 missing 3 3\n30 99 unrecorded"
  })
}

test "of two samples with one time, the second is refused even if it agrees or is a change" {
  with_server(() => {
    expect ask("DEFINE steam analog 0.5 60") == "OK"
    ties = ["steam 1 10 5 good", "steam 2 10 5 good", "steam 3 11 5 good", "steam 4 11 5 good"]
    expect send(ties) == "ACK 1 acac"
    expect ask("AVERAGE steam 0 99") == "OK none 0"

    expect ask("DEFINE pump switch 60") == "OK"
    lines = ["pump 1 10 0 good", "pump 2 20 0 good", "pump 3 20 1 good", "pump 4 30 1 good"]
    expect send(lines) == "ACK 1 aaca"
    expect ask("POINTS pump 0 99") == "OK 3\n10 0 start\n20 0 joined\n30 1 start"
  })
}

test "when controllers contradict each other at once, the one that's told `a` is the one kept" {
  with_server(() => {
    expect ask("DEFINE valve switch 60", "before") == "OK"
    replies =
      simulate(only: [], () => tasks.map_index(3, i => send(["valve 1 10 {i} good"], "plc-{i}")))
    expect replies.sorted() == ["ACK 1 a", "ACK 1 c", "ACK 1 c"]

    winner = replies.find("ACK 1 a") else panic("one was added")
    power_loss()
    start([])
    expect ask("POINTS valve 0 99") == "OK 1\n10 {winner} start"
  })
}

// ## Wrong clocks

test "a clock that's set back loses its samples, except at times that nothing covers" {
  with_server(() => {
    expect ask("DEFINE steam analog 0.5 60") == "OK"
    expect send(["steam 1 20 5 good", "steam 2 30 5 good", "steam 3 40 5 good"]) == "ACK 1 aaa"
    set_back = ["steam 4 15 9 good", "steam 5 25 9 good", "steam 6 35 5 good", "steam 7 45 5 good"]
    expect send(set_back) == "ACK 1 acca"
    expect send(set_back) == "ACK 1 rccr"
    expect ask("POINTS steam 0 99") == "OK 4\n15 9 start\n20 5 start\n40 5 joined\n45 5 start"
    expect ask("GAPS steam 0 99")
      == "OK 4\n0 15 unrecorded\n15 20 restart\n40 45 missing 4 6\n45 99 unrecorded"
  })
}

test "a clock that's set back within one batch breaks the line, and only a tie is refused" {
  with_server(() => {
    expect ask("DEFINE steam analog 0.5 60") == "OK"
    lines = ["steam 1 10 5 good", "steam 2 20 5 good", "steam 3 15 9 good", "steam 4 20 9 good"]
    expect send(lines) == "ACK 1 aaac"
    expect ask("POINTS steam 0 99") == "OK 3\n10 5 start\n15 9 start\n20 5 start"
  })
}

test "a stray sample inside a gap keeps late samples from closing it" {
  with_server(() => {
    expect ask("DEFINE steam analog 0.5 60") == "OK"
    expect send(["steam 1 10 5 good", "steam 3 30 5 good"]) == "ACK 1 aa"
    expect send(["steam 4 25 9 good"]) == "ACK 1 a"
    expect send(["steam 2 20 5 good"]) == "ACK 1 a"
    expect ask("GAPS steam 0 99")
      == "OK 4\n0 10 unrecorded\n20 25 missing 3 3\n25 30 restart\n30 99 unrecorded"
  })
}

test "stray samples that cover a gap shut out the late ones that belong there" {
  with_server(() => {
    expect ask("DEFINE steam analog 0.5 60") == "OK"
    expect send(["steam 1 10 5 good", "steam 5 50 5 good"]) == "ACK 1 aa"
    expect send(["steam 6 15 9 good", "steam 7 45 9 good"]) == "ACK 1 aa"
    expect send(["steam 2 20 5 good", "steam 3 30 5 good", "steam 4 40 5 good"]) == "ACK 1 ccc"
    expect ask("AVERAGE steam 0 99") == "OK 9 30"
  })
}

test "samples dated in the future shut out the real ones for the time that they cover" {
  with_server(() => {
    expect ask("DEFINE steam analog 0.5 60") == "OK"
    expect send_datagram("BATCH 1 2\nsteam 1 9000000000 9 good\nsteam 2 9000000060 9 good")
      == "ACK 1 aa"
    real = ["steam 1 8999999990 5 good", "steam 2 9000000030 5 good", "steam 3 9000000070 5 good"]
    expect send(real) == "ACK 1 aca"
  })
}
