// Samples that arrive late, and the gaps that they close or leave open.
import tasks
import server/scenarios { power_loss, start }
import ../main { ask, send, send_datagram, with_server }

with scenarios

test "a delayed batch repairs the line, even if it lists its newest sample first" {
  with_server(() => {
    expect ask("DEFINE steam analog 0.5 60") == "OK"
    expect send(["steam 1 10 1 good", "steam 2 20 2.2 good", "steam 6 60 2 good"]) == "ACK 1 aaa"
    expect ask("CURVE steam 40 40 1") == "OK 1\n40 gap"

    expect send(["steam 5 50 3.1 good", "steam 4 40 4 good", "steam 3 30 2.9 good"]) == "ACK 1 aaa"
    expect ask("POINTS steam 0 99") == "OK 3\n10 1 start\n40 4 joined\n60 2 joined"
  })
}

test "batches that arrive at once, in any order, leave a switch with just its changes" {
  with_server(() => {
    expect ask("DEFINE pump switch 60") == "OK"
    parts = [
      ["pump 1 10 0 good", "pump 2 20 1 good"],
      ["pump 3 30 1 good", "pump 4 40 1 good"],
      ["pump 5 50 0 good", "pump 6 60 0 uncertain"],
    ]
    replies = simulate(only: [], () => tasks.map_index(3, i => send(parts[i], "plc-{i}")))
    expect replies.all(reply => reply == "ACK 1 aa")
    expect ask("POINTS pump 0 99") == "OK 3\n10 0 start\n20 1 joined\n50 0 joined"
    expect ask("CURVE pump 50 60 5") == "OK 3\n50 0\n55 gap\n60 uncertain"
  })
}

test "a late sample leaves a silence open if it's a microsecond too long" {
  with_server(() => {
    expect ask("DEFINE q analog 0.5 60") == "OK"
    expect send(["q 1 10 1 good", "q 3 130.000001 1 good"]) == "ACK 1 aa"
    expect ask("GAPS q 10 130") == "OK 1\n10 130.000001 missing 2 2"
    expect send(["q 2 70 1 good"]) == "ACK 1 a"
    expect ask("GAPS q 10 130") == "OK 1\n70 130.000001 silence"
    expect ask("AVERAGE q 0 999") == "OK 1 60"
  })
}

test "late samples under the wrong boot hold their gap open" {
  with_server(() => {
    expect ask("DEFINE b analog 0.5 60") == "OK"
    expect send(["b 1 10 0 good", "b 2 20 0 good", "b 5 50 0 good"]) == "ACK 1 aaa"
    expect send_datagram("BATCH 1 2\nb 3 30 0 good\nb 4 40 0 good") == "ACK 1 aa"
    expect send(["b 3 30 0 good", "b 4 40 0 good"]) == "ACK 1 cc"
    expect ask("GAPS b 10 50") == "OK 2\n20 30 restart\n40 50 restart"
    expect ask("AVERAGE b 0 99") == "OK 0 20"
  })
}

// ## Across a restart

test "gaps that close on either side of a restart leave one line" {
  with_server(() => {
    expect ask("DEFINE p analog 0.5 60", "before") == "OK"
    for n in [1, 3, 2, 9, 8, 5, 7] { expect send(["p {n} 180000000{n} 1 good"]) == "ACK 1 a" }
    shown = ["1", "1", "1", "gap", "1", "gap", "1", "1", "1"]
    expect ask("CURVE p 1800000001 1800000009 1", "before")
      == "OK 9\n{List.filled_by(9, i => "180000000{i + 1} {shown[i]}").join("\n")}"

    power_loss()
    start([])
    for n in [6, 4] { expect send(["p {n} 180000000{n} 1 good"]) == "ACK 1 a" }
    expect ask("GAPS p 1800000001 1800000009") == "OK 0"
    expect ask("AVERAGE p 1800000001 1800000009") == "OK 1 8"
    expect send(["p 2 1800000002 1 good"]) == "ACK 1 r"
  })
}

test "a backlog that comes newest first is compressed across a power failure" {
  with_server(() => {
    expect ask("DEFINE flat analog 0.5 60", "before") == "OK"
    for n in reverse 501..=1000 { expect send(["flat {n} {n} 5 good"]) == "ACK 1 a" }
    power_loss()
    start([])
    for n in reverse 1..=500 { expect send(["flat {n} {n} 5 good"]) == "ACK 1 a" }
    expect ask("POINTS flat 0 9999") == "OK 2\n1 5 start\n1000 5 joined"
    expect ask("AVERAGE flat 0 9999") == "OK 5 999"
  })
}

test "two long backlogs that came newest first are joined after a restart" {
  with_server(() => {
    expect ask("DEFINE p analog 0.5 60", "before") == "OK"
    for n in reverse 1..=100 {
      if n != 51 { expect send(["p {n} {n} 1 good"]) == "ACK 1 a" }
    }

    power_loss()
    start([])
    expect ask("GAPS p 1 100") == "OK 1\n50 52 missing 51 51"
    expect send(["p 51 51 1 good"]) == "ACK 1 a"
    expect ask("GAPS p 1 100") == "OK 0"
    expect ask("POINTS p 0 999") == "OK 4\n1 1 start\n50 1 joined\n52 1 joined\n100 1 joined"
    expect ask("RETUNE p 100 1") == "ERR recorded"
    expect send(["p 25 25 1 good", "p 75 75 1 good"]) == "ACK 1 rr"
  })
}
