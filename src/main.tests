// These tests run the real main on a simulated network, disk and clock.
import sim
import tasks
import server/scenarios {
  checkpoint, power_loss, send_sigterm, set_disk_fault, start, udp_connect_to, wait, write_bytes,
}

with scenarios

fn with_server(scenario: fn()) {
  settings = ["--controllers", "127.0.0.1:8091", "--engineers", "127.0.0.1:8090"]
  scenarios.run(main, settings: settings, scenario)
}

// Sends one datagram from the named controller. The reply is empty if there wasn't one.
fn send_datagram(text: Str, controller: Str = "controller") -> Text {
  udp_connect_to(controller, 8091)
  write_bytes(controller, text, 10s).bytes().utf8_lossy().trim_end()
}

fn send(lines: [Str], controller: Str = "controller") -> Text {
  send_datagram("BATCH 1 1\n{lines.join("\n")}\n", controller)
}

// Sends a request on the named connection. The reply is empty if there wasn't one.
fn ask(request: Str, engineer: Str = "engineer") -> Text {
  write_bytes(engineer, "{request}\n", 10s).bytes().utf8_lossy().trim_end()
}

test "a definition outlasts a power failure, and can be repeated but not changed" {
  with_server(() => {
    expect ask("DEFINE steam analog 0.5 60", "before") == "OK"
    power_loss()
    start([])
    expect ask("DEFINE steam analog 0.6 60") == "ERR exists"
    expect ask("DEFINE steam switch 60") == "ERR exists"
    expect ask("DEFINE steam analog 0.5 60") == "OK"
  })
}

test "when engineers define one signal differently at once, only one succeeds" {
  with_server(() => {
    replies = simulate(only: [], () => {
      tasks.map_index(3, i => ask("DEFINE steam analog {i} 60", "engineer-{i}"))
    })

    expect replies.sorted() == ["ERR exists", "ERR exists", "OK"]
  })
}

test "bad arguments leave the connection open, and a line that isn't a command closes it" {
  with_server(() => {
    for arguments in ["", "a analog -1 60", "a analog 1 0", "a switch 1 60", "a,b switch 60"] {
      expect ask("DEFINE {arguments}") == "ERR arguments"
    }

    reply = write_bytes("engineer", "HELLO\nDEFINE pump switch 60\n", 1s)
    expect reply.bytes() == "ERR command\n"
    expect reply.is_closed()
    expect ask("x".repeat(2000), "stranger") == "ERR command"
  })
}

test "a shutdown doesn't wait for an idle engineer" {
  with_server(() => {
    expect ask("DEFINE pump switch 60") == "OK"
    since = checkpoint()
    send_sigterm()
    expect since.exit_codes() == [0]
    expect checkpoint().at - since.at < 1000
  })
}

test "each line of a batch gets its own verdict, and anything but a batch gets no reply" {
  with_server(() => {
    expect ask("DEFINE steam analog 0.5 60") == "OK"
    expect send_datagram("ACK 1 a\n") == ""
    expect send_datagram("BATCH 85 1\n") == "ACK 85"
    lines = [
      "steam 1 10 5 good", "steam 1 10 5 good", "steam 1 10 9 good", "oil 1 5 5 good", "steam",
      "steam 0 0 5 good",
    ]
    expect send(lines) == "ACK 1 arcuma"
  })
}

test "a batch that can't be saved isn't acknowledged, and can be sent again" {
  with_server(() => {
    expect ask("DEFINE pump switch 60") == "OK"
    set_disk_fault(:full)
    expect send(["pump 1 10 1 good"]) == "RETRY 1"
    set_disk_fault(:ok)
    expect send(["pump 1 10 1 good"]) == "ACK 1 a"
  })
}

test "a sample that several controllers send at once is added once" {
  with_server(() => {
    expect ask("DEFINE pump switch 60") == "OK"
    replies =
      simulate(only: [], () => tasks.map_index(3, i => send(["pump 1 10 1 good"], "plc-{i}")))
    expect replies.sorted() == ["ACK 1 a", "ACK 1 r", "ACK 1 r"]
  })
}

test "a delayed batch repairs the line, even if it lists its newest sample first" {
  with_server(() => {
    expect ask("DEFINE steam analog 0.5 60") == "OK"
    expect send(["steam 1 10 1 good", "steam 2 20 2.2 good", "steam 6 60 2 good"]) == "ACK 1 aaa"
    expect ask("CURVE steam 40 40 1") == "OK 1\n40 gap"

    expect send(["steam 5 50 3.1 good", "steam 4 40 4 good", "steam 3 30 2.9 good"]) == "ACK 1 aaa"
    expect ask("POINTS steam 0 99") == "OK 3\n10 1 start\n40 4 joined\n60 2 joined"
  })
}

// This runs many times, each with a different fault inside `simulate`: a crash, a power loss, a
// full disk or a failed sync.
test "whatever fails, a batch is saved whole or not at all, and an acknowledged one is kept" {
  with_server(() => {
    expect ask("DEFINE pump switch 60", "before") == "OK"
    expect send(["pump 1 10 0 good", "pump 4 40 0 good", "pump 5 50 0 good"]) == "ACK 1 aaa"
    late = ["pump 2 20 1 good", "pump 3 30 0 good"]
    reply = simulate(() => send(late))

    repeat = send(late, "again")
    expect repeat == "ACK 1 rr" or (repeat == "ACK 1 aa" and not reply.starts_with("ACK"))
    power_loss()
    start([])
    expect ask("POINTS pump 0 99") == "OK 4\n10 0 start\n20 1 joined\n30 0 joined\n50 0 joined"
  })
}

test "a dropped sample still holds the door after a power failure" {
  with_server(() => {
    expect ask("DEFINE steam analog 1 60", "before") == "OK"
    expect send(["steam 1 10 0 good", "steam 2 20 1 good", "steam 3 30 0 good"]) == "ACK 1 aaa"
    power_loss()
    start([])
    expect send(["steam 4 40 0 good", "steam 5 50 -0.1 good"]) == "ACK 1 aa"
    expect ask("POINTS steam 0 99") == "OK 3\n10 0 start\n40 0 joined\n50 -0.1 joined"
  })
}

test "a backlog that comes newest first is compressed across a power failure" {
  with_server(() => {
    expect ask("DEFINE flat analog 0.5 60", "before") == "OK"
    for n in reverse 501..=1000 { expect send(["flat {n} {n} 5 good"]) == "ACK 1 a" }
    power_loss()
    start([])
    for n in reverse 1..=500 { expect send(["flat {n} {n} 5 good"]) == "ACK 1 a" }
    expect ask("POINTS flat 0 9999") == "OK 2\n1 5 start\n1000 5 joined"
    expect ask("AVERAGE flat 0 9999") == "OK 5 999"
  })
}

test "a definition that can't be saved isn't listed" {
  with_server(() => {
    set_disk_fault(:full)
    expect ask("DEFINE pump switch 60") == "ERR unavailable"
    expect ask("SIGNALS") == "OK 0"
  })
}

test "batches that arrive at once, in any order, leave a switch with just its changes" {
  with_server(() => {
    expect ask("DEFINE pump switch 60") == "OK"
    parts = [
      ["pump 1 10 0 good", "pump 2 20 1 good"],
      ["pump 3 30 1 good", "pump 4 40 1 good"],
      ["pump 5 50 0 good", "pump 6 60 0 uncertain"],
    ]
    replies = simulate(only: [], () => tasks.map_index(3, i => send(parts[i], "plc-{i}")))
    expect replies.all(reply => reply == "ACK 1 aa")
    expect ask("POINTS pump 0 99") == "OK 3\n10 0 start\n20 1 joined\n50 0 joined"
    expect ask("CURVE pump 50 60 5") == "OK 3\n50 0\n55 gap\n60 uncertain"
  })
}

test "a clock that's set back loses its samples, except at times that nothing covers" {
  with_server(() => {
    expect ask("DEFINE steam analog 0.5 60") == "OK"
    expect send(["steam 1 20 5 good", "steam 2 30 5 good", "steam 3 40 5 good"]) == "ACK 1 aaa"
    set_back = ["steam 4 15 9 good", "steam 5 25 9 good", "steam 6 35 5 good", "steam 7 45 5 good"]
    expect send(set_back) == "ACK 1 acca"
    expect send(set_back) == "ACK 1 rccr"
    expect ask("POINTS steam 0 99") == "OK 4\n15 9 start\n20 5 start\n40 5 joined\n45 5 start"
    expect ask("GAPS steam 0 99")
      == "OK 4\n0 15 unrecorded\n15 20 restart\n40 45 missing 4 6\n45 99 unrecorded"
  })
}

test "of a switch's two changes at one time, the second is refused and leaves a gap" {
  with_server(() => {
    expect ask("DEFINE pump switch 60") == "OK"
    lines = ["pump 1 10 0 good", "pump 2 20 1 good", "pump 3 20 0 good", "pump 4 30 0 good"]
    expect send(lines) == "ACK 1 aaca"
    expect send(lines) == "ACK 1 rrcr"
    expect ask("CURVE pump 15 30 5") == "OK 4\n15 0\n20 1\n25 gap\n30 0"
    expect ask("GAPS pump 0 99") == "OK 3\n0 10 unrecorded\n20 30 missing 3 3\n30 99 unrecorded"
  })
}

test "when controllers contradict each other at once, the one that's told `a` is the one kept" {
  with_server(() => {
    expect ask("DEFINE valve switch 60", "before") == "OK"
    replies =
      simulate(only: [], () => tasks.map_index(3, i => send(["valve 1 10 {i} good"], "plc-{i}")))
    expect replies.sorted() == ["ACK 1 a", "ACK 1 c", "ACK 1 c"]

    winner = replies.find("ACK 1 a") else panic("one was added")
    power_loss()
    start([])
    expect ask("POINTS valve 0 99") == "OK 1\n10 {winner} start"
  })
}

// A reply with another batch's id could make a controller forget samples that were never saved.
test "batches that are saved or refused together each get their own id and verdicts" {
  is_disk_full = each(false, true)
  with_server(() => {
    expect ask("DEFINE pump switch 60") == "OK"
    if is_disk_full { set_disk_fault(:full) }
    extras = ["", "oil 1 1 1 good", "pump"]
    replies = simulate(only: [], () => tasks.map_index(3, i => {
      send_datagram("BATCH 7{i} 1\npump {i} {i} 0 good\n{extras[i]}", "plc-{i}")
    }))

    expect replies
      == if is_disk_full {
        ["RETRY 70", "RETRY 71", "RETRY 72"]
      } else {
        ["ACK 70 a", "ACK 71 au", "ACK 72 am"]
      }
  })
}

test "an engineer's connection is closed after a line of over 1,024 bytes, or ten idle minutes" {
  with_server(() => {
    expect ask("SIGNALS".pad_end(1024), "wordy") == "OK 0"
    reply = write_bytes("wordy", "{"SIGNALS".pad_end(1025)}\n", 1s)
    expect reply.bytes() == "ERR command\n" and reply.is_closed()

    expect ask("SIGNALS") == "OK 0"
    wait(580s)
    expect ask("SIGNALS") == "OK 0"
    wait(601s)
    expect write_bytes("engineer", "", 1s).is_closed()
  })
}

test "an engineer's connection is closed if a line takes over 30 seconds to arrive" {
  with_server(() => {
    expect not write_bytes("engineer", "SIG", 25s).is_closed()
    expect write_bytes("engineer", "NALS", 10s).is_closed()
  })
}

test "a stray sample inside a gap keeps late samples from closing it" {
  with_server(() => {
    expect ask("DEFINE steam analog 0.5 60") == "OK"
    expect send(["steam 1 10 5 good", "steam 3 30 5 good"]) == "ACK 1 aa"
    expect send(["steam 4 25 9 good"]) == "ACK 1 a"
    expect send(["steam 2 20 5 good"]) == "ACK 1 a"
    expect ask("GAPS steam 0 99")
      == "OK 4\n0 10 unrecorded\n20 25 missing 3 3\n25 30 restart\n30 99 unrecorded"
  })
}

test "a clock that's set back within one batch breaks the line, and only a tie is refused" {
  with_server(() => {
    expect ask("DEFINE steam analog 0.5 60") == "OK"
    lines = ["steam 1 10 5 good", "steam 2 20 5 good", "steam 3 15 9 good", "steam 4 20 9 good"]
    expect send(lines) == "ACK 1 aaac"
    expect ask("POINTS steam 0 99") == "OK 3\n10 5 start\n15 9 start\n20 5 start"
  })
}

test "a controller may pick its boot and its batches' ids from all of 64 bits" {
  with_server(() => {
    expect ask("DEFINE pump switch 60") == "OK"
    expect send_datagram("BATCH 1 18446744073709551615\npump 1 10 0 good") == "ACK 1 a"
    expect send_datagram("BATCH 9223372036854775808 18446744073709551614\npump 2 20 0 good")
      == "ACK 9223372036854775808 a"
    power_loss()
    start([])
    expect send_datagram("BATCH 3 18446744073709551614\npump 3 30 0 good", "again") == "ACK 3 a"
    expect ask("GAPS pump 0 99", "after")
      == "OK 3\n0 10 unrecorded\n10 20 restart\n30 99 unrecorded"
  })
}

test "a failed sensor's sample is recorded as bad, even if its value isn't text" {
  with_server(() => {
    expect ask("DEFINE steam analog 0.5 60") == "OK"
    expect send(["steam 1 10 5 good", "steam 3 30 5 good"]) == "ACK 1 aa"
    garbage: List<u8> = [0xff, 0xff]
    reply = write_bytes("controller", concat(["BATCH 2 1\nsteam 2 20 ", garbage, " bad"]), 10s)
    expect reply.bytes() == "ACK 2 a\n"
    expect ask("GAPS steam 0 99")
      == "OK 5\n0 10 unrecorded\n10 20 quality\n20 20 bad\n20 30 quality\n30 99 unrecorded"
  })
}

test "stray samples that cover a gap shut out the late ones that belong there" {
  with_server(() => {
    expect ask("DEFINE steam analog 0.5 60") == "OK"
    expect send(["steam 1 10 5 good", "steam 5 50 5 good"]) == "ACK 1 aa"
    expect send(["steam 6 15 9 good", "steam 7 45 9 good"]) == "ACK 1 aa"
    expect send(["steam 2 20 5 good", "steam 3 30 5 good", "steam 4 40 5 good"]) == "ACK 1 ccc"
    expect ask("AVERAGE steam 0 99") == "OK 9 30"
  })
}

test "samples dated in the future shut out the real ones for the time that they cover" {
  with_server(() => {
    expect ask("DEFINE steam analog 0.5 60") == "OK"
    expect send_datagram("BATCH 1 2\nsteam 1 9000000000 9 good\nsteam 2 9000000060 9 good")
      == "ACK 1 aa"
    real = ["steam 1 8999999990 5 good", "steam 2 9000000030 5 good", "steam 3 9000000070 5 good"]
    expect send(real) == "ACK 1 aca"
  })
}

test "of two samples with one time, the second is refused even if it agrees or is a change" {
  with_server(() => {
    expect ask("DEFINE steam analog 0.5 60") == "OK"
    ties = ["steam 1 10 5 good", "steam 2 10 5 good", "steam 3 11 5 good", "steam 4 11 5 good"]
    expect send(ties) == "ACK 1 acac"
    expect ask("AVERAGE steam 0 99") == "OK none 0"

    expect ask("DEFINE pump switch 60") == "OK"
    lines = ["pump 1 10 0 good", "pump 2 20 0 good", "pump 3 20 1 good", "pump 4 30 1 good"]
    expect send(lines) == "ACK 1 aaca"
    expect ask("POINTS pump 0 99") == "OK 3\n10 0 start\n20 0 joined\n30 1 start"
  })
}

// ## Changes of tolerance

// Sample n has the time 10n, and the values go 0, 1, 0, 1.
fn zigzag(name: Str, numbers: [Int]) -> List<Text> {
  numbers.map(n => "{name} {n} {10 * n} {1 - n % 2} good")
}

const zigzag_points =
  "OK 6\n10 0 start\n20 1 joined\n30 0 joined\n40 1 joined\n50 0 joined\n80 1 joined"

fn record_oil() {
  expect ask("DEFINE oil analog 0.5 60") == "OK"
  expect ask("RETUNE oil 45 2") == "OK"
  expect send(zigzag("oil", [1, 2, 3, 4, 5, 6, 7, 8])) == "ACK 1 aaaaaaaa"
}

test "a line goes on through a change, and is compressed to the tolerance on each side" {
  with_server(() => {
    record_oil()
    expect ask("POINTS oil 0 99") == zigzag_points
    expect ask("GAPS oil 10 80") == "OK 0"
    expect ask("AVERAGE oil 0 99") == "OK 0.5 70"
    expect ask("TOLERANCES oil 0 45") == "OK 2\n0 0.5\n45 2"
    expect ask("TOLERANCES oil 0 44") == "OK 1\n0 0.5"
    expect ask("TOLERANCES oil 60 99") == "OK 1\n45 2"
  })
}

test "planned changes can be replaced, and outlast a power failure and a repeated definition" {
  with_server(() => {
    record_oil()
    for change in ["80 1", "45 1"] { expect ask("RETUNE oil {change}") == "ERR recorded" }
    for change in ["45 2", "100 9", "100 0", "90 1"] { expect ask("RETUNE oil {change}") == "OK" }
    power_loss()
    start([])
    expect ask("DEFINE oil analog 0.5 60", "after") == "OK"
    expect ask("DEFINE oil analog 2 60", "after") == "ERR exists"
    expect ask("TOLERANCES oil 0 999", "after") == "OK 4\n0 0.5\n45 2\n90 1\n100 0"
    expect ask("SIGNALS", "after") == "OK 1\noil analog 0.5 60 retuned"
  })
}

test "a repeat is judged by the tolerance at its time" {
  with_server(() => {
    record_oil()
    expect ask("RETUNE oil 100 0") == "OK"
    expect send(zigzag("oil", [1, 2, 3, 4, 5, 6, 7, 8])) == "ACK 1 rrrrrrrr"
    expect send(["oil 2 20 2 good", "oil 6 60 2 good"]) == "ACK 1 cr"
  })
}

test "SAVINGS is held to its period's tolerances, and counts the points beside a change" {
  with_server(() => {
    record_oil()
    expect ask("SAVINGS oil 0 80 1") == "ERR tighter"
    expect ask("SAVINGS oil 0 40 1.2") == "OK kept 4 safe 4 estimate 2"
    expect ask("SAVINGS oil 0 44 1.2") == "OK kept 5 safe 5 estimate 3"
    expect ask("SAVINGS oil 0 80 2") == "OK kept 6 safe 4 estimate 4"
  })
}

test "a backlog from before a change is compressed to the old tolerance" {
  with_server(() => {
    expect ask("DEFINE late analog 0.1 60") == "OK"
    expect send(zigzag("late", [1])) == "ACK 1 a"
    expect ask("RETUNE late 45 5") == "OK"
    expect send(zigzag("late", [5, 6, 7, 8])) == "ACK 1 aaaa"
    for n in [4, 3, 2] { expect send(zigzag("late", [n])) == "ACK 1 a" }
    expect ask("POINTS late 0 99") == zigzag_points
    expect ask("GAPS late 10 80") == "OK 0"
  })
}

test "a tolerance can be tightened to 0 while a door is open" {
  with_server(() => {
    expect ask("DEFINE trial analog 2 60") == "OK"
    expect send(zigzag("trial", [1, 2, 3])) == "ACK 1 aaa"
    expect ask("RETUNE trial 40 0") == "OK"
    run = ["trial 4 40 0 good", "trial 5 50 0 good", "trial 6 60 0 good", "trial 7 70 0.1 good"]
    expect send(run) == "ACK 1 aaaa"
    expect ask("POINTS trial 0 99")
      == "OK 5\n10 0 start\n30 0 joined\n40 0 joined\n60 0 joined\n70 0.1 joined"
  })
}

test "a mistyped tolerance can be mended from time 0, and a bad sample counts as recorded" {
  with_server(() => {
    expect ask("DEFINE typo analog 50 60") == "OK"
    expect ask("RETUNE typo 0 0.5") == "OK"
    expect ask("TOLERANCES typo 0 99") == "OK 1\n0 0.5"
    expect send(["typo 1 10 0 bad"]) == "ACK 1 a"
    expect ask("RETUNE typo 10 1") == "ERR recorded"
    expect ask("RETUNE typo 0 50") == "ERR recorded"
    expect ask("RETUNE typo 10.000001 1") == "OK"
  })
}

test "RETUNE and TOLERANCES check their arguments first, and then their signal" {
  with_server(() => {
    expect ask("DEFINE valve switch 60") == "OK"
    expect send(["valve 1 10 0 good"]) == "ACK 1 a"
    for request in ["RETUNE valve 5 1", "RETUNE valve 0 0", "TOLERANCES valve 0 9"] {
      expect ask(request) == "ERR switch"
    }

    for request in ["RETUNE nobody 5 1", "TOLERANCES nobody 0 9"] {
      expect ask(request) == "ERR undefined"
    }

    for name in ["nobody", "valve"] {
      for rest in ["5 -1", "-1 1", "5", "5 1 1", "253402300801 1", "5 0.0000001"] {
        expect ask("RETUNE {name} {rest}") == "ERR arguments"
        expect ask("TOLERANCES {name} {rest}") == "ERR arguments"
      }
    }
  })
}

// This runs many times, each with a different fault inside `simulate`.
test "whatever fails, a change that was answered OK is kept, and any other can be sent again" {
  set_time_limit(120s)
  is_repeated = each(false, true)
  with_server(() => {
    expect ask("DEFINE oil analog 0.5 60", "before") == "OK"
    var reply = simulate(() => ask("RETUNE oil 45 2", "first"))
    if is_repeated {
      reply = ask("RETUNE oil 45 2", "again")
      expect reply == "OK"
    }

    power_loss()
    start([])
    listed = ask("TOLERANCES oil 0 99")
    expect listed == "OK 2\n0 0.5\n45 2" or (listed == "OK 1\n0 0.5" and reply != "OK")
  })
}

// The store ends the task of a change whose rows can't be read, so its client gets no reply.
test "a change that's cut short by a failed read can be sent again" {
  sim.allow_panics(1)
  with_server(() => {
    expect ask("DEFINE oil analog 0.5 60", "before") == "OK"
    wait(24h)  // By then the store has moved its rows to files.
    reply = simulate(
      replay: "error(Disk.read_at_yielding, 1, failed(other)), "
        + "error(Disk.read_at_yielding, 2, failed(other))",
      () => ask("RETUNE oil 45 2", "first"),
    )

    expect reply == ""
    expect ask("TOLERANCES oil 0 99") == "OK 1\n0 0.5"
    expect ask("RETUNE oil 45 2") == "OK"
  })
}

test "when changes race with samples, those that are answered OK are the ones that apply" {
  with_server(() => {
    expect ask("DEFINE oil analog 0.5 60") == "OK"
    replies = simulate(only: [], () => tasks.map_index(3, i => {
      if i == 0 { send(zigzag("oil", [1, 2, 3])) } else { ask("RETUNE oil 5 2", "engineer-{i}") }
    }))

    // Once either engineer's change stands, the other's is a repeat.
    expect replies is ["ACK 1 aaa", "OK", "OK"] | ["ACK 1 aaa", "ERR recorded", "ERR recorded"]
    expect (ask("TOLERANCES oil 0 99"), ask("POINTS oil 0 99"))
      == if replies[1] == "OK" {
        ("OK 2\n0 0.5\n5 2", "OK 2\n10 0 start\n30 0 joined")
      } else {
        ("OK 1\n0 0.5", "OK 3\n10 0 start\n20 1 joined\n30 0 joined")
      }
  })
}

// ## Taking back a definition

fn expect_ok(requests: [Str]) {
  for request in requests { expect ask(request) == "OK" }
}

fn mend_a_name() {
  expect_ok(["DEFINE presure analog 0.5 60", "DEFINE pressure analog 0.5 60", "UNDEFINE presure"])
  expect ask("SIGNALS") == "OK 1\npressure analog 0.5 60"
  for request in ["POINTS presure 0 99", "RETUNE presure 5 1", "UNDEFINE presure"] {
    expect ask(request) == "ERR undefined"
  }

  expect send(["presure 1 10 1 good"]) == "ACK 1 u"
}

fn mend_a_silence() {
  expect ask("DEFINE flow analog 0.5 6") == "OK"
  expect ask("DEFINE flow analog 0.5 60") == "ERR exists"
  expect_ok(["UNDEFINE flow", "DEFINE flow analog 0.5 60"])
  expect send(["flow 1 10 1 good", "flow 2 20 2 good", "flow 3 30 3 good"]) == "ACK 1 aaa"
  expect ask("POINTS flow 0 99") == "OK 2\n10 1 start\n30 3 joined"
  expect ask("GAPS flow 10 30") == "OK 0"
}

fn mend_a_kind() {
  expect_ok(["DEFINE valve analog 1 60", "RETUNE valve 15 2"])
  expect_ok(["UNDEFINE valve", "DEFINE valve switch 60"])
  expect send(["valve 1 10 0 good", "valve 2 20 1 good", "valve 3 30 1 good"]) == "ACK 1 aaa"
  expect ask("POINTS valve 0 99") == "OK 3\n10 0 start\n20 1 joined\n30 1 joined"
}

fn cancel_planned_changes() {
  expect_ok(["DEFINE oil analog 0.5 60", "RETUNE oil 0 1", "RETUNE oil 45 2"])
  expect_ok(["UNDEFINE oil", "DEFINE oil analog 0.5 60"])
  expect ask("TOLERANCES oil 0 99") == "OK 1\n0 0.5"
}

test "slips in DEFINE can be mended one name at a time, and stay so after a restart" {
  with_server(() => {
    mend_a_name()
    mend_a_silence()
    mend_a_kind()
    cancel_planned_changes()
    for request in ["UNDEFINE", "UNDEFINE oil pressure", "UNDEFINE o*"] {
      expect ask(request) == "ERR arguments"
    }

    expect ask("UNDEFINE nobody") == "ERR undefined"
    expect_ok(["DEFINE spare switch 60", "UNDEFINE spare"])
    power_loss()
    start([])
    expect ask("SIGNALS", "after")
      == "OK 4\nflow analog 0.5 60\noil analog 0.5 60\npressure analog 0.5 60\nvalve switch 60"
  })
}

test "a signal that has samples isn't taken back, and keeps its curve and its changes" {
  with_server(() => {
    record_oil()
    expect ask("RETUNE oil 100 1") == "OK"
    expect ask("UNDEFINE oil") == "ERR recorded"
    expect ask("DEFINE oil switch 60") == "ERR exists"
    expect ask("POINTS oil 0 99") == zigzag_points
    expect ask("TOLERANCES oil 0 999") == "OK 3\n0 0.5\n45 2\n100 1"
  })
}

test "a signal that's defined after an UNDEFINE and a restart shares nothing with any other" {
  with_server(() => {
    expect ask("DEFINE slip analog 1 60") == "OK"
    record_oil()
    expect_ok(["DEFINE last analog 1 60", "RETUNE last 20 9", "UNDEFINE slip", "UNDEFINE last"])
    power_loss()
    start([])
    for name in ["new", "last", "slip"] {
      expect ask("DEFINE {name} analog 1 60", "after") == "OK"
      expect ask("RETUNE {name} 30 3", "after") == "OK"
      expect ask("TOLERANCES {name} 0 99", "after") == "OK 2\n0 1\n30 3"
      expect send(["{name} 1 10 7 good"]) == "ACK 1 a"
      expect ask("POINTS {name} 0 99", "after") == "OK 1\n10 7 start"
    }

    expect ask("POINTS oil 0 99", "after") == zigzag_points
    expect ask("TOLERANCES oil 0 99", "after") == "OK 2\n0 0.5\n45 2"
  })
}

// This runs many times, each with a different fault inside `simulate`.
test "whatever fails, a definition is taken back whole or not at all, and for good after an OK" {
  set_time_limit(120s)
  with_server(() => {
    for request in ["DEFINE oil analog 0.5 60", "RETUNE oil 45 2"] {
      expect ask(request, "before") == "OK"
    }

    reply = simulate(() => ask("UNDEFINE oil", "first"))
    power_loss()
    start([])
    listed = ask("TOLERANCES oil 0 99")
    expect listed == "ERR undefined" or (listed == "OK 2\n0 0.5\n45 2" and reply != "OK")

    expect ask("UNDEFINE oil") == if listed == "ERR undefined" { "ERR undefined" } else { "OK" }
    expect ask("DEFINE oil analog 1 60") == "OK"
    expect ask("TOLERANCES oil 0 99") == "OK 1\n0 1"
  })
}

test "an UNDEFINE that can't be saved changes nothing" {
  with_server(() => {
    expect_ok(["DEFINE oil analog 0.5 60", "RETUNE oil 45 2"])
    set_disk_fault(:full)
    expect ask("UNDEFINE oil") == "ERR unavailable"
    expect ask("TOLERANCES oil 0 99") == "OK 2\n0 0.5\n45 2"
  })
}

test "when UNDEFINEs race with a first sample, just one wins, and an added sample is kept" {
  controller = each(0..3)
  with_server(() => {
    expect ask("DEFINE pump switch 60") == "OK"
    replies = simulate(only: [], () => tasks.map_index(3, i => {
      if i == controller {
        send(["pump 1 10 1 good"])
      } else {
        ask("UNDEFINE pump", "engineer-{i}")
      }
    }))

    expect (replies.sorted(), ask("POINTS pump 0 99")) is (
      ["ACK 1 a", "ERR recorded", "ERR recorded"],
      "OK 1\n10 1 start",
    ) | (["ACK 1 u", "ERR undefined", "OK"], "ERR undefined")
  })
}

// ## Late samples

test "gaps that close on either side of a restart leave one line" {
  with_server(() => {
    expect ask("DEFINE p analog 0.5 60", "before") == "OK"
    for n in [1, 3, 2, 9, 8, 5, 7] { expect send(["p {n} 180000000{n} 1 good"]) == "ACK 1 a" }
    shown = ["1", "1", "1", "gap", "1", "gap", "1", "1", "1"]
    expect ask("CURVE p 1800000001 1800000009 1", "before")
      == "OK 9\n{List.filled_by(9, i => "180000000{i + 1} {shown[i]}").join("\n")}"

    power_loss()
    start([])
    for n in [6, 4] { expect send(["p {n} 180000000{n} 1 good"]) == "ACK 1 a" }
    expect ask("GAPS p 1800000001 1800000009") == "OK 0"
    expect ask("AVERAGE p 1800000001 1800000009") == "OK 1 8"
    expect send(["p 2 1800000002 1 good"]) == "ACK 1 r"
  })
}

test "extra zeros are allowed, and only a number that would have to be rounded is refused" {
  with_server(() => {
    expect ask("DEFINE z analog 0.5000000 60") == "OK"
    lines = [
      "z 1 10 1.5000000 good",
      "z 2 20.0000000 1 good",
      "z 3 30 1.5000001 good",
      "z 3 30.0000001 1 good",
    ]
    expect send(lines) == "ACK 1 aamm"
    expect ask("POINTS z 0 99") == "OK 2\n10 1.5 start\n20 1 joined"
    expect ask("POINTS z 0 99.0000001") == "ERR arguments"
  })
}

test "a name has up to 128 characters, its case matters, and SIGNALS starts from any word" {
  (longest, too_long) = ("x".repeat(128), "x".repeat(129))
  with_server(() => {
    for name in ["b", "B", "a/1:x-y_z.0", longest] { expect ask("DEFINE {name} switch 60") == "OK" }
    expect ask("DEFINE {too_long} switch 60") == "ERR arguments"
    lines = ["{longest} 1 10 1 good", "{too_long} 1 10 1 good", "A 1 10 1 good"]
    expect send(lines) == "ACK 1 amu"
    expect ask("SIGNALS a") == "OK 3\na/1:x-y_z.0 switch 60\nb switch 60\n{longest} switch 60"
    expect ask("SIGNALS y") == "OK 0"
  })
}

test "a switch may have any values, and its average weighs each by its time" {
  with_server(() => {
    expect ask("DEFINE v switch 60") == "OK"
    lines = ["v 1 0 0 good", "v 2 10 2 good", "v 3 20 2 good", "v 4 40 -1 good", "v 5 50 -1 good"]
    expect send(lines) == "ACK 1 aaaaa"
    expect ask("POINTS v 0 99") == "OK 4\n0 0 start\n10 2 joined\n40 -1 joined\n50 -1 joined"
    expect ask("AVERAGE v 0 99") == "OK 1 50"
  })
}

test "below zero too, CURVE rounds down and AVERAGE to the nearest millionth" {
  with_server(() => {
    expect ask("DEFINE d analog 0 60") == "OK"
    expect send(["d 1 0 0 good", "d 2 3 -1 good"]) == "ACK 1 aa"
    expect ask("CURVE d 1 2 1") == "OK 2\n1 -0.333334\n2 -0.666667"
    expect ask("AVERAGE d 0 2") == "OK -0.333333 2"
  })
}

test "late samples under the wrong boot hold their gap open" {
  with_server(() => {
    expect ask("DEFINE b analog 0.5 60") == "OK"
    expect send(["b 1 10 0 good", "b 2 20 0 good", "b 5 50 0 good"]) == "ACK 1 aaa"
    expect send_datagram("BATCH 1 2\nb 3 30 0 good\nb 4 40 0 good") == "ACK 1 aa"
    expect send(["b 3 30 0 good", "b 4 40 0 good"]) == "ACK 1 cc"
    expect ask("GAPS b 10 50") == "OK 2\n20 30 restart\n40 50 restart"
    expect ask("AVERAGE b 0 99") == "OK 0 20"
  })
}

test "a late sample leaves a silence open if it's a microsecond too long" {
  with_server(() => {
    expect ask("DEFINE q analog 0.5 60") == "OK"
    expect send(["q 1 10 1 good", "q 3 130.000001 1 good"]) == "ACK 1 aa"
    expect ask("GAPS q 10 130") == "OK 1\n10 130.000001 missing 2 2"
    expect send(["q 2 70 1 good"]) == "ACK 1 a"
    expect ask("GAPS q 10 130") == "OK 1\n70 130.000001 silence"
    expect ask("AVERAGE q 0 999") == "OK 1 60"
  })
}

test "two long backlogs that came newest first are joined after a restart" {
  with_server(() => {
    expect ask("DEFINE p analog 0.5 60", "before") == "OK"
    for n in reverse 1..=100 {
      if n != 51 { expect send(["p {n} {n} 1 good"]) == "ACK 1 a" }
    }

    power_loss()
    start([])
    expect ask("GAPS p 1 100") == "OK 1\n50 52 missing 51 51"
    expect send(["p 51 51 1 good"]) == "ACK 1 a"
    expect ask("GAPS p 1 100") == "OK 0"
    expect ask("POINTS p 0 999") == "OK 4\n1 1 start\n50 1 joined\n52 1 joined\n100 1 joined"
    expect ask("RETUNE p 100 1") == "ERR recorded"
    expect send(["p 25 25 1 good", "p 75 75 1 good"]) == "ACK 1 rr"
  })
}
