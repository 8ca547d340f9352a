// DEFINE and UNDEFINE.
import tasks
import server/scenarios { power_loss, set_disk_fault, start }
import ../main { ask, expect_ok, send, with_server }
import ./retuning { record_oil, zigzag_points }

with scenarios

// ## Defining a signal

test "a name has up to 128 characters, its case matters, and SIGNALS starts from any word" {
  (longest, too_long) = ("x".repeat(128), "x".repeat(129))
  with_server(() => {
    for name in ["b", "B", "a/1:x-y_z.0", longest] { expect ask("DEFINE {name} switch 60") == "OK" }
    expect ask("DEFINE {too_long} switch 60") == "ERR arguments"
    lines = ["{longest} 1 10 1 good", "{too_long} 1 10 1 good", "A 1 10 1 good"]
    expect send(lines) == "ACK 1 amu"
    expect ask("SIGNALS a") == "OK 3\na/1:x-y_z.0 switch 60\nb switch 60\n{longest} switch 60"
    expect ask("SIGNALS y") == "OK 0"
  })
}

test "a definition outlasts a power failure, and can be repeated but not changed" {
  with_server(() => {
    expect ask("DEFINE steam analog 0.5 60", "before") == "OK"
    power_loss()
    start([])
    expect ask("DEFINE steam analog 0.6 60") == "ERR exists"
    expect ask("DEFINE steam switch 60") == "ERR exists"
    expect ask("DEFINE steam analog 0.5 60") == "OK"
  })
}

test "a definition that can't be saved isn't listed" {
  with_server(() => {
    set_disk_fault(:full)
    expect ask("DEFINE pump switch 60") == "ERR unavailable"
    expect ask("SIGNALS") == "OK 0"
  })
}

test "when engineers define one signal differently at once, only one succeeds" {
  with_server(() => {
    replies = simulate(only: [], () => {
      tasks.map_index(3, i => ask("DEFINE steam analog {i} 60", "engineer-{i}"))
    })

    expect replies.sorted() == ["ERR exists", "ERR exists", "OK"]
  })
}

// ## Taking back a definition

fn mend_a_name() {
  expect_ok(["DEFINE presure analog 0.5 60", "DEFINE pressure analog 0.5 60", "UNDEFINE presure"])
  expect ask("SIGNALS") == "OK 1\npressure analog 0.5 60"
  for request in ["POINTS presure 0 99", "RETUNE presure 5 1", "UNDEFINE presure"] {
    expect ask(request) == "ERR undefined"
  }

  expect send(["presure 1 10 1 good"]) == "ACK 1 u"
}

fn mend_a_silence() {
  expect ask("DEFINE flow analog 0.5 6") == "OK"
  expect ask("DEFINE flow analog 0.5 60") == "ERR exists"
  expect_ok(["UNDEFINE flow", "DEFINE flow analog 0.5 60"])
  expect send(["flow 1 10 1 good", "flow 2 20 2 good", "flow 3 30 3 good"]) == "ACK 1 aaa"
  expect ask("POINTS flow 0 99") == "OK 2\n10 1 start\n30 3 joined"
  expect ask("GAPS flow 10 30") == "OK 0"
}

fn mend_a_kind() {
  expect_ok(["DEFINE valve analog 1 60", "RETUNE valve 15 2"])
  expect_ok(["UNDEFINE valve", "DEFINE valve switch 60"])
  expect send(["valve 1 10 0 good", "valve 2 20 1 good", "valve 3 30 1 good"]) == "ACK 1 aaa"
  expect ask("POINTS valve 0 99") == "OK 3\n10 0 start\n20 1 joined\n30 1 joined"
}

fn cancel_planned_changes() {
  expect_ok(["DEFINE oil analog 0.5 60", "RETUNE oil 0 1", "RETUNE oil 45 2"])
  expect_ok(["UNDEFINE oil", "DEFINE oil analog 0.5 60"])
  expect ask("TOLERANCES oil 0 99") == "OK 1\n0 0.5"
}

test "slips in DEFINE can be mended one name at a time, and stay so after a restart" {
  with_server(() => {
    mend_a_name()
    mend_a_silence()
    mend_a_kind()
    cancel_planned_changes()
    for request in ["UNDEFINE", "UNDEFINE oil pressure", "UNDEFINE o*"] {
      expect ask(request) == "ERR arguments"
    }

    expect ask("UNDEFINE nobody") == "ERR undefined"
    expect_ok(["DEFINE spare switch 60", "UNDEFINE spare"])
    power_loss()
    start([])
    expect ask("SIGNALS", "after")
      == "OK 4\nflow analog 0.5 60\noil analog 0.5 60\npressure analog 0.5 60\nvalve switch 60"
  })
}

test "a signal that has samples isn't taken back, and keeps its curve and its changes" {
  with_server(() => {
    record_oil()
    expect ask("RETUNE oil 100 1") == "OK"
    expect ask("UNDEFINE oil") == "ERR recorded"
    expect ask("DEFINE oil switch 60") == "ERR exists"
    expect ask("POINTS oil 0 99") == zigzag_points
    expect ask("TOLERANCES oil 0 999") == "OK 3\n0 0.5\n45 2\n100 1"
  })
}

test "a signal that's defined after an UNDEFINE and a restart shares nothing with any other" {
  with_server(() => {
    expect ask("DEFINE slip analog 1 60") == "OK"
    record_oil()
    expect_ok(["DEFINE last analog 1 60", "RETUNE last 20 9", "UNDEFINE slip", "UNDEFINE last"])
    power_loss()
    start([])
    for name in ["new", "last", "slip"] {
      expect ask("DEFINE {name} analog 1 60", "after") == "OK"
      expect ask("RETUNE {name} 30 3", "after") == "OK"
      expect ask("TOLERANCES {name} 0 99", "after") == "OK 2\n0 1\n30 3"
      expect send(["{name} 1 10 7 good"]) == "ACK 1 a"
      expect ask("POINTS {name} 0 99", "after") == "OK 1\n10 7 start"
    }

    expect ask("POINTS oil 0 99", "after") == zigzag_points
    expect ask("TOLERANCES oil 0 99", "after") == "OK 2\n0 0.5\n45 2"
  })
}

// This runs many times, each with a different fault inside `simulate`.
test "whatever fails, a definition is taken back whole or not at all, and for good after an OK" {
  set_time_limit(120s)
  with_server(() => {
    for request in ["DEFINE oil analog 0.5 60", "RETUNE oil 45 2"] {
      expect ask(request, "before") == "OK"
    }

    reply = simulate(() => ask("UNDEFINE oil", "first"))
    power_loss()
    start([])
    listed = ask("TOLERANCES oil 0 99")
    expect listed == "ERR undefined" or (listed == "OK 2\n0 0.5\n45 2" and reply != "OK")

    expect ask("UNDEFINE oil") == if listed == "ERR undefined" { "ERR undefined" } else { "OK" }
    expect ask("DEFINE oil analog 1 60") == "OK"
    expect ask("TOLERANCES oil 0 99") == "OK 1\n0 1"
  })
}

test "an UNDEFINE that can't be saved changes nothing" {
  with_server(() => {
    expect_ok(["DEFINE oil analog 0.5 60", "RETUNE oil 45 2"])
    set_disk_fault(:full)
    expect ask("UNDEFINE oil") == "ERR unavailable"
    expect ask("TOLERANCES oil 0 99") == "OK 2\n0 0.5\n45 2"
  })
}

test "when UNDEFINEs race with a first sample, just one wins, and an added sample is kept" {
  controller = each(0..3)
  with_server(() => {
    expect ask("DEFINE pump switch 60") == "OK"
    replies = simulate(only: [], () => tasks.map_index(3, i => {
      if i == controller {
        send(["pump 1 10 1 good"])
      } else {
        ask("UNDEFINE pump", "engineer-{i}")
      }
    }))

    expect (replies.sorted(), ask("POINTS pump 0 99")) is (
      ["ACK 1 a", "ERR recorded", "ERR recorded"],
      "OK 1\n10 1 start",
    ) | (["ACK 1 u", "ERR undefined", "OK"], "ERR undefined")
  })
}
