// RETUNE and TOLERANCES.
import sim
import tasks
import server/scenarios { power_loss, start, wait }
import ../main { ask, send, with_server }

with scenarios

// Sample n has the time 10n, and the values go 0, 1, 0, 1.
fn zigzag(name: Str, numbers: [Int]) -> List<Text> {
  numbers.map(n => "{name} {n} {10 * n} {1 - n % 2} good")
}

pub const zigzag_points =
  "OK 6\n10 0 start\n20 1 joined\n30 0 joined\n40 1 joined\n50 0 joined\n80 1 joined"

pub fn record_oil() {
  expect ask("DEFINE oil analog 0.5 60") == "OK"
  expect ask("RETUNE oil 45 2") == "OK"
  expect send(zigzag("oil", [1, 2, 3, 4, 5, 6, 7, 8])) == "ACK 1 aaaaaaaa"
}

test "a line goes on through a change, and is compressed to the tolerance on each side" {
  with_server(() => {
    record_oil()
    expect ask("POINTS oil 0 99") == zigzag_points
    expect ask("GAPS oil 10 80") == "OK 0"
    expect ask("AVERAGE oil 0 99") == "OK 0.5 70"
    expect ask("TOLERANCES oil 0 45") == "OK 2\n0 0.5\n45 2"
    expect ask("TOLERANCES oil 0 44") == "OK 1\n0 0.5"
    expect ask("TOLERANCES oil 60 99") == "OK 1\n45 2"
  })
}

test "a repeat is judged by the tolerance at its time" {
  with_server(() => {
    record_oil()
    expect ask("RETUNE oil 100 0") == "OK"
    expect send(zigzag("oil", [1, 2, 3, 4, 5, 6, 7, 8])) == "ACK 1 rrrrrrrr"
    expect send(["oil 2 20 2 good", "oil 6 60 2 good"]) == "ACK 1 cr"
  })
}

test "SAVINGS is held to its period's tolerances, and counts the points beside a change" {
  with_server(() => {
    record_oil()
    expect ask("SAVINGS oil 0 80 1") == "ERR tighter"
    expect ask("SAVINGS oil 0 40 1.2") == "OK kept 4 safe 4 estimate 2"
    expect ask("SAVINGS oil 0 44 1.2") == "OK kept 5 safe 5 estimate 3"
    expect ask("SAVINGS oil 0 80 2") == "OK kept 6 safe 4 estimate 4"
  })
}

test "a backlog from before a change is compressed to the old tolerance" {
  with_server(() => {
    expect ask("DEFINE late analog 0.1 60") == "OK"
    expect send(zigzag("late", [1])) == "ACK 1 a"
    expect ask("RETUNE late 45 5") == "OK"
    expect send(zigzag("late", [5, 6, 7, 8])) == "ACK 1 aaaa"
    for n in [4, 3, 2] { expect send(zigzag("late", [n])) == "ACK 1 a" }
    expect ask("POINTS late 0 99") == zigzag_points
    expect ask("GAPS late 10 80") == "OK 0"
  })
}

test "a tolerance can be tightened to 0 while a door is open" {
  with_server(() => {
    expect ask("DEFINE trial analog 2 60") == "OK"
    expect send(zigzag("trial", [1, 2, 3])) == "ACK 1 aaa"
    expect ask("RETUNE trial 40 0") == "OK"
    run = ["trial 4 40 0 good", "trial 5 50 0 good", "trial 6 60 0 good", "trial 7 70 0.1 good"]
    expect send(run) == "ACK 1 aaaa"
    expect ask("POINTS trial 0 99")
      == "OK 5\n10 0 start\n30 0 joined\n40 0 joined\n60 0 joined\n70 0.1 joined"
  })
}

test "a mistyped tolerance can be mended from time 0, and a bad sample counts as recorded" {
  with_server(() => {
    expect ask("DEFINE typo analog 50 60") == "OK"
    expect ask("RETUNE typo 0 0.5") == "OK"
    expect ask("TOLERANCES typo 0 99") == "OK 1\n0 0.5"
    expect send(["typo 1 10 0 bad"]) == "ACK 1 a"
    expect ask("RETUNE typo 10 1") == "ERR recorded"
    expect ask("RETUNE typo 0 50") == "ERR recorded"
    expect ask("RETUNE typo 10.000001 1") == "OK"
  })
}

test "RETUNE and TOLERANCES check their arguments first, and then their signal" {
  with_server(() => {
    expect ask("DEFINE valve switch 60") == "OK"
    expect send(["valve 1 10 0 good"]) == "ACK 1 a"
    for request in ["RETUNE valve 5 1", "RETUNE valve 0 0", "TOLERANCES valve 0 9"] {
      expect ask(request) == "ERR switch"
    }

    for request in ["RETUNE nobody 5 1", "TOLERANCES nobody 0 9"] {
      expect ask(request) == "ERR undefined"
    }

    for name in ["nobody", "valve"] {
      for rest in ["5 -1", "-1 1", "5", "5 1 1", "253402300801 1", "5 0.0000001"] {
        expect ask("RETUNE {name} {rest}") == "ERR arguments"
        expect ask("TOLERANCES {name} {rest}") == "ERR arguments"
      }
    }
  })
}

// ## Races and failures

test "planned changes can be replaced, and outlast a power failure and a repeated definition" {
  with_server(() => {
    record_oil()
    for change in ["80 1", "45 1"] { expect ask("RETUNE oil {change}") == "ERR recorded" }
    for change in ["45 2", "100 9", "100 0", "90 1"] { expect ask("RETUNE oil {change}") == "OK" }
    power_loss()
    start([])
    expect ask("DEFINE oil analog 0.5 60", "after") == "OK"
    expect ask("DEFINE oil analog 2 60", "after") == "ERR exists"
    expect ask("TOLERANCES oil 0 999", "after") == "OK 4\n0 0.5\n45 2\n90 1\n100 0"
    expect ask("SIGNALS", "after") == "OK 1\noil analog 0.5 60 retuned"
  })
}

// This runs many times, each with a different fault inside `simulate`.
test "whatever fails, a change that was answered OK is kept, and any other can be sent again" {
  set_time_limit(120s)
  is_repeated = each(false, true)
  with_server(() => {
    expect ask("DEFINE oil analog 0.5 60", "before") == "OK"
    var reply = simulate(() => ask("RETUNE oil 45 2", "first"))
    if is_repeated {
      reply = ask("RETUNE oil 45 2", "again")
      expect reply == "OK"
    }

    power_loss()
    start([])
    listed = ask("TOLERANCES oil 0 99")
    expect listed == "OK 2\n0 0.5\n45 2" or (listed == "OK 1\n0 0.5" and reply != "OK")
  })
}

// The store ends the task of a change whose rows can't be read, so its client gets no reply.
test "a change that's cut short by a failed read can be sent again" {
  sim.allow_panics(1)
  with_server(() => {
    expect ask("DEFINE oil analog 0.5 60", "before") == "OK"
    wait(24h)  // By then the store has moved its rows to files.
    reply = simulate(
      replay: "error(Disk.read_at_yielding, 1, failed(other)), "
        + "error(Disk.read_at_yielding, 2, failed(other))",
      () => ask("RETUNE oil 45 2", "first"),
    )

    expect reply == ""
    expect ask("TOLERANCES oil 0 99") == "OK 1\n0 0.5"
    expect ask("RETUNE oil 45 2") == "OK"
  })
}

test "when changes race with samples, those that are answered OK are the ones that apply" {
  with_server(() => {
    expect ask("DEFINE oil analog 0.5 60") == "OK"
    replies = simulate(only: [], () => tasks.map_index(3, i => {
      if i == 0 { send(zigzag("oil", [1, 2, 3])) } else { ask("RETUNE oil 5 2", "engineer-{i}") }
    }))

    // Once either engineer's change stands, the other's is a repeat.
    expect replies is ["ACK 1 aaa", "OK", "OK"] | ["ACK 1 aaa", "ERR recorded", "ERR recorded"]
    expect (ask("TOLERANCES oil 0 99"), ask("POINTS oil 0 99"))
      == if replies[1] == "OK" {
        ("OK 2\n0 0.5\n5 2", "OK 2\n10 0 start\n30 0 joined")
      } else {
        ("OK 1\n0 0.5", "OK 3\n10 0 start\n20 1 joined\n30 0 joined")
      }
  })
}
