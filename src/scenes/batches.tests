// What a batch may hold, how it's answered, and that what's acknowledged is saved.
import tasks
import server/scenarios { power_loss, set_disk_fault, start, write_bytes }
import ../main { ask, send, send_datagram, with_server }

with scenarios

test "each line of a batch gets its own verdict, and anything but a batch gets no reply" {
  with_server(() => {
    expect ask("DEFINE steam analog 0.5 60") == "OK"
    expect send_datagram("ACK 1 a\n") == ""
    expect send_datagram("BATCH 85 1\n") == "ACK 85"
    lines = [
      "steam 1 10 5 good", "steam 1 10 5 good", "steam 1 10 9 good", "oil 1 5 5 good", "steam",
      "steam 0 0 5 good",
    ]
    expect send(lines) == "ACK 1 arcuma"
  })
}

test "a controller may pick its boot and its batches' ids from all of 64 bits" {
  with_server(() => {
    expect ask("DEFINE pump switch 60") == "OK"
    expect send_datagram("BATCH 1 18446744073709551615\npump 1 10 0 good") == "ACK 1 a"
    expect send_datagram("BATCH 9223372036854775808 18446744073709551614\npump 2 20 0 good")
      == "ACK 9223372036854775808 a"
    power_loss()
    start([])
    expect send_datagram("BATCH 3 18446744073709551614\npump 3 30 0 good", "again") == "ACK 3 a"
    expect ask("GAPS pump 0 99", "after")
      == "OK 3\n0 10 unrecorded\n10 20 restart\n30 99 unrecorded"
  })
}

test "a failed sensor's sample is recorded as bad, even if its value isn't text" {
  with_server(() => {
    expect ask("DEFINE steam analog 0.5 60") == "OK"
    expect send(["steam 1 10 5 good", "steam 3 30 5 good"]) == "ACK 1 aa"
    garbage: List<u8> = [0xff, 0xff]
    reply = write_bytes("controller", concat(["BATCH 2 1\nsteam 2 20 ", garbage, " bad"]), 10s)
    expect reply.bytes() == "ACK 2 a\n"
    expect ask("GAPS steam 0 99")
      == "OK 5\n0 10 unrecorded\n10 20 quality\n20 20 bad\n20 30 quality\n30 99 unrecorded"
  })
}

test "extra zeros are allowed, and only a number that would have to be rounded is refused" {
  with_server(() => {
    expect ask("DEFINE z analog 0.5000000 60") == "OK"
    lines = [
      "z 1 10 1.5000000 good",
      "z 2 20.0000000 1 good",
      "z 3 30 1.5000001 good",
      "z 3 30.0000001 1 good",
    ]
    expect send(lines) == "ACK 1 aamm"
    expect ask("POINTS z 0 99") == "OK 2\n10 1.5 start\n20 1 joined"
    expect ask("POINTS z 0 99.0000001") == "ERR arguments"
  })
}

// ## Races and failures

test "a sample that several controllers send at once is added once" {
  with_server(() => {
    expect ask("DEFINE pump switch 60") == "OK"
    replies =
      simulate(only: [], () => tasks.map_index(3, i => send(["pump 1 10 1 good"], "plc-{i}")))
    expect replies.sorted() == ["ACK 1 a", "ACK 1 r", "ACK 1 r"]
  })
}

// A reply with another batch's id could make a controller forget samples that were never saved.
test "batches that are saved or refused together each get their own id and verdicts" {
  is_disk_full = each(false, true)
  with_server(() => {
    expect ask("DEFINE pump switch 60") == "OK"
    if is_disk_full { set_disk_fault(:full) }
    extras = ["", "oil 1 1 1 good", "pump"]
    replies = simulate(only: [], () => tasks.map_index(3, i => {
      send_datagram("BATCH 7{i} 1\npump {i} {i} 0 good\n{extras[i]}", "plc-{i}")
    }))

    expect replies
      == if is_disk_full {
        ["RETRY 70", "RETRY 71", "RETRY 72"]
      } else {
        ["ACK 70 a", "ACK 71 au", "ACK 72 am"]
      }
  })
}

test "a batch that can't be saved isn't acknowledged, and can be sent again" {
  with_server(() => {
    expect ask("DEFINE pump switch 60") == "OK"
    set_disk_fault(:full)
    expect send(["pump 1 10 1 good"]) == "RETRY 1"
    set_disk_fault(:ok)
    expect send(["pump 1 10 1 good"]) == "ACK 1 a"
  })
}

// This runs many times, each with a different fault inside `simulate`: a crash, a power loss, a
// full disk or a failed sync.
test "whatever fails, a batch is saved whole or not at all, and an acknowledged one is kept" {
  with_server(() => {
    expect ask("DEFINE pump switch 60", "before") == "OK"
    expect send(["pump 1 10 0 good", "pump 4 40 0 good", "pump 5 50 0 good"]) == "ACK 1 aaa"
    late = ["pump 2 20 1 good", "pump 3 30 0 good"]
    reply = simulate(() => send(late))

    repeat = send(late, "again")
    expect repeat == "ACK 1 rr" or (repeat == "ACK 1 aa" and not reply.starts_with("ACK"))
    power_loss()
    start([])
    expect ask("POINTS pump 0 99") == "OK 4\n10 0 start\n20 1 joined\n30 0 joined\n50 0 joined"
  })
}

test "a dropped sample still holds the door after a power failure" {
  with_server(() => {
    expect ask("DEFINE steam analog 1 60", "before") == "OK"
    expect send(["steam 1 10 0 good", "steam 2 20 1 good", "steam 3 30 0 good"]) == "ACK 1 aaa"
    power_loss()
    start([])
    expect send(["steam 4 40 0 good", "steam 5 50 -0.1 good"]) == "ACK 1 aa"
    expect ask("POINTS steam 0 99") == "OK 3\n10 0 start\n40 0 joined\n50 -0.1 joined"
  })
}
