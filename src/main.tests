// These tests run the real main on a simulated network, disk and clock.
import tasks
import server/scenarios {
  checkpoint, power_loss, send_sigterm, set_disk_fault, start, udp_connect_to, write_bytes,
}

with scenarios

fn with_server(scenario: fn()) {
  settings = ["--controllers", "127.0.0.1:8091", "--engineers", "127.0.0.1:8090"]
  scenarios.run(main, settings: settings, scenario)
}

// Sends one datagram from the named controller. The reply is empty if there wasn't one.
fn send_datagram(text: Str, controller: Str = "controller") -> Text {
  udp_connect_to(controller, 8091)
  write_bytes(controller, text, 10s).bytes().utf8_lossy().trim_end()
}

fn send(lines: [Str], controller: Str = "controller") -> Text {
  send_datagram("BATCH 1 1\n{lines.join("\n")}\n", controller)
}

// Sends a request on the named connection. The reply is empty if there wasn't one.
fn ask(request: Str, engineer: Str = "engineer") -> Text {
  write_bytes(engineer, "{request}\n", 10s).bytes().utf8_lossy().trim_end()
}

test "a definition outlasts a power failure, and can be repeated but not changed" {
  with_server(() => {
    expect ask("DEFINE steam analog 0.5 60", "before") == "OK"
    power_loss()
    start([])
    expect ask("DEFINE steam analog 0.6 60") == "ERR exists"
    expect ask("DEFINE steam switch 60") == "ERR exists"
    expect ask("DEFINE steam analog 0.5 60") == "OK"
  })
}

test "when engineers define one signal differently at once, only one succeeds" {
  with_server(() => {
    replies = simulate(only: [], () => {
      tasks.map_index(3, i => ask("DEFINE steam analog {i} 60", "engineer-{i}"))
    })

    expect replies.sorted() == ["ERR exists", "ERR exists", "OK"]
  })
}

test "bad arguments leave the connection open, and a line that isn't a command closes it" {
  with_server(() => {
    for arguments in ["", "a analog -1 60", "a analog 1 0", "a switch 1 60", "a,b switch 60"] {
      expect ask("DEFINE {arguments}") == "ERR arguments"
    }

    reply = write_bytes("engineer", "HELLO\nDEFINE pump switch 60\n", 1s)
    expect reply.bytes() == "ERR command\n"
    expect reply.is_closed()
    expect ask("x".repeat(2000), "stranger") == "ERR command"
  })
}

test "a shutdown doesn't wait for an idle engineer" {
  with_server(() => {
    expect ask("DEFINE pump switch 60") == "OK"
    since = checkpoint()
    send_sigterm()
    expect since.exit_codes() == [0]
    expect checkpoint().at - since.at < 1000
  })
}

test "each line of a batch gets its own verdict, and anything but a batch gets no reply" {
  with_server(() => {
    expect ask("DEFINE steam analog 0.5 60") == "OK"
    expect send_datagram("ACK 1 a\n") == ""
    expect send_datagram("BATCH 85 1\n") == "ACK 85"
    lines = [
      "steam 1 10 5 good", "steam 1 10 5 good", "steam 1 10 9 good", "oil 1 5 5 good", "steam",
      "steam 0 0 5 good",
    ]
    expect send(lines) == "ACK 1 arcuma"
  })
}

test "a batch that can't be saved isn't acknowledged, and can be sent again" {
  with_server(() => {
    expect ask("DEFINE pump switch 60") == "OK"
    set_disk_fault(:full)
    expect send(["pump 1 10 1 good"]) == "RETRY 1"
    set_disk_fault(:ok)
    expect send(["pump 1 10 1 good"]) == "ACK 1 a"
  })
}

test "a sample that several controllers send at once is added once" {
  with_server(() => {
    expect ask("DEFINE pump switch 60") == "OK"
    replies =
      simulate(only: [], () => tasks.map_index(3, i => send(["pump 1 10 1 good"], "plc-{i}")))
    expect replies.sorted() == ["ACK 1 a", "ACK 1 r", "ACK 1 r"]
  })
}
