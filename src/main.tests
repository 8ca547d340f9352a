// These tests run the real main on a simulated network, disk and clock.
import tasks
import server/scenarios { checkpoint, power_loss, send_sigterm, start, write_bytes }

with scenarios

fn with_server(scenario: fn()) {
  scenarios.run(main, settings: ["--engineers", "127.0.0.1:8090"], scenario)
}

// Sends a request on the named connection. The reply is empty if there wasn't one.
fn ask(request: Str, engineer: Str = "engineer") -> Text {
  write_bytes(engineer, "{request}\n", 10s).bytes().utf8_lossy().trim_end()
}

test "a definition outlasts a power failure, and can be repeated but not changed" {
  with_server(() => {
    expect ask("DEFINE steam analog 0.5 60", "before") == "OK"
    power_loss()
    start([])
    expect ask("DEFINE steam analog 0.6 60") == "ERR exists"
    expect ask("DEFINE steam switch 60") == "ERR exists"
    expect ask("DEFINE steam analog 0.5 60") == "OK"
  })
}

test "when engineers define one signal differently at once, only one succeeds" {
  with_server(() => {
    replies = simulate(only: [], () => {
      tasks.map_index(3, i => ask("DEFINE steam analog {i} 60", "engineer-{i}"))
    })

    expect replies.sorted() == ["ERR exists", "ERR exists", "OK"]
  })
}

test "bad arguments leave the connection open, and a line that isn't a command closes it" {
  with_server(() => {
    for arguments in ["", "a analog -1 60", "a analog 1 0", "a switch 1 60", "a,b switch 60"] {
      expect ask("DEFINE {arguments}") == "ERR arguments"
    }

    reply = write_bytes("engineer", "HELLO\nDEFINE pump switch 60\n", 1s)
    expect reply.bytes() == "ERR command\n"
    expect reply.is_closed()
    expect ask("x".repeat(2000), "stranger") == "ERR command"
  })
}

test "a shutdown doesn't wait for an idle engineer" {
  with_server(() => {
    expect ask("DEFINE pump switch 60") == "OK"
    since = checkpoint()
    send_sigterm()
    expect since.exit_codes() == [0]
    expect checkpoint().at - since.at < 1000
  })
}
