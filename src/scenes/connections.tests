// An engineer's connection, and when it's closed.
import server/scenarios { checkpoint, send_sigterm, wait, write_bytes }
import ../main { ask, with_server }

with scenarios

test "bad arguments leave the connection open, and a line that isn't a command closes it" {
  with_server(() => {
    for arguments in ["", "a analog -1 60", "a analog 1 0", "a switch 1 60", "a,b switch 60"] {
      expect ask("DEFINE {arguments}") == "ERR arguments"
    }

    reply = write_bytes("engineer", "HELLO\nDEFINE pump switch 60\n", 1s)
    expect reply.bytes() == "ERR command\n"
    expect reply.is_closed()
    expect ask("x".repeat(2000), "stranger") == "ERR command"
  })
}

test "an engineer's connection is closed after a line of over 1,024 bytes, or ten idle minutes" {
  with_server(() => {
    expect ask("SIGNALS".pad_end(1024), "wordy") == "OK 0"
    reply = write_bytes("wordy", "{"SIGNALS".pad_end(1025)}\n", 1s)
    expect reply.bytes() == "ERR command\n" and reply.is_closed()

    expect ask("SIGNALS") == "OK 0"
    wait(580s)
    expect ask("SIGNALS") == "OK 0"
    wait(601s)
    expect write_bytes("engineer", "", 1s).is_closed()
  })
}

test "an engineer's connection is closed if a line takes over 30 seconds to arrive" {
  with_server(() => {
    expect not write_bytes("engineer", "SIG", 25s).is_closed()
    expect write_bytes("engineer", "NALS", 10s).is_closed()
  })
}

test "a shutdown doesn't wait for an idle engineer" {
  with_server(() => {
    expect ask("DEFINE pump switch 60") == "OK"
    since = checkpoint()
    send_sigterm()
    expect since.exit_codes() == [0]
    expect checkpoint().at - since.at < 1000
  })
}
