// Handles one engineer's connection: it reads each line, carries it out, and sends the reply.
import error
import net
import server/listener
import server/rules
import server/store
import ./queries
import ./rejection { Rejection }
import ./requests
import ./state { database }

const max_line_size = 1024

pub const options: listener.Options = listener.Options {
  idle_timeout: 10m,
  request_read_timeout: 30s,
  shutdown_timeout: 4s,
}

pub fn handle_connection(edit connection: listener.Connection) {
  loop {
    connection.mark_idle()  // A shutdown doesn't wait for a connection that is between requests.
    line = connection.read_line(max_line_size)
    reply = respond(line) catch e {
      match e {
        // This closes the connection, since the client may be speaking some other protocol.
        Rejection(:command) => return connection.send("ERR command\n")
        Rejection(reason) => "ERR {reason.name}"
        error.Error(failure) => {
          Log.line("a request failed: {failure}")
          "ERR unavailable"
        }
      }
    }

    connection.send("{reply}\n")
  }
}

fn respond(line: [u8]) -> Text {
  match requests.parse(line) {
    :define(name, definition) => {
      database.change(rules.no_caller(), (state, _) => state.define(name, definition))
      "OK"
    }
    :undefine(name) => {
      database.change(rules.no_caller(), (state, _) => state.undefine(name))
      "OK"
    }
    :retune(name, change) => {
      database.change(rules.no_caller(), (state, _) => state.retune(name, change))
      "OK"
    }
    :query(query) => store.read_state(database.state(), state => queries.answer(state, query))
  }
}

pub fn send_goodbye(socket: net.Conn, reason: listener.EndReason) {
  match reason {
    :full => _ = Net.write(socket, "ERR unavailable\n")
    :too_long => _ = Net.write(socket, "ERR command\n")
    :draining | :idle | :stopped(_) | :closed | :aborted => {}
  }
}
