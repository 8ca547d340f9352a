// The helpers for the tests in scenes/, which run the real main on a simulated network, disk and
// clock. They're here because only this file can name main.
import server/scenarios { udp_connect_to, write_bytes }

with scenarios

pub fn with_server(scenario: fn()) {
  settings = ["--controllers", "127.0.0.1:8091", "--engineers", "127.0.0.1:8090"]
  scenarios.run(main, settings: settings, scenario)
}

// Sends one datagram from the named controller. The reply is empty if there wasn't one.
pub fn send_datagram(text: Str, controller: Str = "controller") -> Text {
  udp_connect_to(controller, 8091)
  write_bytes(controller, text, 10s).bytes().utf8_lossy().trim_end()
}

pub fn send(lines: [Str], controller: Str = "controller") -> Text {
  send_datagram("BATCH 1 1\n{lines.join("\n")}\n", controller)
}

// Sends a request on the named connection. The reply is empty if there wasn't one.
pub fn ask(request: Str, engineer: Str = "engineer") -> Text {
  write_bytes(engineer, "{request}\n", 10s).bytes().utf8_lossy().trim_end()
}

pub fn expect_ok(requests: [Str]) {
  for request in requests { expect ask(request) == "OK" }
}
