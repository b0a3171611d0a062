// A scene is a test that runs the real main on a simulated network and clock. This file has their
// helpers, and the scenes of starting and stopping. The rest are in scenes/, by subject.
import server/scenarios { checkpoint, send_sigterm, write_bytes }
import ./readings { joules, reading }

with scenarios

pub fn with_loops(count: Int, scenario: fn()) {
  scenarios.run(main, settings: ["--listen", "127.0.0.1:8090", "--loops", "{count}"], scenario)
}

// Sends a request on the named connection, which stays open, and returns the reply.
pub fn send(connection: Str, request: Str) -> Text {
  write_bytes(connection, "{request}\n", 10s).bytes().utf8_lossy().trim_end()
}

// Sends steps, bookings and orders, which all have to be accepted. An order gets a bare OK.
pub fn send_all(requests: [Str]) {
  for request in requests {
    reply = send("engineer", request)
    match request.cut(' ').0.upper_ascii() {
      "STEP" => expect reply.starts_with("OK time_s=")
      "AT" => expect reply.starts_with("OK id=")
      else => expect reply == "OK"
    }
  }
}

pub fn step_a_week() {
  for _ in 0..7 { send_all(["STEP 86400"]) }
}

pub fn status(name: Str) -> Text { reading(send("poller", "STATUS"), name) }

pub fn statuses(names: [Str]) -> List<Text> { names.map(name => status(name)) }

// One reading from each loop.
pub fn loops(name: Str) -> List<Text> {
  send("poller", "LOOPS").lines()[1..].map(line => reading(line, name))
}

pub fn energy_joules(meter: Str) -> Int { joules(send("poller", "ENERGY"), meter) }

test "the field has 8 loops by default" {
  scenarios.run(main, settings: ["--listen", "127.0.0.1:8090"], () => {
    expect loops("valve").size == 8
  })
}

test "a shutdown doesn't wait for an idle client, or for the running plant" {
  with_loops(3, () => {
    expect send("a", "PACE 60") == "OK"
    since = checkpoint()
    send_sigterm()
    expect since.exit_codes() == [0]
    expect checkpoint().at - since.at < 1_000
  })
}
