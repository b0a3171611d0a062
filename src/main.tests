// These tests run the real main on a simulated network and clock.
import server/scenarios { checkpoint, send_sigterm, write_bytes }

with scenarios

fn with_server(scenario: fn()) {
  scenarios.run(main, settings: ["--listen", "127.0.0.1:8090"], scenario)
}

// Sends a request on the named connection, which stays open, and returns the reply.
fn send(connection: Str, request: Str) -> Text {
  write_bytes(connection, "{request}\n", 10s).bytes().utf8_lossy().trim_end()
}

// Returns what follows `name=` in a reply.
fn reading(reply: Str, name: Str) -> Text {
  for word in reply.words() {
    if word.strip_prefix("{name}=") is some(value) { return value }
  }

  panic("{reply} has no {name}")
}

fn status(name: Str) -> Text { reading(send("poller", "STATUS"), name) }

test "the wind is high from 14 m/s until it has dropped to 10" {
  with_server(() => {
    for (speed, is_high) in [(13, "no"), (14, "yes"), (11, "yes"), (10, "no"), (13, "no")] {
      expect send("a", "WIND {speed}") == "OK"
      expect status("wind_ms") == "{speed}"
      expect status("high_wind") == is_high
    }
  })
}

test "a refused request is told why, and changes nothing" {
  with_server(() => {
    before = send("a", "STATUS")
    for (request, refusal) in [
      ("STATUS now", "args"),
      ("WIND", "args"),
      ("WIND -1", "bad"),
      ("WIND 151", "bad"),
      ("WIND 1.5", "bad"),
      ("WIND 99999999999999999999", "bad"),
    ] {
      expect send("a", request) == "ERR {refusal}"
    }

    expect send("a", "STATUS") == before
  })
}

test "case, spacing and blank lines don't matter" {
  with_server(() => {
    expect send("a", "\r\n  wind \t 7 \r") == "OK"
    expect status("wind_ms") == "7"
  })
}

test "a line that isn't a command closes the connection, and the lines after it aren't run" {
  with_server(() => {
    for (line, refusal) in [("HELLO", "unknown"), ("x".repeat(2_000)[..], "long")] {
      reply = write_bytes(refusal, "{line}\nWIND 20\n", 1s)
      expect reply.bytes() == "ERR {refusal}\n"
      expect reply.is_closed()
    }

    expect status("wind_ms") == "0"
  })
}

test "a shutdown doesn't wait for an idle client" {
  with_server(() => {
    expect send("a", "WIND 1") == "OK"
    since = checkpoint()
    send_sigterm()
    expect since.exit_codes() == [0]
    expect checkpoint().at - since.at < 1_000
  })
}
