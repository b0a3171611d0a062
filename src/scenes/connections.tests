// What counts as a line, and when the server closes a connection.
import server/scenarios { wait, write_bytes }
import ../main { send, status, with_loops }

with scenarios

test "case, spacing and blank lines don't matter" {
  with_loops(3, () => {
    expect send("a", "\r\n  wind \t 7 \r") == "OK"
    expect status("wind_ms") == "7"
  })
}

test "a line may have 1,024 bytes, and no more" {
  with_loops(3, () => {
    expect send("a", "WIND 7".pad_end(1_024)) == "OK"
    expect send("a", "WIND 8".pad_end(1_025)) == "ERR long"
    expect status("wind_ms") == "7"
  })
}

test "wherever a client breaks off, just the lines with a newline count, and each gets its reply" {
  text = "WIND 3\r\nWIND 12\nWIND 20\n"
  sent = text[..each(1..=text.size)]
  whole_lines = sent.count("\n")
  with_loops(3, () => {
    expect write_bytes("leaver", sent, 1s).bytes() == "OK\n".repeat(whole_lines)
    scenarios.close("leaver")
    wait(1s)
    expect status("wind_ms") == ["0", "3", "12", "20"][whole_lines]
  })
}

test "a line that isn't a command closes the connection, and the lines after it aren't run" {
  with_loops(3, () => {
    for (line, refusal) in [("HELLO", "unknown"), ("x".repeat(2_000)[..], "long")] {
      reply = write_bytes(refusal, "{line}\nWIND 20\n", 1s)
      expect reply.bytes() == "ERR {refusal}\n"
      expect reply.is_closed()
    }

    expect status("wind_ms") == "0"
  })
}

test "a line that's left unfinished for 30 seconds closes the connection, and isn't run" {
  with_loops(3, () => {
    expect send("a", "WIND 20") == "OK"
    expect not write_bytes("a", "WIND 1", 29s).is_closed()
    expect write_bytes("a", "", 2s).is_closed()
    expect status("wind_ms") == "20"
  })
}

test "a client may be silent for 30 minutes, and is then disconnected" {
  with_loops(3, () => {
    expect send("a", "CLEAR") == "OK"
    wait(29m, jumps: 10)
    expect not write_bytes("a", "", 1s).is_closed()

    wait(2m, jumps: 10)
    expect write_bytes("a", "", 1s).is_closed()
  })
}
