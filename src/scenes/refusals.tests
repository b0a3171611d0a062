// Which requests are refused, and what they're told.
import server/scenarios { write_bytes }
import ../main { send, send_all, status, with_loops }

with scenarios

test "a refused request is told why, and changes nothing" {
  with_loops(3, () => {
    before = (send("a", "STATUS"), send("a", "LOOPS"))
    for (request, refusal) in [
      ("STATUS now", "args"),
      ("WIND", "args"),
      ("WIND -1", "bad"),
      ("WIND 151", "bad"),
      ("WIND 1.5", "bad"),
      ("WIND 99999999999999999999", "bad"),
      ("SUN 900", "args"),
      ("SUN all 1401", "bad"),
      ("SUN 0 900", "bad"),
      ("SUN 3-2 900", "bad"),
      ("SUN 1- 900", "bad"),
      ("SUN 2-4 900", "missing"),
      ("STOW 1.0", "bad"),
      ("STOW 1.5", "bad"),
      ("TRACK all 101", "bad"),
      ("VALVE 1.1 0", "bad"),
      ("VALVE 4 0", "missing"),
      ("PUMP 101", "bad"),
      ("DEMAND 10000001", "bad"),
      ("CLOUD 50 0 10", "bad"),
      ("CLOUD 50 1 0", "bad"),
      ("CLOUD 50", "args"),
      ("PACE 3601", "bad"),
      ("STEP 0", "bad"),
      ("STEP 86401", "bad"),
      ("LOOPS 4", "missing"),
      ("LOOPS 9223372036854775807", "bad"),
    ] {
      expect send("a", request) == "ERR {refusal}"
    }

    expect (send("a", "STATUS"), send("a", "LOOPS")) == before
  })
}

test "a bad number is refused ahead of a missing loop" {
  with_loops(2, () => {
    for request in ["SUN 3 1401", "STOW 3.5", "VALVE 3 101", "AT 5 SUN 3 1401"] {
      expect send("a", request) == "ERR bad"
    }

    for request in ["SUN 3 900", "AT 5 SUN 3 900"] { expect send("a", request) == "ERR missing" }
    for command in ["PLAN", "LOG", "CANCEL"] {
      expect send("a", "{command} 9223372036854775808") == "ERR bad"
    }
  })
}

test "an argument that isn't UTF-8 is refused like any other, and the next order still runs" {
  with_loops(3, () => {
    // This is a no-break space in Latin-1.
    reply = write_bytes("a", concat(["SUN all 900", [0xa0], "\nWIND 20\n"]), 1s)
    expect reply.bytes() == "ERR bad\nOK\n"
    expect status("high_wind") == "yes"
  })
}

test "the 101st cloud is refused" {
  with_loops(3, () => {
    expect send("a", "CLOUD 1 1 1\n".repeat(101)) == "OK\n".repeat(100) + "ERR overcast"
  })
}

test "a refused booking is told why, uses no id, and leaves the connection open" {
  with_loops(2, () => {
    send_all(["STEP 100"])
    for (request, refusal) in [
      ("AT 200", "args"),
      ("AT 200 EVERY 10", "args"),
      ("AT 200 WIND", "args"),
      ("AT 200 WIND 151", "bad"),
      ("AT 200 EVERY 0 STATUS", "bad"),
      ("AT 200 STEP 5", "bad"),
      ("AT 200 CANCEL all", "bad"),
      ("AT 200 FOO", "bad"),
      ("AT 200 LOOPS", "bad"),
      ("AT 200 LOOPS 1-2", "bad"),
      ("AT 99 STOW 3", "missing"),
      ("AT 200 LOOPS 3", "missing"),
      ("AT 99 WIND 5", "past"),
    ] {
      expect send("a", request) == "ERR {refusal}"
    }

    expect send("a", "AT 200 WIND 5") == "OK id=1"
  })
}

test "an id of 0 is bad, one that isn't waiting is missing, and an empty plan may be cancelled" {
  with_loops(2, () => {
    send_all(["AT 0 CLEAR"])
    for (request, reply) in [
      ("PLAN 0", "ERR bad"),
      ("PLAN all", "ERR bad"),
      ("PLAN 2", "OK 0"),
      ("CANCEL", "ERR args"),
      ("CANCEL 0", "ERR bad"),
      ("CANCEL 1", "ERR missing"),
      ("CANCEL 2", "ERR missing"),
      ("CANCEL all", "OK"),
      ("LOG", "OK 1\nentry=1 at_s=0 id=1 OK"),
    ] {
      expect send("a", request) == reply
    }
  })
}
