// When the wind is high, and how that overrides the mirrors' orders.
import server/scenarios
import ../main { loops, send, send_all, status, with_loops }

with scenarios

test "the wind is high from 14 m/s until it has dropped to 10" {
  with_loops(3, () => {
    for (speed, is_high) in [(13, "no"), (14, "yes"), (11, "yes"), (10, "no"), (13, "no")] {
      expect send("a", "WIND {speed}") == "OK"
      expect status("wind_ms") == "{speed}"
      expect status("high_wind") == is_high
    }
  })
}

test "at 11 to 13 m/s, the loops show a falling wind as high and a rising one as not" {
  with_loops(3, () => {
    speed = each(11, 12, 13)
    send_all(["SUN all 900", "WIND {speed}"])
    expect loops("focus").all(focus => focus == "100,100,100,100")

    send_all(["WIND 14", "WIND {speed}"])
    expect loops("focus") == ["0,0,0,0", "0,0,0,0", "0,0,0,0"]
    expect loops("why").all(why => why == "wind,wind,wind,wind")
    expect loops("flow_kgs") == ["2.000", "2.000", "2.000"]
  })
}

test "no order but WIND ends a high wind, and neither does time" {
  with_loops(3, () => {
    speed = each(11, 13, 14)
    send_all(["SUN all 900", "WIND 14", "WIND {speed}"])
    for request in [
      "CLOUD 50 1 10",
      "CLEAR",
      "SUN all 1000",
      "DEMAND 3000",
      "FLOOR 50",
      "STOW all",
      "TRACK all",
      "VALVE all 100",
      "PUMP 100",
      "PACE 5",
      "PACE 0",
      "STEP 60",
    ] {
      expect send("a", request).starts_with("OK")
      expect (status("wind_ms"), status("high_wind")) == ("{speed}", "yes")
    }
  })
}

test "high wind stows every mirror at once, and orders wait until it drops" {
  with_loops(3, () => {
    send_all(["SUN all 900", "WIND 14", "TRACK all", "TRACK 2 50"])
    expect loops("focus") == ["0,0,0,0", "0,0,0,0", "0,0,0,0"]
    expect loops("why")[0] == "wind,wind,wind,wind"

    send_all(["WIND 10"])
    expect loops("focus") == ["100,100,100,100", "50,50,50,50", "100,100,100,100"]
  })
}

test "a high wind overrides timed tracking orders, until a timed wind of 10 m/s ends it" {
  with_loops(2, () => {
    send_all(["AT 10 WIND 20", "AT 20 TRACK all", "AT 30 WIND 12", "AT 40 WIND 10"])
    send_all(["AT 0 EVERY 10 LOOPS 1", "STEP 40"])
    log = send("a", "LOG").lines().map(line => copy line)
    expect (log[0], log.size) == ("OK 9", 10)
    for (entry, second) in [(3, 10), (5, 20), (7, 30)] {
      expect log[entry].starts_with("entry={entry} at_s={second} id=5 loop=1 ")
      expect log[entry].ends_with(" focus=0,0,0,0 why=wind,wind,wind,wind")
    }

    expect send("a", "LOG 8") == """
      OK 2
      entry=8 at_s=40 id=4 OK
      entry=9 at_s=40 id=5 loop=1 valve=100 flow_kgs=2.000 oil_c=199.7,199.7,199.7,199.7 sun_wm2=0,0,0,0 order=100,100,100,100 focus=100,100,100,100 why=order,order,order,order
      """
  })
}
