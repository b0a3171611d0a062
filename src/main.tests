// These tests run the real main on a simulated network and clock.
import tasks
import server/scenarios { checkpoint, send_sigterm, wait, write_bytes }
import ./readings { joules, number, numbers, reading }

with scenarios

fn with_loops(count: Int, scenario: fn()) {
  scenarios.run(main, settings: ["--listen", "127.0.0.1:8090", "--loops", "{count}"], scenario)
}

// Sends a request on the named connection, which stays open, and returns the reply.
fn send(connection: Str, request: Str) -> Text {
  write_bytes(connection, "{request}\n", 10s).bytes().utf8_lossy().trim_end()
}

// Sends steps, bookings and orders, which all have to be accepted. An order gets a bare OK.
fn send_all(requests: [Str]) {
  for request in requests {
    reply = send("engineer", request)
    match request.cut(' ').0.upper_ascii() {
      "STEP" => expect reply.starts_with("OK time_s=")
      "AT" => expect reply.starts_with("OK id=")
      else => expect reply == "OK"
    }
  }
}

fn status(name: Str) -> Text { reading(send("poller", "STATUS"), name) }

fn statuses(names: [Str]) -> List<Text> { names.map(name => status(name)) }

// One reading from each loop.
fn loops(name: Str) -> List<Text> {
  send("poller", "LOOPS").lines()[1..].map(line => reading(line, name))
}

fn energy_joules(meter: Str) -> Int { joules(send("poller", "ENERGY"), meter) }

test "sunshine and orders go to all loops, a span, one loop or one mirror" {
  with_loops(3, () => {
    send_all(["SUN all 900", "SUN 2-3 500", "SUN 3.2 0", "STOW 1", "TRACK 1-2.4 30", "TRACK 1.1"])
    expect loops("sun_wm2") == ["900,900,900,900", "500,500,500,500", "500,0,500,500"]
    expect loops("focus") == ["100,0,0,30", "100,100,100,30", "100,100,100,100"]
    expect send("a", "LOOPS 3")
      == "OK 1\nloop=3 valve=100 flow_kgs=2.000 oil_c=200.0,200.0,200.0,200.0 sun_wm2=500,0,500,500 order=100,100,100,100 focus=100,100,100,100 why=order,order,order,order"
  })
}

test "high wind stows every mirror at once, and orders wait until it drops" {
  with_loops(3, () => {
    send_all(["SUN all 900", "WIND 14", "TRACK all", "TRACK 2 50"])
    expect loops("focus") == ["0,0,0,0", "0,0,0,0", "0,0,0,0"]
    expect loops("why")[0] == "wind,wind,wind,wind"

    send_all(["WIND 10"])
    expect loops("focus") == ["100,100,100,100", "50,50,50,50", "100,100,100,100"]
  })
}

test "at 11 to 13 m/s, the loops show a falling wind as high and a rising one as not" {
  with_loops(3, () => {
    speed = each(11, 12, 13)
    send_all(["SUN all 900", "WIND {speed}"])
    expect loops("focus").all(focus => focus == "100,100,100,100")

    send_all(["WIND 14", "WIND {speed}"])
    expect loops("focus") == ["0,0,0,0", "0,0,0,0", "0,0,0,0"]
    expect loops("why").all(why => why == "wind,wind,wind,wind")
    expect loops("flow_kgs") == ["2.000", "2.000", "2.000"]
  })
}

test "a loop that loses its flow turns its mirrors away at once" {
  with_loops(3, () => {
    send_all(["SUN all 900", "VALVE 1 16", "VALVE 2 17"])
    expect loops("flow_kgs")[..2] == ["1.920", "2.040"]
    expect loops("focus") == ["0,0,0,0", "100,100,100,100", "100,100,100,100"]

    send_all(["PUMP 7"])
    expect loops("focus") == ["0,0,0,0", "100,100,100,100", "0,0,0,0"]
    expect loops("why")[2] == "flow,flow,flow,flow"
  })
}

test "a sunny morning makes steam and stores the surplus, which carries on after sunset" {
  with_loops(3, () => {
    send_all(["SUN all 1000", "DEMAND 3000"])
    expect send("a", "STEP 7200") == "OK time_s=7200"
    expect statuses(["steam_kw", "drain_kw", "spill_kw"]) == ["3000", "0", "0"]
    expect status("outlet_c").starts_with("389.")
    expect energy_joules("sunshine") == 3 * 2_400_000 * 7_200
    expect energy_joules("stored") > 4 * energy_joules("reserve")

    send_all(["SUN all 0"])
    expect send("a", "STEP 3600") == "OK time_s=10800"
    expect statuses(["steam_kw", "drain_kw", "charge_kw"]) == ["3000", "3000", "0"]
  })
}

test "a passing cloud upsets each loop in turn, and the flows follow it" {
  with_loops(3, () => {
    send_all(["SUN all 1000", "DEMAND 6000"])
    send_all(["STEP 3600"])
    send_all(["CLOUD 60 1 100"])
    send_all(["STEP 125"])
    expect loops("sun_wm2") == ["550,550,550,550", "850,850,850,850", "1000,1000,1000,1000"]
    expect loops("flow_kgs").map(flow => flow.cut('.').0) == ["5", "8", "10"]
    expect loops("oil_c")
      .all(temperatures => temperatures.cut_last(',').1?.starts_with("389.") else false)

    send_all(["CLEAR"])
    expect (status("clouds"), loops("sun_wm2")[0]) == ("0", "1000,1000,1000,1000")
  })
}

test "the 101st cloud is refused" {
  with_loops(3, () => {
    expect send("a", "CLOUD 1 1 1\n".repeat(101)) == "OK\n".repeat(100) + "ERR overcast"
  })
}

test "each spill is reported under its reason" {
  with_loops(3, () => {
    send_all(["SUN all 1000", "STOW 1.1", "VALVE 2 0"])
    send_all(["STEP 10"])
    send_all(["WIND 30"])
    send_all(["STEP 1"])
    expect energy_joules("spilled_order") == 11 * 600_000
    expect energy_joules("spilled_flow") == 10 * 2_400_000
    expect energy_joules("spilled_wind") == 11 * 600_000
    expect energy_joules("spilled_heat") == 0
    expect status("spill_kw") == "7200"
  })
}

test "with the pump stopped, there's no outlet temperature" {
  with_loops(3, () => {
    send_all(["PUMP 0"])
    expect (status("flow_kgs"), status("outlet_c")) == ("0.000", "none")
  })
}

test "time stands still until a pace is set, and stops again at a pace of 0" {
  with_loops(3, () => {
    wait(5s)
    expect status("time_s") == "0"

    send_all(["PACE {each(1, 3_600)}"])
    pace = number(send("poller", "STATUS"), "pace")
    wait(3s)
    send_all(["PACE 0"])
    wait(5s)
    expect status("time_s") == "{3 * pace}"
  })
}

test "in whatever order a short step and the wind arrive, the second is all spilled or all kept" {
  with_loops(3, () => {
    send_all(["SUN all 1000"])
    simulate(only: [], () => {
      _ = tasks.map(["STEP 1", "WIND 20", "TRACK all"], request => send(request, request))
    })

    expect energy_joules("spilled_wind") is 0 | 7_200_000
    expect (status("time_s"), loops("focus")[0]) == ("1", "0,0,0,0")
  })
}

test "steps that are sent at once all count, and an order among them is kept" {
  with_loops(3, () => {
    requests = ["STEP 2000", "STEP 1700", "WIND 20", "STEP 1"]
    replies = simulate(only: [], () => tasks.map(requests, request => send(request, request)))
    expect replies.all(reply => reply.starts_with("OK"))
    expect (status("time_s"), status("high_wind")) == ("3701", "yes")
  })
}

test "the wind is high from 14 m/s until it has dropped to 10" {
  with_loops(3, () => {
    for (speed, is_high) in [(13, "no"), (14, "yes"), (11, "yes"), (10, "no"), (13, "no")] {
      expect send("a", "WIND {speed}") == "OK"
      expect status("wind_ms") == "{speed}"
      expect status("high_wind") == is_high
    }
  })
}

test "no order but WIND ends a high wind, and neither does time" {
  with_loops(3, () => {
    speed = each(11, 13, 14)
    send_all(["SUN all 900", "WIND 14", "WIND {speed}"])
    for request in [
      "CLOUD 50 1 10",
      "CLEAR",
      "SUN all 1000",
      "DEMAND 3000",
      "FLOOR 50",
      "STOW all",
      "TRACK all",
      "VALVE all 100",
      "PUMP 100",
      "PACE 5",
      "PACE 0",
      "STEP 60",
    ] {
      expect send("a", request).starts_with("OK")
      expect (status("wind_ms"), status("high_wind")) == ("{speed}", "yes")
    }
  })
}

test "a refused request is told why, and changes nothing" {
  with_loops(3, () => {
    before = (send("a", "STATUS"), send("a", "LOOPS"))
    for (request, refusal) in [
      ("STATUS now", "args"),
      ("WIND", "args"),
      ("WIND -1", "bad"),
      ("WIND 151", "bad"),
      ("WIND 1.5", "bad"),
      ("WIND 99999999999999999999", "bad"),
      ("SUN 900", "args"),
      ("SUN all 1401", "bad"),
      ("SUN 0 900", "bad"),
      ("SUN 3-2 900", "bad"),
      ("SUN 1- 900", "bad"),
      ("SUN 2-4 900", "missing"),
      ("STOW 1.0", "bad"),
      ("STOW 1.5", "bad"),
      ("TRACK all 101", "bad"),
      ("VALVE 1.1 0", "bad"),
      ("VALVE 4 0", "missing"),
      ("PUMP 101", "bad"),
      ("DEMAND 10000001", "bad"),
      ("CLOUD 50 0 10", "bad"),
      ("CLOUD 50 1 0", "bad"),
      ("CLOUD 50", "args"),
      ("PACE 3601", "bad"),
      ("STEP 0", "bad"),
      ("STEP 86401", "bad"),
      ("LOOPS 4", "missing"),
      ("LOOPS 9223372036854775807", "bad"),
    ] {
      expect send("a", request) == "ERR {refusal}"
    }

    expect (send("a", "STATUS"), send("a", "LOOPS")) == before
  })
}

test "case, spacing and blank lines don't matter" {
  with_loops(3, () => {
    expect send("a", "\r\n  wind \t 7 \r") == "OK"
    expect status("wind_ms") == "7"
  })
}

test "a line that isn't a command closes the connection, and the lines after it aren't run" {
  with_loops(3, () => {
    for (line, refusal) in [("HELLO", "unknown"), ("x".repeat(2_000)[..], "long")] {
      reply = write_bytes(refusal, "{line}\nWIND 20\n", 1s)
      expect reply.bytes() == "ERR {refusal}\n"
      expect reply.is_closed()
    }

    expect status("wind_ms") == "0"
  })
}

test "an argument that isn't UTF-8 is refused like any other, and the next order still runs" {
  with_loops(3, () => {
    // This is a no-break space in Latin-1.
    reply = write_bytes("a", concat(["SUN all 900", [0xa0], "\nWIND 20\n"]), 1s)
    expect reply.bytes() == "ERR bad\nOK\n"
    expect status("high_wind") == "yes"
  })
}

test "a line may have 1,024 bytes, and no more" {
  with_loops(3, () => {
    expect send("a", "WIND 7".pad_end(1_024)) == "OK"
    expect send("a", "WIND 8".pad_end(1_025)) == "ERR long"
    expect status("wind_ms") == "7"
  })
}

test "a client may be silent for 30 minutes, and is then disconnected" {
  with_loops(3, () => {
    expect send("a", "CLEAR") == "OK"
    wait(29m, jumps: 10)
    expect not write_bytes("a", "", 1s).is_closed()

    wait(2m, jumps: 10)
    expect write_bytes("a", "", 1s).is_closed()
  })
}

test "a line that's left unfinished for 30 seconds closes the connection, and isn't run" {
  with_loops(3, () => {
    expect send("a", "WIND 20") == "OK"
    expect not write_bytes("a", "WIND 1", 29s).is_closed()
    expect write_bytes("a", "", 2s).is_closed()
    expect status("wind_ms") == "20"
  })
}

test "the field has 8 loops by default" {
  scenarios.run(main, settings: ["--listen", "127.0.0.1:8090"], () => {
    expect loops("valve").size == 8
  })
}

test "a shutdown doesn't wait for an idle client, or for the running plant" {
  with_loops(3, () => {
    expect send("a", "PACE 60") == "OK"
    since = checkpoint()
    send_sigterm()
    expect since.exit_codes() == [0]
    expect checkpoint().at - since.at < 1_000
  })
}

test "a high wind overrides timed tracking orders, until a timed wind of 10 m/s ends it" {
  with_loops(2, () => {
    send_all(["AT 10 WIND 20", "AT 20 TRACK all", "AT 30 WIND 12", "AT 40 WIND 10"])
    send_all(["AT 0 EVERY 10 LOOPS 1", "STEP 40"])
    log = send("a", "LOG").lines().map(line => copy line)
    expect (log[0], log.size) == ("OK 9", 10)
    for (entry, second) in [(3, 10), (5, 20), (7, 30)] {
      expect log[entry].starts_with("entry={entry} at_s={second} id=5 loop=1 ")
      expect log[entry].ends_with(" focus=0,0,0,0 why=wind,wind,wind,wind")
    }

    expect send("a", "LOG 8") == """
      OK 2
      entry=8 at_s=40 id=4 OK
      entry=9 at_s=40 id=5 loop=1 valve=100 flow_kgs=2.000 oil_c=199.7,199.7,199.7,199.7 sun_wm2=0,0,0,0 order=100,100,100,100 focus=100,100,100,100 why=order,order,order,order
      """
  })
}

test "a refused booking is told why, uses no id, and leaves the connection open" {
  with_loops(2, () => {
    send_all(["STEP 100"])
    for (request, refusal) in [
      ("AT 200", "args"),
      ("AT 200 EVERY 10", "args"),
      ("AT 200 WIND", "args"),
      ("AT 200 WIND 151", "bad"),
      ("AT 200 EVERY 0 STATUS", "bad"),
      ("AT 200 STEP 5", "bad"),
      ("AT 200 CANCEL all", "bad"),
      ("AT 200 FOO", "bad"),
      ("AT 200 LOOPS", "bad"),
      ("AT 200 LOOPS 1-2", "bad"),
      ("AT 99 STOW 3", "missing"),
      ("AT 200 LOOPS 3", "missing"),
      ("AT 99 WIND 5", "past"),
    ] {
      expect send("a", request) == "ERR {refusal}"
    }

    expect send("a", "AT 200 WIND 5") == "OK id=1"
  })
}

test "a booking outlives its connection, and a timed pace of 0 stops the pace but not a step" {
  with_loops(2, () => {
    expect send("leaver", "AT 1000 PACE 0\nPACE 600") == "OK id=1\nOK"
    scenarios.close("leaver")
    wait(5s)
    expect send("a", "STATUS").starts_with("OK time_s=1000 pace=0 ")
    expect send("a", "AT 1200 PACE 0") == "OK id=2"
    expect send("a", "STEP 500") == "OK time_s=1500"
  })
}

test "the log is read 500 entries at a time, from the oldest that's kept" {
  with_loops(2, () => {
    send_all(["AT 1 EVERY 1 CLEAR", "STEP 20600"])
    page = List.filled_by(500, i => "entry={601 + i} at_s={601 + i} id=1 OK").join("\n")
    for request in ["LOG", "LOG 600", "LOG 601"] { expect send("a", request) == "OK 500\n{page}" }
    expect send("a", "LOG 20600") == "OK 1\nentry=20600 at_s=20600 id=1 OK"
    expect send("a", "LOG 20601") == "OK 0"
    expect send("a", "LOG 9223372036854775807") == "OK 0"
    expect send("a", "LOG 0") == "ERR bad"
  })
}

test "a booked hour is listed beforehand, and logged afterward" {
  with_loops(2, () => {
    expect send("a", "AT 3600 DEMAND 2000\nat 0  sun all 900\nAT 1800 EVERY 1800 STATUS")
      == "OK id=1\nOK id=2\nOK id=3"
    expect send("a", "PLAN") == """
      OK 2
      id=1 next_s=3600 every_s=0 DEMAND 2000
      id=3 next_s=1800 every_s=1800 STATUS
      """

    send_all(["STEP 3600"])
    expect send("a", "PLAN") == "OK 1\nid=3 next_s=5400 every_s=1800 STATUS"
    expect send("a", "LOG") == """
      OK 4
      entry=1 at_s=0 id=2 OK
      entry=2 at_s=1800 id=3 OK time_s=1800 pace=0 wind_ms=0 high_wind=no clouds=0 pump=100 flow_kgs=18.688 outlet_c=395.0 demand_kw=0 steam_kw=0 charge_kw=3000 drain_kw=0 spill_kw=1047 hot_salt_kg=67108.800 cold_salt_kg=292891.200 floor=10
      entry=3 at_s=3600 id=1 OK
      entry=4 at_s=3600 id=3 OK time_s=3600 pace=0 wind_ms=0 high_wind=no clouds=0 pump=100 flow_kgs=18.688 outlet_c=395.0 demand_kw=2000 steam_kw=0 charge_kw=3000 drain_kw=0 spill_kw=1047 hot_salt_kg=110193.600 cold_salt_kg=249806.400 floor=10
      """
  })
}

test "the latest order wins, timed or not, and cancelling undoes nothing" {
  with_loops(2, () => {
    send_all(["STEP 100", "AT +50 PUMP 40", "AT 150 PUMP 70", "AT 120 EVERY 10 DEMAND 500"])
    send_all(["STEP 25", "DEMAND 900", "STEP 4"])
    expect status("demand_kw") == "900"

    send_all(["STEP 1"])
    expect status("demand_kw") == "500"
    expect send("another", "CANCEL 3\nCANCEL 3") == "OK\nERR missing"

    send_all(["STEP 20"])
    expect (status("pump"), status("demand_kw"), send("a", "PLAN")) == ("70", "500", "OK 0")
    expect send("a", "LOG 2") == """
      OK 3
      entry=2 at_s=130 id=3 OK
      entry=3 at_s=150 id=1 OK
      entry=4 at_s=150 id=2 OK
      """
  })
}

test "a repeating cloud that meets an overcast sky stays booked" {
  with_loops(2, () => {
    send_all(["AT 1 EVERY 1 CLOUD 10 1000 3600"])
    expect send("a", "STEP 101") == "OK time_s=101"
    expect send("a", "PLAN") == "OK 1\nid=1 next_s=102 every_s=1 CLOUD 10 1000 3600"
    expect send("a", "LOG 100")
      == "OK 2\nentry=100 at_s=100 id=1 OK\nentry=101 at_s=101 id=1 ERR overcast"
  })
}

test "a crowded plan is listed 500 at a time, and has room again after a cancel" {
  with_loops(2, () => {
    for _ in 0..10 { send_all(["AT 50 CLEAR\n".repeat(1_000)]) }
    expect send("a", "AT 50 CLEAR") == "ERR crowded"

    page = List.filled_by(500, i => "id={i + 1} next_s=50 every_s=0 CLEAR").join("\n")
    expect send("a", "PLAN") == "OK 500\n{page}"
    expect send("a", "PLAN 9999")
      == "OK 2\nid=9999 next_s=50 every_s=0 CLEAR\nid=10000 next_s=50 every_s=0 CLEAR"
    expect send("a", "CANCEL 7\nAT 50 CLEAR") == "OK\nOK id=10001"
    expect send("a", "CANCEL all\nSTEP 60\nLOG") == "OK\nOK time_s=60\nOK 0"
  })
}

test "the plan shows a request as it was typed, and its time on the plant's clock" {
  with_loops(2, () => {
    send_all(["STEP 5", "at +1000000000 every 007 \t track  all.01   050 "])
    expect send("a", "PLAN") == "OK 1\nid=1 next_s=1000000005 every_s=7 TRACK ALL.01 050"
  })
}

test "an id of 0 is bad, one that isn't waiting is missing, and an empty plan may be cancelled" {
  with_loops(2, () => {
    send_all(["AT 0 CLEAR"])
    for (request, reply) in [
      ("PLAN 0", "ERR bad"),
      ("PLAN all", "ERR bad"),
      ("PLAN 2", "OK 0"),
      ("CANCEL", "ERR args"),
      ("CANCEL 0", "ERR bad"),
      ("CANCEL 1", "ERR missing"),
      ("CANCEL 2", "ERR missing"),
      ("CANCEL all", "OK"),
      ("LOG", "OK 1\nentry=1 at_s=0 id=1 OK"),
    ] {
      expect send("a", request) == reply
    }
  })
}

test "the floor starts at 10, and a faulty one is refused" {
  with_loops(2, () => {
    expect send("a", "STATUS").ends_with(" cold_salt_kg=324000.000 floor=10")
    expect send("a", "floor 40") == "OK"
    for request in ["FLOOR", "FLOOR 40 50"] { expect send("a", request) == "ERR args" }
    for level in ["101", "40.5", "-1"] { expect send("a", "FLOOR {level}") == "ERR bad" }
    expect send("a", "STATUS")
      == "OK time_s=0 pace=0 wind_ms=0 high_wind=no clouds=0 pump=100 flow_kgs=4.000 outlet_c=200.0 demand_kw=0 steam_kw=0 charge_kw=0 drain_kw=0 spill_kw=0 hot_salt_kg=36000.000 cold_salt_kg=324000.000 floor=40"
  })
}

fn at_dusk(scenario: fn()) {
  with_loops(2, () => {
    send_all(["SUN all 900", "STEP 7200", "SUN all 0", "DEMAND 3000"])
    expect status("hot_salt_kg") == "196363.200"
    scenario()
  })
}

fn steam_drain_and_level() -> List<Text> { statuses(["steam_kw", "drain_kw", "hot_salt_kg"]) }

test "the tanks make steam down to the floor, and carry on once it's lowered" {
  at_dusk(() => {
    send_all(["FLOOR 30", "STEP 3884"])
    expect steam_drain_and_level() == ["3000", "3000", "108009.504"]

    send_all(["STEP 1"])
    expect steam_drain_and_level() == ["1188", "1188", "107999.936"]

    send_all(["STEP 1000"])
    expect steam_drain_and_level() == ["0", "0", "107935.936"]
    expect send("a", "ENERGY").starts_with(
      "OK delivered_mj=11653.188000 unmet_mj=3001.812000 stored_mj=13491.992000 reserve_mj=4500.000000 "
    )

    send_all(["FLOOR 20", "STEP 1"])
    expect steam_drain_and_level() == ["3000", "3000", "107911.872"]
  })
}

test "a floor above the level leaves charging and the oil's steam as they were" {
  with_loops(2, () => {
    send_all(["FLOOR 80", "SUN all 900", "DEMAND 3000", "STEP 3600"])
    expect send("a", "STATUS")
      .contains(" steam_kw=3000 charge_kw=1077 drain_kw=0 spill_kw=0 hot_salt_kg=62307.072 ")

    send_all(["DEMAND 6000", "STEP 1"])
    expect send("a", "STATUS")
      .contains(" steam_kw=4077 charge_kw=0 drain_kw=0 spill_kw=0 hot_salt_kg=62307.008 ")
  })
}

test "freeze protection spends the salt below the floor" {
  with_loops(2, () => {
    send_all(["FLOOR 100", "STEP 86400"])
    expect ["stored", "protection", "heater"].map(name => energy_joules(name))
      == [3_342_176_000, 1_157_824_000, 0]
  })
}

test "a booked floor lets the salt go from the next second" {
  at_dusk(() => {
    send_all(["FLOOR 100"])
    expect send("a", "AT 9000 floor 25\nAT 9000 EVERY 1 STATUS") == "OK id=1\nOK id=2"
    expect send("a", "AT 9000 FLOOR 101\nAT 9000 FLOOR") == "ERR bad\nERR args"
    expect send("a", "PLAN").starts_with("OK 2\nid=1 next_s=9000 every_s=0 FLOOR 25\n")

    send_all(["STEP 1801"])
    expect send("a", "LOG") == """
      OK 3
      entry=1 at_s=9000 id=1 OK
      entry=2 at_s=9000 id=2 OK time_s=9000 pace=0 wind_ms=0 high_wind=no clouds=0 pump=100 flow_kgs=4.000 outlet_c=284.5 demand_kw=3000 steam_kw=0 charge_kw=0 drain_kw=0 spill_kw=0 hot_salt_kg=196248.000 cold_salt_kg=163752.000 floor=25
      entry=3 at_s=9001 id=2 OK time_s=9001 pace=0 wind_ms=0 high_wind=no clouds=0 pump=100 flow_kgs=4.000 outlet_c=284.5 demand_kw=3000 steam_kw=3000 charge_kw=0 drain_kw=3000 spill_kw=0 hot_salt_kg=196223.936 cold_salt_kg=163776.064 floor=25
      """
  })
}

test "a floor under 10 is accepted and shown, but steam still stops at the reserve" {
  at_dusk(() => {
    level = each(0, 9)
    send_all(["FLOOR {level}", "STEP 3884"])
    expect (status("floor"), status("hot_salt_kg")) == ("{level}", "108009.504")

    // That's 9,001,188 kJ above the reserve. Steam and the leak take 3,008 a second, which leaves
    // 1,252 after 2,992 seconds.
    send_all(["STEP 2993"])
    expect steam_drain_and_level() == ["1252", "1252", "35999.936"]

    send_all(["STEP 1000"])
    expect steam_drain_and_level() == ["0", "0", "35935.936"]
  })
}

test "a floor that's lowered among racing steps is kept, and each second drains fully or not at all" {
  with_loops(2, () => {
    send_all(["FLOOR 100", "SUN all 900", "STEP 700", "PUMP 0", "DEMAND 3000"])
    requests = ["STEP 1", "FLOOR 10", "STEP 2"]
    replies = simulate(only: [], () => tasks.map(requests, request => send(request, request)))
    expect replies.all(reply => reply.starts_with("OK"))
    expect (status("time_s"), status("floor")) == ("703", "10")
    expect energy_joules("drained") is 0 | 3_000_000 | 6_000_000 | 9_000_000

    send_all(["STEP 1"])
    expect status("drain_kw") == "3000"
  })
}

fn step_a_week() {
  for _ in 0..7 { send_all(["STEP 86400"]) }
}

// The numbers of the loops that have at least 2 kg/s.
fn served_loops() -> List<Int> {
  flows = send("poller", "LOOPS").lines()[1..].map(line => number(line, "flow_kgs"))
  List.filled_by(flows.size, i => i + 1).filter(n => flows[n - 1] >= 2_000)
}

test "in even sun, a short pump stays with the first loops, which keep the reserve full" {
  with_loops(8, () => {
    send_all(["SUN all 300", "DEMAND 2400", "STEP 3600", "PUMP 5", "STEP 3600"])
    expect served_loops() == [1, 2]
    for _ in 0..60 {
      send_all(["STEP 1"])
      expect served_loops() == [1, 2]
    }

    step_a_week()
    expect statuses(["outlet_c", "steam_kw", "charge_kw", "hot_salt_kg"])
      == ["370.4", "712", "32", "143999.744"]
    expect energy_joules("heater") == 0
  })
}

test "in even sun, a short pump gets full heat from the first loops of a large field" {
  with_loops(100, () => {
    send_all(["SUN all 350", "DEMAND 30000", "STEP 3600", "PUMP 2", "STEP 14400"])
    expect loops("flow_kgs") == List<Text>.filled(11, "2.000") + List<Text>.filled(89, "0.000")
    expect statuses(["outlet_c", "steam_kw", "charge_kw", "hot_salt_kg"])
      == ["395.0", "4615", "400", "1799996.800"]
  })
}

test "stowed loops only get what the sunny ones leave of a short pump" {
  with_loops(8, () => {
    send_all(["SUN all 900", "DEMAND 9000", "PUMP 20", "STOW 3-8"])
    expect loops("flow_kgs").join(" ") == "4.653 4.653 2.000 2.000 2.000 2.000 0.147 0.147"

    send_all(["STEP 14400"])
    expect loops("flow_kgs").join(" ") == "8.800 8.800 0.000 0.000 0.000 0.000 0.000 0.000"
    expect statuses(["outlet_c", "steam_kw"]) == ["394.6", "3980"]
  })
}

test "a little more pump goes to the sunny loops and not a dark one, and so gives more steam" {
  (pump, sunny, steam) = each((9, "2.640 2.640 2.640", "1773"), (10, "2.933 2.933 2.934", "1974"))
  with_loops(8, () => {
    send_all(["SUN 1-3 900", "DEMAND 9000", "PUMP {pump}", "STEP 14400"])
    expect status("steam_kw") == steam
    expect loops("flow_kgs").join(" ") == "{sunny} 0.000 0.000 0.000 0.000 0.000"
  })
}

test "one hot loop keeps the reserve full, though the mixed oil is under 300 °C" {
  with_loops(8, () => {
    send_all(["SUN 1 900", "VALVE 1 17"])
    step_a_week()
    expect statuses(["outlet_c", "steam_kw", "charge_kw", "hot_salt_kg"])
      == ["286.2", "0", "32", "143999.744"]
    expect energy_joules("heater") == 0
  })
}

test "one hot loop keeps the reserve of 30 loops full" {
  with_loops(30, () => {
    send_all(["SUN 1 900", "STEP 86400"])
    expect statuses(["outlet_c", "steam_kw", "charge_kw", "hot_salt_kg"])
      == ["275.1", "0", "120", "539999.040"]
  })
}

test "wherever a client breaks off, just the lines with a newline count, and each gets its reply" {
  text = "WIND 3\r\nWIND 12\nWIND 20\n"
  sent = text[..each(1..=text.size)]
  whole_lines = sent.count("\n")
  with_loops(3, () => {
    expect write_bytes("leaver", sent, 1s).bytes() == "OK\n".repeat(whole_lines)
    scenarios.close("leaver")
    wait(1s)
    expect status("wind_ms") == ["0", "3", "12", "20"][whole_lines]
  })
}

test "a lone cloud shades by whole percents, and many thin ones each pass their part" {
  with_loops(1, () => {
    send_all(["SUN all 1000", "CLOUD 70 1 60", "STEP 25"])
    expect loops("sun_wm2") == ["710,710,710,710"]

    for (count, cloud, low, high) in [
      (10, "CLOUD 10 100 1", 334, 363),
      (100, "CLOUD 1 100 1", 352, 381),
      (100, "CLOUD 1 100 10", 591, 620),
    ] {
      send_all(["CLEAR"])
      send_all(List.filled(count, cloud))
      send_all(["STEP 5"])
      expect status("clouds") == "{count}"
      for sun in numbers(send("poller", "LOOPS"), "sun_wm2") { expect low <= sun <= high }
    }
  })
}
