// How bookings are listed, carried out, logged and cancelled.
import server/scenarios
import ../main { send, send_all, status, statuses, with_loops }

with scenarios

test "a booked hour is listed beforehand, and logged afterward" {
  with_loops(2, () => {
    expect send("a", "AT 3600 DEMAND 2000\nat 0  sun all 900\nAT 1800 EVERY 1800 STATUS")
      == "OK id=1\nOK id=2\nOK id=3"
    expect send("a", "PLAN") == """
      OK 2
      id=1 next_s=3600 every_s=0 DEMAND 2000
      id=3 next_s=1800 every_s=1800 STATUS
      """

    send_all(["STEP 3600"])
    expect send("a", "PLAN") == "OK 1\nid=3 next_s=5400 every_s=1800 STATUS"
    expect send("a", "LOG") == """
      OK 4
      entry=1 at_s=0 id=2 OK
      entry=2 at_s=1800 id=3 OK time_s=1800 pace=0 wind_ms=0 high_wind=no clouds=0 pump=100 flow_kgs=18.688 outlet_c=395.0 demand_kw=0 steam_kw=0 charge_kw=3000 drain_kw=0 spill_kw=1047 hot_salt_kg=67108.800 cold_salt_kg=292891.200 floor=10
      entry=3 at_s=3600 id=1 OK
      entry=4 at_s=3600 id=3 OK time_s=3600 pace=0 wind_ms=0 high_wind=no clouds=0 pump=100 flow_kgs=18.688 outlet_c=395.0 demand_kw=2000 steam_kw=0 charge_kw=3000 drain_kw=0 spill_kw=1047 hot_salt_kg=110193.600 cold_salt_kg=249806.400 floor=10
      """
  })
}

test "a whole booked day is carried out in one step" {
  with_loops(3, () => {
    send_all(["AT 0 SUN all 900", "AT 1800 EVERY 1800 STATUS", "AT 3600 DEMAND 2000"])
    send_all(["AT 86400 PACE 0", "STEP 86400"])
    expect send("a", "PLAN") == "OK 1\nid=2 next_s=88200 every_s=1800 STATUS"
    expect send("a", "LOG 50") == """
      OK 2
      entry=50 at_s=86400 id=2 OK time_s=86400 pace=0 wind_ms=0 high_wind=no clouds=0 pump=100 flow_kgs=27.804 outlet_c=395.0 demand_kw=2000 steam_kw=2000 charge_kw=12 drain_kw=0 spill_kw=3985 hot_salt_kg=539999.904 cold_salt_kg=0.096 floor=10
      entry=51 at_s=86400 id=4 OK
      """
  })
}

test "the plan shows a request as it was typed, and its time on the plant's clock" {
  with_loops(2, () => {
    send_all(["STEP 5", "at +1000000000 every 007 \t track  all.01   050 "])
    expect send("a", "PLAN") == "OK 1\nid=1 next_s=1000000005 every_s=7 TRACK ALL.01 050"
  })
}

test "a crowded plan is listed 500 at a time, and has room again after a cancel" {
  with_loops(2, () => {
    for _ in 0..10 { send_all(["AT 50 CLEAR\n".repeat(1_000)]) }
    expect send("a", "AT 50 CLEAR") == "ERR crowded"

    page = List.filled_by(500, i => "id={i + 1} next_s=50 every_s=0 CLEAR").join("\n")
    expect send("a", "PLAN") == "OK 500\n{page}"
    expect send("a", "PLAN 9999")
      == "OK 2\nid=9999 next_s=50 every_s=0 CLEAR\nid=10000 next_s=50 every_s=0 CLEAR"
    expect send("a", "CANCEL 7\nAT 50 CLEAR") == "OK\nOK id=10001"
    expect send("a", "CANCEL all\nSTEP 60\nLOG") == "OK\nOK time_s=60\nOK 0"
  })
}

test "the latest order wins, timed or not, and cancelling undoes nothing" {
  with_loops(2, () => {
    send_all(["STEP 100", "AT +50 PUMP 40", "AT 150 PUMP 70", "AT 120 EVERY 10 DEMAND 500"])
    send_all(["STEP 25", "DEMAND 900", "STEP 4"])
    expect status("demand_kw") == "900"

    send_all(["STEP 1"])
    expect status("demand_kw") == "500"
    expect send("another", "CANCEL 3\nCANCEL 3") == "OK\nERR missing"

    send_all(["STEP 20"])
    expect (status("pump"), status("demand_kw"), send("a", "PLAN")) == ("70", "500", "OK 0")
    expect send("a", "LOG 2") == """
      OK 3
      entry=2 at_s=130 id=3 OK
      entry=3 at_s=150 id=1 OK
      entry=4 at_s=150 id=2 OK
      """
  })
}

test "cancelling everything disturbs nothing else" {
  with_loops(2, () => {
    send_all(["FLOOR 40", "DEMAND 700", "AT 0 LOOPS 2", "AT 9 WIND 20", "CANCEL all", "STEP 10"])
    expect statuses(["wind_ms", "demand_kw", "floor"]) == ["0", "700", "40"]
    expect send("a", "LOG") == """
      OK 1
      entry=1 at_s=0 id=1 loop=2 valve=100 flow_kgs=2.000 oil_c=200.0,200.0,200.0,200.0 sun_wm2=0,0,0,0 order=100,100,100,100 focus=100,100,100,100 why=order,order,order,order
      """
    expect send("a", "AT +0 CLEAR") == "OK id=3"
  })
}

test "a repeating cloud that meets an overcast sky stays booked" {
  with_loops(2, () => {
    send_all(["AT 1 EVERY 1 CLOUD 10 1000 3600"])
    expect send("a", "STEP 101") == "OK time_s=101"
    expect send("a", "PLAN") == "OK 1\nid=1 next_s=102 every_s=1 CLOUD 10 1000 3600"
    expect send("a", "LOG 100")
      == "OK 2\nentry=100 at_s=100 id=1 OK\nentry=101 at_s=101 id=1 ERR overcast"
  })
}

test "the log is read 500 entries at a time, from the oldest that's kept" {
  with_loops(2, () => {
    send_all(["AT 1 EVERY 1 CLEAR", "STEP 20600"])
    page = List.filled_by(500, i => "entry={601 + i} at_s={601 + i} id=1 OK").join("\n")
    for request in ["LOG", "LOG 600", "LOG 601"] { expect send("a", request) == "OK 500\n{page}" }
    expect send("a", "LOG 20600") == "OK 1\nentry=20600 at_s=20600 id=1 OK"
    expect send("a", "LOG 20601") == "OK 0"
    expect send("a", "LOG 9223372036854775807") == "OK 0"
    expect send("a", "LOG 0") == "ERR bad"
  })
}
