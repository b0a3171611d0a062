// How the tanks are charged and drained, with their reserve and their floor.
import tasks
import server/scenarios
import ../main { energy_joules, send, send_all, status, statuses, step_a_week, with_loops }

with scenarios

fn at_dusk(scenario: fn()) {
  with_loops(2, () => {
    send_all(["SUN all 900", "STEP 7200", "SUN all 0", "DEMAND 3000"])
    expect status("hot_salt_kg") == "196363.200"
    scenario()
  })
}

fn steam_drain_and_level() -> List<Text> { statuses(["steam_kw", "drain_kw", "hot_salt_kg"]) }

test "a sunny morning makes steam and stores the surplus, which carries on after sunset" {
  with_loops(3, () => {
    send_all(["SUN all 1000", "DEMAND 3000"])
    expect send("a", "STEP 7200") == "OK time_s=7200"
    expect statuses(["steam_kw", "drain_kw", "spill_kw"]) == ["3000", "0", "0"]
    expect status("outlet_c").starts_with("389.")
    expect energy_joules("sunshine") == 3 * 2_400_000 * 7_200
    expect energy_joules("stored") > 4 * energy_joules("reserve")

    send_all(["SUN all 0"])
    expect send("a", "STEP 3600") == "OK time_s=10800"
    expect statuses(["steam_kw", "drain_kw", "charge_kw"]) == ["3000", "3000", "0"]
  })
}

test "one hot loop keeps the reserve full, though the mixed oil is under 300 °C" {
  with_loops(8, () => {
    send_all(["SUN 1 900", "VALVE 1 17"])
    step_a_week()
    expect statuses(["outlet_c", "steam_kw", "charge_kw", "hot_salt_kg"])
      == ["286.2", "0", "32", "143999.744"]
    expect energy_joules("heater") == 0
  })
}

test "one hot loop keeps the reserve of 30 loops full" {
  with_loops(30, () => {
    send_all(["SUN 1 900", "STEP 86400"])
    expect statuses(["outlet_c", "steam_kw", "charge_kw", "hot_salt_kg"])
      == ["275.1", "0", "120", "539999.040"]
  })
}

test "shutting the other valves lets a lone sunny loop get hot" {
  with_loops(100, () => {
    send_all(["SUN 1 900", "STEP 86400"])
    expect send("a", "LOOPS 1").contains(" oil_c=203.1,261.4,318.9,375.2 ")
    expect status("charge_kw") == "0"

    send_all(["VALVE 2-100 0", "STEP 3600"])
    expect statuses(["outlet_c", "charge_kw"]) == ["389.6", "2038"]
  })
}

test "the floor starts at 10, and a faulty one is refused" {
  with_loops(2, () => {
    expect send("a", "STATUS").ends_with(" cold_salt_kg=324000.000 floor=10")
    expect send("a", "floor 40") == "OK"
    for request in ["FLOOR", "FLOOR 40 50"] { expect send("a", request) == "ERR args" }
    for level in ["101", "40.5", "-1"] { expect send("a", "FLOOR {level}") == "ERR bad" }
    expect send("a", "STATUS")
      == "OK time_s=0 pace=0 wind_ms=0 high_wind=no clouds=0 pump=100 flow_kgs=4.000 outlet_c=200.0 demand_kw=0 steam_kw=0 charge_kw=0 drain_kw=0 spill_kw=0 hot_salt_kg=36000.000 cold_salt_kg=324000.000 floor=40"
  })
}

test "the tanks make steam down to the floor, and carry on once it's lowered" {
  at_dusk(() => {
    send_all(["FLOOR 30", "STEP 3884"])
    expect steam_drain_and_level() == ["3000", "3000", "108009.504"]

    send_all(["STEP 1"])
    expect steam_drain_and_level() == ["1188", "1188", "107999.936"]

    send_all(["STEP 1000"])
    expect steam_drain_and_level() == ["0", "0", "107935.936"]
    expect send("a", "ENERGY").starts_with(
      "OK delivered_mj=11653.188000 unmet_mj=3001.812000 stored_mj=13491.992000 reserve_mj=4500.000000 "
    )

    send_all(["FLOOR 20", "STEP 1"])
    expect steam_drain_and_level() == ["3000", "3000", "107911.872"]
  })
}

test "a floor above the level leaves charging and the oil's steam as they were" {
  with_loops(2, () => {
    send_all(["FLOOR 80", "SUN all 900", "DEMAND 3000", "STEP 3600"])
    expect send("a", "STATUS")
      .contains(" steam_kw=3000 charge_kw=1077 drain_kw=0 spill_kw=0 hot_salt_kg=62307.072 ")

    send_all(["DEMAND 6000", "STEP 1"])
    expect send("a", "STATUS")
      .contains(" steam_kw=4077 charge_kw=0 drain_kw=0 spill_kw=0 hot_salt_kg=62307.008 ")
  })
}

test "freeze protection spends the salt below the floor" {
  with_loops(2, () => {
    send_all(["FLOOR 100", "STEP 86400"])
    expect ["stored", "protection", "heater"].map(name => energy_joules(name))
      == [3_342_176_000, 1_157_824_000, 0]
  })
}

test "a floor under 10 is accepted and shown, but steam still stops at the reserve" {
  at_dusk(() => {
    level = each(0, 9)
    send_all(["FLOOR {level}", "STEP 3884"])
    expect (status("floor"), status("hot_salt_kg")) == ("{level}", "108009.504")

    // That's 9,001,188 kJ above the reserve. Steam and the leak take 3,008 a second, which leaves
    // 1,252 after 2,992 seconds.
    send_all(["STEP 2993"])
    expect steam_drain_and_level() == ["1252", "1252", "35999.936"]

    send_all(["STEP 1000"])
    expect steam_drain_and_level() == ["0", "0", "35935.936"]
  })
}

test "a booked floor lets the salt go from the next second" {
  at_dusk(() => {
    send_all(["FLOOR 100"])
    expect send("a", "AT 9000 floor 25\nAT 9000 EVERY 1 STATUS") == "OK id=1\nOK id=2"
    expect send("a", "AT 9000 FLOOR 101\nAT 9000 FLOOR") == "ERR bad\nERR args"
    expect send("a", "PLAN").starts_with("OK 2\nid=1 next_s=9000 every_s=0 FLOOR 25\n")

    send_all(["STEP 1801"])
    expect send("a", "LOG") == """
      OK 3
      entry=1 at_s=9000 id=1 OK
      entry=2 at_s=9000 id=2 OK time_s=9000 pace=0 wind_ms=0 high_wind=no clouds=0 pump=100 flow_kgs=4.000 outlet_c=284.5 demand_kw=3000 steam_kw=0 charge_kw=0 drain_kw=0 spill_kw=0 hot_salt_kg=196248.000 cold_salt_kg=163752.000 floor=25
      entry=3 at_s=9001 id=2 OK time_s=9001 pace=0 wind_ms=0 high_wind=no clouds=0 pump=100 flow_kgs=4.000 outlet_c=284.5 demand_kw=3000 steam_kw=3000 charge_kw=0 drain_kw=3000 spill_kw=0 hot_salt_kg=196223.936 cold_salt_kg=163776.064 floor=25
      """
  })
}

test "a floor that's lowered among racing steps is kept, and each second drains fully or not at all" {
  with_loops(2, () => {
    send_all(["FLOOR 100", "SUN all 900", "STEP 700", "PUMP 0", "DEMAND 3000"])
    requests = ["STEP 1", "FLOOR 10", "STEP 2"]
    replies = simulate(only: [], () => tasks.map(requests, request => send(request, request)))
    expect replies.all(reply => reply.starts_with("OK"))
    expect (status("time_s"), status("floor")) == ("703", "10")
    expect energy_joules("drained") is 0 | 3_000_000 | 6_000_000 | 9_000_000

    send_all(["STEP 1"])
    expect status("drain_kw") == "3000"
  })
}
