// What the mirrors do with their sunshine and orders, and what they spill.
import server/scenarios
import ../main { energy_joules, loops, send, send_all, status, statuses, with_loops }

with scenarios

test "sunshine and orders go to all loops, a span, one loop or one mirror" {
  with_loops(3, () => {
    send_all(["SUN all 900", "SUN 2-3 500", "SUN 3.2 0", "STOW 1", "TRACK 1-2.4 30", "TRACK 1.1"])
    expect loops("sun_wm2") == ["900,900,900,900", "500,500,500,500", "500,0,500,500"]
    expect loops("focus") == ["100,0,0,30", "100,100,100,30", "100,100,100,100"]
    expect send("a", "LOOPS 3")
      == "OK 1\nloop=3 valve=100 flow_kgs=2.000 oil_c=200.0,200.0,200.0,200.0 sun_wm2=500,0,500,500 order=100,100,100,100 focus=100,100,100,100 why=order,order,order,order"
  })
}

test "a loop that loses its flow turns its mirrors away at once" {
  with_loops(3, () => {
    send_all(["SUN all 900", "VALVE 1 16", "VALVE 2 17"])
    expect loops("flow_kgs")[..2] == ["1.920", "2.040"]
    expect loops("focus") == ["0,0,0,0", "100,100,100,100", "100,100,100,100"]

    send_all(["PUMP 7"])
    expect loops("focus") == ["0,0,0,0", "100,100,100,100", "0,0,0,0"]
    expect loops("why")[2] == "flow,flow,flow,flow"
  })
}

test "each spill is reported under its reason" {
  with_loops(3, () => {
    send_all(["SUN all 1000", "STOW 1.1", "VALVE 2 0"])
    send_all(["STEP 10"])
    send_all(["WIND 30"])
    send_all(["STEP 1"])
    expect energy_joules("spilled_order") == 11 * 600_000
    expect energy_joules("spilled_flow") == 10 * 2_400_000
    expect energy_joules("spilled_wind") == 11 * 600_000
    expect energy_joules("spilled_heat") == 0
    expect status("spill_kw") == "7200"
  })
}

test "a loop's flow goes by its total sunshine, so a lone sunny mirror has to turn away" {
  with_loops(2, () => {
    send_all(["SUN all.1 1000", "STEP 14400"])
    expect statuses(["charge_kw", "drain_kw", "spill_kw"]) == ["0", "0", "900"]

    first = send("a", "LOOPS 1")
    expect first.contains(" flow_kgs=2.076 oil_c=394.9,387.1,379.5,372.3 ")
    expect first.ends_with(" focus=25,100,100,100 why=heat,order,order,order")
  })
}
