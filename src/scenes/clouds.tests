// How clouds shade the loops.
import server/scenarios
import ../main { loops, send, send_all, status, with_loops }
import ../readings { numbers }

with scenarios

test "a passing cloud upsets each loop in turn, and the flows follow it" {
  with_loops(3, () => {
    send_all(["SUN all 1000", "DEMAND 6000"])
    send_all(["STEP 3600"])
    send_all(["CLOUD 60 1 100"])
    send_all(["STEP 125"])
    expect loops("sun_wm2") == ["550,550,550,550", "850,850,850,850", "1000,1000,1000,1000"]
    expect loops("flow_kgs").map(flow => flow.cut('.').0) == ["5", "8", "10"]
    expect loops("oil_c")
      .all(temperatures => temperatures.cut_last(',').1?.starts_with("389.") else false)

    send_all(["CLEAR"])
    expect (status("clouds"), loops("sun_wm2")[0]) == ("0", "1000,1000,1000,1000")
  })
}

test "a lone cloud shades by whole percents, and many thin ones each pass their part" {
  with_loops(1, () => {
    send_all(["SUN all 1000", "CLOUD 70 1 60", "STEP 25"])
    expect loops("sun_wm2") == ["710,710,710,710"]

    for (count, cloud, low, high) in [
      (10, "CLOUD 10 100 1", 334, 363),
      (100, "CLOUD 1 100 1", 352, 381),
      (100, "CLOUD 1 100 10", 591, 620),
    ] {
      send_all(["CLEAR"])
      send_all(List.filled(count, cloud))
      send_all(["STEP 5"])
      expect status("clouds") == "{count}"
      for sun in numbers(send("poller", "LOOPS"), "sun_wm2") { expect low <= sun <= high }
    }
  })
}

test "the clouds' shade is rounded down once" {
  with_loops(1, () => {
    send_all(["SUN all 1400", "CLOUD 90 100 1", "CLOUD 90 100 1", "CLOUD 90 100 1", "STEP 5"])
    expect loops("sun_wm2") == ["14,14,14,14"]
  })
}
