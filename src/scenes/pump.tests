// How a short pump's flow is divided.
import server/scenarios
import ../main { energy_joules, loops, send, send_all, status, statuses, step_a_week, with_loops }
import ../readings { number }

with scenarios

// The numbers of the loops that have at least 2 kg/s.
fn served_loops() -> List<Int> {
  flows = send("poller", "LOOPS").lines()[1..].map(line => number(line, "flow_kgs"))
  List.filled_by(flows.size, i => i + 1).filter(n => flows[n - 1] >= 2_000)
}

test "with the pump stopped, there's no outlet temperature" {
  with_loops(3, () => {
    send_all(["PUMP 0"])
    expect (status("flow_kgs"), status("outlet_c")) == ("0.000", "none")
  })
}

test "in even sun, a short pump stays with the first loops, which keep the reserve full" {
  with_loops(8, () => {
    send_all(["SUN all 300", "DEMAND 2400", "STEP 3600", "PUMP 5", "STEP 3600"])
    expect served_loops() == [1, 2]
    for _ in 0..60 {
      send_all(["STEP 1"])
      expect served_loops() == [1, 2]
    }

    step_a_week()
    expect statuses(["outlet_c", "steam_kw", "charge_kw", "hot_salt_kg"])
      == ["370.4", "712", "32", "143999.744"]
    expect energy_joules("heater") == 0
  })
}

test "in even sun, a short pump gets full heat from the first loops of a large field" {
  with_loops(100, () => {
    send_all(["SUN all 350", "DEMAND 30000", "STEP 3600", "PUMP 2", "STEP 14400"])
    expect loops("flow_kgs") == List<Text>.filled(11, "2.000") + List<Text>.filled(89, "0.000")
    expect statuses(["outlet_c", "steam_kw", "charge_kw", "hot_salt_kg"])
      == ["395.0", "4615", "400", "1799996.800"]
  })
}

test "stowed loops only get what the sunny ones leave of a short pump" {
  with_loops(8, () => {
    send_all(["SUN all 900", "DEMAND 9000", "PUMP 20", "STOW 3-8"])
    expect loops("flow_kgs").join(" ") == "4.653 4.653 2.000 2.000 2.000 2.000 0.147 0.147"

    send_all(["STEP 14400"])
    expect loops("flow_kgs").join(" ") == "8.800 8.800 0.000 0.000 0.000 0.000 0.000 0.000"
    expect statuses(["outlet_c", "steam_kw"]) == ["394.6", "3980"]
  })
}

test "a little more pump goes to the sunny loops and not a dark one, and so gives more steam" {
  (pump, sunny, steam) = each((9, "2.640 2.640 2.640", "1773"), (10, "2.933 2.933 2.934", "1974"))
  with_loops(8, () => {
    send_all(["SUN 1-3 900", "DEMAND 9000", "PUMP {pump}", "STEP 14400"])
    expect status("steam_kw") == steam
    expect loops("flow_kgs").join(" ") == "{sunny} 0.000 0.000 0.000 0.000 0.000"
  })
}

test "a loop that a cloud darkens completely is idle, and one that gets a little light is working" {
  with_loops(2, () => {
    send_all(["SUN all 900", "PUMP 15", "CLOUD 100 1 1", "STEP 1"])
    expect (loops("sun_wm2")[0], loops("flow_kgs")) == ("0,0,0,0", ["0.000", "3.300"])

    send_all(["CLEAR", "CLOUD 99 1 1", "STEP 1"])
    expect (loops("sun_wm2")[0], loops("flow_kgs")) == ("9,9,9,9", ["0.558", "2.742"])
  })
}
