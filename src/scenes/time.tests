// How steps and the pace move the clock, even when they race with other requests.
import tasks
import server/scenarios { wait }
import ../main { energy_joules, loops, send, send_all, status, with_loops }
import ../readings { number }

with scenarios

test "time stands still until a pace is set, and stops again at a pace of 0" {
  with_loops(3, () => {
    wait(5s)
    expect status("time_s") == "0"

    send_all(["PACE {each(1, 3_600)}"])
    pace = number(send("poller", "STATUS"), "pace")
    wait(3s)
    send_all(["PACE 0"])
    wait(5s)
    expect status("time_s") == "{3 * pace}"
  })
}

test "a booking outlives its connection, and a timed pace of 0 stops the pace but not a step" {
  with_loops(2, () => {
    expect send("leaver", "AT 1000 PACE 0\nPACE 600") == "OK id=1\nOK"
    scenarios.close("leaver")
    wait(5s)
    expect send("a", "STATUS").starts_with("OK time_s=1000 pace=0 ")
    expect send("a", "AT 1200 PACE 0") == "OK id=2"
    expect send("a", "STEP 500") == "OK time_s=1500"
  })
}

test "in whatever order a short step and the wind arrive, the second is all spilled or all kept" {
  with_loops(3, () => {
    send_all(["SUN all 1000"])
    simulate(only: [], () => {
      _ = tasks.map(["STEP 1", "WIND 20", "TRACK all"], request => send(request, request))
    })

    expect energy_joules("spilled_wind") is 0 | 7_200_000
    expect (status("time_s"), loops("focus")[0]) == ("1", "0,0,0,0")
  })
}

test "steps that are sent at once all count, and an order among them is kept" {
  with_loops(3, () => {
    requests = ["STEP 2000", "STEP 1700", "WIND 20", "STEP 1"]
    replies = simulate(only: [], () => tasks.map(requests, request => send(request, request)))
    expect replies.all(reply => reply.starts_with("OK"))
    expect (status("time_s"), status("high_wind")) == ("3701", "yes")
  })
}
