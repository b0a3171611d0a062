// Why a short pump settles.
part of balance

// **Flow.** While the sunshine, orders, valves and pump stay the same, so do the working loops that
// have 2 kg/s, whatever the oil and the wind do.
pub proof fn served_loops_stay(now: Field, later: Field, now_flows: [Flow], later_flows: [Flow]) {
  require now_flows == flows(now, false) or now_flows == flows(now, true)
  require later_flows == flows(later, false) or later_flows == flows(later, true)
  require later.pump == now.pump and later.loops.size == now.loops.size
  require every i, each in now.loops {
    later.loops[i].valve == each.valve
      and later.loops[i].usable_sunshine() == each.usable_sunshine()
  }

  claim every i, each in now.loops {
    if each.is_working() { (now_flows[i] >= 2_000) == (later_flows[i] >= 2_000) }
  }

  pump.serving_more_takes_more(now_flows, later_flows)
  pump.serving_more_takes_more(later_flows, now_flows)
}
