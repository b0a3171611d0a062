// The loops, which are fed side by side from one pump.
must only panic explicitly

import ./figures
import ./heat_loop { Adjustment, HeatLoop }
import ./meters { Meters, plus }
import ./oil { Flow }
import ./pipe { mirror_count }
import ./pump
import ./selection { Selection }
import ./share { share }
import ./sky { Sky }
import ./stream
import ./units { LoopCount, Percent }

// A little less than a loop can take, so that the brightest sun calls for some balancing.
const pump_flow_per_loop = 11_000

pub data Field {
  loops: List<HeatLoop>,
  pump: Percent = 100,  // How much of the pump's full flow is available.
} where 1 <= loops.size <= 1_000

pub fn Field.new(loops: LoopCount) -> Field {
  claim result.loops.size == loops

  Field { loops: List.filled(loops, HeatLoop.new()) }
}

// The joules in all of the oil.
pub fn Field.heat(self) -> i128 {
  claim result == @loops.sum(each => each.pipe.heat())

  @loops.sum(each => i128(each.pipe.heat()))
}

// How many cells of oil are down to 60 °C.
pub spec fn Field.cold_cells(self) -> Int { @loops.sum(each => each.pipe.cold_cells()) }

// Whether every valve, order and sunshine is set as it is in `other`.
pub spec fn Field.has_settings_of(self, other: Field) -> Bool {
  @loops.size == other.loops.size and every i, each in @loops {
    each.valve == other.loops[i].valve and each.settings == other.loops[i].settings
  }
}

// Whether this is `before` with the selected loops adjusted, and the others left alone.
pub spec fn Field.is_adjusted(
  self,
  before: Field,
  selection: Selection,
  adjustment: Adjustment,
) -> Bool {
  @loops.size == before.loops.size and every i, each in @loops {
    if selection is :span(first, last) and not (first <= i <= last) {
      each == before.loops[i]
    } else {
      each.is_adjusted(before.loops[i], adjustment)
    }
  }
}

pub fn Field.adjust(edit self, selection: Selection, adjustment: Adjustment) {
  claim @heat() == old @heat()
  claim fails == (selection is :span(_, last) and last >= old @loops.size)
  claim if succeeds { @is_adjusted(old self, selection, adjustment) } else { self == old self }

  (start, end) = selection.bounds(@loops.size)
  for i in start..end { @loops[i].adjust(adjustment) }
}

pub fn Field.shade(edit self, sky: Sky) {
  claim @heat() == old @heat()
  claim @loops.size == old @loops.size and @cold_cells() == old @cold_cells()

  for i in 0..@loops.size { @loops[i].daylight = sky.daylight(u16(i)) }
}

// Each loop's flow for the coming second.
pub fn Field.flows(self, is_wind_high: Bool) -> List<Flow> {
  claim result.size == @loops.size

  // **Flow.** No loop gets more than its valve passes. Together they get all that they want, or
  // else all that the pump gives.
  claim every i, each in @loops { result[i] <= figures.valve_flow(each.valve) }
  claim every i, each in @loops { result[i] <= each.wanted_flow(is_wind_high) }
  claim result.sum() == min(
    figures.pump_flow(@pump, @loops.size),
    @loops.map(each => each.wanted_flow(is_wind_high)).sum(),
  )

  // No idle loop gets flow while a working one has less than it wants.
  claim every i, short in @loops {
    if short.is_working() and result[i] < short.wanted_flow(is_wind_high) {
      every j, other in @loops { other.is_working() or result[j] == 0 }
    }
  }

  // A working loop only goes without 2 kg/s if the pump can't give that to one more loop.
  claim every i, dry in @loops {
    if dry.is_working() and result[i] < 2_000 {
      figures.pump_flow(@pump, @loops.size) < 2_000 * (result.count(flow => flow >= 2_000) + 1)
    }
  }

  // Any loop whose valve passes 2 kg/s only goes without it if all the smaller flows wouldn't add
  // up to that, and the loops that have it are sunnier, or as sunny with a lower number.
  claim every i, dry in @loops {
    if result[i] < 2_000 <= figures.valve_flow(dry.valve) {
      pump.trickles(result) < 2_000 and every j, served in @loops {
        if result[j] >= 2_000 {
          served.usable_sunshine() > dry.usable_sunshine()
            or (served.usable_sunshine() == dry.usable_sunshine() and j < i)
        }
      }
    }
  }

  supply = pump_flow_per_loop / 100 * @pump * @loops.size
  wants = @loops.map(each => each.wanted_flow(is_wind_high))
  pump.divide(supply, wants, sunshine: @loops.map(each => each.usable_sunshine()))
}

// **Flow.** While the sunshine, orders, valves and pump stay the same, so do the working loops that
// have 2 kg/s, whatever the oil and the wind do.
pub proof fn served_loops_stay(now: Field, later: Field, flows: [Flow], later_flows: [Flow]) {
  require flows == now.flows(false) or flows == now.flows(true)
  require later_flows == later.flows(false) or later_flows == later.flows(true)
  require later.pump == now.pump and later.loops.size == now.loops.size
  require every i, each in now.loops {
    later.loops[i].valve == each.valve
      and later.loops[i].usable_sunshine() == each.usable_sunshine()
  }

  claim every i, each in now.loops {
    if each.is_working() { (flows[i] >= 2_000) == (later_flows[i] >= 2_000) }
  }

  pump.serving_more_takes_more(flows, later_flows)
  pump.serving_more_takes_more(later_flows, flows)
}

// Gives every loop one second of sunshine.
pub fn Field.collect(edit self, flows: [Flow], is_wind_high: Bool, edit tally: Meters) {
  require flows.size == @loops.size
  claim @loops.size == old @loops.size
  claim @heat() - old @heat() == tally.absorbed() - old tally.absorbed()
  claim every i in 0..flows.size {
    if is_wind_high or flows[i] < 2_000 { @loops[i].pipe.heat() == (old @loops)[i].pipe.heat() }
  }

  // Each loop's oil gets just the sunshine that its mirrors were aimed for.
  claim every i, before in old @loops {
    @loops[i].pipe.heat()
      == before.pipe.heat() + before.aimed_power(mirror_count, flows[i], is_wind_high)
  }

  for i in 0..flows.size { @loops[i].collect(flows[i], is_wind_high, edit tally) }
}

// Moves the oil along for one second. What left the loops comes back to them, mixed, with
// `returned` joules. Returns the kilojoules that heat tracing took.
pub fn Field.circulate(edit self, flows: [Flow], returned: Size, edit tally: Meters) -> u32 {
  require flows.size == @loops.size
  require returned <= stream.outflow(@loops, flows).joules
  claim @loops.size == old @loops.size
  claim @heat() - old @heat()
    == returned
      - stream.outflow(old @loops, flows).joules
      - (tally.lost - old tally.lost)
      + 1_000 * result

  // **Reserve.** If the oil comes back at 60 °C or more, it does so to every loop, so that heat
  // tracing only makes up what cold cells lose.
  claim if returned >= figures.oil_joules(flows.sum(), degrees: 60) { result <= @cold_cells() }

  inflows = share(returned, flows.map(flow => u32(oil.max_joules_per_gram * flow)))

  // A gram holds 948 J at 395 °C, and 144 J at 60 °C.
  prove flows.map(flow => u32(oil.max_joules_per_gram * flow)).sum() == 948 * flows.sum()
  prove if returned >= 144 * flows.sum() {
    every i, flow in flows { inflows[i] >= 144 * flow }
  }

  var tracing_kj = 0
  for i, flow in flows {
    invariant @loops.sum(each => each.pipe.heat()) - (old @loops).sum(each => each.pipe.heat())
      == inflows[..i].sum()
        - stream.outflow_of_first(i, old @loops, flows)
        - (tally.lost - old tally.lost)
        + 1_000 * tracing_kj
    invariant if returned >= 144 * flows.sum() {
      tracing_kj <= @loops[..i].sum(each => each.pipe.cold_cells())
    }

    upkeep = @loops[i].pipe.circulate(flow, inflows[i])
    tally.lost = plus(tally.lost, upkeep.lost_joules)
    tracing_kj += upkeep.tracing_kj
  }

  u32(tracing_kj)
}
