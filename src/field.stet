// The loops, which are fed side by side from one pump, and how heat moves through them all.
must only panic explicitly

import ./figures
import ./heat_loop { Adjustment, HeatLoop }
import ./meters { Meters, plus }
import ./oil { Flow }
import ./pipe { mirror_count }
import ./selection { Selection }
import ./share { share }
import ./sky { Sky }
import ./stream
import ./units { LoopCount, Percent }

pub data Field {
  loops: List<HeatLoop>,
  pump: Percent = 100,  // How much of the pump's full flow is available.
} where 1 <= loops.size <= 1_000

pub fn Field.new(loops: LoopCount) -> Field {
  claim result.loops.size == loops

  Field { loops: List.filled(loops, HeatLoop.new()) }
}

// The joules in all of the oil.
pub fn Field.heat(self) -> i128 {
  claim result == @loops.sum(each => each.pipe.heat())

  @loops.sum(each => i128(each.pipe.heat()))
}

// How many cells of oil are down to 60 °C.
pub spec fn Field.cold_cells(self) -> Int { @loops.sum(each => each.pipe.cold_cells()) }

// Whether every valve, order and sunshine is set as it is in `other`.
pub spec fn Field.has_settings_of(self, other: Field) -> Bool {
  @loops.size == other.loops.size and every i, each in @loops {
    each.valve == other.loops[i].valve and each.settings == other.loops[i].settings
  }
}

// Whether this is `before` with the selected loops adjusted, and the others left alone.
pub spec fn Field.is_adjusted(
  self,
  before: Field,
  selection: Selection,
  adjustment: Adjustment,
) -> Bool {
  @loops.size == before.loops.size and every i, each in @loops {
    if selection is :span(first, last) and not (first <= i <= last) {
      each == before.loops[i]
    } else {
      each.is_adjusted(before.loops[i], adjustment)
    }
  }
}

pub fn Field.adjust(edit self, selection: Selection, adjustment: Adjustment) {
  claim @heat() == old @heat()
  claim fails == (selection is :span(_, last) and last >= old @loops.size)
  claim if succeeds { @is_adjusted(old self, selection, adjustment) } else { self == old self }

  (start, end) = selection.bounds(@loops.size)
  for i in start..end { @loops[i].adjust(adjustment) }
}

pub fn Field.shade(edit self, sky: Sky) {
  claim @heat() == old @heat()
  claim @loops.size == old @loops.size and @cold_cells() == old @cold_cells()

  for i in 0..@loops.size { @loops[i].daylight = sky.daylight(u16(i)) }
}

// Gives every loop one second of sunshine.
pub fn Field.collect(edit self, flows: [Flow], is_wind_high: Bool, edit tally: Meters) {
  require flows.size == @loops.size
  claim @loops.size == old @loops.size
  claim @heat() - old @heat() == tally.absorbed() - old tally.absorbed()
  claim every i in 0..flows.size {
    if is_wind_high or flows[i] < 2_000 { @loops[i].pipe.heat() == (old @loops)[i].pipe.heat() }
  }

  // Each loop's oil gets just the sunshine that its mirrors were aimed for.
  claim every i, before in old @loops {
    @loops[i].pipe.heat()
      == before.pipe.heat() + before.aimed_power(mirror_count, flows[i], is_wind_high)
  }

  for i in 0..flows.size { @loops[i].collect(flows[i], is_wind_high, edit tally) }
}

// Moves the oil along for one second. What left the loops comes back to them, mixed, with
// `returned` joules. Returns the kilojoules that heat tracing took.
pub fn Field.circulate(edit self, flows: [Flow], returned: Size, edit tally: Meters) -> u32 {
  require flows.size == @loops.size
  require returned <= stream.outflow(@loops, flows).joules
  claim @loops.size == old @loops.size
  claim @heat() - old @heat()
    == returned
      - stream.outflow(old @loops, flows).joules
      - (tally.lost - old tally.lost)
      + 1_000 * result

  // **Reserve.** If the oil comes back at 60 °C or more, it does so to every loop, so that heat
  // tracing only makes up what cold cells lose.
  claim if returned >= figures.oil_joules(flows.sum(), degrees: 60) { result <= @cold_cells() }

  inflows = share(returned, flows.map(flow => u32(oil.max_joules_per_gram * flow)))

  // A gram holds 948 J at 395 °C, and 144 J at 60 °C.
  prove flows.map(flow => u32(oil.max_joules_per_gram * flow)).sum() == 948 * flows.sum()
  prove if returned >= 144 * flows.sum() {
    every i, flow in flows { inflows[i] >= 144 * flow }
  }

  var tracing_kj = 0
  for i, flow in flows {
    invariant @loops.sum(each => each.pipe.heat()) - (old @loops).sum(each => each.pipe.heat())
      == inflows[..i].sum()
        - stream.outflow_of_first(i, old @loops, flows)
        - (tally.lost - old tally.lost)
        + 1_000 * tracing_kj
    invariant if returned >= 144 * flows.sum() {
      tracing_kj <= @loops[..i].sum(each => each.pipe.cold_cells())
    }

    upkeep = @loops[i].pipe.circulate(flow, inflows[i])
    tally.lost = plus(tally.lost, upkeep.lost_joules)
    tracing_kj += upkeep.tracing_kj
  }

  u32(tracing_kj)
}
