// Follows the heat along one loop's pipe, which passes four mirrors in turn.
must only panic explicitly

import ./figures
import ./oil { Flow, Heat }

pub const mirror_count = 4
pub const cells_per_mirror = 4
const cell_count = mirror_count * cells_per_mirror

const air_degrees = 10
const starting_heat = 200 * oil.cell_joules_per_degree

// A mirror's place along the pipe, counted from the inlet.
pub type Position = Int where 0 <= it < mirror_count

pub type Pipe { pub readonly cells: [Heat; cell_count] }

// What one second cost a pipe.
pub data Upkeep { lost_joules: u32, tracing_kj: u16 }

pub fn Pipe.new() -> Pipe { Pipe { cells: [starting_heat; cell_count] } }

pub fn Pipe.inlet(self) -> Heat { @cells[0] }
pub fn Pipe.outlet(self) -> Heat { @cells[cell_count - 1] }

// The last cell under a mirror.
pub fn Pipe.leaving(self, mirror: Position) -> Heat { @cells[(mirror + 1) * cells_per_mirror - 1] }

// The joules that the pipe holds.
pub fn Pipe.heat(self) -> Int { @cells.sum() }

// How many cells are down to 60 °C, to within the kilojoule that heat tracing gives at a time.
pub spec fn Pipe.cold_cells(self) -> Int { @cells.count(heat => is_cold(heat)) }

spec fn is_cold(heat: Int) -> Bool { heat < 60 * 360_000 + 1_000 }

// The watts that the pipe is losing to the air.
pub fn Pipe.loss(self) -> Int {
  claim 0 <= result <= cell_count * max_cell_loss

  @cells.sum(heat => cell_loss(heat))
}

// The joules that every cell under a mirror can still take without overheating.
pub fn Pipe.headroom(self, mirror: Position) -> Int {
  claim 0 <= result <= oil.max_heat
  claim every i in 0..cells_per_mirror {
    @cells[mirror * cells_per_mirror + i] + result <= oil.max_heat
  }

  claim any i in 0..cells_per_mirror {
    @cells[mirror * cells_per_mirror + i] + result == oil.max_heat
  }

  at = mirror * cells_per_mirror
  oil.max_heat - max(max(@cells[at], @cells[at + 1]), max(@cells[at + 2], @cells[at + 3]))
}

// Adds this many joules to each cell under a mirror.
pub fn Pipe.absorb(edit self, mirror: Position, joules: Int) {
  require 0 <= joules <= @headroom(mirror)
  claim @heat() == old @heat() + cells_per_mirror * joules
  claim every i in 0..cell_count {
    @cells[i] == (old @cells)[i] + if i / cells_per_mirror == mirror { joules } else { 0 }
  }

  at = mirror * cells_per_mirror
  for i in 0..cells_per_mirror { @cells[at + i] += joules }
}

// The joules that `circulate` will push out of the outlet.
pub fn Pipe.outflow(self, flow: Flow) -> Int { oil.carried(@outlet(), flow) }

// Moves the oil along for one second, while `inflow` joules arrive at the inlet.
pub fn Pipe.circulate(edit self, flow: Flow, inflow: Int) -> Upkeep {
  require 0 <= inflow <= oil.max_joules_per_gram * flow
  claim @heat()
    == old @heat() + inflow - old @outflow(flow) - result.lost_joules + 1_000 * result.tracing_kj

  // **Reserve.** Heat tracing gives nothing to a cell that isn't cold. And unless the oil comes in
  // below 60 °C, a cold one gets 1 kJ at most, which covers the 415 W that it loses.
  claim every i in 0..cell_count {
    is_cold(@cells[i]) or @cells[i] == (old self).without_tracing(i, flow, inflow)
  }

  claim if inflow >= figures.oil_joules(flow, degrees: 60) { result.tracing_kj <= @cold_cells() }

  var arriving = inflow, lost = 0, tracing = 0
  for i in 0..cell_count {
    invariant 0 <= tracing <= 2_000 * i
    invariant every later in i..cell_count { @cells[later] == (old @cells)[later] }
    invariant if i > 0 { arriving == oil.carried((old @cells)[i - 1], flow) }
    invariant @heat() == old @heat() + inflow - arriving - lost + 1_000 * tracing
    invariant if i == 0 { arriving == inflow }
    invariant every done in 0..i {
      is_cold(@cells[done]) or @cells[done] == (old self).without_tracing(done, flow, inflow)
    }

    // A gram holds 144 J at 60 °C.
    invariant if inflow >= 144 * flow {
      arriving >= 144 * flow and tracing <= @cells[..i].count(heat => is_cold(heat))
    }

    heat = @cells[i]
    leaving = oil.carried(heat, flow)
    loss = cell_loss(heat)
    unheated = heat + arriving - leaving - loss
    added = tracing_kj(unheated)
    prove if arriving >= 144 * flow { added <= 1 }
    @cells[i] = unheated + 1_000 * added

    arriving = leaving
    lost += loss
    tracing += added
  }

  Upkeep { lost_joules: u32(lost), tracing_kj: u16(tracing) }
}

// What a cell would hold after one second of flow, if nothing else warmed it.
spec fn Pipe.without_tracing(self, i: Int, flow: Flow, inflow: Int) -> Int {
  if i < 0 or i >= cell_count { return 0 }
  arriving = if i == 0 { inflow } else { oil.carried(@cells[i - 1], flow) }
  @cells[i] + arriving - oil.carried(@cells[i], flow) - cell_loss(@cells[i])
}

const max_cell_loss = 11_000

// In watts. The first term is conduction, and the second stands for radiation.
fn cell_loss(heat: Heat) -> Int {
  claim 0 <= result <= max_cell_loss

  above_air = heat / oil.cell_joules_per_degree - air_degrees
  8 * above_air + above_air * above_air * above_air / 8_000
}

// Heat tracing is the freeze protection along a pipe. This is what it gives a cell in one second.
fn tracing_kj(heat: Int) -> Int {
  require heat >= 0

  // It holds cold oil at 60 °C, and never warms any oil further.
  claim if heat >= oil.min_heat {
    result == 0
  } else {
    oil.min_heat <= heat + 1_000 * result < oil.min_heat + 1_000
  }

  if heat >= oil.min_heat { 0 } else { (oil.min_heat - heat).ceil_div(1_000) }
}
