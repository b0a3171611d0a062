// The oil that carries heat around the field.
//
// Heat is counted in whole joules above 0 °C, so that moving it never creates or loses any. The
// simulation advances one second at a time, so a power in watts is also the joules of one step.

const joules_per_kg_degree = 2_400

// A pipe is a row of cells, each of which holds this much oil at one temperature.
const cell_grams = 150_000
pub const cell_joules_per_degree = cell_grams / 1_000 * joules_per_kg_degree

// The oil freezes at 12 °C and breaks down above 400 °C, and these keep clear of both.
pub const min_heat = 60 * cell_joules_per_degree
pub const max_heat = 395 * cell_joules_per_degree

// The oil should leave a loop at the first of these, and comes back at the second.
pub const target_heat = 390 * cell_joules_per_degree
pub const return_heat = 300 * cell_joules_per_degree

// Cooler oil than this can't bring salt up to the hot tank's temperature.
pub const charging_heat = 380 * cell_joules_per_degree

// The heat in one cell. It's also how a temperature is passed around.
pub type Heat = Int where min_heat <= it <= max_heat

// The flow through one loop, in grams per second.
pub const max_flow = 12_000
pub type Flow = Int where 0 <= it <= max_flow

// With less than this, the oil can't cool a tube that has a mirror focused on it.
pub const safe_flow = 2_000

pub const max_joules_per_gram = max_heat / cell_grams
pub const return_joules_per_gram = return_heat / cell_grams

// The joules that leave a cell in one second.
pub fn carried(heat: Heat, flow: Flow) -> Int {
  claim 0 <= result <= max_joules_per_gram * flow

  // It's the same part of the cell's heat as of its 150 kg, rounded down.
  claim 150_000 * result <= heat * flow < 150_000 * (result + 1)

  // A cell passes on only a small part of its oil, so the steps are stable.
  claim result <= heat / 12

  heat * flow / cell_grams
}

// The flow that a power warms from one temperature to the target.
pub fn flow_to_reach_target(from: Heat, watts: u32) -> Int {
  require from <= return_heat
  claim result >= 0

  Int(watts) * cell_grams / (target_heat - from)
}

// In tenths of a degree Celsius, to the nearest.
pub fn temperature(heat: Heat) -> Int {
  claim 600 <= result <= 3_950

  (heat * 10 + cell_joules_per_degree / 2) / cell_joules_per_degree
}
