// Decides how far one mirror may focus.
must only panic explicitly

import ./oil { Flow }
import ./pipe
import ./units { Percent }

// Direct sunshine in watts per square meter. The limit is a little more than there is in space.
pub type Sunshine = Int where 0 <= it <= 1_400

// A mirror of 800 m² gets three quarters of its sunshine into the oil, shared among its cells.
const square_meters_per_cell = 800 * 3 / 4 / pipe.cells_per_mirror

// All that decides a mirror's focus.
pub data Conditions {
  sunshine: Sunshine,
  order: Percent,  // The most that the engineers allow.
  flow: Flow,
  is_wind_high: Bool,
  headroom: Size,  // The joules that each cell under the mirror can still take.
}

// What set a mirror's focus.
pub type Reason = order | wind | flow | heat

pub data Aim { focus: Percent, reason: Reason }

pub fn aim(conditions: Conditions) -> Aim {
  // **Wind** overrides every order, and no mirror focuses on a loop with under 2 kg/s of **flow**.
  claim if conditions.is_wind_high or conditions.flow < 2_000 { result.focus == 0 }
  claim result.focus <= conditions.order
  claim cell_gain(conditions.sunshine, result.focus) <= conditions.headroom

  // Otherwise it turns away only as far as it has to.
  claim if not conditions.is_wind_high
      and conditions.flow >= 2_000
      and result.focus < conditions.order {
    cell_gain(conditions.sunshine, result.focus + 1) > conditions.headroom
  }

  Conditions { sunshine, order, flow, is_wind_high, headroom } = conditions
  if is_wind_high { return Aim { focus: 0, reason: :wind } }
  if flow < oil.safe_flow { return Aim { focus: 0, reason: :flow } }
  if cell_gain(sunshine, order) <= headroom { return Aim { focus: order, reason: :order } }

  // This is the largest focus whose gain, once it's rounded down, still fits.
  Aim { focus: (100 * headroom + 99) / (sunshine * square_meters_per_cell), reason: :heat }
}

// The watts that each cell under a mirror gains.
pub fn cell_gain(sunshine: Sunshine, focus: Percent) -> Int {
  claim 0 <= result <= 1_400 * square_meters_per_cell

  sunshine * square_meters_per_cell * focus / 100
}

// The watts that a whole mirror puts into the oil.
pub fn power(sunshine: Sunshine, focus: Percent) -> Int {
  // It's 600 kW at 1,000 W/m² and full focus, less what rounding takes.
  claim 6 * sunshine * focus - 4 < result <= 6 * sunshine * focus

  pipe.cells_per_mirror * cell_gain(sunshine, focus)
}
