// One loop of the field: a valve, and a pipe with four mirrors along it.
must only panic explicitly

import ./figures
import ./meters { Meters, plus }
import ./mirror { Aim, Conditions, Sunshine }
import ./oil { Flow }
import ./pipe { Pipe, Position, mirror_count }
import ./units { Percent }

const all_positions: [Position; mirror_count] = [0, 1, 2, 3]

// What the engineers have set for one mirror.
pub data MirrorSetting { sunshine: Sunshine = 0, order: Percent = 100 }

// A change that the engineers can make to a loop. With no position, it's for all four mirrors.
pub type Adjustment =
  | sunshine(at: Position?, sunshine: Sunshine)
  | order(at: Position?, order: Percent)
  | valve(Percent)

pub data HeatLoop {
  settings: [MirrorSetting; mirror_count],
  valve: Percent = 100,     // The most that may pass, as a part of a loop's largest flow.
  daylight: Percent = 100,  // How much of the sunshine the clouds let through.
  pipe: Pipe,
}

pub fn HeatLoop.new() -> HeatLoop {
  HeatLoop { settings: [MirrorSetting {}; mirror_count], pipe: Pipe.new() }
}

// Whether this is `before` with the adjustment made, and nothing else changed.
pub spec fn HeatLoop.is_adjusted(self, before: HeatLoop, adjustment: Adjustment) -> Bool {
  @pipe == before.pipe
    and @daylight == before.daylight
    and @valve == (if adjustment is :valve(opening) { opening } else { before.valve })
    and every i in 0..mirror_count {
      @settings[i] == match adjustment {
        :sunshine(at, sunshine) if at is none or at == i => MirrorSetting {
          ..before.settings[i],
          sunshine,
        }
        :order(at, order) if at is none or at == i => MirrorSetting { ..before.settings[i], order }
        else => before.settings[i]
      }
    }
}

pub fn HeatLoop.adjust(edit self, adjustment: Adjustment) {
  claim @pipe == old @pipe
  claim @is_adjusted(old self, adjustment)

  match adjustment {
    :sunshine(at, sunshine) => for i in positions(at) { @settings[i].sunshine = sunshine }
    :order(at, order) => for i in positions(at) { @settings[i].order = order }
    :valve(opening) => @valve = opening
  }
}

fn positions(at: Position?) -> List<Position> {
  if at is some(position) { [position] } else { copy all_positions[..] }
}

// The sunshine that reaches a mirror.
pub fn HeatLoop.sunshine(self, at: Position) -> Sunshine {
  @settings[at].sunshine * @daylight / 100
}

// The watts that a mirror would collect if it could follow its order.
fn HeatLoop.ordered_power(self, at: Position) -> Int {
  mirror.power(@sunshine(at), @settings[at].order)
}

// The watts that the whole loop would collect if its mirrors could follow their orders.
pub fn HeatLoop.usable_sunshine(self) -> Size {
  claim result == all_positions.sum(at => mirror.power(@sunshine(at), @settings[at].order))

  all_positions.sum(at => @ordered_power(at))
}

// Whether flow would let it collect anything, once the wind allows. The other loops are idle.
pub spec fn HeatLoop.is_working(self) -> Bool {
  figures.valve_flow(@valve) >= 2_000 and @usable_sunshine() > 0
}

// The flow that would bring the oil to its target in this sunshine, as far as the valve allows.
// Even a dark loop wants the safe flow, so that its mirrors are ready when the sun comes out.
pub fn HeatLoop.wanted_flow(self, is_wind_high: Bool) -> Flow {
  claim result <= figures.valve_flow(@valve)
  claim result >= min(figures.valve_flow(@valve), 2_000)

  power = if is_wind_high { 0 } else { @usable_sunshine() }

  // Oil that returns hot has found no use for its heat, and more flow wouldn't find one.
  inlet = min(@pipe.inlet(), oil.return_heat)
  ideal = oil.flow_to_reach_target(inlet, u32(max(power - @pipe.loss(), 0)))
  min(max(ideal, oil.safe_flow), oil.max_flow / 100 * @valve)
}

// An aim is worked out whenever it's needed and never stored, so it can't be out of date.
pub fn HeatLoop.aim(self, at: Position, flow: Flow, is_wind_high: Bool) -> Aim {
  claim if is_wind_high or flow < 2_000 { result.focus == 0 }
  claim result.focus <= @settings[at].order
  claim if not is_wind_high and flow >= 2_000 and result.focus < @settings[at].order {
    mirror.cell_gain(@sunshine(at), result.focus + 1) > @pipe.headroom(at)
  }

  mirror.aim(Conditions {
    sunshine: @sunshine(at),
    order: @settings[at].order,
    flow,
    is_wind_high,
    headroom: @pipe.headroom(at),
  })
}

// The watts that the first few mirrors give the oil, if they're aimed as a poll would show.
pub spec fn HeatLoop.aimed_power(self, mirrors: Int, flow: Flow, is_wind_high: Bool) -> Int {
  if mirrors <= 0 or mirrors > mirror_count { return 0 }
  at = mirrors - 1
  @aimed_power(at, flow, is_wind_high)
    + mirror.power(@sunshine(at), @aim(at, flow, is_wind_high).focus)
}

// Aims each mirror, and gives the oil one second of its sunshine.
pub fn HeatLoop.collect(edit self, flow: Flow, is_wind_high: Bool, edit tally: Meters) {
  claim if is_wind_high or flow < 2_000 { @pipe.heat() == old @pipe.heat() }
  claim @pipe.heat() - old @pipe.heat() == tally.absorbed() - old tally.absorbed()
  claim @pipe.heat() == old @pipe.heat() + (old self).aimed_power(mirror_count, flow, is_wind_high)

  for at in 0..mirror_count {
    invariant @pipe.heat() == old @pipe.heat() + (old self).aimed_power(at, flow, is_wind_high)
    invariant every i in pipe.cells_per_mirror * at..@pipe.cells.size {
      @pipe.cells[i] == (old @pipe).cells[i]
    }

    sunshine = @sunshine(at)
    aim = @aim(at, flow, is_wind_high)
    @pipe.absorb(at, mirror.cell_gain(sunshine, aim.focus))

    // The order is blamed for what it alone would spill, and the aim's reason for the rest.
    offered = mirror.power(sunshine, 100)
    ordered = @ordered_power(at)
    tally.sunshine = plus(tally.sunshine, offered)
    tally.spills.count(:order, offered - ordered)
    tally.spills.count(aim.reason, ordered - mirror.power(sunshine, aim.focus))
  }
}
