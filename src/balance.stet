// Balances the flow among the field's loops, by what each wants and what the pump gives.
must only panic explicitly

part proofs/balance

import ./field { Field }
import ./figures
import ./oil { Flow }
import ./pump

// A little less than a loop can take, so that the brightest sun calls for some balancing.
const pump_flow_per_loop = 11_000

// Each loop's flow for the coming second.
pub fn flows(field: Field, is_wind_high: Bool) -> List<Flow> {
  spec pump_gives = figures.pump_flow(field.pump, field.loops.size)
  claim result.size == field.loops.size

  // **Flow.** No loop gets more than its valve passes. Together they get all that they want, or
  // else all that the pump gives.
  claim every i, each in field.loops { result[i] <= figures.valve_flow(each.valve) }
  claim every i, each in field.loops { result[i] <= each.wanted_flow(is_wind_high) }
  claim result.sum()
    == min(pump_gives, field.loops.map(each => each.wanted_flow(is_wind_high)).sum())

  // No idle loop gets flow while a working one has less than it wants.
  claim every i, short in field.loops {
    if short.is_working() and result[i] < short.wanted_flow(is_wind_high) {
      every j, other in field.loops { other.is_working() or result[j] == 0 }
    }
  }

  // A working loop only goes without 2 kg/s if the pump can't give that to one more loop.
  claim every i, dry in field.loops {
    if dry.is_working() and result[i] < 2_000 {
      pump_gives < 2_000 * (result.count(flow => flow >= 2_000) + 1)
    }
  }

  // Any loop whose valve passes 2 kg/s only goes without it if all the smaller flows wouldn't add
  // up to that, and the loops that have it are sunnier, or as sunny with a lower number.
  claim every i, dry in field.loops {
    if result[i] < 2_000 <= figures.valve_flow(dry.valve) {
      pump.trickles(result) < 2_000 and every j, served in field.loops {
        if result[j] >= 2_000 {
          served.usable_sunshine() > dry.usable_sunshine()
            or (served.usable_sunshine() == dry.usable_sunshine() and j < i)
        }
      }
    }
  }

  supply = pump_flow_per_loop / 100 * field.pump * field.loops.size
  wants = field.loops.map(each => each.wanted_flow(is_wind_high))
  pump.divide(supply, wants, sunshine: field.loops.map(each => each.usable_sunshine()))
}
