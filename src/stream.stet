// The oil that comes out of the loops, and the heat that it has for steam and the salt.
must only panic explicitly

import ./dispatch { Offer }
import ./figures
import ./heat_loop { HeatLoop }
import ./oil { Flow, Heat }

// The oil that leaves the loops in one second.
pub data Stream {
  grams: u32,
  joules: Size,
  chargeable_kj: u32,  // What the hottest loops' oil holds above its return temperature.
} where joules <= oil.max_joules_per_gram * Int(grams)

// The oil that `Field.circulate` will push out of the loops.
pub fn outflow(loops: [HeatLoop], flows: [Flow]) -> Stream {
  require flows.size == loops.size <= 1_000
  claim result.grams == flows.sum()
  claim result.joules - 1_000 * result.chargeable_kj
    >= figures.oil_joules(result.grams, degrees: 60)
  claim result.joules == outflow_of_first(flows.size, loops, flows)

  // Each loop at 380 °C or more may charge the salt with what it holds above 300 °C, and no other.
  claim result.chargeable_kj == chargeable_of_first(flows.size, loops, flows) / 1_000

  var grams = 0, joules = 0, chargeable = 0
  for i, flow in flows {
    invariant joules - chargeable >= figures.oil_joules(grams, degrees: 60)

    pipe = loops[i].pipe
    grams += flow
    joules += pipe.outflow(flow)

    // Cooler loops bypass the salt, or a few shaded ones would stop all the others from charging
    // it.
    if pipe.outlet() >= oil.charging_heat {
      chargeable += pipe.outflow(flow) - oil.return_joules_per_gram * flow
    }
  }

  Stream { grams: u32(grams), joules, chargeable_kj: u32(chargeable / 1_000) }
}

// The heat that the stream holds above its return temperature, once it has mixed.
pub fn Stream.offer(self) -> Offer {
  // Freeze protection only warms oil to 60 °C, and steam never cools it below 300 °C.
  claim result.kj == 0 or @joules - 1_000 * result.kj >= figures.oil_joules(@grams, degrees: 300)
  claim @joules - 1_000 * result.kj < figures.oil_joules(@grams, degrees: 300) + 1_000
  claim result.chargeable_kj == @chargeable_kj

  above_return = @joules - oil.return_joules_per_gram * Int(@grams)
  Offer { kj: u32(max(above_return, 0) / 1_000), chargeable_kj: @chargeable_kj }
}

// The temperature of the loops' oil once it has mixed, or none if it's all standing still.
pub fn mixed_outlet(loops: [HeatLoop], flows: [Flow]) -> Heat? {
  require flows.size == loops.size <= 1_000

  var weighted = 0, grams = 0
  for i, flow in flows {
    weighted += loops[i].pipe.outlet() * flow
    grams += flow
  }

  if grams == 0 { none } else { weighted / grams }
}

// The joules that leave the first few loops.
pub spec fn outflow_of_first(count: Int, loops: [HeatLoop], flows: [Flow]) -> Int {
  if count <= 0 or count > loops.size or count > flows.size { return 0 }
  outflow_of_first(count - 1, loops, flows) + loops[count - 1].pipe.outflow(flows[count - 1])
}

// The joules with which those may charge the salt. A cell of oil holds 360 kJ for each degree.
spec fn chargeable_of_first(count: Int, loops: [HeatLoop], flows: [Flow]) -> Int {
  if count <= 0 or count > loops.size or count > flows.size { return 0 }
  (pipe, flow) = (loops[count - 1].pipe, flows[count - 1])
  chargeable_of_first(count - 1, loops, flows)
    + if pipe.outlet() >= 380 * 360_000 {
      pipe.outflow(flow) - figures.oil_joules(flow, degrees: 300)
    } else {
      0
    }
}
