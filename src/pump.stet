// Divides the pump's flow among the loops.
must only panic explicitly

import ./oil { Flow }
import ./share { share }

// Returns each loop's flow, given the grams per second that the pump can supply, the flow that each
// loop wants, and the watts of sunshine that each could collect.
//
// A loop with less than the safe flow collects nothing, so an even cut could darken the whole
// field. Instead, as many loops as possible get the safe flow first, starting with the sunniest.
// The rest is shared by what each still wants.
pub fn divide(supply: Size, wants: [Flow], sunshine: [Size]) -> List<Flow> {
  require sunshine.size == wants.size
  claim result.size == wants.size
  claim every i in 0..wants.size { result[i] <= wants[i] }

  // No flow is made up, and none is held back while a loop wants it.
  claim result.sum() == min(supply, wants.sum())

  // No loop has a safe flow while one that comes before it, and could use it, goes without.
  claim every i in 0..wants.size {
    every j in 0..wants.size {
      if result[i] < 2_000 <= wants[i] and result[j] >= 2_000 {
        sunshine[j] > sunshine[i] or (sunshine[j] == sunshine[i] and j < i)
      }
    }
  }

  // A loop only goes without if the pump couldn't give one more loop a safe flow.
  claim every i in 0..wants.size {
    if result[i] < 2_000 <= wants[i] { supply < 2_000 * (result.count(flow => flow >= 2_000) + 1) }
  }

  if wants.sum(want => i128(want)) <= supply { return copy wants }

  var flows = List<Flow>.filled(wants.size, 0), left = supply

  // Wants mustn't break a tie. Flow changes what a loop wants, so the loops would keep swapping.
  queue = List.filled_by(wants.size, i => i).sorted_by(i => (-sunshine[i], i))
  for place, i in queue {
    invariant flows.size == wants.size and left + flows.sum() == supply
    invariant every j in 0..wants.size {
      flows[j] <= wants[j] and (flows[j] == 0 or flows[j] == 2_000)
    }

    invariant every later in place..queue.size { flows[queue[later]] == 0 }
    invariant left + 2_000 * flows.count(flow => flow >= 2_000) == supply

    // Once a loop has gone without, so do all those behind it.
    invariant every dry in 0..place {
      if flows[queue[dry]] < 2_000 <= wants[queue[dry]] {
        left < 2_000 and every behind in dry..place { flows[queue[behind]] == 0 }
      }
    }

    if flows[i] + oil.safe_flow <= wants[i] and left >= oil.safe_flow {
      flows[i] += oil.safe_flow
      left -= oil.safe_flow
    }
  }

  // Every loop had its place in the queue, so one only went without if too little was left.
  prove every i in 0..wants.size { queue.has(i) }
  prove every i in 0..wants.size {
    if flows[i] < 2_000 <= wants[i] { left < 2_000 }
  }

  extras = share(left, List.filled_by(wants.size, i => u32(wants[i] - flows[i])))
  prove every i in 0..wants.size { extras[i] <= left }
  List.filled_by(wants.size, i => flows[i] + extras[i])
}

// It takes 2 kg/s for each loop that `fewer` serves, and for one more, to serve them all and
// another.
pub proof fn serving_more_takes_more(fewer: [Flow], more: [Flow]) {
  require fewer.size == more.size
  claim if every i in 0..fewer.size { fewer[i] < 2_000 or more[i] >= 2_000 } {
    more.sum() >= 2_000 * fewer.count(flow => flow >= 2_000) and every i in 0..fewer.size {
      if fewer[i] < 2_000 <= more[i] {
        more.sum() >= 2_000 * (fewer.count(flow => flow >= 2_000) + 1)
      }
    }
  }

  if fewer.size > 0 {
    serving_more_takes_more(fewer[..fewer.size - 1], more[..more.size - 1])
  }
}
