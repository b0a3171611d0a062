// Divides the pump's flow among the loops.
must only panic explicitly

part proofs/pump

import ./oil { Flow }
import ./share { share }

// Returns each loop's flow, given the grams per second that the pump can supply, the flow that each
// loop wants, and the watts of sunshine that each could collect.
//
// The working loops are served as if they were alone, and the idle ones get what they leave.
pub fn divide(supply: Size, wants: [Flow], sunshine: [Size]) -> List<Flow> {
  require sunshine.size == wants.size
  claim result.size == wants.size
  claim every i in 0..wants.size { result[i] <= wants[i] }

  // No flow is made up, and none is held back while a loop wants it.
  claim result.sum() == min(supply, wants.sum())
  claim is_in_turn(result, wants, sunshine)

  // While a working loop is short, the idle ones get nothing. It only goes without a safe flow if
  // the pump couldn't give one to one more loop.
  claim every i in 0..wants.size {
    if group_of(wants[i], sunshine[i]) is :working and result[i] < wants[i] {
      (result[i] >= 2_000 or supply < 2_000 * (result.count(flow => flow >= 2_000) + 1))
        and every j in 0..wants.size {
          group_of(wants[j], sunshine[j]) is :working or result[j] == 0
        }
    }
  }

  // This shortcut is for speed, since the pump is seldom short.
  if total(wants) <= supply { return copy wants }

  // The flow runs out in just one of the groups, so only that one is rationed.
  var flows = wants_of(:working, wants, sunshine)
  left = supply - total(flows)
  if left <= 0 {
    flows = ration(supply, flows, sunshine)
  } else {
    idle_flows = ration(Int(left), wants_of(:idle, wants, sunshine), sunshine)
    for i, flow in idle_flows { flows[i] += flow }
    proof trickles_are_within(flows, idle_flows.map(flow => trickle(flow)))
  }

  flows
}

fn total(flows: [Flow]) -> i128 { flows.sum(flow => i128(flow)) }

type Group = working | idle

// A loop only wants less than the safe flow if its valve won't pass that much.
fn group_of(want: Flow, sunshine: Size) -> Group {
  if want >= oil.safe_flow and sunshine > 0 { :working } else { :idle }
}

// The other group's loops are put down as wanting nothing. That leaves them out of the rationing,
// while every loop keeps its index.
fn wants_of(group: Group, wants: [Flow], sunshine: [Size]) -> List<Flow> {
  require sunshine.size == wants.size

  List<Flow>.filled_by(wants.size, i => {
    if group_of(wants[i], sunshine[i]) == group { wants[i] } else { 0 }
  })
}

// Divides a supply among one group's loops. One with less than the safe flow collects nothing, so
// an even cut could darken them all. Instead, as many as possible get the safe flow first, starting
// with the sunniest. The rest is shared by what each still wants.
fn ration(supply: Size, wants: [Flow], sunshine: [Size]) -> List<Flow> {
  require sunshine.size == wants.size
  claim result.size == wants.size
  claim every i in 0..wants.size { result[i] <= wants[i] }
  claim result.sum() == min(supply, wants.sum())
  claim is_in_turn(result, wants, sunshine)
  claim every i in 0..wants.size {
    if result[i] < 2_000 <= wants[i] { supply < 2_000 * (result.count(flow => flow >= 2_000) + 1) }
  }

  var flows = List<Flow>.filled(wants.size, 0), left = supply

  // The sort is stable, so a tie goes to the lower number. Wants mustn't break it, since flow
  // changes what a loop wants, and the loops would keep swapping.
  var queue = List.filled_by(wants.size, i => i)
  queue.sort_by_int(i => -sunshine[i])
  for place, i in queue {
    invariant flows.size == wants.size and left + flows.sum() == supply
    invariant every j in 0..wants.size {
      flows[j] <= wants[j] and (flows[j] == 0 or flows[j] == 2_000)
    }

    invariant every later in place..queue.size { flows[queue[later]] == 0 }
    invariant left + 2_000 * flows.count(flow => flow >= 2_000) == supply

    // Once a loop has gone without, so do all those behind it.
    invariant every dry in 0..place {
      if flows[queue[dry]] < 2_000 <= wants[queue[dry]] {
        left < 2_000 and every behind in dry..place { flows[queue[behind]] == 0 }
      }
    }

    if wants[i] >= oil.safe_flow and left >= oil.safe_flow {
      flows[i] = oil.safe_flow
      left -= oil.safe_flow
    }
  }

  // Every loop had its place in the queue, so one only went without if too little was left.
  prove every i in 0..wants.size { queue.has(i) }
  prove every i in 0..wants.size {
    if flows[i] < 2_000 <= wants[i] { left < 2_000 }
  }

  still_wanted = List.filled_by(wants.size, i => u32(wants[i] - flows[i]))
  prove still_wanted.sum() == wants.sum() - flows.sum()
  extras = share(left, still_wanted)
  prove every i in 0..wants.size { extras[i] <= left }
  for i, extra in extras { flows[i] += extra }
  proof trickles_are_within(flows, extras.map(extra => Int(extra)))
  flows
}

// Whether a loop that could use a safe flow only goes without if all the trickles wouldn't make
// one, and the loops that have one are sunnier, or as sunny with a lower number.
spec fn is_in_turn(flows: [Flow], wants: [Flow], sunshine: [Size]) -> Bool {
  flows.size == wants.size and sunshine.size == wants.size and every i in 0..wants.size {
    if flows[i] < 2_000 <= wants[i] {
      trickles(flows) < 2_000 and every j in 0..wants.size {
        if flows[j] >= 2_000 {
          sunshine[j] > sunshine[i] or (sunshine[j] == sunshine[i] and j < i)
        }
      }
    }
  }
}

// The total of the flows that are too small for a mirror to focus on.
pub spec fn trickles(flows: [Flow]) -> Int { flows.sum(flow => trickle(flow)) }

spec fn trickle(flow: Int) -> Int {
  if flow < 2_000 { flow } else { 0 }
}
