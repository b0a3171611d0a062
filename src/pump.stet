// Divides the pump's flow among the loops.
must only panic explicitly

import ./oil { Flow }
import ./share { share }

// Returns each loop's flow, given the grams per second that the pump can supply, the flow that each
// loop wants, and the watts of sunshine that each could collect.
//
// A loop with less than the safe flow collects nothing, so an even cut could darken the whole
// field. Instead, as many loops as possible get the safe flow first, starting with the sunniest.
// The rest is shared by what each still wants.
pub fn divide(supply: Size, wants: [Flow], sunshine: [Size]) -> List<Flow> {
  require sunshine.size == wants.size
  claim result.size == wants.size
  claim every i in 0..wants.size { result[i] <= wants[i] }

  // No flow is made up, and none is held back while a loop wants it.
  claim result.sum() == min(supply, wants.sum())

  if wants.sum(want => i128(want)) <= supply { return copy wants }

  var flows = List<Flow>.filled(wants.size, 0), left = supply
  for i in List.filled_by(wants.size, i => i).sorted_by(i => (-sunshine[i], -wants[i])) {
    if flows[i] + oil.safe_flow <= wants[i] and left >= oil.safe_flow {
      flows[i] += oil.safe_flow
      left -= oil.safe_flow
    }
  }

  extras = share(left, List.filled_by(wants.size, i => u32(wants[i] - flows[i])))
  List.filled_by(wants.size, i => flows[i] + extras[i])
}
