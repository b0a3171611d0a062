// Facts about lists of flows, each proved by induction.
part of pump

proof fn trickles_are_within(flows: [Flow], limits: [Int]) {
  require limits.size == flows.size
  claim if every i in 0..flows.size { trickle(flows[i]) <= limits[i] } {
    trickles(flows) <= limits.sum()
  }

  if flows.size > 0 {
    trickles_are_within(flows[..flows.size - 1], limits[..limits.size - 1])
  }
}

// It takes 2 kg/s for each loop that `fewer` serves, and for one more, to serve them all and
// another.
pub proof fn serving_more_takes_more(fewer: [Flow], more: [Flow]) {
  require fewer.size == more.size
  claim if every i in 0..fewer.size { fewer[i] < 2_000 or more[i] >= 2_000 } {
    more.sum() >= 2_000 * fewer.count(flow => flow >= 2_000) and every i in 0..fewer.size {
      if fewer[i] < 2_000 <= more[i] {
        more.sum() >= 2_000 * (fewer.count(flow => flow >= 2_000) + 1)
      }
    }
  }

  if fewer.size > 0 {
    serving_more_takes_more(fewer[..fewer.size - 1], more[..more.size - 1])
  }
}
