const fair = Conditions {
  sunshine: 1_000,
  order: 100,
  flow: 10_000,
  is_wind_high: false,
  headroom: 1_000_000,
}

expect power(1_000, 100) == 600_000
expect power(1_000, 25) == 150_000

test "a mirror follows its order when nothing is in the way" {
  order = each(0, 40, 100)
  expect aim(Conditions { ..fair, order }) == Aim { focus: order, reason: :order }
}

test "wind comes first, then flow" {
  expect aim(Conditions { ..fair, is_wind_high: true, flow: 0 }) == Aim { focus: 0, reason: :wind }
  expect aim(Conditions { ..fair, flow: 1_999, headroom: 0 }) == Aim { focus: 0, reason: :flow }
  expect aim(Conditions { ..fair, flow: 2_000 }).focus == 100
}

test "a mirror over hot oil turns partly away" {
  expect aim(Conditions { ..fair, headroom: 150_000 }) == Aim { focus: 100, reason: :order }
  expect aim(Conditions { ..fair, headroom: 149_999 }) == Aim { focus: 99, reason: :heat }
  expect aim(Conditions { ..fair, headroom: 60_000 }) == Aim { focus: 40, reason: :heat }
  expect aim(Conditions { ..fair, headroom: 0 }) == Aim { focus: 0, reason: :heat }
}

test "in the dark, hot oil is no reason to turn away" {
  expect aim(Conditions { ..fair, sunshine: 0, headroom: 0 }).focus == 100
}
