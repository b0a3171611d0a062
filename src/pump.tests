test "with enough flow, each loop gets what it wants" {
  expect divide(30_000, [10_000, 2_000, 0, 500]) == [10_000, 2_000, 0, 500]
}

test "a shortage is shared, but leaves a shaded loop its safe flow" {
  expect divide(12_000, [10_000, 2_000, 6_000]) == [6_000, 2_000, 4_000]
}

test "if not every loop can be safe, the sunniest come first, and then the lowest numbers" {
  expect divide(4_000, [3_000, 9_000, 3_000, 3_000]) == [2_000, 2_000, 0, 0]
}

test "a loop whose valve is nearly shut doesn't take another's safe flow" {
  expect divide(2_000, [1_999, 2_000]) == [0, 2_000]
}

test "as many loops get a safe flow as the pump allows" (supply: u16, wants: List<Flow>) {
  expect divide(supply, wants).count(flow => flow >= 2_000)
    == min(wants.count(want => want >= 2_000), Int(supply) / 2_000)
}
