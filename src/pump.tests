// Divides the flow among loops that are equally sunny.
fn divide_in_even_sun(supply: Size, wants: [Flow]) -> List<Flow> {
  divide(supply, wants, sunshine: List.filled(wants.size, 1))
}

test "with enough flow, each loop gets what it wants" {
  expect divide_in_even_sun(30_000, [10_000, 2_000, 0, 500]) == [10_000, 2_000, 0, 500]
}

test "a shortage is shared, but leaves a shaded loop its safe flow" {
  expect divide(12_000, [10_000, 2_000, 6_000], sunshine: [9, 1, 5]) == [6_000, 2_000, 4_000]
}

test "idle loops get only what the working ones leave, safe flows first" {
  wants: List<Flow> = [2_000, 1_000, 10_000, 2_000]
  sunshine: List<Size> = [0, 9, 5, 0]
  expect divide(9_000, wants, sunshine) == [0, 0, 9_000, 0]
  expect divide(10_000, wants, sunshine) == [0, 0, 10_000, 0]
  expect divide(11_500, wants, sunshine) == [600, 300, 10_000, 600]
  expect divide(12_300, wants, sunshine) == [2_000, 100, 10_000, 200]
  expect divide(14_999, wants, sunshine) == [2_000, 999, 10_000, 2_000]
}

test "if not every loop can be safe, the sunniest come first, whatever they want" {
  expect divide(4_000, [9_000, 2_000, 9_000, 3_000], sunshine: [1, 4, 2, 3]) == [0, 2_000, 0, 2_000]
}

test "in a tie, the lowest numbers come first, whatever they want" {
  expect divide_in_even_sun(4_000, [3_000, 9_000, 3_000, 3_000]) == [2_000, 2_000, 0, 0]
  expect divide_in_even_sun(2_000, [3_000, 9_000, 3_000, 3_000]) == [2_000, 0, 0, 0]
}

test "a loop whose valve is nearly shut doesn't take another's safe flow" {
  expect divide(2_000, [1_999, 2_000], sunshine: [9, 0]) == [0, 2_000]
}

test "as many working loops get a safe flow as the pump allows, and then as many idle ones" (
  supply: u16,
  loops: List<(Flow, Size)>,
) {
  wants = loops.map(each => each.0)
  working = loops.filter(each => each.0 >= 2_000 and each.1 > 0).map(each => each.0)
  open_but_dark = loops.count(each => each.0 >= 2_000 and each.1 == 0)
  left = max(Int(supply) - working.sum(), 0)
  expect divide(supply, wants, sunshine: loops.map(each => each.1)).count(flow => flow >= 2_000)
    == min(working.size, Int(supply) / 2_000) + min(open_but_dark, left / 2_000)
}
