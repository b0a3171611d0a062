import ./meters { Spills }

fn loop_in(sunshine: Sunshine, order: Percent = 100) -> HeatLoop {
  HeatLoop { ..HeatLoop.new(), settings: [MirrorSetting { sunshine, order }; mirror_count] }
}

// Runs a loop by itself for an hour, with its oil returning at 300 °C, and meters the last second.
fn HeatLoop.settle(edit self, is_wind_high: Bool = false) -> Meters {
  var last = Meters {}
  for _ in 0..3_600 {
    last = Meters {}
    flow = @wanted_flow(is_wind_high)
    @collect(flow, is_wind_high, edit last)
    _ = @pipe.circulate(flow, oil.return_joules_per_gram * flow)
  }

  last
}

fn HeatLoop.focuses(self) -> List<Percent> {
  List.filled_by(mirror_count, at => @aim(at, @wanted_flow(false), false).focus)
}

test "the flow holds the outlet within a degree of 390 °C in weak and strong sun" {
  var each_loop = loop_in(each(300, 600, 1_100))
  expect each_loop.settle().spills == Spills {}
  expect 3_890 <= oil.temperature(each_loop.pipe.outlet()) <= 3_910
}

test "behind a half-shut valve, the mirrors nearest the outlet turn away" {
  var throttled = HeatLoop { ..loop_in(1_000), valve: 50 }
  last = throttled.settle()
  expect throttled.wanted_flow(false) == 6_000
  expect throttled.focuses() is [100, 100, 40..=50, 0..=9]

  // 6 kg/s carries off 1,368 kW at 395 °C and the pipe loses 130, which leaves 900 of the 2,400.
  expect last.sunshine == 2_400_000
  expect 880_000 <= last.spills.heat <= 920_000
}

test "a spill is put down to the order first, and then to what overrode it" {
  var windy = loop_in(1_000, 75), starved = HeatLoop { ..loop_in(1_000, 75), valve: 16 }
  expect windy.settle(is_wind_high: true).spills == Spills { order: 600_000, wind: 1_800_000 }
  expect starved.settle().spills == Spills { order: 600_000, flow: 1_800_000 }
}

test "a dark or stowed loop wants just the safe flow" {
  expect loop_in(0).wanted_flow(false) == 2_000
  expect loop_in(1_000, 0).wanted_flow(false) == 2_000
  expect loop_in(1_000).wanted_flow(true) == 2_000
}

test "mirrors that are ordered to half focus want the flow of half the sunshine" {
  expect loop_in(1_000, 50).wanted_flow(false) == loop_in(500).wanted_flow(false) > 2_000
}
