fn pipe_at(degrees: Int) -> Pipe {
  Pipe { cells: [degrees * oil.cell_joules_per_degree; cell_count] }
}

fn inflow_at(degrees: Int, flow: Flow) -> Int { degrees * 24 * flow / 10 }

fn Pipe.outlet_degrees(self) -> Int { oil.temperature(@outlet()) / 10 }

test "a hot front takes as long to reach the outlet as the oil does" {
  // 2,400 kg at 10 kg/s is 240 s. The front spreads, so that's when half of it has arrived.
  var pipe = pipe_at(100), seconds = 0
  while pipe.outlet_degrees() < 150 {
    _ = pipe.circulate(10_000, inflow_at(200, 10_000))
    seconds += 1
  }

  expect 230 <= seconds <= 250
}

test "steady sunshine raises the oil by the net power over the flow's heat capacity" {
  var pipe = pipe_at(300)
  for _ in 0..2_000 {
    for mirror in 0..mirror_count { pipe.absorb(mirror, 120_000) }
    _ = pipe.circulate(10_000, inflow_at(300, 10_000))
  }

  // The oil leaves after a second's sunshine, so that's when to measure it.
  pipe.absorb(mirror_count - 1, 120_000)
  rise = (16 * 120_000 - pipe.loss()) / 24_000
  expect rise == 75  // 1,920 kW less about 114 kW of losses, at 24 kW a degree.
  expect pipe.outlet_degrees() == 300 + rise
  expect pipe.cells.is_sorted()
}

test "a mirror heats only its own stretch, and its hottest cell sets its headroom" {
  var pipe = pipe_at(300)
  pipe.absorb(1, 90 * oil.cell_joules_per_degree)
  expect pipe.cells.map(heat => oil.temperature(heat) / 10)
    == [300, 300, 300, 300, 390, 390, 390, 390, 300, 300, 300, 300, 300, 300, 300, 300]

  _ = pipe.circulate(12_000, inflow_at(300, 12_000))
  expect pipe.headroom(1) / oil.cell_joules_per_degree == 5
}

test "still oil cools to 60 °C, where heat tracing makes up what it loses" {
  var pipe = pipe_at(70)
  for _ in 0..9_000 { _ = pipe.circulate(0, 0) }
  expect pipe.cells.all(heat => oil.temperature(heat) == 600)

  var tracing = 0
  for _ in 0..1_000 { tracing += pipe.circulate(0, 0).tracing_kj }
  expect tracing == 16 * 415
}
