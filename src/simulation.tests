// A field of this size runs in batches of five seconds, between which other tasks get a turn.
fn large_plant(pace: Pace) -> Plant {
  var plant = Plant.new(1_000)
  plant.pace = pace
  plant
}

fn seconds() -> Size { shared_state.read(Shared, plant => plant.seconds) }

// Returns the plant's time at that moment.
fn stop_the_pace() -> Size {
  shared_state.change(Shared, (plant, _) => {
    plant.pace = 0
    plant.seconds
  })
}

test "nothing more is simulated after a pace of 0, even partway through a real second"
    with Shared = shared_state.new(large_plant(pace: 100)) {
  (_, stopped_at) = tasks.all(
    () => run_one_real_second(100),
    () => {
      while seconds() == 0 { _ = tasks.sleep(0s) }
      stop_the_pace()
    },
  )

  expect 0 < stopped_at < 100
  expect seconds() == stopped_at
}

test "steps and the pace add up, in whatever order their batches run"
    with Shared = shared_state.new(large_plant(pace: 6)) {
  simulate(only: [], () => {
    _ = tasks.all(() => run_one_real_second(6), () => step(6), () => step(1))
  })

  expect seconds() == 13
}
