import ./protocol { Bookable, Timed }

with Turn = Semaphore.new(1)

// A field of this size runs in batches of five seconds, between which other tasks get a turn.
fn large_site(pace: Pace) -> Site {
  var site = Site.new(1_000)
  site.obey(:pace(pace))
  site
}

fn seconds() -> Size { shared_state.read(Shared, site => site.plant.seconds) }

// Returns the plant's time at that moment.
fn stop_the_pace() -> Size {
  shared_state.change(Shared, (site, _) => {
    site.obey(:pace(0))
    site.plant.seconds
  })
}

fn at(second: Int, request: Bookable) -> Timed {
  Timed { time: :on_clock(second), interval: none, request, wording: "" }
}

test "nothing more is simulated after a pace of 0, even partway through a real second"
    with Shared = shared_state.new(large_site(pace: 100)) {
  (_, stopped_at) = tasks.all(
    () => run_one_real_second(100),
    () => {
      while seconds() == 0 { _ = tasks.sleep(0s) }
      stop_the_pace()
    },
  )

  expect 0 < stopped_at < 100
  expect seconds() == stopped_at
}

test "steps and the pace add up, in whatever order their batches run"
    with Shared = shared_state.new(large_site(pace: 6)) {
  simulate(only: [], () => {
    _ = tasks.all(() => run_one_real_second(6), () => step(6), () => step(1))
  })

  expect seconds() == 13
}

test "a timed pace of 0 stops the pace at its second, wherever that falls in a batch"
    with Shared = shared_state.new(large_site(pace: 20)) {
  second = each(1, 5, 6, 8)
  _ = shared_state.change(Shared, (site, _) => site.book(at(second, :order(:pace(0)))))
  run_one_real_second(20)
  expect seconds() == second
}

test "a timed pace of 0 doesn't cut a step short"
    with Shared = shared_state.new(large_site(pace: 20)) {
  _ = shared_state.change(Shared, (site, _) => site.book(at(2, :order(:pace(0)))))
  expect step(7) == 7
  expect shared_state.read(Shared, site => site.plant.pace) == 0
}

test "a batch ends with the second whose bookings use up its time, and not before they're done" {
  var site = Site.new(1)
  for _ in 0..1_000 { _ = site.book(at(3, :poll(:status))) }
  expect run_batch(edit site, 86_400, pace: none) == 3
  expect site.log.last_number == 1_000
  expect run_batch(edit site, 86_400, pace: none) == 5_000
}

test "racing steps, the pace and a cancel carry out a booking once a second until it's cancelled"
    with Shared = shared_state.new(large_site(pace: 4)) {
  every_second = Timed { ..at(1, :order(:clear)), interval: 1 }
  id = shared_state.change(Shared, (site, _) => site.book(every_second))
  (_, _, _, cancelled_at) = simulate(
    only: [],
    () => tasks.all(
      () => run_one_real_second(4),
      () => step(4),
      () => step(1),
      () => {
        while seconds() == 0 { _ = tasks.sleep(0s) }
        shared_state.change(Shared, (site, _) => {
          site.cancel(id)
          site.plant.seconds
        })
      },
    ),
  )

  log = shared_state.read(Shared, site => copy site.log)
  expect (seconds(), log.last_number) == (9, cancelled_at)
  for number in 1..=cancelled_at { expect log.entries.at(number).time == number }
}
