// Holds the plant that all connections share, and moves its time forward.
import shared_state { SharedState }
import tasks
import server/listener
import ./plant { Pace, Plant }

pub shared port Shared = SharedState<Plant>

pub type Seconds = Int where 1 <= it <= 86_400

// Long runs are cut into batches of about a millisecond, so that polls and orders get through.
const loop_seconds_per_batch = 5_000

pub data Stopping {}

// Simulates this many seconds, and returns the plant's time afterward.
pub fn step(seconds: Seconds) -> Size {
  var left: Int = seconds
  loop {
    (ran, now) = shared_state.change(Shared, (plant, _) => {
      claim plant.has_orders_of(old plant)

      (run_batch(edit plant, left), plant.seconds)
    })

    left -= ran
    if left == 0 { return now }
    if tasks.sleep(0s) is not :woke or listener.is_stopping() { fail Stopping {} }
  }
}

// Runs the plant at its pace until the server stops. If the machine can't keep up, the plant falls
// behind, and doesn't race to catch up later.
pub fn keep_pace() {
  var due = Clock.monotonic() + 1s
  while tasks.sleep(max(due - Clock.monotonic(), 0s)) is :woke {
    run_one_real_second(shared_state.read(Shared, plant => plant.pace))
    due = max(due + 1s, Clock.monotonic())
  }
}

fn run_one_real_second(pace: Pace) {
  var left: Size = pace
  while left > 0 {
    // Testing the pace in the same change means that nothing runs after a PACE 0 is answered.
    ran = shared_state.change(Shared, (plant, _) => {
      claim plant.has_orders_of(old plant)

      if plant.pace == pace { run_batch(edit plant, left) } else { none }
    })

    left -= ran else return
    if tasks.sleep(0s) is not :woke { return }
  }
}

// Simulates some of the seconds that are wanted, and returns how many.
fn run_batch(edit plant: Plant, wanted: Size) -> Size {
  claim result <= wanted
  claim plant.seconds == old plant.seconds + result
  claim plant.has_orders_of(old plant)

  seconds = min(wanted, loop_seconds_per_batch / plant.field.loops.size)
  for _ in 0..seconds { plant.tick() }
  seconds
}
