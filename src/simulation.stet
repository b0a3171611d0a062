// Holds the plant that all connections share, and moves its time forward.
import shared_state { SharedState }
import tasks
import server/listener
import ./plant { Plant }

pub shared port Shared = SharedState<Plant>

pub type Seconds = Int where 1 <= it <= 86_400

// Long runs are cut into batches of about a millisecond, so that polls and orders get through.
const loop_seconds_per_batch = 5_000

pub data Stopping {}

// Simulates this many seconds, and returns the plant's time afterward.
pub fn step(seconds: Seconds) -> Size {
  var left: Int = seconds
  loop {
    (ran, now) =
      shared_state.change(Shared, (plant, _) => (run_batch(edit plant, left), plant.seconds))
    left -= ran
    if left == 0 { return now }
    if tasks.sleep(0s) is not :woke or listener.is_stopping() { fail Stopping {} }
  }
}

// Simulates some of the seconds that are wanted, and returns how many.
fn run_batch(edit plant: Plant, wanted: Size) -> Size {
  claim result <= wanted
  claim plant.seconds == old plant.seconds + result

  seconds = min(wanted, loop_seconds_per_batch / plant.field.loops.size)
  for _ in 0..seconds { plant.tick() }
  seconds
}
