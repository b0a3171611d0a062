// Holds the site that all connections share, and moves its time forward.
import semaphore { Semaphore }
import shared_state { SharedState }
import tasks
import server/listener
import ./plant { Pace, Plant }
import ./site { Site }

pub shared port Shared = SharedState<Site>

// One second's bookings can't be split, so they can make a batch long. While any are waiting, steps
// take turns with this one permit, or a poll or an order could wait for a batch from each of them.
pub shared port Turn = Semaphore

pub type Seconds = Int where 1 <= it <= 86_400

// Long runs are cut into batches of about a millisecond, so that polls and orders get through.
const loop_seconds_per_batch = 5_000

// A booking costs at most as much as simulating a second, with this many more loops for its entry.
const loop_seconds_per_entry = 10

pub data Stopping {}

// Simulates this many seconds, and returns the plant's time afterward.
pub fn step(seconds: Seconds) -> Size {
  var left: Size = seconds
  loop {
    is_booked = shared_state.read(Shared, site => not site.plan.waiting.is_empty())
    (ran, now) = if is_booked { step_batch_in_turn(left) } else { step_batch(left) }
    left -= ran
    if left == 0 { return now }
    let_others_run()
  }
}

fn step_batch_in_turn(wanted: Size) -> (Size, Size) {
  claim if succeeds { result.0 <= wanted }

  semaphore.with_permit(Turn, () => {
    let_others_run()
    step_batch(wanted)
  }) catch tasks.CancelReason(_) {
    fail Stopping {}
  }
}

// Returns how many seconds were simulated, and the plant's time afterward.
fn step_batch(wanted: Size) -> (Size, Size) {
  claim result.0 <= wanted

  shared_state.change(Shared, (site, _) => {
    claim site.follows_from(old site)

    (run_batch(edit site, wanted, pace: none), site.plant.seconds)
  })
}

fn let_others_run() {
  if tasks.sleep(0s) is not :woke or listener.is_stopping() { fail Stopping {} }
}

// Runs the plant at its pace until the server stops. If the machine can't keep up, the plant falls
// behind, and doesn't race to catch up later.
pub fn keep_pace() {
  var due = Clock.monotonic() + 1s
  while tasks.sleep(max(due - Clock.monotonic(), 0s)) is :woke {
    run_one_real_second(shared_state.read(Shared, site => site.plant.pace))
    due = max(due + 1s, Clock.monotonic())
  }
}

fn run_one_real_second(pace: Pace) {
  var left: Size = pace

  // Long batches would hold up each stage of a shutdown.
  while left > 0 and not listener.is_stopping() {
    // Testing the pace in the same change means that nothing runs after a PACE 0 is answered.
    ran = shared_state.change(Shared, (site, _) => {
      claim site.follows_from(old site)
      claim before Site.tick(ticking) { ticking.plant.pace == pace }

      if site.plant.pace == pace { run_batch(edit site, left, pace) } else { none }
    })

    left -= ran else return
    if tasks.sleep(0s) is not :woke { return }
  }
}

// Simulates some of the seconds that are wanted, and returns how many. Given a pace, it stops as
// soon as a timed order has changed that.
fn run_batch(edit site: Site, wanted: Size, pace: Pace?) -> Size {
  claim result <= wanted
  claim site.plant.seconds == old site.plant.seconds + result
  claim site.follows_from(old site)
  claim before Site.tick(ticking) { pace is none or pace == ticking.plant.pace }

  loops = site.plant.field.loops.size
  var seconds = 0, budget: i128 = loop_seconds_per_batch
  while seconds < wanted and budget >= loops and (pace is none or pace == site.plant.pace) {
    invariant site.plant.seconds == old site.plant.seconds + seconds
    invariant site.follows_from(old site)

    carried_out = site.tick()
    seconds += 1
    budget -= loops + i128(carried_out) * (loops + loop_seconds_per_entry)
  }

  seconds
}
