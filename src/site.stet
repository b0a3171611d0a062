// The plant, with the requests that are booked for it and the log of those that were carried out.
must only panic explicitly

import shared_state { Visitor }
import ./control { Setting, agree_on, sets }
import ./event_log { Entry, EventLog }
import ./plan { Booking, Id, Plan }
import ./plant { Plant }
import ./protocol { Order, Timed }
import ./units { LoopCount }

pub type Site { pub readonly plant: Plant, pub readonly plan: Plan, pub readonly log: EventLog }
  // **Bookings.** Nobody sees a time, or simulates on from it, while a booking for it is waiting.
  claim every id: Id {
    if @plan.waiting.get(id) is some(booking) { booking.next_time > @plant.seconds }
  }

pub data Past {}

pub fn Site.new(loops: LoopCount) -> Site {
  Site { plant: Plant.new(loops), plan: Plan.new(), log: EventLog.new() }
}

pub fn Site.visit_tables(edit self, edit visitor: Visitor) {
  @plan.visit_tables(edit visitor)
  @log.visit_tables(edit visitor)
}

// Whether only time has passed since `before`. No booking has appeared, and each thing that the
// engineers set is as it was, unless an order for that very thing has fallen due.
pub spec fn Site.follows_from(self, before: Site) -> Bool {
  @plan.follows_from(before.plan) and every setting: Setting {
    agree_on(setting, @plant, before.plant) or any id: Id {
      before.plan.waiting.get(id) is some(booking)
        and booking.next_time <= @plant.seconds
        and sets(booking.request, setting)
    }
  }
}

pub fn Site.obey(edit self, order: Order) { control.obey(edit @plant, order) }

pub fn Site.book(edit self, timed: Timed) -> Id {
  // The field never changes size, so a loop that's there now is there at every later time.
  if timed.request is :poll(:loops(selection)) | :order(:adjust(selection, _)) {
    _ = @plant.field.bounds(selection)
  }

  now = @plant.seconds
  time = match timed.time {
    :on_clock(second) => second
    :from_now(seconds) => plan.later(now, seconds)
  }

  if time < now { fail Past {} }
  id = @plan.book(Booking {
    request: timed.request,
    wording: timed.wording,
    next_time: time,
    interval: timed.interval,
  })

  if time == now { carry_out(id, edit @plan, edit @plant, edit @log) }
  id
}

pub fn Site.cancel(edit self, id: Id) { @plan.cancel(id) }

pub fn Site.cancel_all(edit self) { @plan.cancel_all() }

// Simulates one second, and carries out the bookings for the time that it reaches. Returns how many
// there were.
pub fn Site.tick(edit self) -> Size {
  @plant.tick()
  due = @plan.due(@plant.seconds)
  for id in due { carry_out(id, edit @plan, edit @plant, edit @log) }
  due.size
}

fn carry_out(id: Id, edit plan: Plan, edit plant: Plant, edit log: EventLog) {
  reply = control.perform(edit plant, plan.advance(id))
  log.add(Entry { time: plant.seconds, id, reply })
}
