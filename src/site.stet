// The plant, with the requests that are booked for it and the log of those that were carried out.
must only panic explicitly

import shared_state { Visitor }
import ./control { OrderKind, agree_on, is_of_kind }
import ./event_log { Entry, EventLog }
import ./plan { Booking, Id, Plan }
import ./plant { Plant }
import ./protocol { Order, Timed }
import ./units { LoopCount }

pub type Site { pub readonly plant: Plant, pub readonly plan: Plan, pub readonly log: EventLog }
  // **Bookings.** Nobody sees a time, or simulates on from it, while a booking for it is waiting.
  claim every id: Id {
    if @plan.waiting.get(id) is some(booking) { booking.next_time > @plant.seconds }
  }

pub data Past {}

pub fn Site.new(loops: LoopCount) -> Site {
  Site { plant: Plant.new(loops), plan: Plan.new(), log: EventLog.new() }
}

pub fn Site.visit_tables(edit self, edit visitor: Visitor) {
  @plan.visit_tables(edit visitor)
  @log.visit_tables(edit visitor)
}

// Whether only time has passed since `before`, so that no booking has appeared or come back.
pub spec fn Site.follows_from(self, before: Site) -> Bool {
  @plan.follows_from(before.plan) and only_due_orders_differ(@plant, before.plant, before.plan)
}

// Whether each setting is as it was, unless a booked order for that very setting has fallen due.
spec fn only_due_orders_differ(now: Plant, before: Plant, booked: Plan) -> Bool {
  every kind: OrderKind {
    agree_on(kind, now, before) or any id: Id {
      booked.waiting.get(id) is some(booking)
        and booking.next_time <= now.seconds
        and is_of_kind(booking.request, kind)
    }
  }
}

pub fn Site.obey(edit self, order: Order) {
  claim if succeeds { control.obey returned _ }
  claim before control.obey(obeying, obeyed) { obeying == old @plant and obeyed == order }

  control.obey(edit @plant, order)
}

pub fn Site.book(edit self, timed: Timed) -> Id {
  spec wanted = match timed.time {
    :on_clock(second) => second
    :from_now(seconds) => old @plant.seconds + seconds
  }

  // It's refused only for a missing loop, a past time or a crowded plan, and then nothing changes.
  spec is_missing = timed.request is :poll(:loops(:span(_, last)))
      | :order(:adjust(:span(_, last), _))
    and last >= old @plant.field.loops.size
  claim fails == (is_missing or wanted < old @plant.seconds or old @plan.waiting.size() >= 10_000)
  claim if fails { identical(self, old self) }

  // What's booked is what was asked for, under a new id.
  claim before Plan.book(_, booking) {
    booking.request == timed.request
      and booking.next_time == wanted
      and booking.interval == timed.interval
  }

  claim if succeeds {
    result == old @plan.last_id + 1 and @plan.differs_only_in(old @plan, result)
  }

  // A booking for now is carried out at once, and a later one only waits.
  claim if succeeds and wanted == old @plant.seconds {
    @log.last_number == old @log.last_number + 1
  } else {
    identical(@plant, old @plant) and identical(@log, old @log)
  }

  claim if succeeds and wanted > old @plant.seconds { @plan.is_due(result, wanted) }

  // The field never changes size, so a loop that's there now is there at every later time.
  if timed.request is :poll(:loops(selection)) | :order(:adjust(selection, _)) {
    _ = selection.bounds(@plant.field.loops.size)
  }

  now = @plant.seconds
  time = match timed.time {
    :on_clock(second) => second
    :from_now(seconds) => plan.later(now, seconds)
  }

  if time < now { fail Past {} }
  id = @plan.book(Booking {
    request: timed.request,
    wording: timed.wording,
    next_time: time,
    interval: timed.interval,
  })

  if time == now { carry_out(id, edit @plan, edit @plant, edit @log) }
  id
}

pub fn Site.cancel(edit self, id: Id) {
  claim not @plan.waiting.has(id) and @plan.differs_only_in(old @plan, id)

  @plan.cancel(id)
}

pub fn Site.cancel_all(edit self) {
  claim every id: Id { not @plan.waiting.has(id) }

  @plan.cancel_all()
}

// Simulates one second, and carries out the bookings for the time that it reaches. Returns how many
// there were.
pub fn Site.tick(edit self) -> Size {
  claim @plant.seconds == old @plant.seconds + 1 and Plant.tick.calls.size == 1
  claim before Plant.tick(ticking) { ticking == old @plant }
  claim @follows_from(old self)

  // **Bookings.** Those that are due move on by one interval, and the others stay as they are.
  claim every id: Id {
    if (old @plan).is_due(id, @plant.seconds) {
      @plan.has_advanced(old @plan, id)
    } else {
      @plan.waiting.get(id) == (old @plan).waiting.get(id)
    }
  }

  // Each of them adds an entry to the log, and they go lowest id first.
  claim result == (old @plan).due(@plant.seconds).size
  claim @log.last_number == old @log.last_number + result
  claim before carry_out(id, plan_now, _, _) {
    every lower: Id {
      if lower < id { not plan_now.is_due(lower, old @plant.seconds + 1) }
    }
  }

  @plant.tick()
  due = @plan.due(@plant.seconds)
  for done, id in due {
    invariant every each: Id {
      if due[..done].has(each) {
        @plan.has_advanced(old @plan, each)
      } else {
        @plan.waiting.get(each) == (old @plan).waiting.get(each)
      }
    }

    invariant only_due_orders_differ(@plant, old @plant, old @plan)

    carry_out(id, edit @plan, edit @plant, edit @log)
  }

  due.size
}

fn carry_out(id: Id, edit plan: Plan, edit plant: Plant, edit log: EventLog) {
  // **Bookings.** It's only carried out while it's waiting, and at its time. It then moves on, so
  // that can't happen twice.
  proved require plan.is_due(id, plant.seconds)
  claim plan.has_advanced(old plan, id) and plan.differs_only_in(old plan, id)
  claim plan.last_id == old plan.last_id and plant.seconds == old plant.seconds

  // The request that was booked is performed once, and its reply is the log's next entry.
  claim control.perform.calls.size == 1
  claim before control.perform(performing, request) {
    performing == old plant and (old plan).waiting.get(id)?.request == request
  }

  claim log.last_number == old log.last_number + 1
  claim last control.perform returned answered
    and log.entries.get(log.last_number) is some(entry)
    and (entry.time, entry.id, entry.reply) == (plant.seconds, id, answered)

  claim every kind: OrderKind {
    agree_on(kind, plant, old plant)
      or ((old plan).waiting.get(id) is some(booking) and is_of_kind(booking.request, kind))
  }

  reply = control.perform(edit plant, plan.advance(id))
  log.add(Entry { time: plant.seconds, id, reply })
}
