// The bookings that are waiting for their time.
must only panic explicitly

import shared_state { Table, Visitor }
import ./protocol { Bookable }

const max_waiting = 10_000

pub type Id = Int where it >= 1
pub type Interval = Int where 1 <= it <= 1_000_000_000

pub data Booking {
  request: Bookable,
  wording: Text,  // The request as it was typed, in capitals with single spaces.
  next_time: Size,
  interval: Interval?,
}

pub data Crowded {}
pub data NoSuchBooking {}

// These are tables so that a change to the plant doesn't copy the bookings, and the calendar saves
// each second from looking through them.
pub type Plan {
  pub readonly waiting: Table<Id, Booking> = Table(),
  calendar: Table<Size, Set<Id>> = Table(),  // The ids that are due at each second.
  pub readonly last_id: Size = 0,
}
  // The calendar has each waiting booking at its next time, and nothing else.
  claim every id: Id {
    every time: Size {
      (@calendar.get(time) is some(ids) and ids.has(id)) == @is_due(id, time)
    }
  }

  // An id is never reused.
  claim every id: Id {
    if @waiting.has(id) { id <= @last_id }
  }
  claim every method { @last_id >= old @last_id }

pub fn Plan.new() -> Plan { Plan {} }

pub fn Plan.visit_tables(edit self, edit visitor: Visitor) {
  @waiting.visit(edit visitor)
  @calendar.visit(edit visitor)
}

pub spec fn Plan.is_due(self, id: Id, time: Int) -> Bool {
  @waiting.get(id) is some(booking) and booking.next_time == time
}

// Whether every booking but this one is as it is in `other`.
pub spec fn Plan.differs_only_in(self, other: Plan, id: Id) -> Bool {
  every each: Id { each == id or @waiting.get(each) == other.waiting.get(each) }
}

// Whether each waiting booking was waiting in `before`, with the same request and no later a time.
pub spec fn Plan.follows_from(self, before: Plan) -> Bool {
  every id: Id {
    if @waiting.get(id) is some(now) {
      before.waiting.get(id) is some(was)
        and was.request == now.request
        and was.next_time <= now.next_time
    }
  }
}

// Whether a booking that was waiting in `before` has moved on to its next time, or had no other.
pub spec fn Plan.has_advanced(self, before: Plan, id: Id) -> Bool {
  before.waiting.get(id) is some(was)
    and if was.interval is some(interval) {
      @waiting.get(id) is some(now)
        and now.next_time == was.next_time + interval
        and (now.request, now.wording, now.interval) == (was.request, was.wording, was.interval)
    } else {
      not @waiting.has(id)
    }
}

pub fn Plan.book(edit self, take booking: Booking) -> Id {
  claim fails == (old @waiting.size() >= 10_000)
  claim if succeeds {
    result == old @last_id + 1
      and @last_id == result
      and @waiting.get(result) == old booking
      and @differs_only_in(old self, result)
  } else {
    identical(self, old self)
  }

  if @waiting.size() >= max_waiting { fail Crowded {} }
  @last_id += 1
  @insert(@last_id, booking)
  @last_id
}

pub fn Plan.cancel(edit self, id: Id) {
  claim fails == not old @waiting.has(id)
  claim not @waiting.has(id) and @differs_only_in(old self, id)

  if not @waiting.has(id) { fail NoSuchBooking {} }
  _ = @remove(id)
}

pub fn Plan.cancel_all(edit self) {
  claim every id: Id { not @waiting.has(id) }

  self = Plan { last_id: @last_id }
}

// The bookings to carry out at this time, in their order.
pub fn Plan.due(self, time: Size) -> List<Id> {
  claim every id: Id { result.has(id) == @is_due(id, time) }
  claim every i in 1..result.size { result[i - 1] < result[i] }

  if @calendar.get(time) is some(ids) { ids.keys().sorted() } else { [] }
}

// Moves a booking on to its next time, or removes it if it doesn't repeat. Returns its request.
pub fn Plan.advance(edit self, id: Id) -> Bookable {
  require @waiting.has(id)
  claim (old @waiting).get(id)?.request == result
  claim @has_advanced(old self, id) and @differs_only_in(old self, id)

  var booking = @remove(id)
  request = booking.request
  if booking.interval is some(interval) {
    booking.next_time = later(booking.next_time, interval)
    @insert(id, booking)
  }

  request
}

fn Plan.insert(edit self, id: Id, take booking: Booking) {
  proved require id <= @last_id and not @waiting.has(id)

  @calendar.get_or_insert(booking.next_time, Set()).add(id)
  @waiting.put(id, booking)
}

fn Plan.remove(edit self, id: Id) -> Booking {
  require @waiting.has(id)

  booking = copy @waiting.at(id)
  @waiting.remove(id)
  edit ids = @calendar.at_to_edit(booking.next_time)
  ids.swap_remove(id)
  if ids.is_empty() { @calendar.remove(booking.next_time) }
  booking
}

pub fn later(time: Size, seconds: Size) -> Size {
  Size.of(time + seconds) else panic("no run is long enough to fill the clock")
}
