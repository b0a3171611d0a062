fn clear_at(time: Size, interval: Interval? = none) -> Booking {
  Booking { request: :order(:clear), wording: "CLEAR", next_time: time, interval }
}

test "bookings that are due together go by id, however they came to that time" {
  var plan = Plan.new()
  expect [clear_at(10, 20), clear_at(30), clear_at(20, 10)].map(each => plan.book(each))
    == [1, 2, 3]
  expect (plan.due(9), plan.due(10), plan.due(30)) == ([], [1], [2])

  _ = plan.advance(3)
  _ = plan.advance(1)
  expect (plan.due(10), plan.due(20), plan.due(30)) == ([], [], [1, 2, 3])

  _ = plan.advance(2)
  expect plan.waiting.keys().sorted() == [1, 3]
}

test "a cancelled booking leaves nothing behind, and its id isn't reused" {
  var plan = Plan.new()
  id = plan.book(clear_at(10, 1))
  if each(true, false) { plan.cancel(id) } else { plan.cancel_all() }
  expect plan.waiting.is_empty() and plan.calendar.is_empty()
  expect plan.cancel(id) fails NoSuchBooking {}
  expect plan.book(clear_at(10)) == 2
}

test "10,000 bookings may wait, and one that's refused uses no id" {
  var plan = Plan.new()
  for time in 0..10_000 { _ = plan.book(clear_at(time)) }
  expect plan.book(clear_at(50)) fails Crowded {}

  plan.cancel(7)
  expect plan.book(clear_at(50)) == 10_001
}
