import ./plan { Crowded, Interval }
import ./protocol { Bookable, Time }
import ./report
import ./selection { NoSuchLoop }
import ./sky { Cloud }

fn timed(time: Time, request: Bookable, interval: Interval? = none) -> Timed {
  Timed { time, interval, request, wording: "" }
}

fn Site.run(edit self, seconds: Int) {
  for _ in 0..seconds { _ = @tick() }
}

// Each entry's time and id.
fn Site.carried_out(self) -> List<(Int, Int)> {
  List.filled_by(@log.last_number, i => (@log.entries.at(i + 1).time, @log.entries.at(i + 1).id))
}

test "a booking for now is carried out at once, and a later one as the clock reaches it" {
  var site = Site.new(1)
  site.run(5)
  _ = site.book(timed(:from_now(2), :order(:demand(200))))
  _ = site.book(timed(each(Time.on_clock(5), Time.from_now(0)), :order(:demand(100)), 3))
  var demands: List<Int> = [site.plant.demand]
  for _ in 0..3 {
    site.run(1)
    demands.push(site.plant.demand)
  }

  expect demands == [100, 100, 200, 100]
  expect site.carried_out() == [(5, 2), (7, 1), (8, 2)]
}

test "a timed poll sees the orders with lower ids, and not those with higher ones" {
  var site = Site.new(2)
  for request in [Bookable.order(:wind(20)), :poll(:loops(:span(1, 1))), :order(:wind(0))] {
    _ = site.book(timed(:on_clock(1), request))
  }

  var by_hand = Plant.new(2)
  by_hand.tick()
  by_hand.set_wind(20)
  expect site.tick() == 3
  expect "OK 1\n{site.log.entries.at(2).reply}" == report.loops(by_hand, :span(1, 1))
  expect not site.plant.wind.is_high
}

test "a timed cloud that's refused stops neither the clock nor the bookings behind it" {
  var site = Site.new(1)
  cloud = Cloud { shade: 1, width: 1, seconds_per_loop: 3_600 }
  for _ in 0..100 { site.obey(:cloud(cloud)) }
  _ = site.book(timed(:on_clock(1), :order(:cloud(cloud)), 2))
  _ = site.book(timed(:on_clock(1), :order(:clear)))
  site.run(3)
  expect [1, 2, 3].map(number => site.log.entries.at(number).reply) == ["ERR overcast", "OK", "OK"]
  expect site.plant.sky.cloud_count() == 1
}

test "a missing loop is refused first, then a time that's past, and then a crowded plan" {
  var site = Site.new(2)
  site.run(100)
  for _ in 0..10_000 { _ = site.book(timed(:on_clock(200), :order(:clear))) }
  for request in [Bookable.poll(:loops(:span(2, 2))), :order(:adjust(:span(1, 2), :valve(0)))] {
    expect site.book(timed(:on_clock(99), request)) fails NoSuchLoop {}
  }

  expect site.book(timed(:on_clock(99), :order(:clear))) fails Past {}
  expect site.book(timed(:on_clock(100), :order(:clear))) fails Crowded {}
  expect (site.plan.last_id, site.log.last_number) == (10_000, 0)
}
