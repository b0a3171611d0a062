import ./control
import ./protocol { Bookable, Timed }
import ./report
import ./sky { TooManyClouds }

with Turn = Semaphore.new(1)

// A field of this size runs in batches of five seconds, between which other tasks get a turn.
fn large_site(pace: Pace) -> Site {
  var site = Site.new(1_000)
  site.obey(:pace(pace))
  site
}

fn seconds() -> Size { shared_state.read(Shared, site => site.plant.seconds) }

// Returns the plant's time at that moment.
fn stop_the_pace() -> Size {
  shared_state.change(Shared, (site, _) => {
    site.obey(:pace(0))
    site.plant.seconds
  })
}

fn at(second: Int, request: Bookable) -> Timed {
  Timed { time: :on_clock(second), interval: none, request, wording: "" }
}

test "nothing more is simulated after a pace of 0, even partway through a real second"
    with Shared = shared_state.new(large_site(pace: 100)) {
  (_, stopped_at) = tasks.all(
    () => run_one_real_second(100),
    () => {
      while seconds() == 0 { _ = tasks.sleep(0s) }
      stop_the_pace()
    },
  )

  expect 0 < stopped_at < 100
  expect seconds() == stopped_at
}

test "steps and the pace add up, in whatever order their batches run"
    with Shared = shared_state.new(large_site(pace: 6)) {
  simulate(only: [], () => {
    _ = tasks.all(() => run_one_real_second(6), () => step(6), () => step(1))
  })

  expect seconds() == 13
}

test "a timed pace of 0 stops the pace at its second, wherever that falls in a batch"
    with Shared = shared_state.new(large_site(pace: 20)) {
  second = each(1, 5, 6, 8)
  _ = shared_state.change(Shared, (site, _) => site.book(at(second, :order(:pace(0)))))
  run_one_real_second(20)
  expect seconds() == second
}

test "a timed pace of 0 doesn't cut a step short"
    with Shared = shared_state.new(large_site(pace: 20)) {
  _ = shared_state.change(Shared, (site, _) => site.book(at(2, :order(:pace(0)))))
  expect step(7) == 7
  expect shared_state.read(Shared, site => site.plant.pace) == 0
}

test "a batch ends with the second whose bookings use up its time, and not before they're done" {
  var site = Site.new(1)
  for _ in 0..1_000 { _ = site.book(at(3, :poll(:status))) }
  expect run_batch(edit site, 86_400, pace: none) == 3
  expect site.log.last_number == 1_000
  expect run_batch(edit site, 86_400, pace: none) == 5_000
}

test "racing steps, the pace and a cancel carry out a booking once a second until it's cancelled"
    with Shared = shared_state.new(large_site(pace: 4)) {
  every_second = Timed { ..at(1, :order(:clear)), interval: 1 }
  id = shared_state.change(Shared, (site, _) => site.book(every_second))
  (_, _, _, cancelled_at) = simulate(
    only: [],
    () => tasks.all(
      () => run_one_real_second(4),
      () => step(4),
      () => step(1),
      () => {
        while seconds() == 0 { _ = tasks.sleep(0s) }
        shared_state.change(Shared, (site, _) => {
          site.cancel(id)
          site.plant.seconds
        })
      },
    ),
  )

  log = shared_state.read(Shared, site => copy site.log)
  expect (seconds(), log.last_number) == (9, cancelled_at)
  for number in 1..=cancelled_at { expect log.entries.at(number).time == number }
}

const lines: List<Text> = [
  "SUN ALL 1400",
  "SUN 2.3 200",
  "CLOUD 60 1 3",
  "CLEAR",
  "WIND 20",
  "WIND 12",
  "WIND 0",
  "DEMAND 900",
  "FLOOR 0",
  "FLOOR 60",
  "TRACK ALL 70",
  "STOW 1",
  "VALVE 2 17",
  "PUMP 10",
  "PACE 0",
  "PACE 3",
  "PACE 11",
  "STATUS",
  "ENERGY",
  "LOOPS 2",
]

type Line = Int where 0 <= it < 20
type Few = Int where 0 <= it <= 6

type Action =
  | by_hand(Line)
  | book(Line, delay: Few, interval: Few, is_relative: Bool)
  | cancel(Few)
  | cancel_all
  | step(Few)
  | real_second

// An engineer with a list, who stops the plant at every second to send what's due by hand. This
// shares no code with the plan, the log or the batches.
data Engineer { plant: Plant, list: List<Reminder> = [], booked: Int = 0, log: List<Text> = [] }
data Reminder { id: Int, time: Int, interval: Int, line: Text }

fn Engineer.send(edit self, line: Str) -> Text {
  match protocol.parse(line) {
    :now(:poll(poll)) => control.answer(@plant, poll).trim_prefix("OK 1\n")
    :now(:order(order)) => {
      control.obey(edit @plant, order) catch _ { return "ERR overcast" }
      "OK"
    }
    else => panic("only polls and orders are generated")
  }
}

fn Engineer.send_what_is_due(edit self) {
  now = @plant.seconds
  for each in @list.filter(each => each.time == now) {
    reply = @send(each.line)
    @log.push("entry={@log.size + 1} at_s={now} id={each.id} {reply}")
  }

  for edit each in @list {
    if each.time == now { each.time += each.interval }
  }

  @list.retain(each => each.time > now)
}

fn Engineer.run_one_second(edit self) {
  @plant.tick()
  @send_what_is_due()
}

fn Engineer.act(edit self, action: Action) {
  match action {
    :by_hand(line) => _ = @send(lines[line])
    :book(line, delay, interval, _) => {
      @booked += 1
      @list.push(Reminder {
        id: @booked,
        time: @plant.seconds + delay,
        interval,
        line: lines[line],
      })

      @send_what_is_due()
    }
    :cancel(index) => @list.retain(each => each.id != index + 1)
    :cancel_all => @list.clear()
    :step(extra) => for _ in 0..=extra { @run_one_second() }
    :real_second => {
      pace = copy @plant.pace
      for _ in 0..pace {
        if @plant.pace == pace { @run_one_second() }
      }
    }
  }
}

fn act_on_the_site(action: Action) {
  match action {
    :by_hand(line) => if protocol.parse(lines[line]) is :now(:order(order)) {
      shared_state.change(Shared, (site, _) => site.obey(order))
    }
    :book(line, delay, interval, is_relative) => {
      time = if is_relative { "+{delay}" } else { "{seconds() + delay}" }
      repeat = if interval > 0 { "EVERY {interval}" } else { "" }
      :book(timed) = protocol.parse("AT {time} {repeat} {lines[line]}") else panic("a booking")
      _ = shared_state.change(Shared, (site, _) => site.book(timed))
    }
    :cancel(index) => shared_state.change(Shared, (site, _) => site.cancel(index + 1)) catch _ {}
    :cancel_all => shared_state.change(Shared, (site, _) => site.cancel_all())
    :step(extra) => _ = step(extra + 1)
    :real_second => run_one_real_second(shared_state.read(Shared, site => site.plant.pace))
  }
}

fn page(rows: [Text]) -> Text { (["OK {rows.size}"] + rows).join("\n") }

test "a booked run gives just what sending the same requests by hand does" (actions: List<Action>)
    with Shared = shared_state.new(Site.new(2), Site.visit_tables) {
  var engineer = Engineer { plant: Plant.new(2) }
  for action in actions.first_items(60) {
    read_so_far = engineer.log.size
    engineer.act(action)
    act_on_the_site(action) catch TooManyClouds(_) {}

    site = shared_state.read(Shared, site => copy site)
    expect site.plant == engineer.plant
    expect site.log.last_number == engineer.log.size
    expect report.log(site.log, read_so_far + 1)
      == page(engineer.log[read_so_far..].first_items(500))
    expect report.plan(site.plan, 1) == page(engineer.list.map(each => {
      "id={each.id} next_s={each.time} every_s={each.interval} {each.line}"
    }))
  }
}
