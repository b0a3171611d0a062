// Gives a plant generated orders and steps, and checks its reports against a logbook of them.
import ./control { answer }
import ./plant { Plant }
import ./protocol
import ./readings { joules, number, numbers, reading }

table Which | spelled: Str | start: Int | end: Int {
  all       | "all"        | 0          | 3
  first     | "1"          | 0          | 1
  second    | "2"          | 1          | 2
  first_two | "1-2"        | 0          | 2
}

// Four amounts of each thing, with some on either side of a rule's limit.
table Level | sun: Int | order: Int | valve: Int | pump: Int | demand: Int | wind: Int | shade: Int
    | seconds: Int | floor: Int {
  zero | 0     | 0   | 0   | 0   | 0          | 0   | 0   | 1   | 0
  low  | 150   | 1   | 16  | 10  | 1          | 12  | 30  | 7   | 10
  half | 700   | 50  | 17  | 50  | 3_000      | 14  | 80  | 100 | 11
  full | 1_400 | 100 | 100 | 100 | 10_000_000 | 150 | 100 | 900 | 100
}

type Action =
  | sun(Which, Level)
  | dark_mirror(Which)
  | track(Which, Level)
  | valve(Which, Level)
  | pump(Level)
  | demand(Level)
  | floor(Level)
  | wind(Level)
  | cloud(Level)
  | clear
  | step(Level)

fn request_for(action: Action) -> Text {
  match action {
    :sun(which, level) => "SUN {which.spelled} {level.sun}"
    :dark_mirror(which) => "SUN {which.spelled}.3 0"
    :track(which, level) => "TRACK {which.spelled} {level.order}"
    :valve(which, level) => "VALVE {which.spelled} {level.valve}"
    :pump(level) => "PUMP {level.pump}"
    :demand(level) => "DEMAND {level.demand}"
    :floor(level) => "FLOOR {level.floor}"
    :wind(level) => "WIND {level.wind}"
    :cloud(level) => "CLOUD {level.shade} 2 20"
    :clear => "CLEAR"
    :step(level) => "STEP {level.seconds}"
  }
}

// What an engineer who has read README.md would expect, having noted down each request. It
// shares no code with the plant, so that the reports aren't judged by their own word.
data Logbook {
  sun: [[Int; 4]; 3] = [[0; 4]; 3],
  orders: [Int; 3] = [100; 3],
  valves: [Int; 3] = [100; 3],
  pump: Int = 100,
  demand: Int = 0,
  floor: Int = 10,
  winds: List<Int> = [0],
  clouds: List<LoggedCloud> = [],
  seconds: Int = 0,
}

data LoggedCloud { shade: Int, sent_at: Int }

fn Logbook.note(edit self, action: Action) {
  match action {
    :sun(which, level) => for i in which.start..which.end { @sun[i] = [level.sun; 4] }
    :dark_mirror(which) => for i in which.start..which.end { @sun[i][2] = 0 }
    :track(which, level) => for i in which.start..which.end { @orders[i] = level.order }
    :valve(which, level) => for i in which.start..which.end { @valves[i] = level.valve }
    :pump(level) => @pump = level.pump
    :demand(level) => @demand = level.demand
    :floor(level) => @floor = level.floor
    :wind(level) => @winds.push(level.wind)
    :cloud(level) => @clouds.push(LoggedCloud { shade: level.shade, sent_at: @seconds })
    :clear => @clouds.clear()
    :step(level) => @seconds += level.seconds
  }
}

// The latest speed outside 11 to 13 m/s decides it.
fn Logbook.is_wind_high(self) -> Bool {
  @winds.last_where(speed => speed is not 11..=13) is some(speed) and speed >= 14
}

// The percentage that each cloud over a loop blocks, in twentieths. Each is 40 steps wide and moves
// by one a second, and a loop is 20 steps wide.
fn Logbook.shades(self, index: Int) -> List<Int> {
  steps = List.filled_by(20, step => 20 * index + step)
  @clouds
    .map(cloud => {
      front = @seconds - cloud.sent_at
      cloud.shade * steps.count(step => front - 40 <= step < front)
    })
    .filter(shade => shade > 0)
}

// A lone cloud shades by whole percents, and several have to come within 15 W/m² of the exact
// figure.
fn Logbook.allows(self, index: Int, at: Int, shown: Int) -> Bool {
  (sun, shades) = (@sun[index][at], @shades(index))
  if shades.size <= 1 { return shown == sun * (100 - shades.sum() / 20) / 100 }

  var exact = F64(sun)
  for shade in shades { exact *= 1.0 - F64(shade) / 2_000.0 }
  (F64(shown) - exact).abs() <= 15.0
}

// The watts that a loop's mirrors give, each of which is 600 m² over four cells.
fn watts(sunshine: [Int], focuses: [Int]) -> Int {
  List.filled_by(4, at => 4 * (150 * sunshine[at] * focuses[at] / 100)).sum()
}

fn send(edit plant: Plant, request: Str) {
  match protocol.parse(request) {
    :now(:order(order)) => control.obey(edit plant, order)
    :step(seconds) => for _ in 0..seconds { plant.tick() }
    else => panic("only orders and steps are generated")
  }
}

fn gain(before: Str, after: Str, name: Str) -> Int { joules(after, name) - joules(before, name) }

fn expect_safe_loops(plant: Plant) {
  status = answer(plant, :status)
  var total_flow = 0
  for line in answer(plant, :loops(:all)).lines()[1..] {
    flow = number(line, "flow_kgs")
    total_flow += flow
    expect flow <= 120 * number(line, "valve")
    expect numbers(line, "oil_c").all(tenths => 600 <= tenths <= 3_950)
    if flow < 2_000 or number(status, "wind_ms") >= 14 {
      expect numbers(line, "focus") == [0, 0, 0, 0]
    }
  }

  expect number(status, "flow_kgs") == total_flow
  expect total_flow <= 330 * number(status, "pump")
  expect number(status, "hot_salt_kg") + number(status, "cold_salt_kg") == 540_000_000
}

fn expect_as_logged(plant: Plant, logbook: Logbook) {
  status = answer(plant, :status)
  expect ["time_s", "wind_ms", "pump", "demand_kw", "floor"].map(name => number(status, name)) == [
    logbook.seconds,
    logbook.winds[logbook.winds.size - 1],
    logbook.pump,
    logbook.demand,
    logbook.floor,
  ]
  expect status.contains(" high_wind=yes ") == logbook.is_wind_high()

  for i, line in answer(plant, :loops(:all)).lines()[1..] {
    expect number(line, "valve") == logbook.valves[i]
    expect numbers(line, "order") == [logbook.orders[i]; 4]
    for at, shown in numbers(line, "sun_wm2") { expect logbook.allows(i, at, shown) }

    reasons = reading(line, "why").split(',').map(reason => copy reason)
    for at, focus in numbers(line, "focus") {
      if logbook.is_wind_high() {
        expect (focus, reasons[at]) == (0, "wind")
      } else if number(line, "flow_kgs") < 2_000 {
        expect (focus, reasons[at]) == (0, "flow")
      } else {
        expect focus <= logbook.orders[i]
        expect reasons[at] == if focus == logbook.orders[i] { "order" } else { "heat" }
      }
    }
  }
}

fn expect_sunniest_served(plant: Plant, logbook: Logbook) {
  lines = answer(plant, :loops(:all)).lines()[1..]
  flows = lines.map(line => number(line, "flow_kgs"))
  usable = lines.map(line => watts(numbers(line, "sun_wm2"), numbers(line, "order")))
  open = [0, 1, 2].filter(i => 120 * logbook.valves[i] >= 2_000)
  working = open.filter(i => usable[i] > 0)

  // No report shows what a loop wants, so this alone is asked of the plant.
  wants = plant.field.loops.map(each => each.wanted_flow(logbook.is_wind_high()))
  left = max(330 * logbook.pump - working.sum(i => wants[i]), 0)
  expect [0, 1, 2].filter(i => not working.has(i)).sum(i => flows[i]) <= left

  served = open.filter(i => flows[i] >= 2_000)
  expect served.size
    == min(working.size, 330 * logbook.pump / 2_000) + min(open.size - working.size, left / 2_000)
  for dry in open.filter(i => not served.has(i)) {
    expect served.all(i => (-usable[i], i) < (-usable[dry], dry))
  }
}

// The next second has to collect just what LOOPS says that the mirrors are aimed for.
fn expect_aimed_as_shown(plant: Plant, logbook: Logbook) {
  lines = answer(plant, :loops(:all)).lines()[1..]
  var later = copy plant
  later.tick()
  (before, after) = (answer(plant, :energy), answer(later, :energy))
  expect gain(before, after, "sunshine") - gain(before, after, "spilled")
    == lines.sum(line => watts(numbers(line, "sun_wm2"), numbers(line, "focus")))
  expect gain(before, after, "delivered") + gain(before, after, "unmet") == 1_000 * logbook.demand
}

fn expect_honest_energy(before: Str, after: Str) {
  sources = ["start", "sunshine", "heater"]
  uses = ["delivered", "spilled", "lost", "stored", "oil"]
  expect sources.sum(name => joules(after, name)) == uses.sum(name => joules(after, name))
  expect ["order", "wind", "flow", "heat"].sum(reason => joules(after, "spilled_{reason}"))
    == joules(after, "spilled")
  expect joules(after, "stored") + joules(after, "drained") + joules(after, "protection")
    == joules(after, "reserve") + joules(after, "charged")

  // Only freeze protection may take the tanks below their reserve.
  protection = gain(before, after, "protection")
  expect joules(after, "stored") + protection >= min(joules(before, "stored"), 6_750_000_000)
}

// Each percent of three loops' salt stores 675 MJ.
fn expect_floor_kept(before: Str, after: Str, logbook: Logbook) {
  expect joules(after, "stored") + gain(before, after, "protection")
    >= min(joules(before, "stored"), 675_000_000 * logbook.floor)
}

// In the next second, the tanks have to give all that they may, and all else has to go as it would
// with the floor at 10.
fn expect_only_draining_limited(plant: Plant, logbook: Logbook) {
  var floored = copy plant, usual = copy plant
  send(edit usual, "FLOOR 10")
  floored.tick()
  usual.tick()
  (before, after) = (answer(plant, :energy), answer(floored, :energy))
  usually = answer(usual, :energy)

  from_oil = gain(before, usually, "delivered") - gain(before, usually, "drained")
  above = max(joules(before, "stored") - 675_000_000 * max(logbook.floor, 10), 0)
  drained = min(1_000 * logbook.demand - from_oil, min(above, 4_500_000))
  expect gain(before, after, "drained") == drained
  expect gain(before, after, "delivered") == from_oil + drained
  for name in ["charged", "protection", "heater", "spilled", "oil", "reserve"] {
    expect joules(after, name) == joules(usually, name)
  }
}

// A plant that has just begun to store heat, so that every rule is close at hand.
const warm_plant = warmed_up()

fn warmed_up() -> Plant {
  var plant = Plant.new(3)
  plant.adjust(:all, :sunshine(none, 1_000))
  for _ in 0..540 { plant.tick() }
  plant
}

expect 0 < warm_plant.tanks.spare_kj() < 500_000

test "whatever the engineers do, the reports keep the rules" (
  is_warm: Bool,
  actions: List<Action>,
) {
  var plant = if is_warm { copy warm_plant } else { Plant.new(3) }
  var logbook = if is_warm { Logbook { sun: [[1_000; 4]; 3], seconds: 540 } } else { Logbook {} }
  for action in actions.first_items(100) {
    before = answer(plant, :energy)
    send(edit plant, request_for(action))
    logbook.note(action)
    expect_as_logged(plant, logbook)
    expect_safe_loops(plant)
    expect_sunniest_served(plant, logbook)
    expect_aimed_as_shown(plant, logbook)
    expect_honest_energy(before, answer(plant, :energy))
    expect_floor_kept(before, answer(plant, :energy), logbook)
    expect_only_draining_limited(plant, logbook)
  }
}
