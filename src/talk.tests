// Sends generated commands, and checks the rules on nothing but what a client can read.

type Which = all | first | second | first_two
type Level = zero | low | half | full

type Action =
  | sun(Which, Level)
  | dark_mirror(Which)
  | track(Which, Level)
  | valve(Which, Level)
  | pump(Level)
  | demand(Level)
  | wind(Level)
  | cloud(Level)
  | step(Level)

table spelled(which: Which) -> Str {
  :all       => "all"
  :first     => "1"
  :second    => "2"
  :first_two => "1-2"
}

fn pick(level: Level, amounts: [Int; 4]) -> Int { amounts[Int(level)] }

fn request_for(action: Action) -> Text {
  match action {
    :sun(which, level) => "SUN {spelled(which)} {pick(level, [0, 150, 700, 1_400])}"
    :dark_mirror(which) => "SUN {spelled(which)}.3 0"
    :track(which, level) => "TRACK {spelled(which)} {pick(level, [0, 1, 50, 100])}"
    :valve(which, level) => "VALVE {spelled(which)} {pick(level, [0, 16, 17, 100])}"
    :pump(level) => "PUMP {pick(level, [0, 10, 50, 100])}"
    :demand(level) => "DEMAND {pick(level, [0, 1, 3_000, 10_000_000])}"
    :wind(level) => "WIND {pick(level, [0, 12, 14, 150])}"
    :cloud(level) => "CLOUD {pick(level, [0, 30, 80, 100])} 2 20"
    :step(level) => "STEP {pick(level, [1, 7, 100, 900])}"
  }
}

fn send(edit plant: Plant, request: Str) {
  match protocol.parse(request) {
    :poll(_) => panic("polls are read by `readings`")
    :order(order) => obey(edit plant, order)
    :step(seconds) => for _ in 0..seconds { plant.tick() }
  }
}

// The numbers of one reading, without their decimal points.
fn readings(line: Str, name: Str) -> List<Int> {
  for word in line.words() {
    values = word.strip_prefix("{name}=") else continue
    return values.replace(".", "").split(',').map(value => value.to_int() else panic("a number"))
  }

  panic("{line} has no {name}")
}

fn joules(energy: Str, name: Str) -> Int { readings(energy, "{name}_mj")[0] }

fn expect_safe_loops(plant: Plant) {
  status = answer(plant, :status)
  var total_flow = 0
  for line in answer(plant, :loops(:all)).lines()[1..] {
    flow = readings(line, "flow_kgs")[0]
    total_flow += flow
    expect flow <= 120 * readings(line, "valve")[0]
    expect readings(line, "oil_c").all(tenths => 600 <= tenths <= 3_950)
    if flow < 2_000 or readings(status, "wind_ms")[0] >= 14 {
      expect readings(line, "focus") == [0, 0, 0, 0]
    }
  }

  expect readings(status, "flow_kgs") == [total_flow]
  expect total_flow <= 330 * readings(status, "pump")[0]
  expect readings(status, "hot_salt_kg")[0] + readings(status, "cold_salt_kg")[0] == 540_000_000
}

fn expect_honest_energy(before: Str, after: Str) {
  sources = ["start", "sunshine", "heater"]
  uses = ["delivered", "spilled", "lost", "stored", "oil"]
  expect sources.sum(name => joules(after, name)) == uses.sum(name => joules(after, name))
  expect ["order", "wind", "flow", "heat"].sum(reason => joules(after, "spilled_{reason}"))
    == joules(after, "spilled")
  expect joules(after, "stored") + joules(after, "drained") + joules(after, "protection")
    == joules(after, "reserve") + joules(after, "charged")

  // Only freeze protection may take the tanks below their reserve.
  protection = joules(after, "protection") - joules(before, "protection")
  expect joules(after, "stored") + protection >= min(joules(before, "stored"), 6_750_000_000)
}

// A plant that has just begun to store heat, so that every rule is close at hand.
const warm_plant = warmed_up()

fn warmed_up() -> Plant {
  var plant = Plant.new(3)
  plant.adjust(:all, :sunshine(none, 1_000))
  for _ in 0..540 { plant.tick() }
  plant
}

expect 0 < warm_plant.tanks.spare_kj() < 500_000

test "whatever the engineers do, the reports keep the rules" (
  is_warm: Bool,
  actions: List<Action>,
) {
  var plant = if is_warm { copy warm_plant } else { Plant.new(3) }
  for action in actions.first_items(100) {
    before = answer(plant, :energy)
    send(edit plant, request_for(action))
    expect_safe_loops(plant)
    expect_honest_energy(before, answer(plant, :energy))
  }
}
