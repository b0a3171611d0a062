import ./heat_loop { MirrorSetting }

fn field_in(sunshines: [Int]) -> Field {
  var field = Field.new(sunshines.size)
  for i, sunshine in sunshines { field.loops[i].settings = [MirrorSetting { sunshine }; 4] }
  field
}

// Runs the field for an hour, with its oil cooled to 300 °C on the way back.
fn Field.settle(edit self) {
  var tally = Meters {}
  for _ in 0..3_600 {
    flows = @flows(false)
    @collect(flows, false, edit tally)
    leaving = stream.outflow(@loops, flows)
    returned = min(leaving.joules, oil.return_joules_per_gram * Int(leaving.grams))
    _ = @circulate(flows, returned, edit tally)
  }
}

fn Field.outlets(self) -> List<Int> { @loops.map(each => oil.temperature(each.pipe.outlet())) }

test "loops in different sunshine get different flows, and reach the same temperature" {
  var field = field_in([1_000, 700, 400])
  field.settle()
  expect field.flows(false).map(flow => flow / 100) == [105, 72, 38]
  expect field.outlets().all(tenths => 3_890 <= tenths <= 3_910)
}

test "a weak pump's whole flow is used, and the mirrors hold the oil at its limit" {
  var field = Field { ..field_in([1_000, 1_000]), pump: 50 }
  field.settle()
  expect field.flows(false) == [5_500, 5_500]
  expect field.outlets().all(tenths => 3_945 <= tenths <= 3_950)
}

test "a shut loop's flow goes to the others" {
  var field = Field { ..field_in([1_000, 1_000]), pump: 50 }
  field.loops[0].valve = 0
  field.settle()
  expect field.flows(false).map(flow => flow / 100) == [0, 105]
}

test "a sunny loop warms a dark one through the mixed oil" {
  var field = field_in([1_000, 0])
  field.settle()
  expect 2_800 <= field.outlets()[1] <= 3_000
}

// Which loops get a safe flow from a pump that has only enough for this many.
fn Field.served(self, count: Int) -> List<Bool> {
  short = Field { ..self, pump: (count * 2_000).ceil_div(110 * @loops.size) }
  short.flows(false).map(flow => flow >= 2_000)
}

test "a short pump serves the sunniest loops first" {
  field = field_in([500, 1_000, 0, 700])
  expect field.served(1) == [false, true, false, false]
  expect field.served(2) == [false, true, false, true]
  expect field.served(3) == [true, true, false, true]
}

test "weak sunshine comes before none, though both loops want just the safe flow" {
  field = field_in([0, each(1, 350)])
  expect field.flows(false) == [2_000, 2_000]
  expect field.served(1) == [false, true]
}

test "the sunniest loop comes first even behind a throttled valve, if that passes a safe flow" {
  var field = field_in([600, 1_000])
  field.loops[1].valve = 17
  expect field.served(1) == [false, true]

  field.loops[1].valve = 16
  expect field.served(1) == [true, false]
}

test "the sunniest loop comes first even if its oil is colder, and so needs less flow" {
  var field = field_in([800, 1_000])
  field.loops[0].pipe.absorb(0, 100 * oil.cell_joules_per_degree)
  expect field.flows(false) is [warm, cold] and warm > cold
  expect field.served(1) == [false, true]
}

test "a short pump counts only the sunshine that the clouds and the orders let through" {
  var clouded = field_in([1_000, 600]), stowed = field_in([1_000, 600])
  clouded.loops[0].daylight = 50
  stowed.loops[0].adjust(:order(none, 50))
  expect clouded.served(1) == [false, true]
  expect stowed.served(1) == [false, true]
}

// There are few settings to draw, so that loops often tie.
table Sun | sunshine: Int {
  dark    | 0
  weak    | 400
  strong  | 1_000
}

table Valve   | opening: Int {
  too_narrow  | 16
  just_enough | 17
  open        | 100
}

data DrawnLoop { sun: Sun, valve: Valve, is_stowed: Bool, pipe: pipe.Pipe }

fn field_of(drawn: [DrawnLoop; 5], available: Percent) -> Field {
  loops = drawn.map(each => HeatLoop {
    settings: [MirrorSetting {
      sunshine: each.sun.sunshine,
      order: if each.is_stowed { 0 } else { 100 },
    }; 4],
    valve: each.valve.opening,
    pipe: each.pipe,
  })

  Field { loops, pump: available }
}

fn DrawnLoop.is_working(self) -> Bool {
  @valve is not :too_narrow and @sun is not :dark and not @is_stowed
}

test "whatever the oil and the wind, the sunniest working loops are served, lowest number first" (
  drawn: [DrawnLoop; 5],
  is_wind_high: Bool,
) {
  queue =
    [0, 1, 2, 3, 4].filter(i => drawn[i].is_working()).sorted_by(i => (-drawn[i].sun.sunshine, i))
  for available in 0..=100 {
    flows = field_of(drawn, available).flows(is_wind_high)
    expect queue.filter(i => flows[i] >= 2_000) == queue.first_items(550 * available / 2_000)
  }
}

test "working loops get just what they would if the idle ones were shut" (
  drawn: [DrawnLoop; 5],
  is_wind_high: Bool,
) {
  for available in 0..=100 {
    field = field_of(drawn, available)
    var alone = copy field
    for i, each in drawn {
      if not each.is_working() { alone.loops[i].valve = 0 }
    }

    (flows, flows_alone) = (field.flows(is_wind_high), alone.flows(is_wind_high))
    for i, each in drawn {
      if each.is_working() { expect flows[i] == flows_alone[i] }
    }
  }
}
