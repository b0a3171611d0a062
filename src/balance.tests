import ./field { field_in }
import ./heat_loop { HeatLoop, MirrorSetting }
import ./pipe
import ./units { Percent }

// Which loops get a safe flow from a pump that has only enough for this many.
fn served(field: Field, count: Int) -> List<Bool> {
  short = Field { ..field, pump: (count * 2_000).ceil_div(110 * field.loops.size) }
  flows(short, false).map(flow => flow >= 2_000)
}

test "a short pump serves the sunniest loops first" {
  field = field_in([500, 1_000, 0, 700])
  expect served(field, 1) == [false, true, false, false]
  expect served(field, 2) == [false, true, false, true]
  expect served(field, 3) == [true, true, false, true]
}

test "weak sunshine comes before none, though both loops want just the safe flow" {
  field = field_in([0, each(1, 350)])
  expect flows(field, false) == [2_000, 2_000]
  expect served(field, 1) == [false, true]
}

test "the sunniest loop comes first even behind a throttled valve, if that passes a safe flow" {
  var field = field_in([600, 1_000])
  field.loops[1].valve = 17
  expect served(field, 1) == [false, true]

  field.loops[1].valve = 16
  expect served(field, 1) == [true, false]
}

test "the sunniest loop comes first even if its oil is colder, and so needs less flow" {
  var field = field_in([800, 1_000])
  field.loops[0].pipe.absorb(0, 100 * oil.cell_joules_per_degree)
  expect flows(field, false) is [warm, cold] and warm > cold
  expect served(field, 1) == [false, true]
}

test "a short pump counts only the sunshine that the clouds and the orders let through" {
  var clouded = field_in([1_000, 600]), stowed = field_in([1_000, 600])
  clouded.loops[0].daylight = 50
  stowed.loops[0].adjust(:order(none, 50))
  expect served(clouded, 1) == [false, true]
  expect served(stowed, 1) == [false, true]
}

// There are few settings to draw, so that loops often tie.
table Sun | sunshine: Int {
  dark    | 0
  weak    | 400
  strong  | 1_000
}

table Valve   | opening: Int {
  too_narrow  | 16
  just_enough | 17
  open        | 100
}

data DrawnLoop { sun: Sun, valve: Valve, is_stowed: Bool, pipe: pipe.Pipe }

fn field_of(drawn: [DrawnLoop; 5], available: Percent) -> Field {
  loops = drawn.map(each => HeatLoop {
    settings: [MirrorSetting {
      sunshine: each.sun.sunshine,
      order: if each.is_stowed { 0 } else { 100 },
    }; 4],
    valve: each.valve.opening,
    pipe: each.pipe,
  })

  Field { loops, pump: available }
}

fn DrawnLoop.is_working(self) -> Bool {
  @valve is not :too_narrow and @sun is not :dark and not @is_stowed
}

test "whatever the oil and the wind, the sunniest working loops are served, lowest number first" (
  drawn: [DrawnLoop; 5],
  is_wind_high: Bool,
) {
  queue =
    [0, 1, 2, 3, 4].filter(i => drawn[i].is_working()).sorted_by(i => (-drawn[i].sun.sunshine, i))
  for available in 0..=100 {
    given = flows(field_of(drawn, available), is_wind_high)
    expect queue.filter(i => given[i] >= 2_000) == queue.first_items(550 * available / 2_000)
  }
}

test "working loops get just what they would if the idle ones were shut" (
  drawn: [DrawnLoop; 5],
  is_wind_high: Bool,
) {
  for available in 0..=100 {
    field = field_of(drawn, available)
    var alone = copy field
    for i, each in drawn {
      if not each.is_working() { alone.loops[i].valve = 0 }
    }

    (given, given_alone) = (flows(field, is_wind_high), flows(alone, is_wind_high))
    for i, each in drawn {
      if each.is_working() { expect given[i] == given_alone[i] }
    }
  }
}
