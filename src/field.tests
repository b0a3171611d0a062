import ./balance
import ./heat_loop { MirrorSetting }

pub fn field_in(sunshines: [Int]) -> Field {
  var field = Field.new(sunshines.size)
  for i, sunshine in sunshines { field.loops[i].settings = [MirrorSetting { sunshine }; 4] }
  field
}

// Runs the field for an hour, with its oil cooled to 300 °C on the way back.
fn Field.settle(edit self) {
  var tally = Meters {}
  for _ in 0..3_600 {
    flows = balance.flows(self, false)
    @collect(flows, false, edit tally)
    leaving = stream.outflow(@loops, flows)
    returned = min(leaving.joules, oil.return_joules_per_gram * Int(leaving.grams))
    _ = @circulate(flows, returned, edit tally)
  }
}

fn Field.outlets(self) -> List<Int> { @loops.map(each => oil.temperature(each.pipe.outlet())) }

test "loops in different sunshine get different flows, and reach the same temperature" {
  var field = field_in([1_000, 700, 400])
  field.settle()
  expect balance.flows(field, false).map(flow => flow / 100) == [105, 72, 38]
  expect field.outlets().all(tenths => 3_890 <= tenths <= 3_910)
}

test "a weak pump's whole flow is used, and the mirrors hold the oil at its limit" {
  var field = Field { ..field_in([1_000, 1_000]), pump: 50 }
  field.settle()
  expect balance.flows(field, false) == [5_500, 5_500]
  expect field.outlets().all(tenths => 3_945 <= tenths <= 3_950)
}

test "a shut loop's flow goes to the others" {
  var field = Field { ..field_in([1_000, 1_000]), pump: 50 }
  field.loops[0].valve = 0
  field.settle()
  expect balance.flows(field, false).map(flow => flow / 100) == [0, 105]
}

test "a sunny loop warms a dark one through the mixed oil" {
  var field = field_in([1_000, 0])
  field.settle()
  expect 2_800 <= field.outlets()[1] <= 3_000
}
