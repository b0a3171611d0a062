// Words the answers to polls. Each reading is a name, which ends with its unit, and a value.
import ./field { Selection }
import ./heat_loop { HeatLoop }
import ./oil { Flow, Heat }
import ./pipe { Position, mirror_count }
import ./plant { Plant }

pub fn status(plant: Plant) -> Text {
  [
    "OK",
    "wind_ms={plant.wind.speed}",
    "high_wind={if plant.wind.is_high { "yes" } else { "no" }}",
    "pump={plant.field.pump}",
  ].join(" ")
}

pub fn loops(plant: Plant, selection: Selection) -> Text {
  (start, end) = plant.field.bounds(selection)
  flows = plant.flows()
  var reply = "OK {end - start}"
  for i in start..end {
    reply.add("\nloop={i + 1} {one_loop(plant.field.loops[i], flows[i], plant.wind.is_high)}")
  }

  reply
}

fn one_loop(shown: HeatLoop, flow: Flow, is_windy: Bool) -> Text {
  [
    "valve={shown.valve}",
    "flow_kgs={fixed(flow, 3)}",
    "oil_c={by_mirror(at => celsius(shown.pipe.leaving(at)))}",
    "sun_wm2={by_mirror(at => "{shown.settings[at].sunshine}")}",
    "order={by_mirror(at => "{shown.settings[at].order}")}",
    "focus={by_mirror(at => "{shown.aim(at, flow, is_windy).focus}")}",
    "why={by_mirror(at => "{shown.aim(at, flow, is_windy).reason.name}")}",
  ].join(" ")
}

fn by_mirror(reading: fn(Position) -> Text) -> Text {
  var readings = List<Text>()
  for at in 0..mirror_count { readings.push(reading(at)) }
  readings.join(",")
}

fn celsius(heat: Heat) -> Text { fixed(oil.temperature(heat), 1) }

// Writes a whole number with a decimal point before its last few digits.
fn fixed(number: i128, places: u8) -> Text {
  digits = "{number}".pad_start(Int(places) + 1, '0')
  point = digits.size - places
  "{digits[..point]}.{digits[point..]}"
}

expect fixed(0, 3) == "0.000"
expect fixed(45, 3) == "0.045"
expect fixed(3_950, 1) == "395.0"
