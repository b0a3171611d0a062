// Words the answers to polls. Each reading is a name, which ends with its unit, and a value.
import ./event_log { EntryNumber, EventLog }
import ./heat_loop { HeatLoop }
import ./oil { Flow, Heat }
import ./pipe { Position, mirror_count }
import ./plan { Booking, Id, Plan }
import ./plant { Plant }
import ./selection { Selection }
import ./stream

const lines_per_page = 500

// This is the only refusal that a booking can meet as it's carried out, so the log has it too.
pub const overcast = "ERR overcast"

// The powers are those of the last second, and the rest is as it stands now.
pub fn status(plant: Plant) -> Text {
  flows = plant.flows()
  outlet = stream.mixed_outlet(plant.field.loops, flows)
  last = plant.last_second
  [
    "OK",
    "time_s={plant.seconds}",
    "pace={plant.pace}",
    "wind_ms={plant.wind.speed}",
    "high_wind={if plant.wind.is_high { "yes" } else { "no" }}",
    "clouds={plant.sky.cloud_count()}",
    "pump={plant.field.pump}",
    "flow_kgs={fixed(flows.sum(flow => i128(flow)), 3)}",
    "outlet_c={if outlet is some(heat) { celsius(heat) } else { "none" }}",
    "demand_kw={plant.demand}",
    "steam_kw={last.delivered / 1_000}",
    "charge_kw={last.charged / 1_000}",
    "drain_kw={last.drained / 1_000}",
    "spill_kw={last.spills.total() / 1_000}",
    "hot_salt_kg={fixed(plant.tanks.hot_grams, 3)}",
    "cold_salt_kg={fixed(plant.tanks.cold_grams, 3)}",
    "floor={plant.floor}",
  ].join(" ")
}

// Nothing here is rounded, so a client can check that it adds up.
pub fn energy(plant: Plant) -> Text {
  total = plant.total
  readings = [
    ("delivered", total.delivered),
    ("unmet", total.unmet),
    ("stored", i128(plant.tanks.stored_kj()) * 1_000),
    ("reserve", i128(plant.tanks.reserve_kj()) * 1_000),
    ("spilled", total.spills.total()),
    ("spilled_order", total.spills.order),
    ("spilled_wind", total.spills.wind),
    ("spilled_flow", total.spills.flow),
    ("spilled_heat", total.spills.heat),
    ("charged", total.charged),
    ("drained", total.drained),
    ("protection", total.protection),
    ("heater", total.heater),
    ("sunshine", total.sunshine),
    ("lost", total.lost),
    ("oil", plant.field.heat()),
    ("start", plant.starting_heat),
  ]
  "OK {readings.map(((name, joules)) => "{name}_mj={fixed(joules, 6)}").join(" ")}"
}

pub fn loops(plant: Plant, selection: Selection) -> Text {
  (start, end) = selection.bounds(plant.field.loops.size)
  "OK {end - start}\n{loop_lines(plant, selection)}"
}

// A line for each of the selected loops, without the count.
pub fn loop_lines(plant: Plant, selection: Selection) -> Text {
  // **Wind** and **flow.** Each aim that's shown is worked out as the next second's will be: from
  // whether the wind is high, which its speed alone doesn't say, and from that loop's own flow.
  claim before HeatLoop.aim(shown, _, flow, is_wind_high) {
    is_wind_high == plant.wind.is_high
      and any i, each in plant.field.loops { shown == each and flow == plant.flows()[i] }
  }

  (start, end) = selection.bounds(plant.field.loops.size)
  flows = plant.flows()
  var lines = ""
  for i in start..end {
    if i > start { lines.add("\n") }
    lines.add("loop={i + 1} {one_loop(plant.field.loops[i], flows[i], plant.wind.is_high)}")
  }

  lines
}

fn one_loop(shown: HeatLoop, flow: Flow, is_wind_high: Bool) -> Text {
  claim before HeatLoop.aim(aimed, _, given, _) { aimed == shown and given == flow }

  [
    "valve={shown.valve}",
    "flow_kgs={fixed(flow, 3)}",
    "oil_c={by_mirror(at => celsius(shown.pipe.leaving(at)))}",
    "sun_wm2={by_mirror(at => "{shown.sunshine(at)}")}",
    "order={by_mirror(at => "{shown.settings[at].order}")}",
    "focus={by_mirror(at => "{shown.aim(at, flow, is_wind_high).focus}")}",
    "why={by_mirror(at => "{shown.aim(at, flow, is_wind_high).reason.name}")}",
  ].join(" ")
}

pub fn plan(bookings: Plan, first: Id) -> Text {
  ids = bookings.waiting.keys_where((id, _) => id >= first).sorted()
  page = ids.first_items(lines_per_page)
  var reply = "OK {page.size}"
  for id in page {
    Booking { next_time, interval, wording, .. } = bookings.waiting.at(id)
    reply.add("\nid={id} next_s={next_time} every_s={interval else 0} {wording}")
  }

  reply
}

pub fn log(events: EventLog, first: EntryNumber) -> Text {
  start = max(first, events.first_number())
  count = min(max(events.last_number - start + 1, 0), lines_per_page)
  var reply = "OK {count}"
  for i in 0..count {
    entry = events.entries.at(start + i)
    reply.add("\nentry={start + i} at_s={entry.time} id={entry.id} {entry.reply}")
  }

  reply
}

fn by_mirror(reading: fn(Position) -> Text) -> Text {
  var readings = reading(0)
  for at in 1..mirror_count { readings.add(",{reading(at)}") }
  readings
}

fn celsius(heat: Heat) -> Text { fixed(oil.temperature(heat), 1) }

// Writes a whole number with a decimal point before its last few digits.
fn fixed(number: i128, places: u8) -> Text {
  digits = "{number}".pad_start(Int(places) + 1, '0')
  point = digits.size - places
  "{digits[..point]}.{digits[point..]}"
}

expect fixed(0, 3) == "0.000"
expect fixed(45, 3) == "0.045"
expect fixed(3_950, 1) == "395.0"
