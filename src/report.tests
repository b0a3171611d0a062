// A client checks the rules through these reports, so each reading has to be the one it's named
// for.
import ./readings { joules, number }
import ./sky

// Two loops in different sunshine, with a cloud over the first and the second throttled.
fn busy_plant(demand: Int) -> Plant {
  var plant = Plant.new(2)
  plant.demand = demand
  plant.adjust(:span(0, 0), :sunshine(none, 600))
  plant.adjust(:span(1, 1), :sunshine(none, 1_000))
  plant.adjust(:span(1, 1), :valve(50))
  plant.adjust(:all, :order(0, 90))
  plant.add_cloud(sky.Cloud { shade: 10, width: 1, seconds_per_loop: 3_600 })
  for _ in 0..1_800 { plant.tick() }
  plant
}

test "a fresh plant reports just its oil and its reserve" {
  plant = Plant.new(2)
  expect status(plant)
    == "OK time_s=0 pace=0 wind_ms=0 high_wind=no clouds=0 pump=100 flow_kgs=4.000 outlet_c=200.0 demand_kw=0 steam_kw=0 charge_kw=0 drain_kw=0 spill_kw=0 hot_salt_kg=36000.000 cold_salt_kg=324000.000 floor=10"
  expect ["stored", "reserve", "oil", "start"].map(name => joules(energy(plant), name))
    == [4_500_000_000, 4_500_000_000, 2_304_000_000, 6_804_000_000]
}

test "the powers in STATUS are what ENERGY gained in the last second" {
  // The lower demand leaves a surplus, and the higher one drains the tanks and still goes short.
  var plant = busy_plant(demand: 1_000)
  plant.demand = each(1_000, 9_000)
  before = energy(plant)
  plant.tick()
  (after, now) = (energy(plant), status(plant))
  for (power, meter) in [
    ("steam", "delivered"),
    ("charge", "charged"),
    ("drain", "drained"),
    ("spill", "spilled"),
  ] {
    gain = joules(after, meter) - joules(before, meter)
    expect number(now, "{power}_kw") == gain / 1_000
  }

  expect number(now, if plant.demand == 1_000 { "charge_kw" } else { "drain_kw" }) > 0
  expect 125 * number(now, "hot_salt_kg") == joules(after, "stored")
  expect number(now, "clouds") == 1
}

test "ENERGY still adds up once the backup heater has run" {
  var plant = Plant.new(1)
  for _ in 0..72 * 3_600 { plant.tick() }
  report = energy(plant)
  expect joules(report, "heater") > 0
  expect ["start", "sunshine", "heater"].sum(name => joules(report, name))
    == ["delivered", "spilled", "lost", "stored", "oil"].sum(name => joules(report, name))
}

test "a span of loops is listed just as it is in the whole field" {
  plant = busy_plant(demand: 1_000)
  i = each(0, 1)
  expect loops(plant, :span(i, i)) == "OK 1\n{loops(plant, :all).lines()[i + 1]}"
}

test "temperatures are rounded to the nearest tenth" {
  expect celsius(200 * 360_000 + 17_999) == "200.0"
  expect celsius(200 * 360_000 + 18_000) == "200.1"
}
