const hour = 3_600

fn Plant.run(edit self, seconds: Int) {
  for _ in 0..seconds { @tick() }
}

fn Plant.shine(edit self, sunshine: Int) { @adjust(:all, :sunshine(none, sunshine)) }

fn plant_after(seconds: Int, sunshine: Int, demand: Demand) -> Plant {
  var plant = Plant.new(1)
  plant.demand = demand
  plant.shine(sunshine)
  plant.run(seconds)
  plant
}

test "in steady sun, the demand is met and the surplus is stored" {
  last = plant_after(hour, sunshine: 1_000, demand: 1_000).last_second
  expect (last.sunshine, last.delivered, last.unmet) == (2_400_000, 1_000_000, 0)
  expect last.spills == meters.Spills {}
  expect (last.sunshine - last.delivered - last.charged - last.lost + 4_000).abs() < 2_000
}

test "with full tanks, the surplus is spilled, and steam still follows a rise in demand" {
  var plant = plant_after(7 * hour, sunshine: 1_000, demand: 1_000)
  expect plant.tanks.room_kj() == plant.tanks.leak_kw()
  expect plant.last_second.delivered == 1_000_000
  expect 1_200_000 < plant.last_second.spills.heat < 1_300_000

  unmet = plant.total.unmet
  plant.demand = 2_200
  plant.run(hour)
  expect plant.total.unmet == unmet
  expect plant.last_second.spills.heat < 100_000
}

test "after sunset the tanks make steam, and stop at the reserve" {
  var plant = plant_after(2 * hour, sunshine: 1_000, demand: 1_000)
  plant.shine(0)
  plant.run(hour)
  expect plant.last_second.drained == 1_000_000

  plant.run(2 * hour)
  expect (plant.last_second.delivered, plant.last_second.unmet) == (0, 1_000_000)
  expect 0 < plant.tanks.shortfall_kj() < 2 * hour * plant.tanks.leak_kw()
}

test "after sunset the tanks stop at the floor, and only their leak takes them below it" {
  var plant = plant_after(2 * hour, sunshine: 1_000, demand: 1_000)
  plant.floor = 30
  plant.shine(0)
  plant.run(hour / 2)
  expect plant.last_second.drained == 1_000_000

  // The leak of 4 kW takes 32 grams a second.
  while plant.last_second.drained == 1_000_000 { plant.tick() }
  expect plant.tanks.hot_grams == 54_000_000 - 32

  plant.run(hour)
  expect (plant.last_second.delivered, plant.last_second.unmet) == (0, 1_000_000)
  expect plant.tanks.hot_grams == 54_000_000 - 32 * (hour + 1)
}

test "the reserve protects a dark plant for two days, and then the backup heater does" {
  var plant = plant_after(48 * hour, sunshine: 0, demand: 5_000)
  expect plant.total.heater == 0

  plant.run(24 * hour)
  expect plant.tanks.hot_grams == 0 and plant.last_second.heater > 0
  expect plant.total.protection == 2_250_000_000
  expect plant.total.delivered == 0
  expect oil.temperature(plant.field.loops[0].pipe.outlet()) == 600
}

test "a short reserve is refilled even if steam could use all of the sunshine" {
  var plant = plant_after(24 * hour, sunshine: 0, demand: 5_000)
  plant.shine(each(300, 900))
  plant.run(2 * hour)
  expect plant.tanks.shortfall_kj() == plant.tanks.leak_kw()
  expect plant.last_second.delivered > 0
}

test "dark loops don't stop the sunny ones from charging the tanks" {
  var plant = Plant.new(4)
  plant.adjust(:span(0, each(0, 1)), :sunshine(none, 900))
  plant.run(2 * hour)
  expect plant.last_second.spills.total() == 0
  expect plant.last_second.charged > 1_500_000
}

test "as the oil warms past 300 °C steam begins, and the tanks wait for 380 °C" {
  var plant = plant_after(0, sunshine: 1_000, demand: 1)
  while plant.total.charged == 0 {
    // The oil leaves after a second's sunshine, which adds 150 kJ to the outlet's cell.
    leaving = plant.field.loops[0].pipe.outlet() + 150_000
    plant.tick()
    expect (plant.last_second.charged > 0) == (leaving >= 380 * oil.cell_joules_per_degree)
    if leaving <= 300 * oil.cell_joules_per_degree { expect plant.last_second.delivered == 0 }
    if leaving >= 301 * oil.cell_joules_per_degree { expect plant.last_second.delivered == 1_000 }
    expect plant.seconds < hour
  }
}

// In this sunshine, steam keeps the oil at the safe flow too cool to refill the reserve.
test "while weak sun makes steam, the reserve pays for the tanks' leak and nothing else" {
  plant = plant_after(10 * hour, sunshine: 80, demand: 5_000)
  expect plant.total.delivered > 0
  expect (plant.total.drained, plant.total.heater) == (0, 0)
  expect plant.total.protection == 4_000 * 10 * hour
}

test "while one loop makes steam, another that's shut and cold is only held at 60 °C" {
  var plant = Plant.new(2)
  plant.demand = 5_000
  plant.adjust(:span(0, 0), :sunshine(none, 1_000))
  plant.adjust(:span(1, 1), :valve(0))
  plant.run(30 * hour)
  before = plant.total.protection

  // Each of the cold loop's 16 cells loses 415 W.
  plant.run(1_000)
  expect plant.last_second.delivered > 0
  expect plant.total.protection - before == 1_000 * (2 * 4_000 + 16 * 415)
}
