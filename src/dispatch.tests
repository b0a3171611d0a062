const full = 20_250_000

// Dispatches from one loop's tanks, which hold `above_reserve` kJ more than their reserve. Returns
// what went from oil to steam, from oil to salt, and from salt to steam.
fn split(above_reserve: Int, offer: Offer, demand: Demand, floor: Percent = 10) -> (u32, u32, u32) {
  var tanks = Tanks.new(1)
  tanks.charge(max(above_reserve, 0))
  _ = tanks.drain_for_protection(max(-above_reserve, 0))
  done = dispatch(edit tanks, offer, demand, floor)
  expect tanks.hot_grams + tanks.cold_grams == 180_000_000
  (done.oil_to_steam, done.oil_to_salt, done.salt_to_steam)
}

fn hot(kj: u32) -> Offer { Offer { kj, chargeable_kj: kj } }
fn warm(kj: u32) -> Offer { Offer { kj, chargeable_kj: 0 } }

test "a surplus charges the tanks, as far as the oil's heat, the exchanger and the room allow" {
  expect split(0, hot(1_000), 600) == (600, 400, 0)
  expect split(0, warm(1_000), 600) == (600, 0, 0)
  expect split(0, Offer { kj: 1_000, chargeable_kj: 250 }, 600) == (600, 250, 0)
  expect split(0, hot(2_500), 600) == (600, 1_500, 0)
  expect split(full - 7, hot(1_000), 600) == (600, 7, 0)
  expect split(full, hot(1_000), 0) == (0, 0, 0)
}

test "the tanks make up a lack of steam, down to the reserve" {
  expect split(full, warm(100), 600) == (100, 0, 500)
  expect split(full, warm(0), 9_000) == (0, 0, 1_500)
  expect split(30, hot(100), 600) == (100, 0, 30)
  expect split(each(0, -1, -2_250_000), warm(0), 600) == (0, 0, 0)
}

// Each percent of one loop's salt stores this many kJ.
const percent = 225_000

test "the tanks give just what's above the floor, and nothing once they're down to it" {
  floor = each(11, 30, 99)
  at_floor = (floor - 10) * percent
  expect split(at_floor + 501, warm(100), 600, floor) == (100, 0, 500)
  expect split(at_floor + 1, warm(100), 600, floor) == (100, 0, 1)
  expect split(at_floor - each(0, 1, percent), warm(100), 600, floor) == (100, 0, 0)
}

expect split(full, warm(0), 600, floor: 100) == (0, 0, 0)

test "a floor under 10 doesn't let steam have the reserve, or put off refilling it" {
  floor = each(0..10)
  expect split(30, hot(100), 600, floor) == (100, 0, 30)
  expect split(each(0, -1, -2_250_000), warm(0), 600, floor) == (0, 0, 0)
  expect split(-300, hot(1_000), 5_000, floor) == (700, 300, 0)
}

test "a floor above the level doesn't put charging ahead of steam" {
  expect split(0, hot(1_000), 600, floor: 80) == (600, 400, 0)
  expect split(percent, hot(1_000), 5_000, floor: 80) == (1_000, 0, 0)
  expect split(-300, hot(1_000), 5_000, floor: 80) == (700, 300, 0)
}

test "a short reserve is refilled before steam is made, if the oil is hot enough" {
  expect split(-300, hot(1_000), 5_000) == (700, 300, 0)
  expect split(-9_000, hot(1_000), 5_000) == (0, 1_000, 0)
  expect split(-9_000, warm(1_000), 5_000) == (1_000, 0, 0)
}

test "hot loops refill the reserve however cool the mixed oil is, and do no more than that" {
  expect split(-300, Offer { kj: each(0, 299, 300), chargeable_kj: 900 }, 5_000) == (0, 300, 0)
  expect split(-300, Offer { kj: 350, chargeable_kj: 900 }, 20) == (20, 330, 0)
  expect split(-9_000, Offer { kj: 0, chargeable_kj: 900 }, 0) == (0, 900, 0)
  expect split(-9_000, Offer { kj: 0, chargeable_kj: 2_000 }, 0) == (0, 1_500, 0)
  expect split(0, Offer { kj: 0, chargeable_kj: 900 }, 5_000) == (0, 0, 0)
}

test "freeze protection may spend the whole reserve" {
  var tanks = Tanks.new(1)
  expect tanks.drain_for_protection(2_249_990) == 2_249_990
  expect tanks.drain_for_protection(25) == 10
  expect (tanks.hot_grams, tanks.cold_grams) == (0, 180_000_000)
}
