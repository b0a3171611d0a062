// The hot and cold tanks of molten salt. Other modules can't write their fields.
//
// Each tank stays at its own temperature, so heat is stored by moving salt from cold to hot.
must only panic explicitly

import ./figures
import ./units { LoopCount, Percent }

// Salt that's warmed from 295 °C to 378 °C takes 125 joules a gram.
pub const grams_per_kj = 8

// The tanks are sized to the field.
const grams_per_loop = 180_000_000
const leak_kw_per_loop = 4
const exchanger_kw_per_loop = 1_500

// A tenth of the salt, which protects a cold plant for about two days.
const reserve_grams_per_loop = 18_000_000

pub type Tanks {
  pub readonly loops: LoopCount,
  pub readonly hot_grams: Size,
  pub readonly cold_grams: Size,
}
  // **Salt.** Together, the tanks always hold 180 tonnes for each loop.
  claim @hot_grams + @cold_grams == figures.salt_grams(@loops)
  claim every method { @loops == old @loops }
  claim @hot_grams % grams_per_kj == 0

// The hot tank starts with just its reserve.
pub fn Tanks.new(loops: LoopCount) -> Tanks {
  claim result.loops == loops

  hot_grams = loops * reserve_grams_per_loop
  Tanks { loops, hot_grams, cold_grams: loops * grams_per_loop - hot_grams }
}

pub fn Tanks.stored_kj(self) -> Size { @hot_grams / grams_per_kj }
pub fn Tanks.room_kj(self) -> Size { @cold_grams / grams_per_kj }
pub fn Tanks.reserve_kj(self) -> Size { @loops * reserve_grams_per_loop / grams_per_kj }

// The most that may ever be spent on steam.
pub fn Tanks.spare_kj(self) -> Size { max(@stored_kj() - @reserve_kj(), 0) }

// What the hot tank holds above a level, which is a part of all the salt.
pub fn Tanks.above_kj(self, level: Percent) -> Size {
  max(@stored_kj() - @loops * level * (grams_per_loop / 100 / grams_per_kj), 0)
}

// What's missing from the reserve.
pub fn Tanks.shortfall_kj(self) -> Size { max(@reserve_kj() - @stored_kj(), 0) }

// How fast the tanks can be charged, or drained for steam.
pub fn Tanks.exchanger_kw(self) -> Size { @loops * exchanger_kw_per_loop }

// What the tanks lose to the air, which has to be made up or the salt would freeze.
pub fn Tanks.leak_kw(self) -> Size { @loops * leak_kw_per_loop }

pub fn Tanks.charge(edit self, kj: Size) {
  require kj <= @room_kj()
  claim @stored_kj() == old @stored_kj() + kj

  @cold_grams -= kj * grams_per_kj
  @hot_grams += kj * grams_per_kj
}

pub fn Tanks.drain_for_steam(edit self, kj: Size) {
  require kj <= @spare_kj()
  claim @stored_kj() == old @stored_kj() - kj

  // **Reserve.** Steam always leaves 18 tonnes of hot salt for each loop.
  claim if kj > 0 { @hot_grams >= figures.reserve_grams(@loops) }

  @hot_grams -= kj * grams_per_kj
  @cold_grams += kj * grams_per_kj
}

// Spends heat to prevent freezing, from the reserve if need be. Returns how much it could give.
pub fn Tanks.drain_for_protection(edit self, needed_kj: Size) -> Size {
  claim result == min(needed_kj, old @stored_kj())
  claim @stored_kj() == old @stored_kj() - result

  kj = min(needed_kj, @stored_kj())
  @hot_grams -= kj * grams_per_kj
  @cold_grams += kj * grams_per_kj
  kj
}
