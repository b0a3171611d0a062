// Decides where each second's heat goes: to steam, into the tanks, or back around the field.
must only panic explicitly

import ./figures
import ./salt { Tanks }
import ./units { Percent }

// The steam that the engineers ask for, in kilowatts of heat.
pub type Demand = Int where 0 <= it <= 10_000_000

// The heat that the oil can give up before it returns to the field.
pub data Offer {
  kj: u32,             // Once it has mixed.
  chargeable_kj: u32,  // From the loops that are hot enough to make hot salt, before it mixes.
}

// In kilojoules.
pub data Dispatch { oil_to_steam: u32, oil_to_salt: u32, salt_to_steam: u32 }

// The oil refills the freeze reserve first, then makes steam, and then charges the tanks. The tanks
// make up what steam still lacks, down to the floor or the reserve, whichever is higher.
//
// Only refilling may take more than the mixed oil offers, or cool loops could starve the reserve.
pub fn dispatch(edit tanks: Tanks, offer: Offer, demand: Demand, floor: Percent) -> Dispatch {
  claim result.is_carried_out(old tanks, tanks)
  claim result.refills_first(old tanks, offer)
  claim result.makes_all_the_steam_it_may(tanks, offer, demand, floor)
  claim result.stores_the_surplus(tanks, offer, demand)

  // **Reserve** and **floor.** Steam takes the hot tank below neither, nor lowers one that's
  // already below.
  claim tanks.hot_grams >= min(old tanks.hot_grams, figures.reserve_grams(tanks.loops))
  claim tanks.hot_grams >= min(old tanks.hot_grams, figures.floor_grams(floor, tanks.loops))

  max_charge = min(Int(offer.chargeable_kj), min(tanks.room_kj(), tanks.exchanger_kw()))
  refill = min(tanks.shortfall_kj(), max_charge)
  left = max(Int(offer.kj) - refill, 0)
  oil_to_steam = min(left, demand)
  oil_to_salt = min(refill + left - oil_to_steam, max_charge)
  max_drain = min(tanks.above_kj(floor), min(tanks.spare_kj(), tanks.exchanger_kw()))
  salt_to_steam = min(demand - oil_to_steam, max_drain)

  tanks.drain_for_steam(salt_to_steam)
  tanks.charge(oil_to_salt)
  Dispatch {
    oil_to_steam: u32(oil_to_steam),
    oil_to_salt: u32(oil_to_salt),
    salt_to_steam: u32(salt_to_steam),
  }
}

// **Tanks.** They gain or lose just what was decided. Heat moves one way at a time, and no faster
// than the exchanger allows.
spec fn Dispatch.is_carried_out(self, before: Tanks, after: Tanks) -> Bool {
  gained_joules = figures.salt_joules(after.hot_grams - before.hot_grams)
  after.loops == before.loops
    and gained_joules == 1_000 * (@oil_to_salt - @salt_to_steam)
    and (@oil_to_salt == 0 or @salt_to_steam == 0)
    and max(@oil_to_salt, @salt_to_steam) <= figures.exchanger_kw(after.loops)
}

// **Refilling.** The hot loops refill a short reserve, however little the mixed oil has to give.
// Steam and further charging only get what that leaves of the mixed oil's heat.
spec fn Dispatch.refills_first(self, before: Tanks, offer: Offer) -> Bool {
  most_kj = min(Int(offer.chargeable_kj), figures.exchanger_kw(before.loops))
  due_refill = min(missing_kj(before), most_kj)
  @oil_to_salt >= due_refill and @oil_to_steam + @oil_to_salt <= max(Int(offer.kj), due_refill)
}

// **Steam.** It never passes the demand, and only draws on the tanks once the oil has no more to
// give. It only goes short once the oil is spent, and the tanks are giving all that they may.
spec fn Dispatch.makes_all_the_steam_it_may(
  self,
  after: Tanks,
  offer: Offer,
  demand: Demand,
  floor: Percent,
) -> Bool {
  held_back = max(figures.reserve_grams(after.loops), figures.floor_grams(floor, after.loops))
  tanks_give_all =
    after.hot_grams <= held_back or @salt_to_steam == figures.exchanger_kw(after.loops)
  @steam() <= demand
    and (@salt_to_steam == 0 or @oil_to_steam == offer.kj)
    and if @steam() < demand { @spends_all_of(offer) and tanks_give_all }
}

// **Charging.** Only hot oil charges the tanks, and it only keeps its heat once they're taking all
// that they can. However high the floor, only the reserve puts charging ahead of steam.
spec fn Dispatch.stores_the_surplus(self, after: Tanks, offer: Offer, demand: Demand) -> Bool {
  keeps_hot_oil = @oil_to_salt < offer.chargeable_kj and not @spends_all_of(offer)
  tanks_take_all = after.cold_grams == 0 or @oil_to_salt == figures.exchanger_kw(after.loops)
  is_ahead_of_steam = @oil_to_salt > 0 and @steam() < demand
  @oil_to_salt <= offer.chargeable_kj
    and (if keeps_hot_oil { tanks_take_all })
    and if is_ahead_of_steam { after.hot_grams <= figures.reserve_grams(after.loops) }
}

// Whether all that was taken from the oil went to a short reserve.
pub spec fn Dispatch.only_refills(self, before: Tanks) -> Bool {
  @oil_to_steam == 0 and @oil_to_salt <= missing_kj(before)
}

// What the reserve lacks.
spec fn missing_kj(tanks: Tanks) -> Int {
  figures.salt_joules(max(figures.reserve_grams(tanks.loops) - tanks.hot_grams, 0)) / 1_000
}

pub spec fn Dispatch.steam(self) -> Int { @oil_to_steam + @salt_to_steam }

spec fn Dispatch.spends_all_of(self, offer: Offer) -> Bool {
  @oil_to_steam + @oil_to_salt >= offer.kj
}
