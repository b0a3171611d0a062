// Decides where each second's heat goes: to steam, into the tanks, or back around the field.
must only panic explicitly

import ./salt { Tanks }
import ./units { Percent }

// The steam that the engineers ask for, in kilowatts of heat.
pub type Demand = Int where 0 <= it <= 10_000_000

// The heat that the oil can give up before it returns to the field.
pub data Offer {
  kj: u32,             // Once it has mixed.
  chargeable_kj: u32,  // From the loops that are hot enough to make hot salt, before it mixes.
}

// In kilojoules.
pub data Dispatch { oil_to_steam: u32, oil_to_salt: u32, salt_to_steam: u32 }

// The oil refills the freeze reserve first, then makes steam, and then charges the tanks. The tanks
// make up what steam still lacks, down to the floor or the reserve, whichever is higher.
//
// Only refilling may take more than the mixed oil offers, or cool loops could starve the reserve.
pub fn dispatch(edit tanks: Tanks, offer: Offer, demand: Demand, floor: Percent) -> Dispatch {
  spec steam = result.oil_to_steam + result.salt_to_steam
  spec floor_grams = 1_800_000 * floor * (old tanks).loops
  spec missing_kj = max(18_000_000 * (old tanks).loops - (old tanks).hot_grams, 0) / 8
  spec due_refill = min(missing_kj, min(Int(offer.chargeable_kj), 1_500 * (old tanks).loops))

  claim tanks.loops == old tanks.loops
  claim tanks.stored_kj() == old tanks.stored_kj() + result.oil_to_salt - result.salt_to_steam
  claim tanks.hot_grams == old tanks.hot_grams + 8 * (result.oil_to_salt - result.salt_to_steam)
  claim steam <= demand
  claim result.oil_to_salt == 0 or result.salt_to_steam == 0
  claim result.oil_to_salt <= offer.chargeable_kj

  // **Reserve.** Whatever the demand and the floor, steam neither dips into the reserve nor lowers
  // a short one.
  claim tanks.hot_grams >= min(old tanks.hot_grams, 18_000_000 * tanks.loops)

  // **Floor.** Steam neither takes the hot tank below it, nor lowers one that's already below it.
  claim tanks.hot_grams >= min(old tanks.hot_grams, floor_grams)

  // However high it is, it never puts charging ahead of steam. Only the reserve does.
  claim if steam < demand and result.oil_to_salt > 0 { tanks.hot_grams <= 18_000_000 * tanks.loops }

  // A short reserve is refilled before any steam is made, as far as the oil and the exchanger
  // allow.
  claim if steam > 0 and tanks.hot_grams < 18_000_000 * tanks.loops {
    result.oil_to_salt == min(Int(offer.chargeable_kj), 1_500 * tanks.loops)
  }

  // It's refilled by the hot loops, however little the mixed oil has to give. Steam and further
  // charging only get what that leaves of the mixed oil's heat.
  claim result.oil_to_salt >= due_refill
  claim result.oil_to_steam + result.oil_to_salt <= max(Int(offer.kj), due_refill)

  claim max(result.oil_to_salt, result.salt_to_steam) <= 1_500 * tanks.loops

  // Steam only goes short once the oil is spent, and the tanks are giving all that they may.
  claim if steam < demand {
    result.oil_to_steam + result.oil_to_salt >= offer.kj
      and (tanks.hot_grams <= max(18_000_000 * tanks.loops, floor_grams)
        or result.salt_to_steam == 1_500 * tanks.loops)
  }

  // Stored heat is only spent once the oil has no more to give.
  claim if result.salt_to_steam > 0 { result.oil_to_steam == offer.kj }

  // Hot oil only keeps its heat once the tanks are taking all that they can.
  claim if result.oil_to_salt < offer.chargeable_kj
      and result.oil_to_steam + result.oil_to_salt < offer.kj {
    tanks.cold_grams == 0 or result.oil_to_salt == 1_500 * tanks.loops
  }

  max_charge = min(Int(offer.chargeable_kj), min(tanks.room_kj(), tanks.exchanger_kw()))
  refill = min(tanks.shortfall_kj(), max_charge)
  left = max(Int(offer.kj) - refill, 0)
  oil_to_steam = min(left, demand)
  oil_to_salt = min(refill + left - oil_to_steam, max_charge)
  max_drain = min(tanks.above_kj(floor), min(tanks.spare_kj(), tanks.exchanger_kw()))
  salt_to_steam = min(demand - oil_to_steam, max_drain)

  tanks.drain_for_steam(salt_to_steam)
  tanks.charge(oil_to_salt)
  Dispatch {
    oil_to_steam: u32(oil_to_steam),
    oil_to_salt: u32(oil_to_salt),
    salt_to_steam: u32(salt_to_steam),
  }
}
