// The plant's figures as README.md gives them, for the claims to use.
//
// The code has constants of its own, and neither may borrow from the other. Then a slip in one
// fails a proof, where a shared figure would just be wrong in both.

// A fully open valve passes 12 kg/s, so each percent is 120 grams a second.
pub spec fn valve_flow(opening: Int) -> Int { 120 * opening }

// The pump gives at most 11 kg/s for each loop, so each percent is 110 grams a second.
pub spec fn pump_flow(available: Int, loops: Int) -> Int { 110 * available * loops }

// A gram of oil holds 2.4 J for each degree above 0 °C.
pub spec fn oil_joules(grams: Int, degrees: Int) -> Int { degrees * 24 * grams / 10 }

// There are 180 tonnes of salt for each loop.
pub spec fn salt_grams(loops: Int) -> Int { 180_000_000 * loops }

// Those store 22,500 MJ, which is 125 J a gram.
pub spec fn salt_joules(grams: Int) -> Int { 125 * grams }

// The freeze reserve is a tenth of the salt, which is 18 tonnes for each loop.
pub spec fn reserve_grams(loops: Int) -> Int { 18_000_000 * loops }

// Each percent of the floor is 1.8 tonnes for each loop.
pub spec fn floor_grams(floor: Int, loops: Int) -> Int { 1_800_000 * floor * loops }

// The tanks move up to 1,500 kW for each loop, either way.
pub spec fn exchanger_kw(loops: Int) -> Int { 1_500 * loops }

// They leak 4 kW for each loop.
pub spec fn leak_watts(loops: Int) -> Int { 4_000 * loops }
