// The whole plant, which is the state that all connections share.
must only panic explicitly

import ./balance
import ./dispatch { Demand, Dispatch, dispatch }
import ./field { Field }
import ./figures
import ./heat_loop { Adjustment }
import ./meters { Meters, plus }
import ./oil { Flow }
import ./salt { Tanks }
import ./selection { Selection }
import ./sky { Cloud, Sky }
import ./stream { Stream }
import ./units { LoopCount, Percent }
import ./wind { Speed, Wind }

// How many seconds are simulated in each real one. At 0, only a step moves the time.
pub type Pace = Int where 0 <= it <= 3_600

pub type Plant {
  pub readonly wind: Wind,
  pub demand: Demand = 0,
  pub floor: Percent = 10,  // The hot tank's level at which it stops making steam.
  pub pace: Pace = 0,
  pub readonly sky: Sky,
  pub readonly field: Field,
  pub readonly tanks: Tanks,
  pub readonly seconds: Size = 0,
  pub readonly last_second: Meters = Meters {},
  pub readonly total: Meters = Meters {},
  pub readonly starting_heat: i128,  // The joules that were in the oil and the salt at first.
}
  // **Energy.** What came in and didn't go out is still in the oil or the salt.
  claim @field.heat() + 1_000 * @tanks.stored_kj() - @starting_heat
    == @total.absorbed() + @total.heater - @total.delivered - @total.lost
  claim every method { @starting_heat == old @starting_heat }

  // The tanks' own account adds up too.
  claim 1_000 * (@tanks.stored_kj() - @tanks.reserve_kj())
    == @total.charged - @total.drained - @total.protection

  // **Salt.** The tanks are sized to the field, and are never swapped for others.
  claim @tanks.hot_grams + @tanks.cold_grams == figures.salt_grams(@field.loops.size)
  claim every method {
    @tanks.hot_grams + @tanks.cold_grams == old @tanks.hot_grams + old @tanks.cold_grams
  }

  // **Wind.** Neither time nor any other order changes it.
  claim every method except [set_wind] { @wind == old @wind }

pub fn Plant.new(loops: LoopCount) -> Plant {
  claim result.field.loops.size == loops and result.floor == 10

  field = Field.new(loops)
  tanks = Tanks.new(loops)
  starting_heat = field.heat() + joules(tanks.stored_kj())
  Plant { wind: Wind.calm(), sky: Sky.clear(), field, tanks, starting_heat }
}

pub fn Plant.adjust(edit self, selection: Selection, adjustment: Adjustment) {
  @field.adjust(selection, adjustment)
}

pub fn Plant.set_wind(edit self, speed: Speed) { @wind.blow(speed) }

pub fn Plant.limit_pump(edit self, available: Percent) { @field.pump = available }

pub fn Plant.add_cloud(edit self, cloud: Cloud) { @sky.add(cloud) }

pub fn Plant.clear_sky(edit self) {
  @sky = Sky.clear()
  @field.shade(@sky)
}

// Each loop's flow for the coming second.
pub fn Plant.flows(self) -> List<Flow> {
  // The claims on `tick` and on the reports rely on this, so it has a claim of its own.
  claim result == balance.flows(@field, @wind.is_high)

  balance.flows(@field, @wind.is_high)
}

// Simulates one second. The rules that its first claims name are at the end of this file.
pub fn Plant.tick(edit self) {
  claim @is_a_second_after(old self)
  claim @spared(old self, figures.reserve_grams(@tanks.loops))
  claim @spared(old self, figures.floor_grams(old @floor, @tanks.loops))
  claim @paid_just_for_freezing()
  claim last Stream.offer(leaving) returned _ and @refilled(old self, leaving)
  claim last dispatch returned decided and @made_steam_as(decided)

  // **Wind.** In a high wind, no sunshine reaches the oil.
  claim if old @wind.speed >= 14 or old @wind.is_high { @total.absorbed() == old @total.absorbed() }

  // **Flow.** The mirrors are aimed once, just as polls showed, and for the same flows that then
  // move the oil.
  claim Field.collect.calls.size == 1 and Field.circulate.calls.size == 1
  claim before Field.collect(field, given, is_wind_high, _) {
    field == old @field and given == (old self).flows() and is_wind_high == old @wind.is_high
  }

  claim before Field.circulate(_, given, _, _) { given == (old self).flows() }

  // **Dispatch.** It goes by the engineers' demand and floor, and just what the oil has to give.
  claim before dispatch(_, _, asked, floor) { asked == old @demand and floor == old @floor }
  claim before dispatch(_, offer, _, _) { last Stream.offer returned offered and offer == offered }
  claim before Field.circulate(field, given, _, _) {
    last Stream.offer(leaving) returned _ and leaving == stream.outflow(field.loops, given)
  }

  // **Cooling.** Only refilling may cool the mixed oil below 300 °C. If steam could, it might get
  // the reserve by way of freeze protection.
  claim before Field.circulate(field, given, returned, _) {
    returned >= figures.oil_joules(given.sum(), degrees: 300)
      or (last dispatch returned decided
        and decided.only_refills(old @tanks)
        and returned == stream.outflow(field.loops, given).joules - 1_000 * decided.oil_to_salt)
  }

  flows = @flows()
  var second = Meters {}
  @field.collect(flows, @wind.is_high, edit second)

  outflow = stream.outflow(@field.loops, flows)
  used = dispatch(edit @tanks, outflow.offer(), @demand, @floor)
  second.delivered = joules(Int(used.oil_to_steam) + used.salt_to_steam)
  second.unmet = joules(@demand) - second.delivered
  second.charged = joules(used.oil_to_salt)
  second.drained = joules(used.salt_to_steam)

  returned = outflow.joules - 1_000 * (Int(used.oil_to_steam) + used.oil_to_salt)
  tracing_kj = @field.circulate(flows, returned, edit second)
  prevent_freezing(edit @tanks, tracing_kj, edit second)

  @sky.drift(@field.loops.size)
  @field.shade(@sky)
  @last_second = second
  @total.add(second)
  @seconds += 1
}

// Pays for the pipes' heat tracing and the tanks' leak, from the hot salt while there is any.
fn prevent_freezing(edit tanks: Tanks, tracing_kj: u32, edit second: Meters) {
  needed_kj = tanks.leak_kw() + tracing_kj
  from_salt_kj = tanks.drain_for_protection(needed_kj)
  second.lost = plus(second.lost, joules(tanks.leak_kw()))
  second.protection = joules(from_salt_kj)
  second.heater = joules(needed_kj - from_salt_kj)
}

fn joules(kj: Size) -> meters.Joules { i128(kj) * 1_000 }

// **Time.** The clock gains a second, and the totals gain its meters, so what's claimed of that
// second is true of them too. No order is undone.
spec fn Plant.is_a_second_after(self, before: Plant) -> Bool {
  @seconds == before.seconds + 1
    and @total.is_sum(before.total, @last_second)
    and @field.has_settings_of(before.field)
    and (@field.pump, @demand, @floor) == (before.field.pump, before.demand, before.floor)
}

// **Reserve** and **floor.** Steam got only the hot salt that was above this level. The tank didn't
// end up under it, or further under it, by more than what freeze protection took.
spec fn Plant.spared(self, before: Plant, level_grams: Int) -> Bool {
  @last_second.drained <= figures.salt_joules(max(before.tanks.hot_grams - level_grams, 0))
    and @stored_before_protection() >= figures.salt_joules(min(before.tanks.hot_grams, level_grams))
}

// **Freezing.** Protection paid for the tanks' leak, and for at most 1 kJ to each cell of oil
// that's down to 60 °C. The backup heater only helped if the hot tank is empty.
spec fn Plant.paid_just_for_freezing(self) -> Bool {
  tracing = @last_second.protection + @last_second.heater - figures.leak_watts(@tanks.loops)
  0 <= tracing <= 1_000 * @field.cold_cells()
    and (@last_second.heater == 0 or @tanks.hot_grams == 0)
}

// **Refilling.** However cool the other loops were, a short reserve gained all that the hot ones
// could give it through the exchanger.
spec fn Plant.refilled(self, before: Plant, leaving: Stream) -> Bool {
  most_kj = min(Int(leaving.chargeable_kj), figures.exchanger_kw(@tanks.loops))
  full = figures.salt_joules(figures.reserve_grams(@tanks.loops))
  @stored_before_protection()
    >= min(figures.salt_joules(before.tanks.hot_grams) + 1_000 * most_kj, full)
}

// **Steam.** What was decided on was delivered, and the rest of the demand was unmet.
spec fn Plant.made_steam_as(self, decided: Dispatch) -> Bool {
  @last_second.delivered == 1_000 * decided.steam()
    and @last_second.delivered + @last_second.unmet == 1_000 * @demand
}

// The joules that the hot tank would hold, had the last second needed no freeze protection.
spec fn Plant.stored_before_protection(self) -> Int {
  figures.salt_joules(@tanks.hot_grams) + @last_second.protection
}
