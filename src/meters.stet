// Counts where the energy went, over one second or over the plant's life.
must only panic explicitly

import ./mirror { Reason }

// A large field could pass an Int's limit within days of fast simulation.
pub type Joules = i128 where it >= 0

// The sunshine that was turned away, by the reason for it.
pub data Spills { order: Joules = 0, wind: Joules = 0, flow: Joules = 0, heat: Joules = 0 }

pub data Meters {
  sunshine: Joules = 0,  // What the mirrors would have collected at full focus.
  spills: Spills = Spills {},
  lost: Joules = 0,        // To the air.
  delivered: Joules = 0,   // As steam, from the oil or the salt.
  unmet: Joules = 0,       // The demand that wasn't delivered.
  charged: Joules = 0,     // Into the salt.
  drained: Joules = 0,     // Out of the salt, for steam.
  protection: Joules = 0,  // Out of the salt, to prevent freezing.
  heater: Joules = 0,      // From the backup heater, to prevent freezing once the hot salt is gone.
}

// What reached the oil.
pub spec fn Meters.absorbed(self) -> Int {
  @sunshine - @spills.order - @spills.wind - @spills.flow - @spills.heat
}

pub spec fn Meters.is_sum(self, a: Meters, b: Meters) -> Bool {
  @sunshine == a.sunshine + b.sunshine
    and @spills.order == a.spills.order + b.spills.order
    and @spills.wind == a.spills.wind + b.spills.wind
    and @spills.flow == a.spills.flow + b.spills.flow
    and @spills.heat == a.spills.heat + b.spills.heat
    and @lost == a.lost + b.lost
    and @delivered == a.delivered + b.delivered
    and @unmet == a.unmet + b.unmet
    and @charged == a.charged + b.charged
    and @drained == a.drained + b.drained
    and @protection == a.protection + b.protection
    and @heater == a.heater + b.heater
}

pub fn Meters.add(edit self, more: Meters) {
  @sunshine = plus(@sunshine, more.sunshine)
  @spills.count(:order, more.spills.order)
  @spills.count(:wind, more.spills.wind)
  @spills.count(:flow, more.spills.flow)
  @spills.count(:heat, more.spills.heat)
  @lost = plus(@lost, more.lost)
  @delivered = plus(@delivered, more.delivered)
  @unmet = plus(@unmet, more.unmet)
  @charged = plus(@charged, more.charged)
  @drained = plus(@drained, more.drained)
  @protection = plus(@protection, more.protection)
  @heater = plus(@heater, more.heater)
}

pub fn Spills.total(self) -> Joules {
  claim result == @order + @wind + @flow + @heat

  plus(plus(@order, @wind), plus(@flow, @heat))
}

pub fn Spills.count(edit self, reason: Reason, joules: Joules) {
  match reason {
    :order => @order = plus(@order, joules)
    :wind => @wind = plus(@wind, joules)
    :flow => @flow = plus(@flow, joules)
    :heat => @heat = plus(@heat, joules)
  }
}

pub fn plus(a: Joules, b: Joules) -> Joules {
  a.checked_add(b) else panic("no run is long enough to fill a meter")
}
