// Answers a poll or obeys an order, whoever it came from.
import ./plant { Plant }
import ./protocol { Bookable, Order, Poll }
import ./report
import ./selection { NoSuchLoop }
import ./sky { TooManyClouds }

// Orders, by what they set. Those for clouds are left out, since clouds drift by themselves.
pub type OrderKind = wind | demand | floor | pace | pump | loops

// Whether all that this kind of order sets is the same in both plants.
pub spec fn agree_on(kind: OrderKind, a: Plant, b: Plant) -> Bool {
  match kind {
    :wind => a.wind == b.wind
    :demand => a.demand == b.demand
    :floor => a.floor == b.floor
    :pace => a.pace == b.pace
    :pump => a.field.pump == b.field.pump
    :loops => a.field.has_settings_of(b.field)
  }
}

pub spec fn is_of_kind(request: Bookable, kind: OrderKind) -> Bool {
  match kind {
    :wind => request is :order(:wind(_))
    :demand => request is :order(:demand(_))
    :floor => request is :order(:floor(_))
    :pace => request is :order(:pace(_))
    :pump => request is :order(:pump(_))
    :loops => request is :order(:adjust(_, _))
  }
}

// Returns the reply for the log, which for LOOPS leaves out the line with the count.
pub fn perform(edit plant: Plant, request: Bookable) -> Text {
  claim before obey(_, order) { request == :order(order) }
  claim if request is :order(_) { obey.calls.size == 1 } else { identical(plant, old plant) }
  claim every kind: OrderKind {
    agree_on(kind, plant, old plant) or is_of_kind(request, kind)
  }

  match request {
    :poll(:loops(selection)) => report.loop_lines(plant, selection)
    :poll(poll) => answer(plant, poll)
    :order(order) => {
      obey(edit plant, order)
      "OK"
    }
  } catch e {
    match e {
      TooManyClouds(_) => report.overcast
      NoSuchLoop(_) => panic("a booking's loops are there")
    }
  }
}

pub fn answer(plant: Plant, poll: Poll) -> Text {
  match poll {
    :status => report.status(plant)
    :energy => report.energy(plant)
    :loops(selection) => report.loops(plant, selection)
  }
}

pub fn obey(edit plant: Plant, order: Order) {
  // **Wind.** Only a WIND order changes it, and only one of 10 m/s or less ends a high wind.
  claim if order is :wind(speed) {
    plant.wind.speed == speed
      and plant.wind.is_high == (speed >= 14 or (old plant.wind.is_high and speed > 10))
  } else {
    plant.wind == old plant.wind
  }

  // Each order sets what it names, and nothing that another order names.
  claim plant.field.pump == if order is :pump(available) { available } else { old plant.field.pump }
  claim plant.demand == if order is :demand(kw) { kw } else { old plant.demand }
  claim plant.floor == if order is :floor(level) { level } else { old plant.floor }
  claim plant.pace == if order is :pace(pace) { pace } else { old plant.pace }
  claim order is :cloud(_) | :clear or plant.sky == old plant.sky
  claim if order is :adjust(selection, adjustment) and succeeds {
    plant.field.is_adjusted(old plant.field, selection, adjustment)
  } else {
    plant.field.has_settings_of(old plant.field)
  }

  // **Salt** and **energy.** No order moves any salt, or touches a meter.
  claim plant.tanks == old plant.tanks and plant.total == old plant.total

  // A timed order that's refused is part of a larger change, which isn't dropped.
  claim if fails { identical(plant, old plant) }

  match order {
    :wind(speed) => plant.set_wind(speed)
    :cloud(cloud) => plant.add_cloud(cloud)
    :clear => plant.clear_sky()
    :demand(kw) => plant.demand = kw
    :floor(level) => plant.floor = level
    :pump(available) => plant.limit_pump(available)
    :pace(pace) => plant.pace = pace
    :adjust(selection, adjustment) => plant.adjust(selection, adjustment)
  }
}
