// **Forecasts.** What it means for `whatif` to be right.
import ../breaker { Breaker }
import ../forecast { Stop }
import ../ids { BreakerId, Side }
import ../machine { Cord, Listing, Machine }
import ../rack { Rack }
import ../supply { Supply }
import ./heating { Profile, is_trip_time, trips_within }

pub spec fn is_listed_to_stop(stops: [Stop], listing: Listing, ticks: Int) -> Bool {
  any stop in stops { stop.listing == listing and stop.stops_in <= ticks }
}

// Whether power reaches a machine from this strip, and from no other.
pub spec fn is_fed_only_by(machine: Machine, side: Side, supply: Supply) -> Bool {
  has_power_at(machine.cord(side), supply) and not has_power_at(machine.cord(side.twin()), supply)
}

spec fn has_power_at(slot: Cord?, supply: Supply) -> Bool {
  slot is some(cord) and cord.state is not :off and supply.has_power(cord.outlet.breaker)
}

// ## What a forecast works out, from the rack just after the loss

pub spec fn is_live_under(machine: Machine, id: BreakerId) -> Bool {
  machine.cord_under(id) is some(cord) and cord.state is :live
}

pub spec fn steady_under(machines: [Machine], id: BreakerId) -> Int {
  machines.sum(machine => if is_live_under(machine, id) {
    machine.listing.steady_ma + machine.extra_ma
  } else {
    0
  })
}

pub spec fn surge_left_under(machines: [Machine], id: BreakerId) -> Int {
  claim result >= 0
  claim every machine in machines {
    if is_live_under(machine, id) { machine.surge_left <= result }
  }

  claim result == 0
    or any machine in machines { is_live_under(machine, id) and machine.surge_left == result }

  last = machines.last() else return 0
  rest = surge_left_under(machines[..machines.size - 1], id)
  if is_live_under(last, id) { max(rest, last.surge_left) } else { rest }
}

pub spec fn profile_under(machines: [Machine], id: BreakerId) -> Profile {
  Profile {
    surge_ma: machines.sum(machine => machine.ma_through(id)),
    surge_left: surge_left_under(machines, id),
    steady_ma: steady_under(machines, id),
  }
}

pub spec fn will_trip(after: Rack, breaker: Breaker, ticks: Int) -> Bool {
  trips_within(breaker, profile_under(after.machines, breaker.id), ticks)
}

pub spec fn will_have_power(after: Rack, machine: Machine, ticks: Int) -> Bool {
  any breaker in after.supply.breakers {
    is_live_under(machine, breaker.id) and not will_trip(after, breaker, ticks)
  }
}

pub spec fn foresees(after: Rack, each: forecast.BreakerForecast) -> Bool {
  each.steady_ma == steady_under(after.machines, each.breaker.id)
    and is_trip_time(each.breaker, profile_under(after.machines, each.breaker.id), each.trips_in)
}

// Whether it has any trip that the machines which have started would cause by themselves.
pub spec fn foresees_started_machines(after: Rack, each: forecast.BreakerForecast) -> Bool {
  every ticks: Size {
    if will_trip(after, each.breaker, ticks) { each.trips_in is some(at) and at <= ticks }
  }
}

// Whether it has a true forecast for each of the strip's breakers, and no others.
pub spec fn foresees_strip(after: Rack, side: Side, breakers: [forecast.BreakerForecast]) -> Bool {
  (every each in breakers {
    each.breaker.id.side == side
      and after.supply.breakers.has(each.breaker)
      and foresees(after, each)
  })
    and every breaker in after.supply.breakers {
      if breaker.id.side == side {
        any each in breakers { each.breaker == breaker }
      }
    }
}

pub spec fn foresees_stops(before: Rack, after: Rack, stops: [Stop]) -> Bool {
  after.machines.size == before.machines.size and every at, machine in after.machines {
    every ticks: Size {
      is_listed_to_stop(stops, machine.listing, ticks)
        == (before.machines[at].has_started() and not will_have_power(after, machine, ticks))
    }
  }
}
