// The proof that a forecast comes true. The server runs none of this.
import ./breaker { Breaker }
import ./forecast { Forecast, Stop }
import ./heating { Load, heat_after, is_trip_time, trips_within }
import ./ids { BreakerId, Side }
import ./machine { Listing, Machine }
import ./rack { Rack }

pub spec fn is_listed_to_stop(stops: [Stop], listing: Listing, ticks: Int) -> Bool {
  any stop in stops { stop.listing == listing and stop.stops_in <= ticks }
}

// ## What a forecast works out, from the rack just after the loss

pub spec fn is_live_under(machine: Machine, id: BreakerId) -> Bool {
  machine.cord_under(id) is some(cord) and cord.state is :live
}

pub spec fn steady_under(machines: [Machine], id: BreakerId) -> Int {
  machines.sum(machine => if is_live_under(machine, id) {
    machine.listing.steady_ma + machine.extra_ma
  } else {
    0
  })
}

pub spec fn surge_left_under(machines: [Machine], id: BreakerId) -> Int {
  claim result >= 0
  claim every machine in machines {
    if is_live_under(machine, id) { machine.surge_left <= result }
  }

  claim result == 0
    or any machine in machines { is_live_under(machine, id) and machine.surge_left == result }

  last = machines.last() else return 0
  rest = surge_left_under(machines[..machines.size - 1], id)
  if is_live_under(last, id) { max(rest, last.surge_left) } else { rest }
}

pub spec fn load_under(machines: [Machine], id: BreakerId) -> Load {
  Load {
    surge_ma: machines.sum(machine => machine.ma_through(id)),
    surge_left: surge_left_under(machines, id),
    steady_ma: steady_under(machines, id),
  }
}

pub spec fn will_trip(after: Rack, breaker: Breaker, ticks: Int) -> Bool {
  trips_within(breaker, load_under(after.machines, breaker.id), ticks)
}

pub spec fn will_run(after: Rack, machine: Machine, ticks: Int) -> Bool {
  any breaker in after.supply.breakers {
    is_live_under(machine, breaker.id) and not will_trip(after, breaker, ticks)
  }
}

pub spec fn foresees(after: Rack, each: forecast.BreakerForecast) -> Bool {
  each.steady_ma == steady_under(after.machines, each.breaker.id)
    and is_trip_time(each.breaker, load_under(after.machines, each.breaker.id), each.trips_in)
}

// Whether it has a true forecast for each of the strip's breakers, and no others.
pub spec fn foresees_strip(after: Rack, side: Side, breakers: [forecast.BreakerForecast]) -> Bool {
  (every each in breakers {
    each.breaker.id.side == side
      and after.supply.breakers.has(each.breaker)
      and foresees(after, each)
  })
    and every breaker in after.supply.breakers {
      if breaker.id.side == side {
        any each in breakers { each.breaker == breaker }
      }
    }
}

pub spec fn foresees_stops(before: Rack, after: Rack, stops: [Stop]) -> Bool {
  after.machines.size == before.machines.size and every at, machine in after.machines {
    every ticks: Size {
      is_listed_to_stop(stops, machine.listing, ticks)
        == (before.machines[at].is_running() and not will_run(after, machine, ticks))
    }
  }
}
