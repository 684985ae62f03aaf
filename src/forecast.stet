// **Forecasts.** What losing a feed at this moment would do to the other strip, and to the
// machines.
import ./breaker { Breaker }
import ./ids { Side }
import ./later_starts
import ./machine { Listing, Machine }
import ./rack { Rack, Settling }
import ./terms/forecasts {
  foresees, foresees_started_machines, foresees_stops, foresees_strip, is_fed_only_by,
  is_listed_to_stop, steady_under, will_have_power,
}
import ./terms/heating { Profile, heat_after, is_trip_time, trips_within }
import ./terms/protection { stops_no_protected }
import ./terms/surges { starts_nothing }
import ./proofs/heating as heating_proof

pub data Forecast {
  survivor: Side,
  steady_ma: Int,  // What the surviving strip would carry, before any trip.
  can_carry: Bool,
  // How many machines are waiting to start. Their trips are foreseen, but `steady_ma` omits them.
  waiting_count: Int,
  breakers: List<BreakerForecast>,
  stops: List<Stop>,
  stranded: List<Machine>,  // The protected ones that are waiting, and would be left with no power.
}

// `trips_in` counts ticks. It's 0 if the breaker has already tripped, and none if it would hold.
pub data BreakerForecast { breaker: Breaker, steady_ma: Int, trips_in: Int? }

// A machine that would lose power, after this many ticks.
pub data Stop { listing: Listing, stops_in: Int }

pub fn forecast(rack: Rack, lost: Side) -> Forecast {
  spec loss = without_feed(rack, lost)
  claim result.survivor != lost
  claim result.breakers.map(each => each.breaker)
    == loss.supply.breakers.filter(breaker => breaker.id.side != lost)
  claim every each in result.breakers {
    each.steady_ma == steady_under(loss.machines, each.breaker.id)
      and foresees_started_machines(loss, each)
  }

  claim if result.waiting_count == 0 {
    foresees_strip(loss, result.survivor, result.breakers)
      and foresees_stops(rack, loss, result.stops)
  }

  // An all-clear never leaves a protected machine without power, whether or not it has started.
  claim every machine in rack.machines {
    if machine.listing.is_protected and is_fed_only_by(machine, lost, rack.supply) {
      not result.can_carry
    }
  }

  claim if result.can_carry { stops_no_protected(rack.machines, loss.machines) }
  claim result.waiting_count
    == loss.machines.count(machine => machine.is_start_pending(loss.supply))
  claim result.steady_ma == result.breakers.sum(each => each.steady_ma)
  claim result.can_carry
    == (rack.supply.feed(result.survivor).is_up
      and result.steady_ma <= rack.supply.feed(result.survivor).capacity_ma
      and (every each in result.breakers { each.trips_in is none })
      and (every stop in result.stops { not stop.listing.is_protected })
      and result.stranded.is_empty())
  claim result.stranded == rack.machines.filter(machine => {
    machine.listing.is_protected
      and not machine.has_started()
      and is_fed_only_by(machine, lost, rack.supply)
  })

  survivor = lost.twin()
  after = without_feed(rack, lost)
  later_trips = later_starts.trips(after)
  breakers = after.supply.breakers
    .filter(breaker => breaker.id.side == survivor)
    .map(breaker => forecast_breaker(after, breaker, later_trips.get(breaker.id)))

  stops = forecast_stops(rack, after, survivor, breakers)
  prove every machine in rack.machines {
    (machine.is_start_pending(rack.supply) and not machine.is_start_pending(after.supply))
      == (not machine.has_started() and is_fed_only_by(machine, lost, rack.supply))
  }

  stranded = rack.machines.filter(machine => {
    machine.listing.is_protected
      and machine.is_start_pending(rack.supply)
      and not machine.is_start_pending(after.supply)
  })

  feed = after.supply.feed(survivor)
  steady_ma = breakers.sum(each => each.steady_ma)
  can_carry = feed.is_up
    and steady_ma <= feed.capacity_ma
    and breakers.all(each => each.trips_in is none)
    and not stops.any(stop => stop.listing.is_protected)
    and stranded.is_empty()
  waiting_count = after.machines.count(machine => machine.is_start_pending(after.supply))
  Forecast { survivor, steady_ma, can_carry, waiting_count, breakers, stops, stranded }
}

// The rack just after `fail`.
pub fn without_feed(rack: Rack, lost: Side) -> Rack {
  var after = copy rack
  after.set_feed(lost, false)
  after
}

fn forecast_stops(
  before: Rack,
  after: Rack,
  survivor: Side,
  breakers: [BreakerForecast],
) -> List<Stop> {
  proved require starts_nothing(before.machines, after.machines)
  proved require not after.supply.feed(survivor.twin()).is_up
  claim if foresees_strip(after, survivor, breakers) { foresees_stops(before, after, result) }
  claim every at, machine in after.machines {
    if before.machines[at].has_started() and not machine.has_started() {
      any stop in result { stop.listing == machine.listing }
    }
  }

  var stops = List<Stop>()
  for done, machine in after.machines {
    invariant if foresees_strip(after, survivor, breakers) {
      every at, each in after.machines {
        every ticks: Size {
          is_listed_to_stop(stops, each.listing, ticks)
            == (at < done
              and before.machines[at].has_started()
              and not will_have_power(after, each, ticks))
        }
      }
    }

    if before.machines[done].has_started()
        and time_to_stop(after, machine, survivor, breakers) is some(stops_in) {
      stops.push(Stop { listing: machine.listing, stops_in })
    }
  }

  stops
}

fn time_to_stop(
  after: Rack,
  machine: Machine,
  survivor: Side,
  breakers: [BreakerForecast],
) -> Int? {
  proved require after.machines.has(machine)
  proved require not after.supply.feed(survivor.twin()).is_up
  claim if not machine.has_started() { result == 0 }
  claim if foresees_strip(after, survivor, breakers) {
    every ticks: Size {
      (result is some(at) and at <= ticks) == not will_have_power(after, machine, ticks)
    }
  }

  if not machine.has_started() { return 0 }
  own = breakers.first_where(each => machine.cord_under(each.breaker.id) is not none)
    else panic("a machine that has started has a cord in the surviving strip")
  own.trips_in
}

// With one feed gone, a trip has nowhere to move its load, so each breaker can be judged alone.
// `later_trip` is when a machine that's waiting would trip it.
fn forecast_breaker(after: Rack, breaker: Breaker, later_trip: Int?) -> BreakerForecast {
  claim result.breaker == breaker and result.steady_ma == steady_under(after.machines, breaker.id)
  claim foresees_started_machines(after, result)
  claim if later_trip is none { foresees(after, result) }

  Settling { steady_ma, surge_left } = after.settling(breaker.id)
  trips_in = ticks_to_trip(breaker, after.breaker_ma(breaker.id), surge_left, steady_ma)
  BreakerForecast { breaker, steady_ma, trips_in: trips_in else later_trip }
}

// For a breaker that carries one current until a surge ends, and then another.
fn ticks_to_trip(breaker: Breaker, surge_ma: Size, surge_left: Size, steady_ma: Size) -> Int? {
  spec profile = Profile { surge_ma, surge_left, steady_ma }
  claim is_trip_time(breaker, profile, result)

  if breaker.is_tripped {
    proof heating_proof.trips_on_first_tick_at_limit(breaker, profile, 0)
    return 0
  }

  var warmed = breaker
  for done in 0..surge_left {
    invariant warmed.rating_ma == breaker.rating_ma and not warmed.is_tripped
    invariant warmed.heat == heat_after(breaker, profile, done)

    warmed.carry(surge_ma)
    if warmed.is_tripped {
      proof heating_proof.trips_on_first_tick_at_limit(breaker, profile, done + 1)
      return done + 1
    }
  }

  steady_ticks = warmed.ticks_to_trip(steady_ma)
  prove every ticks: Size {
    trips_within(breaker, profile, ticks)
      == (steady_ticks is some(more) and surge_left + more <= ticks)
  } by {
    heating_proof.trips_after_surge(breaker, profile, ticks)
  }

  surge_left + try steady_ticks
}
