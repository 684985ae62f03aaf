// What losing a feed would do to the machines that are running now.
import ./breaker { Breaker }
import ./heating { Load, heat_after, is_trip_time, trips_within }
import ./ids { Side }
import ./machine { Listing }
import ./rack { Rack }

pub data Forecast {
  survivor: Side,
  steady_ma: Int,  // What the surviving strip would carry, before any trip.
  can_carry: Bool,
  // How many machines would start later. Their load isn't in this forecast.
  waiting_count: Int,
  breakers: List<BreakerForecast>,
  stops: List<Stop>,
}

// `trips_in` counts ticks. It's 0 if the breaker has already tripped, and none if it would hold.
pub data BreakerForecast { breaker: Breaker, steady_ma: Int, trips_in: Int? }

// A machine that would lose power, after this many ticks.
pub data Stop { listing: Listing, stops_in: Int }

pub fn forecast(rack: Rack, lost: Side) -> Forecast {
  survivor = lost.twin()
  var after = copy rack
  after.set_feed(lost, false)

  breakers = after.supply.breakers
    .filter(breaker => breaker.id.side == survivor)
    .map(breaker => forecast_breaker(after, breaker))

  var stops = List<Stop>()
  for at, machine in after.machines {
    listing = machine.listing
    if machine.is_running() {
      own = breakers.first_where(each => machine.cord_under(each.breaker.id) is not none)
        else panic("a running machine has a cord in the surviving strip")
      if own.trips_in is some(stops_in) { stops.push(Stop { listing, stops_in }) }
    } else if rack.machines[at].is_running() {
      stops.push(Stop { listing, stops_in: 0 })
    }
  }

  feed = after.supply.feed(survivor)
  steady_ma = breakers.sum(each => each.steady_ma)
  can_carry =
    feed.is_up and steady_ma <= feed.capacity_ma and breakers.all(each => each.trips_in is none)
  waiting_count = after.machines.count(machine => machine.is_ready_to_start(after.supply))
  Forecast { survivor, steady_ma, can_carry, waiting_count, breakers, stops }
}

// With one feed gone, a trip has nowhere to move its load, so each breaker can be judged alone.
fn forecast_breaker(after: Rack, breaker: Breaker) -> BreakerForecast {
  var steady_ma = 0, surge_left = 0
  for machine in after.machines {
    if machine.cord_under(breaker.id)?.state == :live {
      steady_ma += machine.steady_ma()
      surge_left = max(surge_left, machine.surge_left)
    }
  }

  trips_in = ticks_to_trip(breaker, after.breaker_ma(breaker.id), surge_left, steady_ma)
  BreakerForecast { breaker, steady_ma, trips_in }
}

// For a breaker that carries one current until a surge ends, and then another.
fn ticks_to_trip(breaker: Breaker, surge_ma: Size, surge_left: Size, steady_ma: Size) -> Int? {
  spec load = Load { surge_ma, surge_left, steady_ma }
  claim is_trip_time(breaker, load, result)

  if breaker.is_tripped {
    proof heating.trips_on_first_tick_at_limit(breaker, load, 0)
    return 0
  }

  var warmed = breaker
  for done in 0..surge_left {
    invariant warmed.rating_ma == breaker.rating_ma and not warmed.is_tripped
    invariant warmed.heat == heat_after(breaker, load, done)

    warmed.carry(surge_ma)
    if warmed.is_tripped {
      proof heating.trips_on_first_tick_at_limit(breaker, load, done + 1)
      return done + 1
    }
  }

  steady_ticks = warmed.ticks_to_trip(steady_ma)
  prove every ticks: Size {
    trips_within(breaker, load, ticks)
      == (steady_ticks is some(more) and surge_left + more <= ticks)
  } by {
    heating.trips_after_surge(breaker, load, ticks)
  }

  surge_left + try steady_ticks
}
