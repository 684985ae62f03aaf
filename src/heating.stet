// The terms for claims about when a breaker trips.
import ./breaker { Breaker, next_heat, trip_heat }

// One current until a surge ends, and then another.
pub spec data Load { surge_ma: Int, surge_left: Int, steady_ma: Int }

// A breaker's heat after it has carried a load for some ticks, one at a time. It stays at the limit
// once the breaker has tripped.
pub spec fn heat_after(breaker: Breaker, load: Load, ticks: Int) -> Int {
  claim 0 <= result <= trip_heat(breaker.rating_ma)

  limit = trip_heat(breaker.rating_ma)
  if ticks <= 0 {
    return if breaker.is_tripped { limit } else { breaker.heat }
  }

  heat = heat_after(breaker, load, ticks - 1)
  ma = if ticks <= load.surge_left { load.surge_ma } else { load.steady_ma }
  if heat == limit { limit } else { next_heat(heat, breaker.rating_ma, ma) }
}

pub spec fn trips_within(breaker: Breaker, load: Load, ticks: Int) -> Bool {
  heat_after(breaker, load, ticks) == trip_heat(breaker.rating_ma)
}

// Whether the breaker trips on that very tick, or never trips if it's none.
pub spec fn is_trip_time(breaker: Breaker, load: Load, trips_in: Int?) -> Bool {
  every ticks: Size {
    trips_within(breaker, load, ticks) == (trips_in is some(at) and at <= ticks)
  }
}

// ## Lemmas

pub proof fn stays_tripped(breaker: Breaker, load: Load, earlier: Int, later: Int) {
  claim if 0 <= earlier <= later and trips_within(breaker, load, earlier) {
    trips_within(breaker, load, later)
  }

  if 0 <= earlier < later { stays_tripped(breaker, load, earlier, later - 1) }
}

pub proof fn trips_on_first_tick_at_limit(breaker: Breaker, load: Load, tick: Int) {
  require tick >= 0, trips_within(breaker, load, tick)
  require tick == 0 or not trips_within(breaker, load, tick - 1)
  claim every ticks: Size { trips_within(breaker, load, ticks) == (tick <= ticks) } by {
    stays_tripped(breaker, load, tick, ticks)
  }
}

// After the surge, the heat changes by the same amount in each tick.
pub proof fn steady_heating(breaker: Breaker, load: Load, ticks: Int) {
  require load.surge_left >= 0,
    load.steady_ma >= 0,
    not trips_within(breaker, load, load.surge_left)

  spec heat = heat_after(breaker, load, load.surge_left)
  spec gain = load.steady_ma * load.steady_ma - breaker.rating_ma * breaker.rating_ma
  claim if ticks >= load.surge_left {
    if gain <= 0 {
      heat_after(breaker, load, ticks) <= heat
    } else {
      heat_after(breaker, load, ticks)
        == min(heat + (ticks - load.surge_left) * gain, trip_heat(breaker.rating_ma))
    }
  }

  if ticks > load.surge_left { steady_heating(breaker, load, ticks - 1) }
}

pub proof fn trips_after_surge(breaker: Breaker, load: Load, ticks: Int) {
  require load.surge_left >= 0,
    load.steady_ma >= 0,
    ticks >= 0,
    not trips_within(breaker, load, load.surge_left)

  spec room = trip_heat(breaker.rating_ma) - heat_after(breaker, load, load.surge_left)
  spec gain = load.steady_ma * load.steady_ma - breaker.rating_ma * breaker.rating_ma
  claim trips_within(breaker, load, ticks)
    == (load.steady_ma > breaker.rating_ma and load.surge_left + room.ceil_div(gain) <= ticks)

  steady_heating(breaker, load, ticks)
  stays_tripped(breaker, load, ticks, load.surge_left)
}
