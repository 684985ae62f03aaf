// The terms for claims about when a breaker trips.
import ./breaker { Breaker, next_heat, trip_heat }

// A breaker's current over time: one until a surge ends, and then another.
pub spec data Profile { surge_ma: Int, surge_left: Int, steady_ma: Int }

// A breaker's heat after it has followed a profile for some ticks, one at a time. It stays at the
// limit once the breaker has tripped.
pub spec fn heat_after(breaker: Breaker, profile: Profile, ticks: Int) -> Int {
  claim 0 <= result <= trip_heat(breaker.rating_ma)

  limit = trip_heat(breaker.rating_ma)
  if ticks <= 0 {
    return if breaker.is_tripped { limit } else { breaker.heat }
  }

  heat = heat_after(breaker, profile, ticks - 1)
  ma = if ticks <= profile.surge_left { profile.surge_ma } else { profile.steady_ma }
  if heat == limit { limit } else { next_heat(heat, breaker.rating_ma, ma) }
}

pub spec fn trips_within(breaker: Breaker, profile: Profile, ticks: Int) -> Bool {
  heat_after(breaker, profile, ticks) == trip_heat(breaker.rating_ma)
}

// Whether the breaker trips on that very tick, or never trips if it's none.
pub spec fn is_trip_time(breaker: Breaker, profile: Profile, trips_in: Int?) -> Bool {
  every ticks: Size {
    trips_within(breaker, profile, ticks) == (trips_in is some(at) and at <= ticks)
  }
}

// ## Lemmas

pub proof fn stays_tripped(breaker: Breaker, profile: Profile, earlier: Int, later: Int) {
  claim if 0 <= earlier <= later and trips_within(breaker, profile, earlier) {
    trips_within(breaker, profile, later)
  }

  if 0 <= earlier < later { stays_tripped(breaker, profile, earlier, later - 1) }
}

pub proof fn trips_on_first_tick_at_limit(breaker: Breaker, profile: Profile, tick: Int) {
  require tick >= 0, trips_within(breaker, profile, tick)
  require tick == 0 or not trips_within(breaker, profile, tick - 1)
  claim every ticks: Size { trips_within(breaker, profile, ticks) == (tick <= ticks) } by {
    stays_tripped(breaker, profile, tick, ticks)
  }
}

// After the surge, the heat changes by the same amount in each tick.
pub proof fn steady_heating(breaker: Breaker, profile: Profile, ticks: Int) {
  require profile.surge_left >= 0,
    profile.steady_ma >= 0,
    not trips_within(breaker, profile, profile.surge_left)

  spec heat = heat_after(breaker, profile, profile.surge_left)
  spec gain = profile.steady_ma * profile.steady_ma - breaker.rating_ma * breaker.rating_ma
  claim if ticks >= profile.surge_left {
    if gain <= 0 {
      heat_after(breaker, profile, ticks) <= heat
    } else {
      heat_after(breaker, profile, ticks)
        == min(heat + (ticks - profile.surge_left) * gain, trip_heat(breaker.rating_ma))
    }
  }

  if ticks > profile.surge_left { steady_heating(breaker, profile, ticks - 1) }
}

pub proof fn trips_after_surge(breaker: Breaker, profile: Profile, ticks: Int) {
  require profile.surge_left >= 0,
    profile.steady_ma >= 0,
    ticks >= 0,
    not trips_within(breaker, profile, profile.surge_left)

  spec room = trip_heat(breaker.rating_ma) - heat_after(breaker, profile, profile.surge_left)
  spec gain = profile.steady_ma * profile.steady_ma - breaker.rating_ma * breaker.rating_ma
  claim trips_within(breaker, profile, ticks)
    == (profile.steady_ma > breaker.rating_ma and profile.surge_left + room.ceil_div(gain) <= ticks)

  steady_heating(breaker, profile, ticks)
  stays_tripped(breaker, profile, ticks, profile.surge_left)
}
