// When one breaker trips, worked out a tick at a time. **Forecasts** rest on this.
import ../breaker { Breaker, trip_heat }
import ./trips { next_heat }

// A breaker's current over time: one until a surge ends, and then another.
pub spec data Profile { surge_ma: Int, surge_left: Int, steady_ma: Int }

// A breaker's heat after it has followed a profile for some ticks, one at a time. It stays at the
// limit once the breaker has tripped.
pub spec fn heat_after(breaker: Breaker, profile: Profile, ticks: Int) -> Int {
  claim 0 <= result <= trip_heat(breaker.rating_ma)

  limit = trip_heat(breaker.rating_ma)
  if ticks <= 0 {
    return if breaker.is_tripped { limit } else { breaker.heat }
  }

  heat = heat_after(breaker, profile, ticks - 1)
  ma = if ticks <= profile.surge_left { profile.surge_ma } else { profile.steady_ma }
  if heat == limit { limit } else { next_heat(heat, breaker.rating_ma, ma) }
}

pub spec fn trips_within(breaker: Breaker, profile: Profile, ticks: Int) -> Bool {
  heat_after(breaker, profile, ticks) == trip_heat(breaker.rating_ma)
}

// Whether the breaker trips on that very tick, or never trips if it's none.
pub spec fn is_trip_time(breaker: Breaker, profile: Profile, trips_in: Int?) -> Bool {
  every ticks: Size {
    trips_within(breaker, profile, ticks) == (trips_in is some(at) and at <= ticks)
  }
}
