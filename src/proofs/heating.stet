// The tick on which one breaker trips can be worked out without playing every tick.
import ../breaker { Breaker, trip_heat }
import ../terms/heating { Profile, heat_after, trips_within }

pub proof fn stays_tripped(breaker: Breaker, profile: Profile, earlier: Int, later: Int) {
  claim if 0 <= earlier <= later and trips_within(breaker, profile, earlier) {
    trips_within(breaker, profile, later)
  }

  if 0 <= earlier < later { stays_tripped(breaker, profile, earlier, later - 1) }
}

pub proof fn trips_on_first_tick_at_limit(breaker: Breaker, profile: Profile, tick: Int) {
  require tick >= 0, trips_within(breaker, profile, tick)
  require tick == 0 or not trips_within(breaker, profile, tick - 1)
  claim every ticks: Size { trips_within(breaker, profile, ticks) == (tick <= ticks) } by {
    stays_tripped(breaker, profile, tick, ticks)
  }
}

// After the surge, the heat changes by the same amount in each tick.
pub proof fn steady_heating(breaker: Breaker, profile: Profile, ticks: Int) {
  require profile.surge_left >= 0,
    profile.steady_ma >= 0,
    not trips_within(breaker, profile, profile.surge_left)

  spec heat = heat_after(breaker, profile, profile.surge_left)
  spec gain = profile.steady_ma * profile.steady_ma - breaker.rating_ma * breaker.rating_ma
  claim if ticks >= profile.surge_left {
    if gain <= 0 {
      heat_after(breaker, profile, ticks) <= heat
    } else {
      heat_after(breaker, profile, ticks)
        == min(heat + (ticks - profile.surge_left) * gain, trip_heat(breaker.rating_ma))
    }
  }

  if ticks > profile.surge_left { steady_heating(breaker, profile, ticks - 1) }
}

pub proof fn trips_after_surge(breaker: Breaker, profile: Profile, ticks: Int) {
  require profile.surge_left >= 0,
    profile.steady_ma >= 0,
    ticks >= 0,
    not trips_within(breaker, profile, profile.surge_left)

  spec room = trip_heat(breaker.rating_ma) - heat_after(breaker, profile, profile.surge_left)
  spec gain = profile.steady_ma * profile.steady_ma - breaker.rating_ma * breaker.rating_ma
  claim trips_within(breaker, profile, ticks)
    == (profile.steady_ma > breaker.rating_ma and profile.surge_left + room.ceil_div(gain) <= ticks)

  steady_heating(breaker, profile, ticks)
  stays_tripped(breaker, profile, ticks, profile.surge_left)
}
