// **Trips.** How a breaker heats, and when it trips.
import ../breaker { Breaker, trip_heat }
import ../rack { Rack }
import ../units { Rating }

pub spec fn next_heat(heat: Int, rating_ma: Rating, ma: Int) -> Int {
  min(max(heat + ma * ma - rating_ma * rating_ma, 0), trip_heat(rating_ma))
}

// It follows the formula, and trips exactly when its heat reaches the limit.
pub spec fn has_heated(was: Breaker, now: Breaker, ma: Int) -> Bool {
  now.heat == next_heat(was.heat, was.rating_ma, ma)
    and now.is_tripped == (was.is_tripped or now.heat == trip_heat(was.rating_ma))
}

// Within its rating a breaker never trips, and below it, it cools. Above it, it gets hotter until
// it trips.
pub spec fn has_carried(was: Breaker, now: Breaker, ma: Int) -> Bool {
  now.id == was.id
    and now.rating_ma == was.rating_ma
    and now.outlet_count == was.outlet_count
    and if ma <= was.rating_ma {
      now.heat <= was.heat
        and now.is_tripped == was.is_tripped
        and if ma < was.rating_ma and was.heat > 0 { now.heat < was.heat }
    } else {
      now.is_tripped or (now.heat > was.heat and not was.is_tripped)
    }
}

pub spec fn heats_nothing(before: [Breaker], after: [Breaker]) -> Bool {
  after.size == before.size and every at, was in before {
    after[at].heat == was.heat
      and after[at].rating_ma == was.rating_ma
      and if after[at].is_tripped { was.is_tripped }
  }
}

// A tick heats each breaker by the current that its meter shows.
pub spec fn heats_as_metered(before: Rack, after: Rack) -> Bool {
  after.supply.breakers.size == before.supply.breakers.size
    and every at, was in before.supply.breakers {
      has_carried(was, after.supply.breakers[at], before.breaker_ma(was.id))
        and has_heated(was, after.supply.breakers[at], before.breaker_ma(was.id))
    }
}
