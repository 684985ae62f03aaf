// **Warm breakers.** What it means for a surge to spare them.
import ../breaker { Breaker }
import ../rack { Rack }
import ./cascade { loads_of, played_out }
import ./surges { starts_nothing }

// Whether each breaker that was closed and had any heat is still closed.
pub spec fn keeps_warm_closed(before: [Breaker], after: [Breaker]) -> Bool {
  after.size == before.size and every at, was in before {
    if was.heat > 0 and not was.is_tripped { not after[at].is_tripped }
  }
}

// Whether those that were warm at the beginning would stand the rack's present draws for some
// ticks.
pub spec fn spares_warm(began: [Breaker], rack: Rack, ticks: Int) -> Bool {
  opaque

  keeps_warm_closed(began, played_out(rack.supply.breakers, loads_of(rack), ticks))
}

// A tick starts no machine whose surge would trip a warm breaker, by any chain of trips.
pub spec fn only_starts_sparing_warm(before: Rack, after: Rack) -> Bool {
  if not starts_nothing(before.machines, after.machines) {
    spares_warm(after.supply.breakers, after, after.surge_left())
  }
}
