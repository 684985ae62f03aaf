// The proof that a surge never trips a warm breaker. The server runs none of this.
import ./breaker { Breaker, has_heated }
import ./cascade { is_no_hotter, played_out }
import ./protection { loads_of }
import ./rack { Rack, starts_nothing }
import ./safety { only_follows }

// **Warm breakers.** If a machine starts on this tick, and no command follows, every breaker that's
// warm as it starts is still closed when its surge is due to end.
pub fn surge_trips_no_warm_breaker(rack: Rack) -> ProofOnly<Bool> {
  claim result

  var now = copy rack
  now.tick()
  if starts_none(rack, now) { return proof_only(true) }

  began = copy now.supply.breakers
  ticks = now.surge_left()
  for done in 0..ticks {
    invariant spares_warm(began, now, ticks - done) and now.until_next_start >= ticks - done

    spec before = now
    now.tick()
    proof still_spares_warm(began, before, now, ticks - done - 1)
  }

  proof_only(keeps_warm_closed(began, now.supply.breakers))
}

fn starts_none(before: Rack, after: Rack) -> Bool {
  proved require after.machines.size == before.machines.size
  claim result == starts_nothing(before.machines, after.machines)

  for at, was in before.machines {
    if after.machines[at].is_running() and not was.is_running() { return false }
  }

  true
}

// Whether each breaker that was closed and had any heat is still closed.
pub spec fn keeps_warm_closed(before: [Breaker], after: [Breaker]) -> Bool {
  after.size == before.size and every at, was in before {
    if was.heat > 0 and not was.is_tripped { not after[at].is_tripped }
  }
}

// Whether those that were warm at the beginning would stand the rack's present draws for some ticks.
pub spec fn spares_warm(began: [Breaker], rack: Rack, ticks: Int) -> Bool {
  opaque

  keeps_warm_closed(began, played_out(rack.supply.breakers, loads_of(rack), ticks))
}

// A tick leaves the breakers no hotter than the look-ahead supposed.
proof fn still_spares_warm(began: [Breaker], before: Rack, after: Rack, ticks: Int) {
  require ticks >= 0, spares_warm(began, before, ticks + 1)
  require if ticks > 0 { only_follows(before, after, 1) }
  require after.supply.breakers.size == before.supply.breakers.size
  require every at, was in before.supply.breakers {
    after.supply.breakers[at].rating_ma == was.rating_ma
      and has_heated(was, after.supply.breakers[at], before.breaker_ma(was.id))
  }

  claim spares_warm(began, after, ticks)

  breakers = before.supply.breakers
  start = played_out(breakers, loads_of(before), 1)
  prove every at, breaker in start {
    breaker.heat == after.supply.breakers[at].heat
      and breaker.is_tripped == after.supply.breakers[at].is_tripped
  } by {
    safety.current_is_metered(before, at)
  }

  prove is_no_hotter(after.supply.breakers, start)
  if ticks > 0 { safety.follower_stays_no_hotter(before, after, 1, ticks) }
}
