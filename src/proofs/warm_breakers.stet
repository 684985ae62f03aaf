// The proof that a surge never trips a warm breaker.
import ../breaker { Breaker }
import ../loads { Load, load_of }
import ../machine { Machine }
import ../rack { Rack }
import ../terms/capacity { is_steady, room_on_breaker }
import ../terms/cascade {
  current, loads_of, loads_once_started, ma_through, played_out, played_out_from_start,
}
import ../terms/power { only_follows }
import ../terms/surges { starts_nothing }
import ../terms/trips { has_heated }
import ../terms/warm_breakers { keeps_warm_closed, spares_warm }
import ../terms/wiring { has_real_outlets }
import ./cascade as cascade_proof { is_no_hotter }
import ./protection as protection_proof

// **Warm breakers.** If a machine starts on this tick, and no command follows, every breaker that's
// warm as it starts is still closed when its surge is due to end.
pub fn surge_trips_no_warm_breaker(rack: Rack) -> ProofOnly<Bool> {
  claim result

  var now = copy rack
  now.tick()
  if starts_none(rack, now) { return proof_only(true) }

  began = copy now.supply.breakers
  ticks = now.surge_left()
  for done in 0..ticks {
    invariant spares_warm(began, now, ticks - done) and now.until_next_start >= ticks - done

    spec before = now
    now.tick()
    proof still_spares_warm(began, before, now, ticks - done - 1)
  }

  proof_only(keeps_warm_closed(began, now.supply.breakers))
}

fn starts_none(before: Rack, after: Rack) -> Bool {
  proved require after.machines.size == before.machines.size
  claim result == starts_nothing(before.machines, after.machines)

  for at, was in before.machines {
    if after.machines[at].has_started() and not was.has_started() { return false }
  }

  true
}

// ## Lemmas

// A breaker has room for all that another's trip can move onto it, apart from the surge itself.
pub proof fn only_trips_its_own(rack: Rack, index: Int, at: Int) {
  require 0 <= index < rack.machines.size, 0 <= at < rack.supply.breakers.size

  spec breaker = rack.supply.breakers[at]
  spec machine = rack.machines[index]
  spec is_elsewhere =
    is_steady(rack) and machine.steady_ma() > 0 and room_on_breaker(machine, breaker.id) == 0
  claim if is_elsewhere {
    played_out_from_start(rack, index)[at].is_tripped == breaker.is_tripped
  }

  if is_elsewhere {
    loads = loads_once_started(rack, index)
    prove every breakers: List<Breaker> { current(loads, breakers, at) <= breaker.rating_ma } by {
      prove every i, each in rack.machines {
        ma_through(loads[i], breakers, at) <= room_on_breaker(each, breaker.id)
      } by {
        now = if i == index { each.started(rack.supply) } else { each }
        draws_within_its_room(now, rack.supply.breakers, breakers, at)
      }

      prove current(loads, breakers, at)
        <= rack.machines.sum(each => room_on_breaker(each, breaker.id))
    }

    holds_within_rating(rack.supply.breakers, loads, at, machine.started(rack.supply).surge_left)
  }
}

// This holds whichever breakers have tripped `later`.
proof fn draws_within_its_room(machine: Machine, breakers: [Breaker], later: [Breaker], at: Int) {
  require 0 <= at < breakers.size, has_real_outlets(machine, breakers)
  require not (machine.is_surging() and machine.is_live_under(breakers[at].id))
  claim ma_through(load_of(machine, breakers), later, at)
    <= room_on_breaker(machine, breakers[at].id)
}

proof fn holds_within_rating(breakers: [Breaker], loads: [Load], at: Int, ticks: Int) {
  require 0 <= at < breakers.size
  require every others: List<Breaker> { current(loads, others, at) <= breakers[at].rating_ma }

  spec after = played_out(breakers, loads, ticks)[at]
  claim after.is_tripped == breakers[at].is_tripped and after.rating_ma == breakers[at].rating_ma

  if ticks > 0 {
    holds_within_rating(breakers, loads, at, ticks - 1)
    cascade_proof.one_more_tick(breakers, loads, ticks - 1)
  }
}

// The look-ahead for a start is about the very rack that the start leaves.
pub proof fn start_spares_warm(before: Rack, after: Rack, index: Int) {
  require 0 <= index < before.machines.size, after.supply == before.supply

  spec started = before.machines[index].started(before.supply)

  require after.machines == before.machines.with_item_at(index, started)
  require after.surge_left() == started.surge_left
  require keeps_warm_closed(before.supply.breakers, played_out_from_start(before, index))

  claim spares_warm(after.supply.breakers, after, after.surge_left())

  prove loads_of(after) == loads_once_started(before, index)
}

// A tick leaves the breakers no hotter than the look-ahead supposed.
proof fn still_spares_warm(began: [Breaker], before: Rack, after: Rack, ticks: Int) {
  require ticks >= 0, spares_warm(began, before, ticks + 1)
  require if ticks > 0 { only_follows(before, after, 1) }
  require after.supply.breakers.size == before.supply.breakers.size
  require every at, was in before.supply.breakers {
    after.supply.breakers[at].rating_ma == was.rating_ma
      and has_heated(was, after.supply.breakers[at], before.breaker_ma(was.id))
  }

  claim spares_warm(began, after, ticks)

  breakers = before.supply.breakers
  start = played_out(breakers, loads_of(before), 1)
  prove every at, breaker in start {
    breaker.heat == after.supply.breakers[at].heat
      and breaker.is_tripped == after.supply.breakers[at].is_tripped
  } by {
    protection_proof.current_is_metered(before, at)
  }

  prove is_no_hotter(after.supply.breakers, start)
  if ticks > 0 {
    protection_proof.follower_stays_no_hotter(before, after, 1, ticks)
  }
}
