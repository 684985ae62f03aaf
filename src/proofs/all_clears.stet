// The proof that `can_carry=yes` can be trusted.
import ../capacity
import ../forecast
import ../ids { Side }
import ../rack { Rack }
import ../terms/cascade { current, loads_of, ma_through, played_out }
import ../terms/forecasts { is_live_under, profile_under, will_trip }
import ../terms/heating { heat_after }
import ../terms/protection { is_safe, outlasts, stops_no_protected }
import ./cascade as cascade_proof
import ./forecasts as forecasts_proof { is_on_course }
import ./protection as protection_proof

// **Forecasts.** After an all-clear, no protected machine stops when that feed is lost, or on any
// later tick, even with machines waiting or overloaded.
pub fn all_clear_comes_true(rack: Rack, lost: Side, ticks: Size) -> ProofOnly<Bool> {
  claim result

  if not forecast.forecast(rack, lost).can_carry { return proof_only(true) }

  loss = forecast.without_feed(rack, lost)
  has_room = capacity.find_shortfall(loss.supply, loss.machines) is none
  proof outlasts_its_surge(loss, lost)
  if not has_room {
    // With no room nothing can start, so the rack keeps to the course that was forecast.
    proof forecasts_proof.starts_on_course(loss, lost)
  }

  var before = copy rack, now = copy loss
  for done in 0..ticks {
    // This is the claim, for each tick in turn.
    invariant stops_no_protected(before.machines, now.machines)

    // If there's room, the holds keep the rack safe. If not, nothing starts.
    invariant if has_room { is_safe(now) } else { is_on_course(loss, lost, done, now) }

    before = now
    if has_room {
      now.tick()
    } else {
      forecasts_proof.tick_on_course(edit now, loss, lost, done)
      proof stops_nothing(loss, lost, done + 1, now)
    }
  }

  proof_only(stops_no_protected(before.machines, now.machines))
}

// Whether one feed is down, and the machines that have started trip none of the other's breakers.
spec fn strip_holds(loss: Rack, lost: Side) -> Bool {
  not loss.supply.feed(lost).is_up and every breaker in loss.supply.breakers {
    every ticks: Size {
      if breaker.id.side != lost { not will_trip(loss, breaker, ticks) }
    }
  }
}

proof fn stops_nothing(loss: Rack, lost: Side, ticks: Size, now: Rack) {
  require strip_holds(loss, lost), is_on_course(loss, lost, ticks, now)
  claim every at, was in loss.machines { now.machines[at].has_started() == was.has_started() }
}

proof fn outlasts_its_surge(loss: Rack, lost: Side) {
  require strip_holds(loss, lost)
  claim outlasts(loss, loss.surge_left())

  heats_as_foreseen(loss, lost, loss.surge_left())
}

// The look-ahead and the forecast agree until the surge ends.
proof fn heats_as_foreseen(loss: Rack, lost: Side, ticks: Int) {
  require strip_holds(loss, lost), 0 <= ticks <= loss.surge_left()

  spec breakers = loss.supply.breakers
  claim every at, now in played_out(breakers, loads_of(loss), ticks) {
    was = breakers[at]
    now.is_tripped == was.is_tripped
      and now.rating_ma == was.rating_ma
      and if was.id.side != lost {
        now.heat == heat_after(was, profile_under(loss.machines, was.id), ticks)
      }
  }

  if ticks > 0 {
    heats_as_foreseen(loss, lost, ticks - 1)
    cascade_proof.one_more_tick(breakers, loads_of(loss), ticks - 1)
    last = played_out(breakers, loads_of(loss), ticks - 1)
    prove every at, now in played_out(breakers, loads_of(loss), ticks) {
      was = breakers[at]
      now.is_tripped == was.is_tripped
        and now.rating_ma == was.rating_ma
        and if was.id.side != lost {
          now.heat == heat_after(was, profile_under(loss.machines, was.id), ticks)
        }
    } by {
      prove every load in loads_of(loss) {
        ma_through(load, last, at) == ma_through(load, breakers, at)
      }

      prove current(loads_of(loss), last, at) == current(loads_of(loss), breakers, at)
      protection_proof.current_is_metered(loss, at)
      current_is_foreseen(loss, lost, at, ticks)
    }
  }
}

proof fn current_is_foreseen(loss: Rack, lost: Side, at: Int, ticks: Int) {
  require not loss.supply.feed(lost).is_up, 0 <= at < loss.supply.breakers.size
  require 0 < ticks <= loss.surge_left()

  spec id = loss.supply.breakers[at].id
  spec profile = profile_under(loss.machines, id)
  claim if id.side == lost { profile.surge_ma == 0 }
  claim if ticks > profile.surge_left { profile.surge_ma == profile.steady_ma }

  if ticks > profile.surge_left {
    prove every machine in loss.machines {
      machine.ma_through(id)
        == if is_live_under(machine, id) { machine.listing.steady_ma + machine.extra_ma } else { 0 }
    }
  }
}
