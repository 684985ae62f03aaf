// The proof that a forecast comes true.
import ../forecast { Forecast }
import ../ids { Side }
import ../rack { Rack }
import ../terms/capacity { either_strip_can_carry }
import ../terms/forecasts {
  foresees_stops, foresees_strip, is_listed_to_stop, is_live_under, profile_under, will_have_power,
  will_trip,
}
import ../terms/heating { heat_after }
import ../terms/switches { switches_nothing }
import ../terms/wiring { keeps_breakers, keeps_machines }

// **Forecasts.** Unless a machine is waiting to start, `whatif` says exactly which breakers will
// have tripped and which machines will have stopped, any number of ticks after the feed fails.
pub fn forecast_comes_true(rack: Rack, lost: Side, ticks: Size) -> ProofOnly<Bool> {
  claim result

  said = forecast.forecast(rack, lost)
  if said.waiting_count > 0 { return proof_only(true) }

  loss = forecast.without_feed(rack, lost)
  var now = copy loss
  proof starts_on_course(loss, lost)
  for done in 0..ticks {
    // This is the heart of the proof: after each tick, the rack is where the forecast put it.
    invariant is_on_course(loss, lost, done, now)

    tick_on_course(edit now, loss, lost, done)
  }

  prove has_come_true(said, rack, now, ticks) by {
    course_matches_forecast(said, rack, loss, lost, ticks, now)
  }

  proof_only(has_come_true(said, rack, now, ticks))
}

spec fn has_come_true(said: Forecast, before: Rack, now: Rack, ticks: Int) -> Bool {
  (every breaker in now.supply.breakers {
    if breaker.id.side == said.survivor {
      any each in said.breakers {
        each.breaker.id == breaker.id
          and breaker.is_tripped == (each.trips_in is some(at) and at <= ticks)
      }
    }
  })
    and now.machines.size == before.machines.size
    and every at, was in before.machines {
      is_listed_to_stop(said.stops, was.listing, ticks)
        == (was.has_started() and not now.machines[at].has_started())
    }
}

// ## The rack keeps to that course

pub spec fn is_on_course(loss: Rack, lost: Side, ticks: Int, now: Rack) -> Bool {
  keeps_machines(loss.machines, now.machines)
    and keeps_breakers(loss.supply.breakers, now.supply.breakers)
    and not loss.supply.feed(lost).is_up
    and now.supply.feed_a == loss.supply.feed_a
    and now.supply.feed_b == loss.supply.feed_b
    and can_start_nothing(now)
    and machines_are_on_course(loss, lost, ticks, now)
    and breakers_are_on_course(loss, ticks, now)
}

spec fn can_start_nothing(rack: Rack) -> Bool {
  not either_strip_can_carry(rack.supply, rack.machines)
    or every machine in rack.machines { not machine.is_start_pending(rack.supply) }
}

spec fn machines_are_on_course(loss: Rack, lost: Side, ticks: Int, now: Rack) -> Bool {
  now.machines.size == loss.machines.size and every at, was in loss.machines {
    machine = now.machines[at]
    machine.extra_ma == was.extra_ma
      and machine.has_started()
        == (was.cord(lost.twin()) is some(cord)
          and cord.state is :live
          and now.supply.has_power(cord.outlet.breaker))
      and if machine.has_started() { machine.surge_left == max(was.surge_left - ticks, 0) }
  }
}

spec fn breakers_are_on_course(loss: Rack, ticks: Int, now: Rack) -> Bool {
  now.supply.breakers.size == loss.supply.breakers.size and every at, was in loss.supply.breakers {
    breaker = now.supply.breakers[at]
    breaker.is_tripped == will_trip(loss, was, ticks)
      and if not breaker.is_tripped {
        breaker.heat == heat_after(was, profile_under(loss.machines, was.id), ticks)
      }
  }
}

pub proof fn starts_on_course(loss: Rack, lost: Side) {
  require not loss.supply.feed(lost).is_up
  require can_start_nothing(loss)
  claim is_on_course(loss, lost, 0, loss)
}

pub fn tick_on_course(edit now: Rack, loss: Rack, lost: Side, done: Size) {
  proved require is_on_course(loss, lost, done, now)
  claim is_on_course(loss, lost, done + 1, now)

  spec before = now
  prove every at, breaker in now.supply.breakers {
    profile = profile_under(loss.machines, breaker.id)
    if not breaker.is_tripped {
      now.breaker_ma(breaker.id)
        == if done < profile.surge_left { profile.surge_ma } else { profile.steady_ma }
    }
  } by {
    if not breaker.is_tripped { current_is_on_course(loss, lost, done, now, at) }
  }

  now.tick()
  proof keeps_its_room(before, now)
  prove breakers_are_on_course(loss, done + 1, now)
  prove every breaker in now.supply.breakers {
    if now.supply.has_power(breaker.id) { before.supply.has_power(breaker.id) }
  }

  prove machines_are_on_course(loss, lost, done + 1, now)
}

proof fn keeps_its_room(before: Rack, after: Rack) {
  require keeps_machines(before.machines, after.machines), switches_nothing(before, after)
  require keeps_breakers(before.supply.breakers, after.supply.breakers)
  require after.supply.feed_a == before.supply.feed_a, after.supply.feed_b == before.supply.feed_b
  require every at, was in before.machines { after.machines[at].extra_ma == was.extra_ma }
  claim either_strip_can_carry(after.supply, after.machines)
    == either_strip_can_carry(before.supply, before.machines)
}

// A breaker that hasn't tripped carries the current that the forecast took it to.
proof fn current_is_on_course(loss: Rack, lost: Side, ticks: Int, now: Rack, index: Int) {
  require ticks >= 0, is_on_course(loss, lost, ticks, now)
  require 0 <= index < now.supply.breakers.size, not now.supply.breakers[index].is_tripped

  spec id = now.supply.breakers[index].id
  spec profile = profile_under(loss.machines, id)
  claim now.machines.sum(machine => machine.ma_through(id))
    == if ticks < profile.surge_left { profile.surge_ma } else { profile.steady_ma }

  prove every at, was in loss.machines {
    is_live_under(now.machines[at], id) == is_live_under(was, id)
  }

  if ticks < profile.surge_left {
    prove every was in loss.machines {
      if was.is_surging() { was.surge_left == profile.surge_left }
    }

    prove every at, was in loss.machines { now.machines[at].ma_through(id) == was.ma_through(id) }
  } else {
    prove every at, was in loss.machines {
      now.machines[at].ma_through(id)
        == if is_live_under(was, id) { was.listing.steady_ma + was.extra_ma } else { 0 }
    }
  }
}

proof fn course_matches_forecast(
  said: Forecast,
  before: Rack,
  loss: Rack,
  lost: Side,
  ticks: Size,
  now: Rack,
) {
  require is_on_course(loss, lost, ticks, now), keeps_machines(before.machines, loss.machines)
  require foresees_strip(loss, said.survivor, said.breakers),
    foresees_stops(before, loss, said.stops)
  claim has_come_true(said, before, now, ticks)

  prove every at, was in loss.machines {
    now.machines[at].has_started() == will_have_power(loss, was, ticks)
  }
}
