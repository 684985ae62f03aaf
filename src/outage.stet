// The proof that a forecast comes true. The server runs none of this.
import ./breaker { Breaker }
import ./capacity { either_strip_can_carry }
import ./forecast { Forecast, Stop }
import ./ids { BreakerId, Side }
import ./machine { Cord, Listing, Machine }
import ./rack { Rack }
import ./supply { Supply }
import ./switches { switches_nothing }
import ./terms/heating { Profile, heat_after, is_trip_time, trips_within }
import ./terms/wiring { keeps_breakers, keeps_machines }

// **Forecasts.** Unless a machine is waiting to start, `whatif` says exactly which breakers will
// have tripped and which machines will have stopped, any number of ticks after the feed fails.
pub fn forecast_comes_true(rack: Rack, lost: Side, ticks: Size) -> ProofOnly<Bool> {
  claim result

  said = forecast.forecast(rack, lost)
  if said.waiting_count > 0 { return proof_only(true) }

  loss = forecast.without_feed(rack, lost)
  var now = copy loss
  proof starts_on_course(loss, lost)
  for done in 0..ticks {
    // This is the heart of the proof: after each tick, the rack is where the forecast put it.
    invariant is_on_course(loss, lost, done, now)

    tick_on_course(edit now, loss, lost, done)
  }

  prove has_come_true(said, rack, now, ticks) by {
    course_matches_forecast(said, rack, loss, lost, ticks, now)
  }

  proof_only(has_come_true(said, rack, now, ticks))
}

spec fn has_come_true(said: Forecast, before: Rack, now: Rack, ticks: Int) -> Bool {
  (every breaker in now.supply.breakers {
    if breaker.id.side == said.survivor {
      any each in said.breakers {
        each.breaker.id == breaker.id
          and breaker.is_tripped == (each.trips_in is some(at) and at <= ticks)
      }
    }
  })
    and now.machines.size == before.machines.size
    and every at, was in before.machines {
      is_listed_to_stop(said.stops, was.listing, ticks)
        == (was.has_started() and not now.machines[at].has_started())
    }
}

pub spec fn is_listed_to_stop(stops: [Stop], listing: Listing, ticks: Int) -> Bool {
  any stop in stops { stop.listing == listing and stop.stops_in <= ticks }
}

// Whether power reaches a machine from this strip, and from no other.
pub spec fn is_fed_only_by(machine: Machine, side: Side, supply: Supply) -> Bool {
  has_power_at(machine.cord(side), supply) and not has_power_at(machine.cord(side.twin()), supply)
}

spec fn has_power_at(slot: Cord?, supply: Supply) -> Bool {
  slot is some(cord) and cord.state is not :off and supply.has_power(cord.outlet.breaker)
}

// ## What a forecast works out, from the rack just after the loss

pub spec fn is_live_under(machine: Machine, id: BreakerId) -> Bool {
  machine.cord_under(id) is some(cord) and cord.state is :live
}

pub spec fn steady_under(machines: [Machine], id: BreakerId) -> Int {
  machines.sum(machine => if is_live_under(machine, id) {
    machine.listing.steady_ma + machine.extra_ma
  } else {
    0
  })
}

pub spec fn surge_left_under(machines: [Machine], id: BreakerId) -> Int {
  claim result >= 0
  claim every machine in machines {
    if is_live_under(machine, id) { machine.surge_left <= result }
  }

  claim result == 0
    or any machine in machines { is_live_under(machine, id) and machine.surge_left == result }

  last = machines.last() else return 0
  rest = surge_left_under(machines[..machines.size - 1], id)
  if is_live_under(last, id) { max(rest, last.surge_left) } else { rest }
}

pub spec fn profile_under(machines: [Machine], id: BreakerId) -> Profile {
  Profile {
    surge_ma: machines.sum(machine => machine.ma_through(id)),
    surge_left: surge_left_under(machines, id),
    steady_ma: steady_under(machines, id),
  }
}

pub spec fn will_trip(after: Rack, breaker: Breaker, ticks: Int) -> Bool {
  trips_within(breaker, profile_under(after.machines, breaker.id), ticks)
}

pub spec fn will_have_power(after: Rack, machine: Machine, ticks: Int) -> Bool {
  any breaker in after.supply.breakers {
    is_live_under(machine, breaker.id) and not will_trip(after, breaker, ticks)
  }
}

pub spec fn foresees(after: Rack, each: forecast.BreakerForecast) -> Bool {
  each.steady_ma == steady_under(after.machines, each.breaker.id)
    and is_trip_time(each.breaker, profile_under(after.machines, each.breaker.id), each.trips_in)
}

// Whether it has any trip that the machines which have started would cause by themselves.
pub spec fn foresees_started_machines(after: Rack, each: forecast.BreakerForecast) -> Bool {
  every ticks: Size {
    if will_trip(after, each.breaker, ticks) { each.trips_in is some(at) and at <= ticks }
  }
}

// Whether it has a true forecast for each of the strip's breakers, and no others.
pub spec fn foresees_strip(after: Rack, side: Side, breakers: [forecast.BreakerForecast]) -> Bool {
  (every each in breakers {
    each.breaker.id.side == side
      and after.supply.breakers.has(each.breaker)
      and foresees(after, each)
  })
    and every breaker in after.supply.breakers {
      if breaker.id.side == side {
        any each in breakers { each.breaker == breaker }
      }
    }
}

pub spec fn foresees_stops(before: Rack, after: Rack, stops: [Stop]) -> Bool {
  after.machines.size == before.machines.size and every at, machine in after.machines {
    every ticks: Size {
      is_listed_to_stop(stops, machine.listing, ticks)
        == (before.machines[at].has_started() and not will_have_power(after, machine, ticks))
    }
  }
}

// ## The rack keeps to that course

pub spec fn is_on_course(loss: Rack, lost: Side, ticks: Int, now: Rack) -> Bool {
  keeps_machines(loss.machines, now.machines)
    and keeps_breakers(loss.supply.breakers, now.supply.breakers)
    and not loss.supply.feed(lost).is_up
    and now.supply.feed_a == loss.supply.feed_a
    and now.supply.feed_b == loss.supply.feed_b
    and can_start_nothing(now)
    and machines_are_on_course(loss, lost, ticks, now)
    and breakers_are_on_course(loss, ticks, now)
}

spec fn can_start_nothing(rack: Rack) -> Bool {
  not either_strip_can_carry(rack.supply, rack.machines)
    or every machine in rack.machines { not machine.is_start_pending(rack.supply) }
}

spec fn machines_are_on_course(loss: Rack, lost: Side, ticks: Int, now: Rack) -> Bool {
  now.machines.size == loss.machines.size and every at, was in loss.machines {
    machine = now.machines[at]
    machine.extra_ma == was.extra_ma
      and machine.has_started()
        == (was.cord(lost.twin()) is some(cord)
          and cord.state is :live
          and now.supply.has_power(cord.outlet.breaker))
      and if machine.has_started() { machine.surge_left == max(was.surge_left - ticks, 0) }
  }
}

spec fn breakers_are_on_course(loss: Rack, ticks: Int, now: Rack) -> Bool {
  now.supply.breakers.size == loss.supply.breakers.size and every at, was in loss.supply.breakers {
    breaker = now.supply.breakers[at]
    breaker.is_tripped == will_trip(loss, was, ticks)
      and if not breaker.is_tripped {
        breaker.heat == heat_after(was, profile_under(loss.machines, was.id), ticks)
      }
  }
}

pub proof fn starts_on_course(loss: Rack, lost: Side) {
  require not loss.supply.feed(lost).is_up
  require can_start_nothing(loss)
  claim is_on_course(loss, lost, 0, loss)
}

pub fn tick_on_course(edit now: Rack, loss: Rack, lost: Side, done: Size) {
  proved require is_on_course(loss, lost, done, now)
  claim is_on_course(loss, lost, done + 1, now)

  spec before = now
  prove every at, breaker in now.supply.breakers {
    profile = profile_under(loss.machines, breaker.id)
    if not breaker.is_tripped {
      now.breaker_ma(breaker.id)
        == if done < profile.surge_left { profile.surge_ma } else { profile.steady_ma }
    }
  } by {
    if not breaker.is_tripped { current_is_on_course(loss, lost, done, now, at) }
  }

  now.tick()
  proof keeps_its_room(before, now)
  prove breakers_are_on_course(loss, done + 1, now)
  prove every breaker in now.supply.breakers {
    if now.supply.has_power(breaker.id) { before.supply.has_power(breaker.id) }
  }

  prove machines_are_on_course(loss, lost, done + 1, now)
}

proof fn keeps_its_room(before: Rack, after: Rack) {
  require keeps_machines(before.machines, after.machines), switches_nothing(before, after)
  require keeps_breakers(before.supply.breakers, after.supply.breakers)
  require after.supply.feed_a == before.supply.feed_a, after.supply.feed_b == before.supply.feed_b
  require every at, was in before.machines { after.machines[at].extra_ma == was.extra_ma }
  claim either_strip_can_carry(after.supply, after.machines)
    == either_strip_can_carry(before.supply, before.machines)
}

// A breaker that hasn't tripped carries the current that the forecast took it to.
proof fn current_is_on_course(loss: Rack, lost: Side, ticks: Int, now: Rack, index: Int) {
  require ticks >= 0, is_on_course(loss, lost, ticks, now)
  require 0 <= index < now.supply.breakers.size, not now.supply.breakers[index].is_tripped

  spec id = now.supply.breakers[index].id
  spec profile = profile_under(loss.machines, id)
  claim now.machines.sum(machine => machine.ma_through(id))
    == if ticks < profile.surge_left { profile.surge_ma } else { profile.steady_ma }

  prove every at, was in loss.machines {
    is_live_under(now.machines[at], id) == is_live_under(was, id)
  }

  if ticks < profile.surge_left {
    prove every was in loss.machines {
      if was.is_surging() { was.surge_left == profile.surge_left }
    }

    prove every at, was in loss.machines { now.machines[at].ma_through(id) == was.ma_through(id) }
  } else {
    prove every at, was in loss.machines {
      now.machines[at].ma_through(id)
        == if is_live_under(was, id) { was.listing.steady_ma + was.extra_ma } else { 0 }
    }
  }
}

proof fn course_matches_forecast(
  said: Forecast,
  before: Rack,
  loss: Rack,
  lost: Side,
  ticks: Size,
  now: Rack,
) {
  require is_on_course(loss, lost, ticks, now), keeps_machines(before.machines, loss.machines)
  require foresees_strip(loss, said.survivor, said.breakers),
    foresees_stops(before, loss, said.stops)
  claim has_come_true(said, before, now, ticks)

  prove every at, was in loss.machines {
    now.machines[at].has_started() == will_have_power(loss, was, ticks)
  }
}
