// **Protection.** Without a drill, a protected machine never stops. That's a claim on Rack, and
// these lemmas show that each command and tick keeps the rack safe.
import ../breaker { Breaker }
import ../rack { Rack }
import ../terms/capacity { is_steady }
import ../terms/cascade { current, has_lost_power, is_closed, loads_of, played_out }
import ../terms/commands { only_changes_one }
import ../terms/power { only_follows }
import ../terms/protection { is_safe, outlasts, stops_no_protected, would_stop }
import ../terms/trips { has_heated }
import ../terms/wiring { keeps_machines }
import ./capacity as capacity_proof
import ./cascade as cascade_proof { is_no_heavier, is_no_hotter }

// ## Loads match the rack

proof fn cord_is_at(rack: Rack, index: Int, at: Int) {
  require 0 <= index < rack.machines.size, 0 <= at < rack.supply.breakers.size

  spec machine = rack.machines[index]
  spec load = loads_of(rack)[index]
  spec id = rack.supply.breakers[at].id
  claim (load.a is some(a) and a == at)
    == (machine.a is some(cord) and cord.state is :live and cord.outlet.breaker == id)
  claim (load.b is some(b) and b == at)
    == (machine.b is some(cord) and cord.state is :live and cord.outlet.breaker == id)
}

proof fn live_cords_are_closed(rack: Rack, index: Int) {
  require 0 <= index < rack.machines.size

  spec machine = rack.machines[index]
  spec load = loads_of(rack)[index]
  claim (load.a is not none) == (machine.state(:a) is :live)
  claim (load.b is not none) == (machine.state(:b) is :live)
  claim is_closed(load.a, rack.supply.breakers) == (load.a is not none)
  claim is_closed(load.b, rack.supply.breakers) == (load.b is not none)
  claim load.a_ma == machine.ma_from(:a) and load.b_ma == machine.ma_from(:b)
}

pub proof fn current_is_metered(rack: Rack, at: Int) {
  require 0 <= at < rack.supply.breakers.size

  spec breakers = rack.supply.breakers
  claim current(loads_of(rack), breakers, at)
    == rack.machines.sum(machine => machine.ma_through(breakers[at].id))
}

// ## Lemmas

proof fn outlasts_less(rack: Rack, shorter: Int, longer: Int) {
  require 0 <= shorter <= longer, outlasts(rack, longer)
  claim outlasts(rack, shorter)

  cascade_proof.stays_tripped(rack.supply.breakers, loads_of(rack), shorter, longer)
}

pub proof fn steady_load_outlasts(rack: Rack, ticks: Int) {
  require is_steady(rack), ticks >= 0
  claim outlasts(rack, ticks)

  breakers = rack.supply.breakers
  loads = loads_of(rack)
  prove every at, breaker in breakers { current(loads, breakers, at) <= breaker.rating_ma } by {
    current_is_metered(rack, at)
    capacity_proof.current_is_within_room(rack.machines, breaker.id)
  }

  cascade_proof.jumps_ahead(breakers, loads, 0, ticks)
  prove every at, breaker in played_out(breakers, loads, ticks) {
    breaker.is_tripped == breakers[at].is_tripped
  }
}

// This covers a start and a change of switches, each of which has looked ahead.
pub proof fn checked_step_is_safe(before: Rack, after: Rack, ticks: Int) {
  require keeps_machines(before.machines, after.machines), after.supply == before.supply
  require after.surge_left() <= ticks
  claim if outlasts(before, ticks)
      and (ticks == 0 or not would_stop(before, loads_of(after), ticks)) {
    outlasts(after, after.surge_left())
  }

  if outlasts(before, ticks) and not would_stop(before, loads_of(after), ticks) {
    outlasts_less(after, after.surge_left(), ticks)
  }
}

// `stop` and `cycle` don't look ahead, since less load never trips a breaker sooner.
pub proof fn stopping_is_safe(before: Rack, after: Rack, index: Size) {
  require keeps_machines(before.machines, after.machines), only_changes_one(before, after, index)
  require not after.machines[index].has_started(), not after.machines[index].is_surging()
  claim if outlasts(before, before.surge_left()) { outlasts(after, after.surge_left()) }

  if outlasts(before, before.surge_left()) {
    (breakers, ticks) = (before.supply.breakers, after.surge_left())
    outlasts_less(before, ticks, before.surge_left())
    live_cords_are_closed(after, index)
    cascade_proof.stays_no_hotter(breakers, loads_of(after), breakers, loads_of(before), 0, ticks)
  }
}

// A reset or a tick leaves the rack no worse off than the look-ahead supposed.
proof fn following_is_safe(before: Rack, after: Rack, elapsed: Int) {
  spec start = played_out(before.supply.breakers, loads_of(before), elapsed)

  require elapsed >= 0,
    only_follows(before, after, elapsed),
    is_no_hotter(after.supply.breakers, start)
  require outlasts(before, after.surge_left() + elapsed)

  claim outlasts(after, after.surge_left())
  claim stops_no_protected(before.machines, after.machines)

  ticks = after.surge_left()
  breakers = before.supply.breakers
  cascade_proof.stays_tripped(breakers, loads_of(before), 0, elapsed)
  cascade_proof.stays_tripped(breakers, loads_of(before), elapsed, elapsed + ticks)
  follower_stays_no_hotter(before, after, elapsed, ticks)
  end = played_out(breakers, loads_of(before), elapsed + ticks)
  prove every index, was in before.machines {
    if was.listing.is_protected { not has_lost_power(loads_of(before)[index], end) }
  }

  prove every index, was in before.machines {
    if was.listing.is_protected {
      not has_lost_power(
        loads_of(after)[index],
        played_out(after.supply.breakers, loads_of(after), ticks),
      ) and if was.has_started() { after.machines[index].has_started() }
    }
  } by {
    live_cords_are_closed(before, index)
    live_cords_are_closed(after, index)
  }
}

pub proof fn follower_stays_no_hotter(before: Rack, after: Rack, elapsed: Int, ticks: Int) {
  spec breakers = before.supply.breakers
  spec start = played_out(breakers, loads_of(before), elapsed)

  require elapsed >= 0, ticks >= 0, only_follows(before, after, elapsed)
  require is_no_hotter(after.supply.breakers, start)

  claim is_no_hotter(
    played_out(after.supply.breakers, loads_of(after), ticks),
    played_out(breakers, loads_of(before), elapsed + ticks),
  )

  cascade_proof.stays_tripped(breakers, loads_of(before), 0, elapsed)
  prove every index, load in loads_of(after) {
    is_no_heavier(load, loads_of(before)[index], start)
  } by {
    follower_is_no_heavier(before, after, start, index)
  }

  cascade_proof.stays_no_hotter(
    after.supply.breakers,
    loads_of(after),
    breakers,
    loads_of(before),
    elapsed,
    ticks,
  )
}

proof fn follower_is_no_heavier(before: Rack, after: Rack, start: [Breaker], index: Int) {
  require only_follows(before, after, 0), 0 <= index < before.machines.size
  require is_no_hotter(after.supply.breakers, start)
  require every at, was in before.supply.breakers {
    if was.is_tripped { start[at].is_tripped }
  }

  claim is_no_heavier(loads_of(after)[index], loads_of(before)[index], start)

  live_cords_are_closed(before, index)
  live_cords_are_closed(after, index)

  prove every at, breaker in start {
    if not breaker.is_tripped {
      (loads_of(after)[index].a is some(a) and a == at)
          == (loads_of(before)[index].a is some(a) and a == at)
        and (loads_of(after)[index].b is some(b) and b == at)
          == (loads_of(before)[index].b is some(b) and b == at)
    }
  } by {
    cord_is_at(before, index, at)
    cord_is_at(after, index, at)
  }
}

pub proof fn reset_is_safe(before: Rack, after: Rack) {
  require only_follows(before, after, 0),
    is_no_hotter(after.supply.breakers, before.supply.breakers)
  claim if outlasts(before, before.surge_left()) { outlasts(after, after.surge_left()) }

  if outlasts(before, before.surge_left()) {
    outlasts_less(before, after.surge_left(), before.surge_left())
    following_is_safe(before, after, 0)
  }
}

// This is a tick up to the point where it may start a machine.
pub proof fn heating_is_safe(before: Rack, after: Rack) {
  require only_follows(before, after, 1)
  require every at, was in before.supply.breakers {
    has_heated(was, after.supply.breakers[at], before.breaker_ma(was.id))
  }

  claim if is_safe(before) {
    outlasts(after, after.surge_left()) and stops_no_protected(before.machines, after.machines)
  }

  if is_safe(before) {
    if before.surge_left() == 0 {
      steady_load_outlasts(before, after.surge_left() + 1)
    } else {
      outlasts_less(before, after.surge_left() + 1, before.surge_left())
    }

    breakers = before.supply.breakers
    prove every at, breaker in played_out(breakers, loads_of(before), 1) {
      breaker == after.supply.breakers[at]
    } by {
      current_is_metered(before, at)
    }

    following_is_safe(before, after, 1)
  }
}
