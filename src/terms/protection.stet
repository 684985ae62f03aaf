// **Protection.** What it means for a step to stop a protected machine, and for a rack to be safe.
import ../loads { Load }
import ../machine { Machine }
import ../rack { Rack }
import ./capacity { either_strip_can_carry }
import ./cascade { has_lost_power, loads_of, loads_once_started, played_out }

pub spec fn stops_no_protected(before: [Machine], after: [Machine]) -> Bool {
  after.size == before.size and every at, was in before {
    after[at].listing == was.listing
      and if was.listing.is_protected and was.has_started() { after[at].has_started() }
  }
}

// Whether giving the machines new loads would make a protected one lose its last live cord within
// some ticks, when it wouldn't otherwise.
pub spec fn would_stop(rack: Rack, after: [Load], ticks: Int) -> Bool {
  opaque

  if after.size != rack.machines.size { return false }
  breakers = rack.supply.breakers
  before = loads_of(rack)
  any at, machine in rack.machines {
    machine.listing.is_protected
      and has_lost_power(after[at], played_out(breakers, after, ticks))
      and not has_lost_power(before[at], played_out(breakers, before, ticks))
  }
}

// Whether starting this machine now would stop a protected one.
pub spec fn is_held(rack: Rack, index: Int) -> Bool {
  if not (0 <= index < rack.machines.size) { return false }
  started = rack.machines[index].started(rack.supply)
  would_stop(rack, loads_once_started(rack, index), started.surge_left)
}

// Whether a surge is under way, and would stop a protected machine if the loads became these.
pub spec fn are_unsafe_loads(rack: Rack, loads: [Load]) -> Bool {
  rack.surge_left() > 0 and would_stop(rack, loads, rack.surge_left())
}

// The load fits, and any surge that's under way will end without stopping a protected machine. A
// new rack is safe, and only a drill can change that.
pub spec fn is_safe(rack: Rack) -> Bool {
  either_strip_can_carry(rack.supply, rack.machines) and outlasts(rack, rack.surge_left())
}

// Whether every protected machine would keep its power for some ticks, at the present draws.
pub spec fn outlasts(rack: Rack, ticks: Int) -> Bool {
  opaque

  loads = loads_of(rack)
  every at, machine in rack.machines {
    if machine.listing.is_protected {
      not has_lost_power(loads[at], played_out(rack.supply.breakers, loads, ticks))
    }
  }
}
