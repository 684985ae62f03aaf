// **Protection.** What it means for a step to stop a protected machine, and for a rack to be safe.
import ../loads { Load }
import ../rack { Rack }
import ./cascade { has_lost_power, loads_of, loads_once_started, played_out }

// Whether giving the machines new loads would make a protected one lose its last live cord within
// some ticks, when it wouldn't otherwise.
pub spec fn would_stop(rack: Rack, after: [Load], ticks: Int) -> Bool {
  opaque

  if after.size != rack.machines.size { return false }
  breakers = rack.supply.breakers
  before = loads_of(rack)
  any at, machine in rack.machines {
    machine.listing.is_protected
      and has_lost_power(after[at], played_out(breakers, after, ticks))
      and not has_lost_power(before[at], played_out(breakers, before, ticks))
  }
}

// Whether starting this machine now would stop a protected one.
pub spec fn is_held(rack: Rack, index: Int) -> Bool {
  if not (0 <= index < rack.machines.size) { return false }
  started = rack.machines[index].started(rack.supply)
  would_stop(rack, loads_once_started(rack, index), started.surge_left)
}

// Whether a surge is under way, and would stop a protected machine if the loads became these.
pub spec fn are_unsafe_loads(rack: Rack, loads: [Load]) -> Bool {
  rack.surge_left() > 0 and would_stop(rack, loads, rack.surge_left())
}
