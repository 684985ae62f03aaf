// The terms for claims that a surge stops no protected machine.
import ./breaker { Breaker, max_outlets }
import ./cascade { current, has_lost_power, ma_through, played_out }
import ./loads { Load, load_of }
import ./machine { Machine }
import ./rack { Rack }
import ./units { max_draw_ma }
import ./wiring { keeps_machines }

pub spec fn loads_of(rack: Rack) -> [Load] { loads_with(rack, rack.machines) }

// The loads that the rack would have, if its machines were like these.
pub spec fn loads_with(rack: Rack, machines: [Machine]) -> [Load] {
  machines.map(machine => load_of(machine, rack.supply.breakers))
}

// Whether giving the machines new loads would make a protected one lose its last live cord within
// some ticks, when it wouldn't otherwise.
pub spec fn would_stop(rack: Rack, after: [Load], ticks: Int) -> Bool {
  opaque

  if after.size != rack.machines.size { return false }
  breakers = rack.supply.breakers
  before = loads_of(rack)
  any at, machine in rack.machines {
    machine.listing.is_protected
      and has_lost_power(after[at], played_out(breakers, after, ticks))
      and not has_lost_power(before[at], played_out(breakers, before, ticks))
  }
}

// The loads that the rack would have, if this machine started now.
pub spec fn loads_once_started(rack: Rack, index: Int) -> [Load] {
  if not (0 <= index < rack.machines.size) { return loads_of(rack) }
  started = rack.machines[index].started(rack.supply)
  loads_of(rack).with_item_at(index, load_of(started, rack.supply.breakers))
}

// The breakers at the end of this machine's surge, if it started now.
pub spec fn played_out_from_start(rack: Rack, index: Int) -> [Breaker] {
  claim result.size == rack.supply.breakers.size

  if not (0 <= index < rack.machines.size) { return rack.supply.breakers }
  played_out(
    rack.supply.breakers,
    loads_once_started(rack, index),
    rack.machines[index].started(rack.supply).surge_left,
  )
}

// Whether starting this machine now would stop a protected one.
pub spec fn is_held(rack: Rack, index: Int) -> Bool {
  if not (0 <= index < rack.machines.size) { return false }
  started = rack.machines[index].started(rack.supply)
  would_stop(rack, loads_once_started(rack, index), started.surge_left)
}

// Whether a surge is under way, and would stop a protected machine if the loads became these.
pub spec fn are_unsafe_loads(rack: Rack, loads: [Load]) -> Bool {
  rack.surge_left() > 0 and would_stop(rack, loads, rack.surge_left())
}

// ## Lemmas

pub proof fn loads_are_limited(rack: Rack, machines: [Machine]) {
  require keeps_machines(rack.machines, machines)
  claim every breakers: List<Breaker> {
    every at: Int {
      current(loads_with(rack, machines), breakers, at) <= max_outlets * max_draw_ma
    }
  } by {
    current_is_limited(rack, machines, breakers, at)
  }
}

proof fn current_is_limited(rack: Rack, machines: [Machine], breakers: [Breaker], at: Int) {
  require keeps_machines(rack.machines, machines)

  spec loads = loads_with(rack, machines)
  claim current(loads, breakers, at) <= max_outlets * max_draw_ma

  if 0 <= at < rack.supply.breakers.size {
    id = rack.supply.breakers[at].id
    wiring.breaker_current_is_limited(rack.supply.breakers, machines, id)
    prove every i, machine in machines {
      ma_through(loads[i], breakers, at)
        <= if machine.cord_under(id) is none { 0 } else { max_draw_ma }
    }

    prove current(loads, breakers, at)
      <= machines.sum(machine => if machine.cord_under(id) is none { 0 } else { max_draw_ma })
  }
}
