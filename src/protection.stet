// The terms for claims that a surge stops no protected machine.
import ./breaker { Breaker, max_outlets }
import ./cascade { current, has_lost_power, ma_through, played_out }
import ./loads { Load, load_of }
import ./machine { Machine }
import ./rack { Rack }
import ./units { max_draw_ma }
import ./wiring

pub spec fn loads_of(rack: Rack) -> [Load] {
  rack.machines.map(machine => load_of(machine, rack.supply.breakers))
}

// Whether giving one machine a new load would make a protected one lose its last live cord within
// some ticks, when it wouldn't otherwise.
pub spec fn would_stop(rack: Rack, index: Int, load: Load, ticks: Int) -> Bool {
  opaque

  if not (0 <= index < rack.machines.size) { return false }
  breakers = rack.supply.breakers
  before = loads_of(rack)
  after = before.with_item_at(index, load)
  any at, machine in rack.machines {
    machine.listing.is_protected
      and has_lost_power(after[at], played_out(breakers, after, ticks))
      and not has_lost_power(before[at], played_out(breakers, before, ticks))
  }
}

// Whether starting this machine now would stop a protected one.
pub spec fn is_held(rack: Rack, index: Int) -> Bool {
  if not (0 <= index < rack.machines.size) { return false }
  started = rack.machines[index].started(rack.supply)
  would_stop(rack, index, load_of(started, rack.supply.breakers), started.surge_left)
}

// Whether a surge is under way, and would stop a protected machine if this one changed.
pub spec fn is_unsafe_change(rack: Rack, index: Int, changed: Machine) -> Bool {
  rack.surge_left() > 0
    and would_stop(rack, index, load_of(changed, rack.supply.breakers), rack.surge_left())
}

// ## Lemmas

pub proof fn loads_are_limited(rack: Rack) {
  claim every breakers: List<Breaker> {
    every at: Int {
      current(loads_of(rack), breakers, at) <= max_outlets * max_draw_ma
    }
  } by {
    current_is_limited(rack, breakers, at)
  }
}

proof fn current_is_limited(rack: Rack, breakers: [Breaker], at: Int) {
  spec loads = loads_of(rack)
  claim current(loads, breakers, at) <= max_outlets * max_draw_ma

  if 0 <= at < rack.supply.breakers.size {
    id = rack.supply.breakers[at].id
    wiring.breaker_current_is_limited(rack.supply.breakers, rack.machines, id)
    prove every i, machine in rack.machines {
      ma_through(loads[i], breakers, at)
        <= if machine.cord_under(id) is none { 0 } else { max_draw_ma }
    }

    prove current(loads, breakers, at)
      <= rack.machines.sum(machine => if machine.cord_under(id) is none { 0 } else { max_draw_ma })
  }
}
