// The terms for claims about which outlets are switched on.
import ./ids { OutletId, Target }
import ./loads { Load, load_of }
import ./machine { Cord, Machine }
import ./rack { Rack }
import ./terms/capacity { either_strip_can_carry, has_room_for }
import ./terms/cascade { loads_with }
import ./terms/protection { are_unsafe_loads }
import ./terms/wiring { is_outlet, keeps_machines }

pub spec fn is_on(rack: Rack, outlet: OutletId) -> Bool {
  rack.empty_outlets_on.has(outlet)
    or any machine in rack.machines { is_on_at(machine.a, outlet) or is_on_at(machine.b, outlet) }
}

spec fn is_on_at(slot: Cord?, outlet: OutletId) -> Bool {
  slot is some(cord) and cord.outlet == outlet and cord.state is not :off
}

pub spec fn has_target(rack: Rack, target: Target) -> Bool {
  match target {
    :strip(_) => true
    :breaker(id) => any breaker in rack.supply.breakers { breaker.id == id }
    :outlet(id) => is_outlet(id, rack.supply.breakers)
  }
}

// Even in a drill, machines' outlets are switched on exactly when there's room for them all, and
// the surge under way wouldn't then stop a protected machine.
pub spec fn may_switch_on(rack: Rack, target: Target) -> Bool {
  has_target(rack, target)
    and if (any machine in rack.machines { machine.state_in(target) == :off }) {
      has_room_for(rack.supply, rack.machines, target)
        and not are_unsafe_loads(rack, loads_once_on(rack, target))
    }
}

pub spec fn loads_once_on(rack: Rack, target: Target) -> [Load] {
  rack.machines.map(was => {
    is_off = was.state_in(target) == :off
    now = if is_off { was.switched_on(target.side(), rack.supply) } else { was }
    load_of(now, rack.supply.breakers)
  })
}

// Any outlets can be switched off, unless one is a protected machine's last live cord, or the surge
// under way would then stop a protected machine.
pub spec fn may_switch_off(rack: Rack, target: Target) -> Bool {
  has_target(rack, target)
    and if (any machine in rack.machines { machine.is_switched_on_in(target) }) {
      not cuts_protected(rack, target) and not are_unsafe_loads(rack, loads_once_off(rack, target))
    }
}

pub spec fn loads_once_off(rack: Rack, target: Target) -> [Load] {
  rack.machines.map(was => {
    now = if was.is_switched_on_in(target) { was.switched_off(target.side()) } else { was }
    load_of(now, rack.supply.breakers)
  })
}

pub spec fn cuts_protected(rack: Rack, target: Target) -> Bool {
  any machine in rack.machines {
    machine.listing.is_protected
      and machine.state_in(target) == :live
      and machine.state(target.side().twin()) is not :live
  }
}

pub spec fn has_same_switches(was: Machine, now: Machine) -> Bool {
  (now.state(:a) is :off) == (was.state(:a) is :off)
    and (now.state(:b) is :off) == (was.state(:b) is :off)
}

pub spec fn switches_nothing(before: Rack, after: Rack) -> Bool {
  identical(after.empty_outlets_on, before.empty_outlets_on)
    and after.machines.size == before.machines.size
    and every at, was in before.machines { has_same_switches(was, after.machines[at]) }
}

// Every outlet in the target is switched as asked, and every other keeps its switch and its power.
// This doesn't call `covers`, so that a slip there would break the proof.
pub spec fn only_switches(before: Rack, after: Rack, target: Target, to_on: Bool) -> Bool {
  after.supply == before.supply
    and (every outlet: OutletId {
      is_named = target == :outlet(outlet)
        or target == :breaker(outlet.breaker)
        or target == :strip(outlet.breaker.side)
      if is_named and is_outlet(outlet, before.supply.breakers) {
        is_on(after, outlet) == to_on
      } else {
        is_on(after, outlet) == is_on(before, outlet)
      }
    })
    and only_switches_cords(before.machines, after.machines, target, to_on)
}

// Each cord in the target is switched as asked, and its twin is left alone. A machine with no
// switch to move is just as it was.
pub spec fn only_switches_cords(
  before: [Machine],
  after: [Machine],
  target: Target,
  to_on: Bool,
) -> Bool {
  side = target.side()
  keeps_machines(before, after) and every at, was in before {
    now = after[at]
    if was.state_in(target) is some(state) and (state is not :off) != to_on {
      (now.state(side) is not :off) == to_on
        and now.cord(side.twin()) == was.cord(side.twin())
        and now.extra_ma == was.extra_ma
    } else {
      now == was
    }
  }
}

// An outlet's switch is kept either with its cord or among the empty outlets.
pub proof fn switches_every_outlet(before: Rack, after: Rack, target: Target, to_on: Bool) {
  require after.supply == before.supply
  require only_switches_cords(before.machines, after.machines, target, to_on)
  require every outlet: OutletId {
    is_named = target.covers(outlet) and is_outlet(outlet, before.supply.breakers)
    after.empty_outlets_on.has(outlet)
      == if is_named {
        to_on and before.index_at(outlet) is none
      } else {
        before.empty_outlets_on.has(outlet)
      }
  }

  claim only_switches(before, after, target, to_on)
}

// ## Machines by name

spec fn has_every_cord_on(machine: Machine) -> Bool {
  (if machine.a is some(a) { a.state is not :off })
    and (if machine.b is some(b) { b.state is not :off })
}

// Machines can be started together if that moves no switch, or else if there's room for them all
// and the surge under way wouldn't then stop a protected machine.
pub spec fn may_start(rack: Rack, group: Set<Size>) -> Bool {
  proposed = rack.machines_after_start(group)
  (every at, machine in rack.machines {
    if group.has(at) { has_every_cord_on(machine) }
  })
    or (either_strip_can_carry(rack.supply, proposed)
      and not are_unsafe_loads(rack, loads_with(rack, proposed)))
}

// These machines have every cord switched on, and all else is just as it was.
pub spec fn only_starts(before: Rack, after: Rack, group: Set<Size>) -> Bool {
  only_changes_machines(before, after) and every at, was in before.machines {
    if group.has(at) { has_every_cord_on(after.machines[at]) } else { after.machines[at] == was }
  }
}

// Any machine can be stopped, unless it has started and is protected or listed by one that has.
pub spec fn may_stop(rack: Rack, index: Size) -> Bool {
  index < rack.machines.size
    and if rack.machines[index].has_started() {
      not rack.machines[index].listing.is_protected and every other in rack.machines {
        not (other.has_started() and other.listing.needs.has(index))
      }
    }
}

// This machine has every cord switched off, and all else is just as it was.
pub spec fn only_stops(before: Rack, after: Rack, index: Size) -> Bool {
  only_changes_one(before, after, index) and not after.machines[index].is_switched_on()
}

pub spec fn only_changes_one(before: Rack, after: Rack, index: Size) -> Bool {
  index < before.machines.size
    and only_changes_machines(before, after)
    and every at, was in before.machines {
      if at != index { after.machines[at] == was }
    }
}

spec fn only_changes_machines(before: Rack, after: Rack) -> Bool {
  after.supply == before.supply
    and identical(after.empty_outlets_on, before.empty_outlets_on)
    and after.machines.size == before.machines.size
}
