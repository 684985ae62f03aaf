// For each command, `may_…` says when it's accepted, and `only_…` says all that it then does.
import ../ids { BreakerId, OutletId, Target }
import ../loads { Load, load_of }
import ../machine { Machine }
import ../rack { Rack }
import ../units { promised_tick_ms }
import ./capacity { either_strip_can_carry, has_room_for }
import ./cascade { loads_with }
import ./protection { are_unsafe_loads }
import ./switches { is_on, only_switches_cords, switches_nothing }
import ./wiring { is_outlet }

// ## on and off

// Even in a drill, machines' outlets are switched on exactly when there's room for them all, and
// the surge under way wouldn't then stop a protected machine.
pub spec fn may_switch_on(rack: Rack, target: Target) -> Bool {
  has_target(rack, target)
    and if (any machine in rack.machines { machine.state_in(target) == :off }) {
      has_room_for(rack.supply, rack.machines, target)
        and not are_unsafe_loads(rack, loads_once_on(rack, target))
    }
}

pub spec fn loads_once_on(rack: Rack, target: Target) -> [Load] {
  rack.machines.map(was => {
    is_off = was.state_in(target) == :off
    now = if is_off { was.switched_on(target.side(), rack.supply) } else { was }
    load_of(now, rack.supply.breakers)
  })
}

// Any outlets can be switched off, unless one is a protected machine's last live cord, or the surge
// under way would then stop a protected machine.
pub spec fn may_switch_off(rack: Rack, target: Target) -> Bool {
  has_target(rack, target)
    and if (any machine in rack.machines { machine.is_switched_on_in(target) }) {
      not cuts_protected(rack, target) and not are_unsafe_loads(rack, loads_once_off(rack, target))
    }
}

pub spec fn loads_once_off(rack: Rack, target: Target) -> [Load] {
  rack.machines.map(was => {
    now = if was.is_switched_on_in(target) { was.switched_off(target.side()) } else { was }
    load_of(now, rack.supply.breakers)
  })
}

pub spec fn cuts_protected(rack: Rack, target: Target) -> Bool {
  any machine in rack.machines {
    machine.listing.is_protected
      and machine.state_in(target) == :live
      and machine.state(target.side().twin()) is not :live
  }
}

pub spec fn has_target(rack: Rack, target: Target) -> Bool {
  match target {
    :strip(_) => true
    :breaker(id) => any breaker in rack.supply.breakers { breaker.id == id }
    :outlet(id) => is_outlet(id, rack.supply.breakers)
  }
}

// Every outlet in the target is switched as asked, and every other keeps its switch and its power.
// This doesn't call `covers`, so that a slip there would break the proof.
pub spec fn only_switches(before: Rack, after: Rack, target: Target, to_on: Bool) -> Bool {
  after.supply == before.supply
    and (every outlet: OutletId {
      is_named = target == :outlet(outlet)
        or target == :breaker(outlet.breaker)
        or target == :strip(outlet.breaker.side)
      if is_named and is_outlet(outlet, before.supply.breakers) {
        is_on(after, outlet) == to_on
      } else {
        is_on(after, outlet) == is_on(before, outlet)
      }
    })
    and only_switches_cords(before.machines, after.machines, target, to_on)
}

// ## start

// Machines can be started together if that moves no switch, or else if there's room for them all
// and the surge under way wouldn't then stop a protected machine.
pub spec fn may_start(rack: Rack, group: Set<Size>) -> Bool {
  proposed = rack.machines_after_start(group)
  (every at, machine in rack.machines {
    if group.has(at) { has_every_cord_on(machine) }
  })
    or (either_strip_can_carry(rack.supply, proposed)
      and not are_unsafe_loads(rack, loads_with(rack, proposed)))
}

// These machines have every cord switched on, and all else is just as it was.
pub spec fn only_starts(before: Rack, after: Rack, group: Set<Size>) -> Bool {
  only_changes_machines(before, after) and every at, was in before.machines {
    if group.has(at) { has_every_cord_on(after.machines[at]) } else { after.machines[at] == was }
  }
}

spec fn has_every_cord_on(machine: Machine) -> Bool {
  (if machine.a is some(a) { a.state is not :off })
    and (if machine.b is some(b) { b.state is not :off })
}

// ## stop

// Any machine can be stopped, unless it has started and is protected or listed by one that has.
pub spec fn may_stop(rack: Rack, index: Size) -> Bool {
  index < rack.machines.size
    and if rack.machines[index].has_started() {
      not rack.machines[index].listing.is_protected and every other in rack.machines {
        not (other.has_started() and other.listing.needs.has(index))
      }
    }
}

// This machine has every cord switched off, and all else is just as it was.
pub spec fn only_stops(before: Rack, after: Rack, index: Size) -> Bool {
  only_changes_one(before, after, index) and not after.machines[index].is_switched_on()
}

// ## cycle

pub spec fn may_cycle(rack: Rack, index: Size) -> Bool {
  may_stop(rack, index) and rack.machines[index].has_started()
}

// Not counting the next tick, this machine has the fewest ticks to wait that cover its pause. No
// switch has moved, so it keeps its room.
pub spec fn only_cycles(before: Rack, after: Rack, index: Size, pause_ms: Int) -> Bool {
  only_changes_one(before, after, index)
    and switches_nothing(before, after)
    and pause_ms
      <= (after.machines[index].pause_left - 1) * promised_tick_ms
      < pause_ms + promised_tick_ms
}

// ## reset

pub spec fn may_reset(rack: Rack, id: BreakerId) -> Bool {
  any breaker in rack.supply.breakers { breaker.id == id and not breaker.is_too_hot_to_reset() }
}

// Whether this breaker is closed, and every other is as tripped or as closed as it was.
pub spec fn only_closes(before: Rack, after: Rack, id: BreakerId) -> Bool {
  after.supply.breakers.size == before.supply.breakers.size
    and every at, was in before.supply.breakers {
      after.supply.breakers[at].is_tripped == (was.is_tripped and was.id != id)
    }
}

// ## overload

// Whether the named machine draws this much extra, and every other is just as it was.
pub spec fn only_overloads(before: Rack, after: Rack, name: Str, extra_ma: Int) -> Bool {
  after.supply == before.supply
    and after.machines.size == before.machines.size
    and every at, was in before.machines {
      now = after.machines[at]
      if was.listing.name == name { now.extra_ma == extra_ma } else { now == was }
    }
}

// ## What several commands leave alone

pub spec fn only_changes_one(before: Rack, after: Rack, index: Size) -> Bool {
  index < before.machines.size
    and only_changes_machines(before, after)
    and every at, was in before.machines {
      if at != index { after.machines[at] == was }
    }
}

spec fn only_changes_machines(before: Rack, after: Rack) -> Bool {
  after.supply == before.supply
    and identical(after.empty_outlets_on, before.empty_outlets_on)
    and after.machines.size == before.machines.size
}
