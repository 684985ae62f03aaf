// **Capacity.** What it means for the load to fit.
import ../ids { BreakerId, Target }
import ../machine { Machine }
import ../rack { Rack }
import ../supply { Supply }
import ./surges { starts_nothing }

// Each feed covers every machine that's switched on, and each breaker covers the whole draw of
// every machine that's switched on under it.
pub spec fn either_strip_can_carry(supply: Supply, machines: [Machine]) -> Bool {
  machines.sum(machine => room_on_a_feed(machine))
      <= min(supply.feed_a.capacity_ma, supply.feed_b.capacity_ma)
    and every breaker in supply.breakers {
      machines.sum(machine => room_on_breaker(machine, breaker.id)) <= breaker.rating_ma
    }
}

pub spec fn room_on_a_feed(machine: Machine) -> Int {
  is_on =
    (machine.a is some(a) and a.state is not :off) or (machine.b is some(b) and b.state is not :off)
  if is_on { machine.listing.steady_ma + machine.extra_ma } else { 0 }
}

pub spec fn room_on_breaker(machine: Machine, breaker: BreakerId) -> Int {
  slot = if breaker.side is :a { machine.a } else { machine.b }
  is_on = slot is some(cord) and cord.outlet.breaker == breaker and cord.state is not :off
  if is_on { machine.listing.steady_ma + machine.extra_ma } else { 0 }
}

// Whether there's room to have every outlet in a target switched on.
pub spec fn has_room_for(supply: Supply, machines: [Machine], target: Target) -> Bool {
  rack_ma = machines.sum(each => {
    is_named = each.state_in(target) is not none
    if is_named { each.listing.steady_ma + each.extra_ma } else { room_on_a_feed(each) }
  })

  rack_ma <= min(supply.feed_a.capacity_ma, supply.feed_b.capacity_ma)
    and every breaker in supply.breakers {
      machines.sum(each => room_once_on(each, breaker.id, target)) <= breaker.rating_ma
    }
}

spec fn room_once_on(machine: Machine, breaker: BreakerId, target: Target) -> Int {
  is_named = machine.cord_under(breaker) is some(cord) and target.covers(cord.outlet)
  if is_named {
    machine.listing.steady_ma + machine.extra_ma
  } else {
    room_on_breaker(machine, breaker)
  }
}

// Whether the load fits and no machine is surging.
pub spec fn is_steady(rack: Rack) -> Bool {
  either_strip_can_carry(rack.supply, rack.machines)
    and every machine in rack.machines { not machine.is_surging() }
}

// ## A tick

pub spec fn only_starts_with_room(before: Rack, after: Rack) -> Bool {
  if not starts_nothing(before.machines, after.machines) {
    either_strip_can_carry(after.supply, after.machines)
  }
}

// This is what the capacity rule is for. It holds even with a feed down.
pub spec fn steady_load_trips_nothing(before: Rack, after: Rack) -> Bool {
  after.supply.breakers.size == before.supply.breakers.size
    and if is_steady(before) {
      every at, was in before.supply.breakers {
        before.breaker_ma(was.id) <= was.rating_ma
          and after.supply.breakers[at].is_tripped == was.is_tripped
      }
    }
}
