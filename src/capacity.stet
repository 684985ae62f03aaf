// Whether each strip could carry the steady load alone.
//
// A machine's *room* is its whole steady draw. That's kept for it on both feeds, and on each
// breaker where it's switched on, whether or not it has started.
import ./ids { BreakerId, Side, Target }
import ./machine { Machine }
import ./supply { Supply }

pub type Part = feed(Side) | breaker(BreakerId)

// A part of a strip that would be overloaded if the other strip failed.
pub data Shortfall { part: Part, room_ma: Int, limit_ma: Int }

// Each feed covers every machine that's switched on, and each breaker covers the whole draw of
// every machine that's switched on under it.
pub spec fn either_strip_can_carry(supply: Supply, machines: [Machine]) -> Bool {
  machines.sum(machine => room_on_a_feed(machine))
      <= min(supply.feed_a.capacity_ma, supply.feed_b.capacity_ma)
    and every breaker in supply.breakers {
      machines.sum(machine => room_on_breaker(machine, breaker.id)) <= breaker.rating_ma
    }
}

pub spec fn room_on_a_feed(machine: Machine) -> Int {
  is_on =
    (machine.a is some(a) and a.state is not :off) or (machine.b is some(b) and b.state is not :off)
  if is_on { machine.listing.steady_ma + machine.extra_ma } else { 0 }
}

pub spec fn room_on_breaker(machine: Machine, breaker: BreakerId) -> Int {
  slot = if breaker.side is :a { machine.a } else { machine.b }
  is_on = slot is some(cord) and cord.outlet.breaker == breaker and cord.state is not :off
  if is_on { machine.listing.steady_ma + machine.extra_ma } else { 0 }
}

// Whether there's room to have every outlet in a target switched on.
pub spec fn has_room_for(supply: Supply, machines: [Machine], target: Target) -> Bool {
  rack_ma = machines.sum(each => {
    is_named = each.state_in(target) is not none
    if is_named { each.listing.steady_ma + each.extra_ma } else { room_on_a_feed(each) }
  })

  rack_ma <= min(supply.feed_a.capacity_ma, supply.feed_b.capacity_ma)
    and every breaker in supply.breakers {
      machines.sum(each => room_once_on(each, breaker.id, target)) <= breaker.rating_ma
    }
}

spec fn room_once_on(machine: Machine, breaker: BreakerId, target: Target) -> Int {
  is_named = machine.cord_under(breaker) is some(cord) and target.covers(cord.outlet)
  if is_named {
    machine.listing.steady_ma + machine.extra_ma
  } else {
    room_on_breaker(machine, breaker)
  }
}

// Unless a machine is surging, a breaker carries no more than it has been given room for, whichever
// feeds are up. The room that's kept for a machine which hasn't started is spare.
pub proof fn current_is_within_room(machines: [Machine], breaker: BreakerId) {
  require every machine in machines { not machine.is_surging() }

  spec ma = machines.sum(each => each.ma_through(breaker))
  spec room_ma = machines.sum(each => room_on_breaker(each, breaker))
  claim ma <= room_ma
  claim every machine in machines {
    if not machine.has_started() { ma + room_on_breaker(machine, breaker) <= room_ma }
  }
}

pub fn find_shortfall(supply: Supply, machines: [Machine]) -> Shortfall? {
  claim (result is none) == either_strip_can_carry(supply, machines)

  rack_ma = feed_room_ma(machines)
  side: Side = if supply.feed_a.capacity_ma <= supply.feed_b.capacity_ma { :a } else { :b }
  capacity_ma = supply.feed(side).capacity_ma
  if rack_ma > capacity_ma {
    return Shortfall { part: :feed(side), room_ma: rack_ma, limit_ma: capacity_ma }
  }

  for breaker in supply.breakers {
    room_ma = breaker_room_ma(machines, breaker.id)
    if room_ma > breaker.rating_ma {
      return Shortfall { part: :breaker(breaker.id), room_ma, limit_ma: breaker.rating_ma }
    }
  }

  none
}

// The room that's kept on each feed.
pub fn feed_room_ma(machines: [Machine]) -> Int {
  claim result == machines.sum(machine => room_on_a_feed(machine))

  machines.sum(machine => if machine.is_switched_on() { Int(machine.steady_ma()) } else { 0 })
}

// The room that's kept on a breaker.
pub fn breaker_room_ma(machines: [Machine], breaker: BreakerId) -> Int {
  claim result == machines.sum(machine => room_on_breaker(machine, breaker))

  machines.sum(machine => {
    is_on = machine.cord_under(breaker) is some(cord) and cord.state is not :off
    if is_on { Int(machine.steady_ma()) } else { 0 }
  })
}
