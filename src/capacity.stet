// **Capacity.** Whether each strip could carry the steady load alone.
//
// A machine's *room* is its whole steady draw. That's kept for it on both feeds, and on each
// breaker where it's switched on, whether or not it has started.
import ./ids { BreakerId, Side }
import ./machine { Machine }
import ./supply { Supply }
import ./terms/capacity as capacity_terms {
  either_strip_can_carry, room_on_a_feed, room_on_breaker,
}

pub type Part = feed(Side) | breaker(BreakerId)

// A part of a strip that would be overloaded if the other strip failed.
pub data Shortfall { part: Part, room_ma: Int, limit_ma: Int }

pub fn find_shortfall(supply: Supply, machines: [Machine]) -> Shortfall? {
  claim (result is none) == either_strip_can_carry(supply, machines)

  rack_ma = feed_room_ma(machines)
  side: Side = if supply.feed_a.capacity_ma <= supply.feed_b.capacity_ma { :a } else { :b }
  capacity_ma = supply.feed(side).capacity_ma
  if rack_ma > capacity_ma {
    return Shortfall { part: :feed(side), room_ma: rack_ma, limit_ma: capacity_ma }
  }

  for breaker in supply.breakers {
    room_ma = breaker_room_ma(machines, breaker.id)
    if room_ma > breaker.rating_ma {
      return Shortfall { part: :breaker(breaker.id), room_ma, limit_ma: breaker.rating_ma }
    }
  }

  none
}

// The room that's kept on each feed.
pub fn feed_room_ma(machines: [Machine]) -> Int {
  claim result == machines.sum(machine => room_on_a_feed(machine))

  machines.sum(machine => if machine.is_switched_on() { Int(machine.steady_ma()) } else { 0 })
}

// The room that's kept on a breaker.
pub fn breaker_room_ma(machines: [Machine], breaker: BreakerId) -> Int {
  claim result == machines.sum(machine => room_on_breaker(machine, breaker))

  machines.sum(machine => {
    is_on = machine.cord_under(breaker) is some(cord) and cord.state is not :off
    if is_on { Int(machine.steady_ma()) } else { 0 }
  })
}
