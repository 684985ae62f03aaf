// The two strips, as far as their outlets: the feed of each, and the breakers under it.
import ./breaker { Breaker }
import ./ids { BreakerId, OutletId, Side }
import ./units { Rating }
import ./terms/trips { has_carried, has_heated }

pub const max_breakers_per_strip = 16

pub data Feed { capacity_ma: Rating, is_up: Bool = true }

pub data Supply { feed_a: Feed, feed_b: Feed, breakers: List<Breaker> }

pub fn Supply.feed(self, side: Side) -> Feed {
  if side is :a { @feed_a } else { @feed_b }
}

pub fn Supply.breaker(self, id: BreakerId) -> Breaker? {
  @breakers.first_where(breaker => breaker.id == id)
}

pub fn Supply.has_outlet(self, id: OutletId) -> Bool {
  @breaker(id.breaker) is some(breaker) and 1 <= id.number <= breaker.outlet_count
}

// Whether power reaches the outlets under a breaker.
pub fn Supply.has_power(self, id: BreakerId) -> Bool {
  spec is_fed = if id.side is :a { @feed_a.is_up } else { @feed_b.is_up }
  claim result
    == (is_fed and every breaker in @breakers {
      if breaker.id == id { not breaker.is_tripped }
    })

  @feed(id.side).is_up and not @breakers.any(breaker => breaker.id == id and breaker.is_tripped)
}

// Has each breaker carry its current for one tick.
pub fn Supply.carry(edit self, currents: [Size]) {
  require currents.size == @breakers.size
  claim @feed_a == old @feed_a and @feed_b == old @feed_b and @breakers.size == old @breakers.size
  claim every at, was in old @breakers { has_carried(was, @breakers[at], currents[at]) }
  claim every at, was in old @breakers { has_heated(was, @breakers[at], currents[at]) }

  for at, edit breaker in @breakers { breaker.carry(currents[at]) }
}
