// The two strips, as far as their outlets: the feed of each, and the breakers under it.
import ./breaker { Breaker }
import ./ids { BreakerId, OutletId, Side }
import ./units { Rating }

pub data Feed { capacity_ma: Rating }

pub data Supply { feed_a: Feed, feed_b: Feed, breakers: List<Breaker> }

pub fn Supply.feed(self, side: Side) -> Feed {
  if side is :a { @feed_a } else { @feed_b }
}

pub fn Supply.breaker(self, id: BreakerId) -> Breaker? {
  @breakers.first_where(breaker => breaker.id == id)
}

pub fn Supply.has_outlet(self, id: OutletId) -> Bool {
  @breaker(id.breaker) is some(breaker) and 1 <= id.number <= breaker.outlet_count
}
