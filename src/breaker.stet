// A circuit breaker, which a group of outlets shares.
import ./ids { BreakerId }
import ./units { Rating }

pub type OutletCount = Int where 1 <= it <= 64

pub type Breaker {
  pub readonly id: BreakerId,
  pub readonly rating_ma: Rating,
  pub readonly outlet_count: OutletCount,
}

pub fn Breaker.new(id: BreakerId, rating_ma: Rating, outlet_count: OutletCount) -> Breaker {
  Breaker { id, rating_ma, outlet_count }
}
