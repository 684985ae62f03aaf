// The commands that only read. Each returns the lines that come before its `OK`.
import ./breaker { Breaker }
import ./ids { BreakerId, OutletId, Side }
import ./protocol { Query, Target }
import ./rack { Rack, Refusal }

pub fn run(rack: Rack, query: Query) -> Text fails Refusal {
  match query {
    :status(target) => status(rack, target)
  }
}

fn status(rack: Rack, target: Target) -> Text {
  match target {
    :rack => strip_lines(rack, :a) + strip_lines(rack, :b)
    :strip(side) => strip_lines(rack, side)
    :breaker(id) => breaker_lines(rack.supply.breaker(id) else fail Refusal.no_such_breaker)
    :outlet(id) => {
      if not rack.supply.has_outlet(id) { fail Refusal.no_such_outlet }
      outlet_line(id)
    }
  }
}

fn strip_lines(rack: Rack, side: Side) -> Text {
  var lines = "strip {side.name} capacity_ma={rack.supply.feed(side).capacity_ma}\n"
  for breaker in rack.supply.breakers {
    if breaker.id.side == side { lines += breaker_lines(breaker) }
  }

  lines
}

fn breaker_lines(breaker: Breaker) -> Text {
  var lines = "breaker {breaker.id} rating_ma={breaker.rating_ma}\n"
  for number in 1..=breaker.outlet_count {
    lines += outlet_line(OutletId { breaker: breaker.id, number })
  }

  lines
}

fn outlet_line(id: OutletId) -> Text { "outlet {id}\n" }
