// The commands that only read. Each returns the lines that come before its `OK`.
import ./breaker { Breaker }
import ./ids { BreakerId, OutletId, Side }
import ./machine { Machine }
import ./protocol { Query, Target }
import ./rack { Rack, Refusal }

pub fn run(rack: Rack, query: Query) -> Text fails Refusal {
  match query {
    :status(target) => status(rack, target)
    :machines => rack.machines.map(machine_line).join("")
  }
}

fn status(rack: Rack, target: Target) -> Text {
  match target {
    :rack => strip_lines(rack, :a) + strip_lines(rack, :b)
    :strip(side) => strip_lines(rack, side)
    :breaker(id) => breaker_lines(rack, rack.supply.breaker(id) else fail Refusal.no_such_breaker)
    :outlet(id) => {
      if not rack.supply.has_outlet(id) { fail Refusal.no_such_outlet }
      outlet_line(rack, id)
    }
  }
}

fn strip_lines(rack: Rack, side: Side) -> Text {
  var lines = "strip {side.name} capacity_ma={rack.supply.feed(side).capacity_ma}\n"
  for breaker in rack.supply.breakers {
    if breaker.id.side == side { lines += breaker_lines(rack, breaker) }
  }

  lines
}

fn breaker_lines(rack: Rack, breaker: Breaker) -> Text {
  var lines = "breaker {breaker.id} rating_ma={breaker.rating_ma}\n"
  for number in 1..=breaker.outlet_count {
    lines += outlet_line(rack, OutletId { breaker: breaker.id, number })
  }

  lines
}

fn outlet_line(rack: Rack, id: OutletId) -> Text {
  machine = rack.machine_at(id) else return "outlet {id}\n"
  "outlet {id} machine={machine.listing.name}\n"
}

fn machine_line(machine: Machine) -> Text {
  listing = machine.listing
  cords = Side.all.filter_map(side => machine.cord(side).map(cord => "{cord.outlet}"))
  "machine {listing.name} steady_ma={listing.steady_ma} protected={yes_or_no(listing.is_protected)}"
    + " cords={cords.join(",")}\n"
}

fn yes_or_no(is_so: Bool) -> Str {
  if is_so { "yes" } else { "no" }
}
