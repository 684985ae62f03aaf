// Trips that follow from other trips, worked out a tick at a time. **Protection** and
// **Warm breakers** rest on this.
import ../breaker { Breaker, heated }
import ../loads { Load, load_of }
import ../machine { Machine }
import ../rack { Rack }
import ../units { max_draw_ma }

pub spec fn is_closed(position: Size?, breakers: [Breaker]) -> Bool {
  position is some(at) and at < breakers.size and not breakers[at].is_tripped
}

pub spec fn has_power(load: Load, breakers: [Breaker]) -> Bool {
  is_closed(load.a, breakers) or is_closed(load.b, breakers)
}

pub spec fn has_lost_power(load: Load, breakers: [Breaker]) -> Bool {
  (load.a is not none or load.b is not none) and not has_power(load, breakers)
}

// What one load draws through the breaker at this position.
pub spec fn ma_through(load: Load, breakers: [Breaker], at: Int) -> Int {
  (has_a, has_b) = (is_closed(load.a, breakers), is_closed(load.b, breakers))
  a_ma = if has_b { load.a_ma } else { load.a_ma + load.b_ma }
  b_ma = if has_a { load.b_ma } else { load.a_ma + load.b_ma }
  (if has_a and load.a is some(a) and a == at { a_ma } else { 0 })
    + (if has_b and load.b is some(b) and b == at { b_ma } else { 0 })
}

pub spec fn current(loads: [Load], breakers: [Breaker], at: Int) -> Int {
  claim result >= 0

  loads.sum(load => ma_through(load, breakers, at))
}

// The breakers after they've carried these loads for some ticks.
pub spec fn played_out(breakers: [Breaker], loads: [Load], ticks: Int) -> [Breaker] {
  claim result.size == breakers.size

  if ticks <= 0 { return breakers }
  last = played_out(breakers, loads, ticks - 1)
  range_list(0, last.size).map(at => heated(last[at], current(loads, last, at), 1))
}

// Whether the totals put the same current through each breaker as the loads, whichever have
// tripped.
pub spec fn stands_for(totals: [Load], loads: [Load]) -> Bool {
  (every breakers: List<Breaker> {
    every at: Int {
      current(totals, breakers, at) == current(loads, breakers, at)
    }
  })
    and every load in loads {
      any total in totals { total.a == load.a and total.b == load.b }
    }
}

pub spec fn is_under(load: Load, breaker_count: Int) -> Bool {
  (if load.a is some(a) { a < breaker_count }) and (if load.b is some(b) { b < breaker_count })
}

// A current this small can be squared.
pub spec fn is_limited(loads: [Load], machine_count: Int) -> Bool {
  every breakers: List<Breaker> {
    every at: Int { current(loads, breakers, at) <= machine_count * max_draw_ma }
  }
}

// ## A rack's loads

pub spec fn loads_of(rack: Rack) -> [Load] { loads_with(rack, rack.machines) }

// The loads that the rack would have, if its machines were like these.
pub spec fn loads_with(rack: Rack, machines: [Machine]) -> [Load] {
  machines.map(machine => load_of(machine, rack.supply.breakers))
}

// The loads that the rack would have, if this machine started now.
pub spec fn loads_once_started(rack: Rack, index: Int) -> [Load] {
  if not (0 <= index < rack.machines.size) { return loads_of(rack) }
  started = rack.machines[index].started(rack.supply)
  loads_of(rack).with_item_at(index, load_of(started, rack.supply.breakers))
}

// The breakers at the end of this machine's surge, if it started now.
pub spec fn played_out_from_start(rack: Rack, index: Int) -> [Breaker] {
  claim result.size == rack.supply.breakers.size

  if not (0 <= index < rack.machines.size) { return rack.supply.breakers }
  played_out(
    rack.supply.breakers,
    loads_once_started(rack, index),
    rack.machines[index].started(rack.supply).surge_left,
  )
}
