// What the strips' meters show.
import ./breaker { Breaker }
import ./ids { OutletId }
import ./machine { CordState, Machine, Name }
import ./rack { Rack, Refusal }

pub type OutletState = off | waiting | on | unpowered

pub data OutletReading { id: OutletId, state: OutletState, ma: Int, machine: Name? }

pub type BreakerReading { pub readonly ma: Int, pub readonly outlets: List<OutletReading> }
  // **Sums.** A breaker's milliamps equal the sum of its outlets.
  claim @ma == @outlets.sum(outlet => outlet.ma)

pub fn read_outlet(rack: Rack, id: OutletId) -> OutletReading fails Refusal {
  if not rack.supply.has_outlet(id) { fail Refusal.no_such_outlet }
  index = rack.index_at(id) else return read_empty_outlet(rack, id)
  read_cord(rack, rack.machines[index], id)
}

// The breaker has a meter of its own, which doesn't add up the outlets' readings.
pub fn read_breaker(rack: Rack, breaker: Breaker) -> BreakerReading {
  claim result.ma == rack.breaker_ma(breaker.id)

  ma = rack.breaker_ma(breaker.id)
  var outlets = List<OutletReading>()
  for at, machine in rack.machines {
    invariant outlets.sum(outlet => outlet.ma)
      == rack.machines[..at].sum(each => each.ma_through(breaker.id))

    if machine.cord_under(breaker.id) is some(cord) {
      outlets.push(read_cord(rack, machine, cord.outlet))
    }
  }

  for number in 1..breaker.outlet_count + 1 {
    invariant outlets.sum(outlet => outlet.ma) == ma

    id = OutletId { breaker: breaker.id, number }
    if not outlets.any(outlet => outlet.id == id) { outlets.push(read_empty_outlet(rack, id)) }
  }

  outlets.sort_by(outlet => outlet.id.number)
  BreakerReading { ma, outlets }
}

fn read_cord(rack: Rack, machine: Machine, id: OutletId) -> OutletReading {
  side = id.breaker.side
  state = outlet_state(machine.state(side), rack.supply.has_power(id.breaker))
  OutletReading { id, state, ma: machine.ma_from(side), machine: machine.listing.name }
}

fn read_empty_outlet(rack: Rack, id: OutletId) -> OutletReading {
  switch: CordState = if rack.empty_outlets_on.has(id) { :live } else { :off }
  state = outlet_state(switch, rack.supply.has_power(id.breaker))
  OutletReading { id, state, ma: 0, machine: none }
}

table outlet_state(switch: CordState, has_power: Bool) -> OutletState {
  :off     | _     => :off
  _        | false => :unpowered
  :waiting | true  => :waiting
  :live    | true  => :on
}
