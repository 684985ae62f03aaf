// What the strips' meters show.
import ./breaker { Breaker }
import ./ids { OutletId }
import ./machine { CordState, Machine, Name }
import ./rack { Rack, Refusal }
import ./terms/switches { is_on }
import ./terms/wiring { is_outlet }

pub type OutletState = off | waiting | on | unpowered

pub data OutletReading { id: OutletId, state: OutletState, ma: Int, machine: Name? }

pub type BreakerReading { pub readonly ma: Int, pub readonly outlets: List<OutletReading> }
  // **Sums.** A breaker's milliamps equal the sum of its outlets.
  claim @ma == @outlets.sum(outlet => outlet.ma)

pub fn read_outlet(rack: Rack, id: OutletId) -> OutletReading fails Refusal {
  claim succeeds == is_outlet(id, rack.supply.breakers)
  claim if succeeds {
    result.id == id and (result.state is not :off) == is_on(rack, id)
  }

  claim if succeeds and result.state is not :on { result.ma == 0 }

  if not rack.supply.has_outlet(id) { fail Refusal.no_such_outlet }
  index = rack.index_at(id) else return read_empty_outlet(rack, id)
  read_cord(rack, rack.machines[index], id)
}

// The breaker has a meter of its own, which doesn't add up the outlets' readings.
pub fn read_breaker(rack: Rack, breaker: Breaker) -> BreakerReading {
  proved require rack.supply.breakers.has(breaker)
  claim result.ma == rack.breaker_ma(breaker.id)

  // It lists each of its outlets once, in order, and each reads as it does when it's asked for
  // alone.
  claim result.outlets.size == breaker.outlet_count
  claim every at, outlet in result.outlets {
    outlet == read_outlet(rack, OutletId { breaker: breaker.id, number: at + 1 })
  }

  var outlets = List.filled_by(breaker.outlet_count, at => {
    read_empty_outlet(rack, OutletId { breaker: breaker.id, number: at + 1 })
  })

  for done, machine in rack.machines {
    invariant outlets.size == breaker.outlet_count
    invariant outlets.sum(outlet => outlet.ma)
      == rack.machines[..done].sum(each => each.ma_through(breaker.id))
    invariant every at, outlet in outlets {
      id = OutletId { breaker: breaker.id, number: at + 1 }
      if rack.index_at(id) is some(index) and index < done {
        outlet == read_cord(rack, rack.machines[index], id)
      } else {
        outlet == read_empty_outlet(rack, id)
      }
    }

    if machine.cord_under(breaker.id) is some(cord) {
      outlets[cord.outlet.number - 1] = read_cord(rack, machine, cord.outlet)
    }
  }

  BreakerReading { ma: rack.breaker_ma(breaker.id), outlets }
}

fn read_cord(rack: Rack, machine: Machine, id: OutletId) -> OutletReading {
  side = id.breaker.side
  state = outlet_state(machine.state(side), rack.supply.has_power(id.breaker))
  OutletReading { id, state, ma: machine.ma_from(side), machine: machine.listing.name }
}

fn read_empty_outlet(rack: Rack, id: OutletId) -> OutletReading {
  switch: CordState = if rack.empty_outlets_on.has(id) { :live } else { :off }
  state = outlet_state(switch, rack.supply.has_power(id.breaker))
  OutletReading { id, state, ma: 0, machine: none }
}

table outlet_state(switch: CordState, has_power: Bool) -> OutletState {
  :off     | _     => :off
  _        | false => :unpowered
  :waiting | true  => :waiting
  :live    | true  => :on
}
