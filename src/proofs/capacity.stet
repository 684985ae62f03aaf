// **Capacity.** While the load fits and no machine is surging, every breaker is within its rating.
import ../ids { BreakerId }
import ../machine { Machine }
import ../rack { Rack }
import ../terms/capacity { is_steady, room_on_breaker }

// Unless a machine is surging, a breaker carries no more than it has been given room for, whichever
// feeds are up. The room that's kept for a machine which hasn't started is spare.
pub proof fn current_is_within_room(machines: [Machine], breaker: BreakerId) {
  require every machine in machines { not machine.is_surging() }

  spec ma = machines.sum(each => each.ma_through(breaker))
  spec room_ma = machines.sum(each => room_on_breaker(each, breaker))
  claim ma <= room_ma
  claim every machine in machines {
    if not machine.has_started() { ma + room_on_breaker(machine, breaker) <= room_ma }
  }
}

pub proof fn steady_load_is_within_ratings(rack: Rack) {
  claim every breaker in rack.supply.breakers {
    if is_steady(rack) {
      rack.machines.sum(each => each.ma_through(breaker.id)) <= breaker.rating_ma
    }
  } by {
    current_is_within_room(rack.machines, breaker.id)
  }
}
