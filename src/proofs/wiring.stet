// **Wiring.** The outlets limit how much current a breaker can be given.
import ../breaker { Breaker, max_outlets }
import ../ids { BreakerId }
import ../machine { Machine }
import ../rack { Rack }
import ../units { max_draw_ma }
import ../terms/cascade { current, loads_with, ma_through }
import ../terms/wiring { is_well_wired, keeps_machines }

// A breaker has no more machines than outlets, so its current is far from overflowing when it's
// squared.
pub proof fn breaker_current_is_limited(breakers: [Breaker], machines: [Machine], id: BreakerId) {
  require is_well_wired(breakers, machines)
  claim machines.sum(machine => machine.ma_through(id)) <= max_outlets * max_draw_ma
  claim machines.sum(machine => if machine.cord_under(id) is none { 0 } else { max_draw_ma })
    <= max_outlets * max_draw_ma

  under = machines.filter(machine => machine.cord_under(id) is not none)
  pigeonhole_in_range(
    under,
    machine => machine.cord_under(id)?.outlet.number else 0,
    1,
    max_outlets + 1,  // Outlets count from 1, and the range leaves out its end.
  )
  prove machines.sum(machine => machine.ma_through(id)) <= max_draw_ma * under.size
}

pub proof fn loads_are_limited(rack: Rack, machines: [Machine]) {
  require keeps_machines(rack.machines, machines)
  claim every breakers: List<Breaker> {
    every at: Int {
      current(loads_with(rack, machines), breakers, at) <= max_outlets * max_draw_ma
    }
  } by {
    current_is_limited(rack, machines, breakers, at)
  }
}

proof fn current_is_limited(rack: Rack, machines: [Machine], breakers: [Breaker], at: Int) {
  require keeps_machines(rack.machines, machines)

  spec loads = loads_with(rack, machines)
  claim current(loads, breakers, at) <= max_outlets * max_draw_ma

  if 0 <= at < rack.supply.breakers.size {
    id = rack.supply.breakers[at].id
    breaker_current_is_limited(rack.supply.breakers, machines, id)
    prove every i, machine in machines {
      ma_through(loads[i], breakers, at)
        <= if machine.cord_under(id) is none { 0 } else { max_draw_ma }
    }

    prove current(loads, breakers, at)
      <= machines.sum(machine => if machine.cord_under(id) is none { 0 } else { max_draw_ma })
  }
}
