// **Switches.** Which outlets are switched on.
import ../ids { OutletId, Target }
import ../machine { Cord, Machine }
import ../rack { Rack }
import ./wiring { keeps_machines }

pub spec fn is_on(rack: Rack, outlet: OutletId) -> Bool {
  rack.empty_outlets_on.has(outlet)
    or any machine in rack.machines { is_on_at(machine.a, outlet) or is_on_at(machine.b, outlet) }
}

spec fn is_on_at(slot: Cord?, outlet: OutletId) -> Bool {
  slot is some(cord) and cord.outlet == outlet and cord.state is not :off
}

pub spec fn has_same_switches(was: Machine, now: Machine) -> Bool {
  (now.state(:a) is :off) == (was.state(:a) is :off)
    and (now.state(:b) is :off) == (was.state(:b) is :off)
}

pub spec fn switches_nothing(before: Rack, after: Rack) -> Bool {
  identical(after.empty_outlets_on, before.empty_outlets_on)
    and after.machines.size == before.machines.size
    and every at, was in before.machines { has_same_switches(was, after.machines[at]) }
}

// Each cord in the target is switched as asked, and its twin is left alone. A machine with no
// switch to move is just as it was.
pub spec fn only_switches_cords(
  before: [Machine],
  after: [Machine],
  target: Target,
  to_on: Bool,
) -> Bool {
  side = target.side()
  keeps_machines(before, after) and every at, was in before {
    now = after[at]
    if was.state_in(target) is some(state) and (state is not :off) != to_on {
      (now.state(side) is not :off) == to_on
        and now.cord(side.twin()) == was.cord(side.twin())
        and now.extra_ma == was.extra_ma
    } else {
      now == was
    }
  }
}
