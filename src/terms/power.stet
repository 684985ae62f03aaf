// **Power.** Which cords are live.
import ../machine { Cord, Machine }
import ../rack { Rack }
import ../supply { Supply }
import ./switches { has_same_switches }
import ./wiring { keeps_breakers, keeps_machines }

pub spec fn live_cords_have_power(machine: Machine, supply: Supply) -> Bool {
  (if machine.a is some(a) and a.state is :live { supply.has_power(a.outlet.breaker) })
    and (if machine.b is some(b) and b.state is :live { supply.has_power(b.outlet.breaker) })
}

pub spec fn uses_every_cord(machine: Machine, supply: Supply) -> Bool {
  if machine.has_started() {
    (if machine.a is some(a) and a.state is :waiting { not supply.has_power(a.outlet.breaker) })
      and (if machine.b is some(b) and b.state is :waiting {
        not supply.has_power(b.outlet.breaker)
      })
  }
}

// Whether a cord that was live still is, unless its power has gone.
pub spec fn stays_live_with_power(was: Cord?, now: Cord?, supply: Supply) -> Bool {
  if was is some(cord) and cord.state is :live and supply.has_power(cord.outlet.breaker) {
    now == was
  }
}

// The same, for every cord in the rack.
pub spec fn only_cuts_unpowered(before: [Machine], after: Rack) -> Bool {
  after.machines.size == before.size and every at, was in before {
    stays_live_with_power(was.a, after.machines[at].a, after.supply)
      and stays_live_with_power(was.b, after.machines[at].b, after.supply)
  }
}

// Whether each machine would be doing what it is now, though it may have gained a cord.
pub spec fn only_adds_cords(rack: Rack, proposed: [Machine]) -> Bool {
  keeps_machines(rack.machines, proposed) and every at, was in rack.machines {
    now = proposed[at]
    now.has_started() == was.has_started()
      and now.surge_left <= was.surge_left
      and now.pause_left == was.pause_left
      and now.extra_ma == was.extra_ma
      and live_cords_have_power(now, rack.supply)
      and uses_every_cord(now, rack.supply)
      and if was.is_switched_on() { now.is_switched_on() }
  }
}

// Whether the machines have only followed the supply, for no time or for one tick.
pub spec fn only_follows(before: Rack, after: Rack, elapsed: Int) -> Bool {
  keeps_machines(before.machines, after.machines)
    and keeps_breakers(before.supply.breakers, after.supply.breakers)
    and after.supply.feed_a == before.supply.feed_a
    and after.supply.feed_b == before.supply.feed_b
    and every at, was in before.machines {
      now = after.machines[at]
      now.extra_ma == was.extra_ma
        and now.surge_left <= max(was.surge_left - elapsed, 0)
        and has_same_switches(was, now)
        and stays_live_with_power(was.a, now.a, after.supply)
        and stays_live_with_power(was.b, now.b, after.supply)
        and if now.has_started() { was.has_started() }
    }
}
