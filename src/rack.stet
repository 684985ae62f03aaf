// The rack, and the rules for changing it. Nothing here waits or reads a clock.
import ./capacity { Shortfall, either_strip_can_carry }
import ./ids { BreakerId, OutletId, Side }
import ./machine { Machine, Name }
import ./supply { Supply }

pub type Rack {
  pub readonly supply: Supply,
  pub readonly machines: List<Machine>,
  // The outlets that are switched on with nothing plugged in. A machine's cord has its own state.
  pub readonly empty_outlets_on: Set<OutletId> = Set(),
}
  // **Capacity.** Either strip could carry the steady load alone.
  claim either_strip_can_carry(@supply, @machines)
  // **Protection.** No command stops a protected machine.
  claim every method { keeps_protected_running(old @machines, @machines) }

spec fn keeps_protected_running(before: [Machine], after: [Machine]) -> Bool {
  after.size == before.size and every at, was in before {
    after[at].listing == was.listing
      and if was.listing.is_protected and was.is_running() { after[at].is_running() }
  }
}

// Why a command was refused.
pub type Refusal =
  | no_such_breaker
  | no_such_outlet
  | last_live_cord(machine: Name)
  | over_capacity(Shortfall)

pub fn Rack.new(take supply: Supply, take machines: List<Machine>) -> Rack {
  require machines.all(machine => not machine.is_switched_on())

  Rack { supply, machines }
}

pub fn Rack.machine_at(self, outlet: OutletId) -> read Machine? {
  @machines.first_where(machine => machine.is_plugged_into(outlet))
}

// ## Current

pub fn Rack.breaker_ma(self, id: BreakerId) -> Int {
  @machines.sum(machine => machine.ma_through(id))
}

pub fn Rack.strip_ma(self, side: Side) -> Int { @machines.sum(machine => machine.ma_from(side)) }

// ## Switching

pub fn Rack.switch_on(edit self, outlet: OutletId) fails Refusal {
  claim if fails { identical(self, old self) }

  if not @supply.has_outlet(outlet) { fail Refusal.no_such_outlet }
  index = @machines.find_where(machine => machine.is_plugged_into(outlet)) else {
    @empty_outlets_on.add(outlet)
    return
  }

  var proposed = copy @machines
  proposed[index].set_state(outlet.breaker.side, :live)
  if capacity.find_shortfall(@supply, proposed) is some(shortfall) {
    fail Refusal.over_capacity(shortfall)
  }

  @machines = proposed
}

pub fn Rack.switch_off(edit self, outlet: OutletId) fails Refusal {
  claim if fails { identical(self, old self) }

  // Any other outlet can always be switched off.
  claim if old @supply.has_outlet(outlet) and fails {
    any machine in old @machines {
      machine.is_plugged_into(outlet)
        and machine.listing.is_protected
        and machine.state(outlet.breaker.side) is :live
        and machine.state(outlet.breaker.side.twin()) is not :live
    }
  }

  if not @supply.has_outlet(outlet) { fail Refusal.no_such_outlet }
  index = @machines.find_where(machine => machine.is_plugged_into(outlet)) else {
    @empty_outlets_on.swap_remove(outlet)
    return
  }

  edit machine = @machines[index]
  if machine.listing.is_protected and machine.is_last_live_cord(outlet.breaker.side) {
    fail Refusal.last_live_cord(machine.listing.name)
  }

  machine.set_state(outlet.breaker.side, :off)
}
