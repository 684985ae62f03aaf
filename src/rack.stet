// The rack, and the rules for changing it. Nothing here waits or reads a clock.
import ./capacity { Shortfall, either_strip_can_carry }
import ./ids { BreakerId, OutletId, Side }
import ./machine { Machine, Name }
import ./supply { Supply }
import ./units { Ticks }

pub type Rack {
  pub readonly supply: Supply,
  pub readonly machines: List<Machine>,
  // The outlets that are switched on with nothing plugged in. A machine's cord has its own state.
  pub readonly empty_outlets_on: Set<OutletId> = Set(),
  pub readonly start_gap: Ticks,  // The pause between the end of one surge and the next start.
  pub readonly until_next_start: Ticks = 0,
  next_place_in_line: Int = 0,
}
  // **Capacity.** Either strip could carry the steady load alone.
  claim either_strip_can_carry(@supply, @machines)
  // **Protection.** No command stops a protected machine.
  claim every method { keeps_protected_running(old @machines, @machines) }
  // **Surges.** No two machines surge at once.
  claim every at, machine in @machines {
    every other in 0..at { not (machine.is_surging() and @machines[other].is_surging()) }
  }
  claim every machine in @machines { machine.surge_left <= @until_next_start }
  // Only the passing of time starts a machine, or shortens the wait for the next start.
  claim every method except [tick] {
    @until_next_start == old @until_next_start and starts_nothing(old @machines, @machines)
  }

spec fn starts_nothing(before: [Machine], after: [Machine]) -> Bool {
  after.size == before.size and every at, was in before {
    if after[at].is_running() { was.is_running() }
  }
}

spec fn keeps_protected_running(before: [Machine], after: [Machine]) -> Bool {
  after.size == before.size and every at, was in before {
    after[at].listing == was.listing
      and if was.listing.is_protected and was.is_running() { after[at].is_running() }
  }
}

// Why a command was refused.
pub type Refusal =
  | no_such_breaker
  | no_such_outlet
  | last_live_cord(machine: Name)
  | over_capacity(Shortfall)

pub fn Rack.new(take supply: Supply, take machines: List<Machine>, start_gap: Ticks) -> Rack {
  require machines.all(machine => not machine.is_switched_on() and not machine.is_surging())

  Rack { supply, machines, start_gap }
}

pub fn Rack.machine_at(self, outlet: OutletId) -> read Machine? {
  @machines.first_where(machine => machine.is_plugged_into(outlet))
}

// ## Current

pub fn Rack.breaker_ma(self, id: BreakerId) -> Int {
  @machines.sum(machine => machine.ma_through(id))
}

pub fn Rack.strip_ma(self, side: Side) -> Int { @machines.sum(machine => machine.ma_from(side)) }

// ## Switching

pub fn Rack.switch_on(edit self, outlet: OutletId) fails Refusal {
  claim if fails { identical(self, old self) }

  if not @supply.has_outlet(outlet) { fail Refusal.no_such_outlet }
  index = @machines.find_where(machine => machine.is_plugged_into(outlet)) else {
    @empty_outlets_on.add(outlet)
    return
  }

  var proposed = copy @machines
  edit machine = proposed[index]
  machine.switch_on(outlet.breaker.side, @next_place_in_line)
  if machine.is_running() { machine.connect() }  // A second cord causes no surge.

  if capacity.find_shortfall(@supply, proposed) is some(shortfall) {
    fail Refusal.over_capacity(shortfall)
  }

  @machines = proposed
  @next_place_in_line += 1
}

pub fn Rack.switch_off(edit self, outlet: OutletId) fails Refusal {
  claim if fails { identical(self, old self) }

  // Any other outlet can always be switched off.
  claim if old @supply.has_outlet(outlet) and fails {
    any machine in old @machines {
      machine.is_plugged_into(outlet)
        and machine.listing.is_protected
        and machine.state(outlet.breaker.side) is :live
        and machine.state(outlet.breaker.side.twin()) is not :live
    }
  }

  if not @supply.has_outlet(outlet) { fail Refusal.no_such_outlet }
  index = @machines.find_where(machine => machine.is_plugged_into(outlet)) else {
    @empty_outlets_on.swap_remove(outlet)
    return
  }

  edit machine = @machines[index]
  if machine.listing.is_protected and machine.is_last_live_cord(outlet.breaker.side) {
    fail Refusal.last_live_cord(machine.listing.name)
  }

  machine.switch_off(outlet.breaker.side)
}

// ## Time

// Moves the rack on by one tick.
pub fn Rack.tick(edit self) {
  // A machine only starts once the wait is over, and the next then waits for its surge and the gap.
  claim @until_next_start >= old @until_next_start - 1
  claim every at, was in old @machines {
    if @machines[at].is_running() and not was.is_running() {
      old @until_next_start <= 1
        and @until_next_start * 100 >= was.listing.surge_ms + old @start_gap * 100
    }
  }

  for edit machine in @machines { machine.tick() }
  if @until_next_start > 0 { @until_next_start -= 1 }

  if @until_next_start == 0 and first_in_line(@machines) is some(index) {
    @machines[index].connect()
    @until_next_start = @machines[index].surge_left + @start_gap
  }
}

fn first_in_line(machines: [Machine]) -> Size? {
  index =
    try machines.find_min_by(machine => (not machine.is_ready_to_start(), machine.place_in_line))
  if machines[index].is_ready_to_start() { index } else { none }
}
