// The rack, and what holds of it whatever happens. The commands and the tick are in its parts, in
// rack/. Nothing here waits or reads a clock.
part rack/switching_on, rack/switching_off, rack/power, rack/tick, rack/line

import ./breaker { max_outlets }
import ./capacity { Shortfall }
import ./ids { BreakerId, OutletId, Side, Target }
import ./machine { Machine, Name }
import ./supply { Supply, max_breakers_per_strip }
import ./units { Ticks, max_draw_ma }
import ./terms/capacity as capacity_terms { either_strip_can_carry }
import ./terms/commands { has_target }
import ./terms/forecasts { steady_under, surge_left_under }
import ./terms/pauses { keeps_pauses }
import ./terms/power { live_cords_have_power, uses_every_cord }
import ./terms/protection { is_safe, stops_no_protected }
import ./terms/starts { has_every_place }
import ./terms/surges { starts_nothing }
import ./terms/switches { switches_nothing }
import ./terms/trips { heats_nothing }
import ./terms/wiring { is_outlet, is_well_wired, keeps_breakers, keeps_machines }
import ./proofs/wiring as wiring_proof

// One for each outlet of the largest rack.
pub const max_machines = 2 * max_breakers_per_strip * max_outlets

pub type Rack {
  pub readonly supply: Supply,
  pub readonly machines: List<Machine>,
  // The outlets that are switched on with nothing plugged in. A machine's cord has its own state.
  pub readonly empty_outlets_on: Set<OutletId> = Set(),
  pub readonly start_gap: Ticks,  // From the end of one surge to the next start.
  pub readonly until_next_start: Size = 0,
  // Every machine's index, whatever its state. Of those that can start, the earliest here does.
  pub readonly line: List<Size>,
}
  // **Wiring.** It's sound, and neither it nor a limit ever changes.
  claim is_well_wired(@supply.breakers, @machines)
  claim @machines.size <= max_machines
  claim every method {
    keeps_machines(old @machines, @machines)
      and keeps_breakers(old @supply.breakers, @supply.breakers)
      and @supply.feed_a.capacity_ma == old @supply.feed_a.capacity_ma
      and @supply.feed_b.capacity_ma == old @supply.feed_b.capacity_ma
  }
  // **Switches.** Only `on`, `off`, `start` and `stop` move one, and each outlet has just one.
  // `admit` is the step that `on` and `start` share.
  claim every method except [switch_on, switch_off, start, stop, admit] {
    switches_nothing(old self, self)
  }
  claim every outlet in @empty_outlets_on {
    every machine in @machines { not machine.is_plugged_into(outlet) }
  }
  // **Capacity.** Either strip can carry the steady load alone, unless a drill overloads it.
  claim every method except [overload] {
    if either_strip_can_carry(old @supply, old @machines) {
      either_strip_can_carry(@supply, @machines)
    }
  }
  // **Power.** A cord that counts as live really has power.
  claim every machine in @machines { live_cords_have_power(machine, @supply) }
  // A machine that has started uses every cord that's switched on and has power.
  claim every machine in @machines { uses_every_cord(machine, @supply) }
  // **Protection.** No command stops a protected machine. Only a trip or a lost feed can.
  claim every method except [tick, set_feed] { stops_no_protected(old @machines, @machines) }
  // And without a drill, no trip does. A new rack is safe, and it stays so.
  claim every method except [set_feed, overload] {
    if is_safe(old self) {
      is_safe(self) and stops_no_protected(old @machines, @machines)
    }
  }
  // **Surges.** No two machines surge at once.
  claim every at, machine in @machines {
    every other in 0..at { not (machine.is_surging() and @machines[other].is_surging()) }
  }
  claim every machine in @machines { machine.surge_left <= @until_next_start }
  // Only the passing of time starts a machine, or shortens the wait for the next start.
  claim every method except [tick] {
    @until_next_start == old @until_next_start and starts_nothing(old @machines, @machines)
  }
  claim every method { @start_gap == old @start_gap }
  // **Starts.** Every machine has a place in line, and losing a feed doesn't change it.
  claim has_every_place(@line, @machines.size)
  claim every method except [switch_on, start, admit, cycle, tick] { @line == old @line }
  // **Pauses.** A cycling machine keeps its room and draws nothing. Only time shortens its pause.
  claim every machine in @machines {
    if machine.pause_left > 0 {
      machine.is_switched_on() and not machine.has_started() and machine.draw_ma() == 0
    }
  }
  claim every method except [tick, cycle] { keeps_pauses(old @machines, @machines, 0) }
  // **Trips.** No command trips a breaker, or changes its heat or its rating.
  claim every method except [tick] { heats_nothing(old @supply.breakers, @supply.breakers) }
  // **Drills.** Nothing else fails a feed, or changes what a machine draws beyond its listing.
  claim every method except [set_feed] {
    @supply.feed_a == old @supply.feed_a and @supply.feed_b == old @supply.feed_b
  }
  claim every method except [overload] {
    every at, was in old @machines { @machines[at].extra_ma == was.extra_ma }
  }

// Why a command was refused.
pub type Refusal =
  | no_such_breaker
  | no_such_outlet
  | no_such_machine
  | last_live_cord(machine: Name)
  | needed_by(machine: Name)
  | not_running
  | over_capacity(Shortfall)
  | would_stop(machine: Name)
  | too_hot(heat_percent: Int)

pub fn Rack.new(take supply: Supply, take machines: List<Machine>, start_gap: Ticks) -> Rack {
  require machines.all(machine => not machine.is_switched_on() and not machine.is_surging())
  require machines.all(machine => not machine.is_cycling())
  require machines.size <= max_machines
  proved require is_well_wired(supply.breakers, machines)
  claim either_strip_can_carry(result.supply, result.machines)
  claim is_safe(result)

  line: List<Size> = List.filled_by(machines.size, index => index)
  Rack { supply, machines, start_gap, line }
}

// Finds the machine that's plugged into an outlet.
pub fn Rack.index_at(self, outlet: OutletId) -> Size? {
  @machines.find_where(machine => machine.is_plugged_into(outlet))
}

pub fn Rack.index_of(self, name: Str) -> Size? {
  claim every at, machine in @machines { (result == at) == (machine.listing.name == name) }
  claim if result is some(index) { index < @machines.size }

  @machines.find_where(machine => machine.listing.name == name)
}

fn Rack.outlets_in(self, target: Target) -> List<OutletId> fails Refusal {
  claim succeeds == has_target(self, target)
  claim if succeeds {
    every id: OutletId {
      result.has(id) == (target.covers(id) and is_outlet(id, @supply.breakers))
    }
  }

  match target {
    :strip(side) => {
      @supply.breakers.filter(each => each.id.side == side).flat_map(each => each.outlets())
    }
    :breaker(id) => (@supply.breaker(id) else fail Refusal.no_such_breaker).outlets()
    :outlet(id) => if @supply.has_outlet(id) { [id] } else { fail Refusal.no_such_outlet }
  }
}

// ## Current

pub fn Rack.breaker_ma(self, id: BreakerId) -> Size {
  claim never panics
  claim result <= max_outlets * max_draw_ma

  proof wiring_proof.breaker_current_is_limited(@supply.breakers, @machines, id)
  @machines.sum(machine => machine.ma_through(id))
}

// What a breaker will carry once any surge under it has ended, and how long that is from now.
pub data Settling { steady_ma: Int, surge_left: Int }

pub fn Rack.settling(self, id: BreakerId) -> Settling {
  claim result.steady_ma == steady_under(@machines, id)
  claim result.surge_left == surge_left_under(@machines, id)

  var steady_ma = 0, surge_left = 0
  for done, machine in @machines {
    invariant steady_ma == steady_under(@machines[..done], id)

    if machine.is_live_under(id) {
      steady_ma += machine.steady_ma()
      surge_left = max(surge_left, machine.surge_left)
    }
  }

  Settling { steady_ma, surge_left }
}

pub fn Rack.strip_ma(self, side: Side) -> Int { @machines.sum(machine => machine.ma_from(side)) }

// How long the surge that's under way has left, or 0 if there's none.
pub fn Rack.surge_left(self) -> Ticks {
  claim never panics
  claim every machine in @machines { machine.surge_left <= result }
  claim result == 0 or any machine in @machines { machine.surge_left == result }

  @machines.map(machine => machine.surge_left).max() else 0
}
