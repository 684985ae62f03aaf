// `off`, `stop` and `cycle`, which can stop machines.
part of rack

import ../ids { Target }
import ../machine { Machine }
import ../units { Pause }
import ../terms/capacity as capacity_terms { either_strip_can_carry }
import ../terms/cascade { loads_with }
import ../terms/commands {
  cuts_protected, loads_once_off, may_cycle, may_stop, may_switch_off, only_cycles, only_stops,
  only_switches,
}
import ../terms/pauses { keeps_pauses }
import ../terms/power { live_cords_have_power, uses_every_cord }
import ../terms/protection { stops_no_protected }
import ../terms/surges { starts_nothing }
import ../terms/switches { only_switches_cords }
import ../proofs/protection as protection_proof
import ../proofs/switches as switches_proof

// **Switches.** Switches off every outlet in a target, or else none.
pub fn Rack.switch_off(edit self, target: Target) fails Refusal {
  claim if fails { identical(self, old self) }
  claim succeeds == may_switch_off(old self, target)
  claim if succeeds { only_switches(old self, self, target, to_on: false) }

  spec before = self
  outlets = @outlets_in(target)
  if @machines.any(machine => machine.is_switched_on_in(target)) {
    @check_last_live_cords(target)
    proposed = @machines_after_off(target)
    @check_surge(proposed)
    @machines = proposed
    proof protection_proof.checked_step_is_safe(before, self, before.surge_left())
  }

  for outlet in outlets { @empty_outlets_on.swap_remove(outlet) }
  proof switches_proof.switches_every_outlet(before, self, target, to_on: false)
}

fn Rack.machines_after_off(self, target: Target) -> List<Machine> {
  claim only_switches_cords(@machines, result, target, to_on: false)
  claim if either_strip_can_carry(@supply, @machines) { either_strip_can_carry(@supply, result) }
  claim loads_with(self, result) == loads_once_off(self, target)
  claim keeps_pauses(@machines, result, 0) and starts_nothing(@machines, result)
  claim if not cuts_protected(self, target) { stops_no_protected(@machines, result) }
  claim every at, now in result {
    now.surge_left <= @machines[at].surge_left
      and live_cords_have_power(now, @supply)
      and uses_every_cord(now, @supply)
      and if now.is_cycling() { now.is_switched_on() and not now.has_started() }
  }

  @machines.map(machine => {
    if machine.is_switched_on_in(target) { machine.switched_off(target.side()) } else { machine }
  })
}

// **Protection.** Refuses to cut a protected machine's last live cord.
fn Rack.check_last_live_cords(self, target: Target) fails Refusal {
  claim fails == cuts_protected(self, target)

  for machine in @machines {
    is_cut = machine.state_in(target) is not none and machine.is_last_live_cord(target.side())
    if machine.listing.is_protected and is_cut { fail Refusal.last_live_cord(machine.listing.name) }
  }
}

// Switches off a machine's cords. That only lightens the breakers, so it needn't look ahead.
pub fn Rack.stop(edit self, index: Size) fails Refusal {
  proved require index < @machines.size
  claim if fails { identical(self, old self) }
  claim succeeds == may_stop(old self, index)
  claim if succeeds { only_stops(old self, self, index) }

  @check_can_stop(index)
  spec before = self
  @machines[index] = @machines[index].switched_off(:a).switched_off(:b)
  proof protection_proof.stopping_is_safe(before, self, index)
}

// **Pauses.** Stops a machine for a pause, and sends it to the back of the line.
pub fn Rack.cycle(edit self, index: Size, pause_ms: Pause) fails Refusal {
  proved require index < @machines.size
  claim if fails { identical(self, old self) }
  claim succeeds == may_cycle(old self, index)
  claim if succeeds { only_cycles(old self, self, index, pause_ms) }

  @check_can_stop(index)
  if not @machines[index].has_started() { fail Refusal.not_running }
  spec before = self
  @machines[index].cycle(pause_ms)
  send_to_back(edit @line, [index])
  proof protection_proof.stopping_is_safe(before, self, index)
}

// **Protection** and **Needs.** Refuses to stop a machine that's protected, or still needed.
fn Rack.check_can_stop(self, index: Size) fails Refusal {
  proved require index < @machines.size
  claim succeeds == may_stop(self, index)

  machine = @machines[index]
  if not machine.has_started() { return }
  if machine.listing.is_protected { fail Refusal.last_live_cord(machine.listing.name) }
  for other in @machines {
    if other.has_started() and other.listing.needs.has(index) {
      fail Refusal.needed_by(other.listing.name)
    }
  }
}
