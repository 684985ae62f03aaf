// `on` and `start`, which switch machines on. The tick starts each one in its turn.
part of rack

import ../capacity
import ../ids { Target }
import ../machine { Machine }
import ../outlook { Outlook }
import ../terms/capacity as capacity_terms { either_strip_can_carry, has_room_for }
import ../terms/cascade { loads_with }
import ../terms/commands { loads_once_on, may_start, may_switch_on, only_starts, only_switches }
import ../terms/power { only_adds_cords }
import ../terms/protection { are_unsafe_loads }
import ../terms/switches { only_switches_cords }
import ../terms/wiring { keeps_machines }
import ../proofs/protection as protection_proof
import ../proofs/switches as switches_proof

// **Switches.** Switches on every outlet in a target, or else none.
pub fn Rack.switch_on(edit self, target: Target) fails Refusal {
  claim if fails { identical(self, old self) }
  claim succeeds == may_switch_on(old self, target)
  claim if succeeds { only_switches(old self, self, target, to_on: true) }

  spec before = self
  empty_outlets = @outlets_in(target).filter(outlet => @index_at(outlet) is none)
  if @machines.any(machine => machine.state_in(target) == :off) {
    @admit(@machines_after_on(target))
  }

  @empty_outlets_on.extend(empty_outlets)
  proof switches_proof.switches_every_outlet(before, self, target, to_on: true)
}

fn Rack.machines_after_on(self, target: Target) -> List<Machine> {
  claim only_switches_cords(@machines, result, target, to_on: true)
  claim either_strip_can_carry(@supply, result) == has_room_for(@supply, @machines, target)
  claim loads_with(self, result) == loads_once_on(self, target)
  claim only_adds_cords(self, result)

  @machines.map(machine => {
    if machine.state_in(target) != :off { return machine }
    machine.switched_on(target.side(), @supply)
  })
}

// Switches on every cord of these machines.
pub fn Rack.start(edit self, group: Set<Size>) fails Refusal {
  claim if fails { identical(self, old self) }
  claim succeeds == may_start(old self, group)
  claim if succeeds { only_starts(old self, self, group) }

  if group.any(index => @machines[index].has_a_cord_off()) { @admit(@machines_after_start(group)) }
}

pub fn Rack.machines_after_start(self, group: Set<Size>) -> List<Machine> {
  claim never panics
  claim only_adds_cords(self, result)
  claim every at, was in @machines {
    if group.has(at) { not result[at].has_a_cord_off() } else { result[at] == was }
  }

  List.filled_by(@machines.size, at => {
    machine = @machines[at]
    if group.has(at) { machine.all_switched_on(@supply) } else { machine }
  })
}

// Takes on these machines, which have more cords switched on, if there's room and it's safe. Those
// that were off join the line, in rack file order.
fn Rack.admit(edit self, take proposed: List<Machine>) fails Refusal {
  proved require only_adds_cords(self, proposed)
  claim if fails { identical(self, old self) }
  claim succeeds
    == (either_strip_can_carry(old @supply, old proposed)
      and not are_unsafe_loads(old self, loads_with(old self, old proposed)))
  claim if succeeds { @machines == old proposed }
  claim @supply == old @supply and identical(@empty_outlets_on, old @empty_outlets_on)

  @check_room(proposed)
  @check_surge(proposed)
  spec before = self
  send_to_back(edit @line, @newly_on(proposed))
  @machines = proposed
  proof protection_proof.checked_step_is_safe(before, self, before.surge_left())
}

// The indexes of the machines that are off now, and would be switched on.
fn Rack.newly_on(self, proposed: [Machine]) -> List<Size> {
  proved require proposed.size == @machines.size
  claim every index in result { index < @machines.size }

  indexes: List<Size> = List.filled_by(@machines.size, index => index)
  indexes.filter(at => proposed[at].is_switched_on() and not @machines[at].is_switched_on())
}

// **Capacity.** Refuses to change the machines if they wouldn't fit.
fn Rack.check_room(self, proposed: [Machine]) fails Refusal {
  claim succeeds == either_strip_can_carry(@supply, proposed)

  if capacity.find_shortfall(@supply, proposed) is some(shortfall) {
    fail Refusal.over_capacity(shortfall)
  }
}

// **Protection.** Refuses to change the machines if the surge that's under way would then stop a
// protected one.
fn Rack.check_surge(self, proposed: [Machine]) fails Refusal {
  proved require keeps_machines(@machines, proposed)
  claim fails == are_unsafe_loads(self, loads_with(self, proposed))

  if @surge_left() > 0 and Outlook(self).after_change(proposed).first_stopped() is some(name) {
    fail Refusal.would_stop(name)
  }
}
