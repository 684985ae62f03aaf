// **Starts.** The line, and what it means for it to move.
import ../machine { Machine }
import ../rack { Rack }
import ../supply { Supply }
import ./capacity { either_strip_can_carry, is_steady }
import ./needs { has_its_needs }
import ./protection { is_held }

pub spec fn has_every_place(line: [Size], machine_count: Int) -> Bool {
  (every index in line { index < machine_count })
    and every index in 0..machine_count { line.has(index) }
}

// A tick sends a machine that stops in its surge to the back of the line, and moves no other.
pub spec fn only_moves_stopped_surge(before: Rack, after: Rack) -> Bool {
  after.machines.size == before.machines.size
    and (every at, was in before.machines {
      if was.is_surging() and not after.machines[at].has_started() {
        after.line == before.line.filter(index => index != at) + [at]
      }
    })
    and (after.line == before.line or any at, was in before.machines {
      was.is_surging() and not (was.has_started() and after.machines[at].has_started())
    })
}

// ## Waiting

// Whether a machine is switched on and has power, but hasn't started. It leaves out a machine with
// no steady load, which may be waiting for a breaker that never cools.
pub fn is_owed_a_start(machine: Machine, supply: Supply) -> Bool {
  not machine.has_started()
    and machine.steady_ma() > 0
    and ((machine.a is some(a) and a.state is not :off and supply.has_power(a.outlet.breaker))
      or (machine.b is some(b) and b.state is not :off and supply.has_power(b.outlet.breaker)))
}

spec fn is_any_owed_a_start(rack: Rack) -> Bool {
  any machine in rack.machines { is_owed_a_start(machine, rack.supply) }
}

pub spec fn is_pausing(rack: Rack) -> Bool {
  any machine in rack.machines { machine.is_cycling() }
}

pub spec fn is_cooling(rack: Rack) -> Bool {
  any breaker in rack.supply.breakers {
    breaker.heat > 0 and rack.machines.sum(each => each.ma_through(breaker.id)) < breaker.rating_ma
  }
}

// Whether all that's left in line is held or lacks a machine that it needs, and no surge, pause
// or cooling is under way to change that.
pub spec fn is_only_holding(rack: Rack) -> Bool {
  is_steady(rack)
    and not is_pausing(rack)
    and not is_cooling(rack)
    and every at, machine in rack.machines {
      if is_owed_a_start(machine, rack.supply) and has_its_needs(machine, rack.machines) {
        is_held(rack, at)
      }
    }
}

// ## Progress

// While a machine is waiting and there's room, every tick helps, until only holds are left.
pub spec fn wastes_no_tick(before: Rack, after: Rack) -> Bool {
  if either_strip_can_carry(before.supply, before.machines) and is_any_owed_a_start(before) {
    has_moved_on(before, after) or is_only_holding(after)
  }
}

// Fewer machines are waiting, or else the pauses are shorter, or else the wait is, or else the
// breakers are cooler.
pub spec fn has_moved_on(before: Rack, after: Rack) -> Bool {
  if pending_count(after) != pending_count(before) {
    return pending_count(after) < pending_count(before)
  }

  if total_pause(after) != total_pause(before) { return total_pause(after) < total_pause(before) }
  after.until_next_start < before.until_next_start
    or (after.until_next_start == before.until_next_start
      and total_heat(after) < total_heat(before))
}

pub spec fn pending_count(rack: Rack) -> Int {
  claim result >= 0

  rack.machines.sum(machine => if machine.is_start_pending(rack.supply) { 1 } else { 0 })
}

pub spec fn total_pause(rack: Rack) -> Int {
  claim result >= 0

  rack.machines.sum(machine => machine.pause_left)
}

pub spec fn total_heat(rack: Rack) -> Int {
  claim result >= 0

  rack.supply.breakers.sum(breaker => breaker.heat)
}

pub spec fn adds_no_pending_start(before: Rack, after: Rack) -> Bool {
  after.machines.size == before.machines.size and every at, was in before.machines {
    if after.machines[at].is_start_pending(after.supply) { was.is_start_pending(before.supply) }
  }
}
