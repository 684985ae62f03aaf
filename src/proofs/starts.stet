// The proof that a waiting machine gets its turn.
import ../rack { Rack }
import ../terms/capacity { either_strip_can_carry }
import ../terms/starts {
  adds_no_pending_start, is_only_holding, is_owed_a_start, pending_count, total_heat, total_pause,
}

// **Starts.** If the rack has room and is left alone, every machine that's owed a start gets it,
// even if it's cycling, unless one that it needs isn't running, or its start would stop a protected
// machine even once the breakers have cooled. A tick moves no switch, so the only other way to stop
// waiting is for its breaker to trip.
pub fn tick_until_all_have_started(edit rack: Rack) {
  proved require either_strip_can_carry(rack.supply, rack.machines)
  claim terminates
  claim is_only_holding(rack)
    or every machine in rack.machines { not is_owed_a_start(machine, rack.supply) }

  while rack.machines.any(machine => is_owed_a_start(machine, rack.supply)) {
    invariant either_strip_can_carry(rack.supply, rack.machines)
    decreases (pending_count(rack), total_pause(rack), rack.until_next_start, total_heat(rack))

    before = distance_left(rack)
    rack.tick()
    if distance_left(rack) >= before { return }
  }
}

// The measure that `has_moved_on` compares. Once it stops falling, only holds are left.
fn distance_left(rack: Rack) -> (Int, Int, Int, Int) {
  claim result.0 == pending_count(rack)
    and result.1 == total_pause(rack)
    and result.2 == rack.until_next_start
    and result.3 == total_heat(rack)

  pending = rack.machines.sum(machine => if machine.is_start_pending(rack.supply) { 1 } else { 0 })
  pauses = rack.machines.sum(machine => Int(machine.pause_left))
  (pending, pauses, rack.until_next_start, rack.supply.breakers.sum(breaker => breaker.heat))
}

// ## Lemmas

pub proof fn no_more_are_pending(before: Rack, after: Rack) {
  require adds_no_pending_start(before, after)
  claim pending_count(after) <= pending_count(before)
  claim if any at, was in before.machines {
    was.is_start_pending(before.supply) and after.machines[at].has_started()
  } {
    pending_count(after) < pending_count(before)
  }
}

pub proof fn pauses_shorten(before: Rack, after: Rack) {
  require after.machines.size == before.machines.size
  require every at, was in before.machines {
    after.machines[at].pause_left == max(was.pause_left - 1, 0)
  }

  claim total_pause(after) <= total_pause(before)
  claim if any was in before.machines { was.is_cycling() } {
    total_pause(after) < total_pause(before)
  }
}

pub proof fn breakers_cool(before: Rack, after: Rack) {
  require after.supply.breakers.size == before.supply.breakers.size
  require every at, was in before.supply.breakers { after.supply.breakers[at].heat <= was.heat }
  require any at, was in before.supply.breakers { after.supply.breakers[at].heat < was.heat }
  claim total_heat(after) < total_heat(before)
}
