// The terms for claims about a cycled machine's pause.
import ./machine { Machine }
import ./rack { Rack }
import ./switches { may_stop, only_changes_one, switches_nothing }
import ./units { promised_tick_ms }

pub spec fn may_cycle(rack: Rack, index: Size) -> Bool {
  may_stop(rack, index) and rack.machines[index].has_started()
}

// Not counting the next tick, this machine has the fewest ticks to wait that cover its pause. No
// switch has moved, so it keeps its room.
pub spec fn only_cycles(before: Rack, after: Rack, index: Size, pause_ms: Int) -> Bool {
  only_changes_one(before, after, index)
    and switches_nothing(before, after)
    and pause_ms
      <= (after.machines[index].pause_left - 1) * promised_tick_ms
      < pause_ms + promised_tick_ms
}

// Each pause is shorter by just the time that has passed, unless its machine has been switched off.
pub spec fn keeps_pauses(before: [Machine], after: [Machine], elapsed: Int) -> Bool {
  after.size == before.size and every at, was in before {
    if after[at].is_switched_on() { after[at].pause_left == max(was.pause_left - elapsed, 0) }
  }
}
