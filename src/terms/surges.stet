// **Surges.** How starts are spaced out.
import ../machine { Machine }
import ../rack { Rack }
import ../units { promised_tick_ms }

pub spec fn starts_nothing(before: [Machine], after: [Machine]) -> Bool {
  after.size == before.size and every at, was in before {
    if after[at].has_started() { was.has_started() }
  }
}

// ## A tick

// Even a machine with no surge doesn't start together with another.
pub spec fn starts_one_at_most(before: [Machine], after: [Machine]) -> Bool {
  after.size == before.size and every at, was in before {
    if after[at].has_started() and not was.has_started() {
      every other, other_was in before {
        if other != at and after[other].has_started() { other_was.has_started() }
      }
    }
  }
}

// A machine only starts once the wait is over. The next then waits for its surge and the gap.
pub spec fn waits_between_starts(before: Rack, after: Rack) -> Bool {
  after.until_next_start >= before.until_next_start - 1
    and after.machines.size == before.machines.size
    and every at, was in before.machines {
      if after.machines[at].has_started() and not was.has_started() {
        before.until_next_start <= 1
          and after.until_next_start * promised_tick_ms
            >= was.listing.surge_ms + before.start_gap * promised_tick_ms
      }
    }
}

// Only a machine whose start was pending begins a surge, and that lasts as long as it's listed for.
pub spec fn times_each_surge(before: Rack, after: Rack) -> Bool {
  after.machines.size == before.machines.size and every at, was in before.machines {
    now = after.machines[at]
    if now.has_started() and was.has_started() {
      now.surge_left == max(was.surge_left - 1, 0)
    } else if now.has_started() {
      was.is_start_pending(before.supply)
        and now.surge_left == was.listing.surge_ms.ceil_div(promised_tick_ms)
    } else {
      true
    }
  }
}
