// **Pauses.** How a cycled machine's pause runs down.
import ../machine { Machine }

// Each pause is shorter by just the time that has passed, unless its machine has been switched off.
pub spec fn keeps_pauses(before: [Machine], after: [Machine], elapsed: Int) -> Bool {
  after.size == before.size and every at, was in before {
    if after[at].is_switched_on() { after[at].pause_left == max(was.pause_left - elapsed, 0) }
  }
}
