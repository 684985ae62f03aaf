// **Needs.** What a machine has to wait for.
import ../machine { Machine }

// Whether all in a machine's list are running, so past their surges.
pub spec fn has_its_needs(machine: Machine, machines: [Machine]) -> Bool {
  every need in machine.listing.needs {
    need < machines.size and machines[need].has_started() and machines[need].surge_left == 0
  }
}

// A tick starts no machine unless all in its list are running.
pub spec fn only_starts_with_its_needs(before: [Machine], after: [Machine]) -> Bool {
  after.size == before.size and every at, was in before {
    if after[at].has_started() and not was.has_started() { has_its_needs(was, after) }
  }
}
