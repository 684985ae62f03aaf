// **Needs.** What a machine has to wait for.
import ../machine { Machine }

// Whether all in a machine's list are running, so past their surges.
pub spec fn has_its_needs(machine: Machine, machines: [Machine]) -> Bool {
  every need in machine.listing.needs {
    need < machines.size and machines[need].has_started() and machines[need].surge_left == 0
  }
}
