// Which machines need which others.
import graph
import ./machine { Machine }

// Whether all in a machine's list are running, and past their surges.
pub spec fn has_its_needs(machine: Machine, machines: [Machine]) -> Bool {
  every need in machine.listing.needs {
    need < machines.size and machines[need].is_running() and machines[need].surge_left == 0
  }
}

// The index of the first in a machine's list that has stopped, or has yet to finish starting.
pub fn first_missing(machine: Machine, machines: [Machine]) -> Size? {
  proved require every need in machine.listing.needs { need < machines.size }
  claim never panics
  claim (result is none) == has_its_needs(machine, machines)

  for need in machine.listing.needs {
    if not machines[need].is_running() or machines[need].is_surging() { return need }
  }

  none
}

// The indexes of a machine and of all that it needs, directly or not.
pub fn with_all_needed(index: Size, machines: [Machine]) -> Set<Size> {
  graph.reachable([index], at => machines[at].listing.needs)
}
