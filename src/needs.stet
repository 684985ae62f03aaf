// **Needs.** Which machines need which others.
import ./machine { Machine }
import ./terms/needs as needs_terms { has_its_needs }

// The index of the first in a machine's list that has stopped, or has yet to finish starting.
pub fn first_missing(machine: Machine, machines: [Machine]) -> Size? {
  proved require every need in machine.listing.needs { need < machines.size }
  claim never panics
  claim (result is none) == has_its_needs(machine, machines)

  for need in machine.listing.needs {
    if not machines[need].is_running() { return need }
  }

  none
}

// The indexes of a machine and of all that it needs, directly or not.
pub fn with_all_needed(index: Size, machines: [Machine]) -> Set<Size> {
  proved require index < machines.size
  proved require every machine in machines {
    every need in machine.listing.needs { need < machines.size }
  }

  claim result.has(index)
  claim every at, machine in machines {
    if result.has(at) {
      every need in machine.listing.needs { result.has(need) }
    }
  }

  // A rack has no loops, so this leaves room for no others.
  claim every member in result {
    member == index
      or any at, machine in machines { result.has(at) and machine.listing.needs.has(member) }
  }

  var group = Set.of([index]), unvisited: List<Size> = [index]
  while unvisited.pop() is some(next) {
    invariant group.has(index)
    invariant every at in unvisited { at < machines.size and group.has(at) }
    invariant every at, machine in machines {
      if group.has(at) and not unvisited.has(at) {
        every need in machine.listing.needs { group.has(need) }
      }
    }

    found = machines[next].listing.needs.filter(need => not group.has(need))
    group.extend(found)
    unvisited.extend(found)
  }

  group
}
