// **Wiring.** What's plugged in where. The rack file settles this, and nothing changes it
// afterward.
import ../breaker { Breaker }
import ../ids { OutletId, Side }
import ../machine { Cord, Machine }

// Each breaker and machine has a name of its own, each cord is in an outlet of its own strip, no
// outlet has two machines, and each machine that's needed is in the rack.
pub spec fn is_well_wired(breakers: [Breaker], machines: [Machine]) -> Bool {
  have_distinct_ids(breakers)
    and (every machine in machines { has_real_outlets(machine, breakers) })
    and (every machine in machines {
      every need in machine.listing.needs { need < machines.size }
    })
    and every at, machine in machines {
      every other in 0..at {
        machine.listing.name != machines[other].listing.name
          and not share_an_outlet(machine, machines[other])
      }
    }
}

pub spec fn have_distinct_ids(breakers: [Breaker]) -> Bool {
  every at, breaker in breakers {
    every other in 0..at { breakers[other].id != breaker.id }
  }
}

pub spec fn has_real_outlets(machine: Machine, breakers: [Breaker]) -> Bool {
  is_in_strip(machine.a, :a, breakers) and is_in_strip(machine.b, :b, breakers)
}

spec fn is_in_strip(slot: Cord?, side: Side, breakers: [Breaker]) -> Bool {
  if slot is some(cord) {
    cord.outlet.breaker.side == side and is_outlet(cord.outlet, breakers)
  }
}

pub spec fn is_outlet(id: OutletId, breakers: [Breaker]) -> Bool {
  any breaker in breakers {
    breaker.id == id.breaker and 1 <= id.number <= breaker.outlet_count
  }
}

pub spec fn share_an_outlet(one: Machine, other: Machine) -> Bool {
  (one.a is not none and one.a?.outlet == other.a?.outlet)
    or (one.b is not none and one.b?.outlet == other.b?.outlet)
}

pub spec fn has_same_outlets(was: Machine, now: Machine) -> Bool {
  now.a?.outlet == was.a?.outlet and now.b?.outlet == was.b?.outlet
}

pub spec fn keeps_machines(before: [Machine], after: [Machine]) -> Bool {
  after.size == before.size and every at, was in before {
    after[at].listing == was.listing and has_same_outlets(was, after[at])
  }
}

pub spec fn keeps_breakers(before: [Breaker], after: [Breaker]) -> Bool {
  after.size == before.size and every at, was in before {
    after[at].id == was.id
      and after[at].rating_ma == was.rating_ma
      and after[at].outlet_count == was.outlet_count
  }
}
