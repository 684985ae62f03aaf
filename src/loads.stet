// What the machines draw through the breakers, as plain numbers, and the trips that follow.
import ./breaker { Breaker }
import ./machine { Cord, Machine }
import ./units { Ticks }

// The positions of the breakers that a machine's live cords are under, and each cord's current.
pub data Load { a: Size?, b: Size?, a_ma: Size, b_ma: Size }

pub fn load_of(machine: Machine, breakers: [Breaker]) -> Load {
  Load {
    a: position_if_live(machine.a, breakers),
    b: position_if_live(machine.b, breakers),
    a_ma: machine.ma_from(:a),
    b_ma: machine.ma_from(:b),
  }
}

fn position_if_live(slot: Cord?, breakers: [Breaker]) -> Size? {
  cord = try slot
  if cord.state is not :live { return none }
  breakers.find_where(breaker => breaker.id == cord.outlet.breaker)
}

fn unless_tripped(position: Size?, breakers: [Breaker]) -> Size? {
  if breakers[try position].is_tripped { none } else { position }
}

// Whether it had a live cord, and trips have left it with none.
pub fn Load.is_cut_off(self, breakers: [Breaker]) -> Bool {
  (@a is not none or @b is not none)
    and unless_tripped(@a, breakers) is none
    and unless_tripped(@b, breakers) is none
}

// Adds up the loads that are under the same breakers, since a trip treats them all alike.
pub fn merged(loads: [Load]) -> List<Load> {
  var totals = List<Load>()
  for load in loads {
    if totals.find_where(total => total.a == load.a and total.b == load.b) is some(at) {
      totals[at].a_ma += load.a_ma
      totals[at].b_ma += load.b_ma
    } else {
      totals.push(load)
    }
  }

  totals
}

// The breakers after they've carried these loads for some ticks. A surge can last an hour, so this
// jumps from one trip to the next.
pub fn breakers_after(breakers: [Breaker], loads: [Load], ticks: Ticks) -> List<Breaker> {
  var after = copy breakers, left = ticks
  while left > 0 {
    currents = currents_through(after, loads)
    var until_trip = left
    for at, breaker in after {
      until_trip = min(until_trip, breaker.ticks_to_trip(currents[at]) else left)
    }

    for at, edit breaker in after { breaker.carry_for(currents[at], until_trip) }
    left -= until_trip
  }

  after
}

// A trip moves a cord's current to the other cord.
fn currents_through(breakers: [Breaker], loads: [Load]) -> List<Size> {
  var currents: List<Size> = List.filled(breakers.size, 0)
  for load in loads {
    match (unless_tripped(load.a, breakers), unless_tripped(load.b, breakers)) {
      (some(a), some(b)) => {
        currents[a] += load.a_ma
        currents[b] += load.b_ma
      }
      (some(only), none) | (none, some(only)) => currents[only] += load.a_ma + load.b_ma
      (none, none) => {}
    }
  }

  currents
}
