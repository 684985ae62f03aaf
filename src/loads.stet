// What the machines draw through the breakers, as plain numbers, and the trips that follow.
import ./breaker { Breaker, max_outlets }
import ./machine { Cord, Machine }
import ./rack { max_machines }
import ./units { Ticks, max_draw_ma }
import ./terms/cascade {
  current, has_lost_power, is_limited, is_under, ma_through, played_out, stands_for,
}
import ./proofs/cascade as cascade_proof

// How many machines' loads can be under one breaker. The one more is a machine that's about to
// start: its load is put beside the merged ones, whose bound is already that of a full breaker.
pub const max_loads = max_outlets + 1

// The positions of the breakers that a machine's live cords are under, and each cord's current.
pub data Load { a: Size?, b: Size?, a_ma: Size, b_ma: Size }

pub fn load_of(machine: Machine, breakers: [Breaker]) -> Load {
  claim never panics
  claim is_under(result, breakers.size)

  Load {
    a: position_if_live(machine.a, breakers),
    b: position_if_live(machine.b, breakers),
    a_ma: machine.ma_from(:a),
    b_ma: machine.ma_from(:b),
  }
}

fn position_if_live(slot: Cord?, breakers: [Breaker]) -> Size? {
  cord = try slot
  if cord.state is not :live { return none }
  breakers.find_where(breaker => breaker.id == cord.outlet.breaker)
}

fn unless_tripped(position: Size?, breakers: [Breaker]) -> Size? {
  if breakers[try position].is_tripped { none } else { position }
}

// Whether it had a live cord, and trips have left it with none.
pub fn Load.is_cut_off(self, breakers: [Breaker]) -> Bool {
  proved require is_under(self, breakers.size)
  claim result == has_lost_power(self, breakers)

  (@a is not none or @b is not none)
    and unless_tripped(@a, breakers) is none
    and unless_tripped(@b, breakers) is none
}

// Adds up the loads that are under the same breakers, since a trip treats them all alike.
pub fn merged(loads: [Load]) -> List<Load> {
  proved require loads.size <= max_machines
  proved require every load in loads { load.a_ma <= max_draw_ma and load.b_ma <= max_draw_ma }
  claim never panics
  claim result.size <= loads.size and stands_for(result, loads)
  claim every total in result {
    any load in loads { total.a == load.a and total.b == load.b }
  }

  var totals = List<Load>()
  for done, load in loads {
    invariant totals.size <= done
    invariant stands_for(totals, loads[..done])
    invariant every total in totals {
      any each in loads { total.a == each.a and total.b == each.b }
    }

    invariant every total in totals {
      total.a_ma <= done * max_draw_ma and total.b_ma <= done * max_draw_ma
    }

    if totals.find_where(total => total.a == load.a and total.b == load.b) is some(at) {
      totals[at].a_ma += load.a_ma
      totals[at].b_ma += load.b_ma
    } else {
      totals.push(load)
    }
  }

  totals
}

// The breakers after they've carried these loads for some ticks. A surge can last an hour, so this
// jumps from one trip to the next.
pub fn breakers_after(breakers: [Breaker], loads: [Load], ticks: Ticks) -> List<Breaker> {
  proved require every load in loads { is_under(load, breakers.size) }
  proved require is_limited(loads, max_loads)
  claim never panics
  claim terminates
  claim result == played_out(breakers, loads, ticks)

  var after = copy breakers, left = ticks
  while left > 0 {
    invariant 0 <= left <= ticks and after == played_out(breakers, loads, ticks - left)
    decreases left

    currents = currents_through(after, loads)
    prove every ma in currents { ma <= max_loads * max_draw_ma }
    var until_trip = left
    for at, breaker in after {
      invariant 0 < until_trip <= left
      invariant every i in 0..at {
        after[i].ticks_to_trip(currents[i]) is none
          or (after[i].ticks_to_trip(currents[i]) is some(n) and until_trip <= n)
      }

      until_trip = min(until_trip, breaker.ticks_to_trip(currents[at]) else left)
    }

    proof cascade_proof.jumps_ahead(breakers, loads, ticks - left, until_trip)
    for at, edit breaker in after { breaker.carry_for(currents[at], until_trip) }
    left -= until_trip
  }

  after
}

// A trip moves a cord's current to the other cord.
fn currents_through(breakers: [Breaker], loads: [Load]) -> List<Size> {
  proved require every load in loads { is_under(load, breakers.size) }
  proved require every at, _ in breakers { current(loads, breakers, at) <= max_loads * max_draw_ma }

  claim never panics
  claim result.size == breakers.size
  claim every at, ma in result { ma == current(loads, breakers, at) }

  var currents: List<Size> = List.filled(breakers.size, 0)
  for done, load in loads {
    invariant currents.size == breakers.size
    invariant every at, ma in currents { ma == current(loads[..done], breakers, at) }

    prove every at, _ in breakers {
      current(loads[..done + 1], breakers, at) <= current(loads, breakers, at)
    }

    prove every at, _ in breakers {
      current(loads[..done + 1], breakers, at) == currents[at] + ma_through(load, breakers, at)
    }

    match (unless_tripped(load.a, breakers), unless_tripped(load.b, breakers)) {
      (some(a), some(b)) => {
        currents[a] += load.a_ma
        currents[b] += load.b_ma
      }
      (some(only), none) | (none, some(only)) => currents[only] += load.a_ma + load.b_ma
      (none, none) => {}
    }
  }

  currents
}
