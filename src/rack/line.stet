// **Starts.** The line, and which machine in it starts next.
//
// later_starts.stet plays the line out for `whatif`, so a change to these rules goes there too.
part of rack

import ../breaker { Breaker }
import ../capacity
import ../needs
import ../outlook { Outlook }
import ../terms/capacity as capacity_terms { either_strip_can_carry, is_steady, room_on_breaker }
import ../terms/cascade { played_out_from_start }
import ../terms/needs as needs_terms { has_its_needs }
import ../terms/protection { is_held }
import ../terms/starts { is_cooling, is_only_holding, is_owed_a_start, is_pausing }
import ../terms/warm_breakers { keeps_warm_closed }
import ../proofs/capacity as capacity_proof
import ../proofs/warm_breakers as warm_breakers_proof

// The machines in line whose starts are pending, in the same order.
pub fn Rack.pending_starts(self) -> List<Size> {
  claim never panics
  claim every index in result {
    index < @machines.size and @machines[index].is_start_pending(@supply)
  }

  claim every index, machine in @machines {
    if machine.is_start_pending(@supply) { result.has(index) }
  }

  @line.filter(index => @machines[index].is_start_pending(@supply))
}

fn send_to_back(edit line: List<Size>, indexes: [Size]) {
  claim never panics
  claim line == (old line).filter(index => not indexes.has(index)) + indexes
  claim every index: Size {
    line.has(index) == ((old line).has(index) or indexes.has(index))
  }

  line.retain(index => not indexes.has(index))
  line.extend(indexes)
}

// The line passes over a machine that's cycling or held, or that waits for one that it needs, or
// for a breaker which can't cool.
fn Rack.next_to_start(self) -> Size? {
  claim if result is some(index) {
    index < @machines.size and not @machines[index].has_started()
  }

  claim if result is not none { either_strip_can_carry(@supply, @machines) }
  claim if result is some(index) { @machines[index].is_start_pending(@supply) }
  claim if result is some(index) { not is_held(self, index) }
  claim if result is some(index) {
    keeps_warm_closed(@supply.breakers, played_out_from_start(self, index))
  }

  claim if result is some(index) { has_its_needs(@machines[index], @machines) }
  claim never panics

  // If there's room, a machine that isn't held only waits for its needs, its pause or a breaker
  // that's cooling.
  claim if result is none and is_steady(self) {
    is_pausing(self) or is_cooling(self) or is_only_holding(self)
  }

  proof capacity_proof.steady_load_is_within_ratings(self)
  pending = @pending_starts()

  // A drill may have taken the room that a machine had when it was switched on.
  if pending.is_empty() or capacity.find_shortfall(@supply, @machines) is not none { return none }

  currents = @supply.breakers.map(breaker => @breaker_ma(breaker.id))
  outlook = Outlook(self)
  for done, index in pending {
    invariant if is_steady(self) and not is_pausing(self) {
      every earlier in pending[..done] {
        if is_owed_a_start(@machines[earlier], @supply)
            and has_its_needs(@machines[earlier], @machines) {
          is_held(self, earlier)
        }
      }
    }

    if @machines[index].is_cycling() { continue }
    if needs.first_missing(@machines[index], @machines) is not none { continue }

    // A breaker that carries exactly its rating has no room kept for a machine that's waiting.
    prove every at, breaker in @supply.breakers {
      if is_steady(self) and currents[at] == breaker.rating_ma {
        room_on_breaker(@machines[index], breaker.id) == 0
      }
    } by {
      if is_steady(self) { capacity_proof.current_is_within_room(@machines, breaker.id) }
    }

    prove every at, breaker in @supply.breakers {
      if is_steady(self)
          and currents[at] == breaker.rating_ma
          and is_owed_a_start(@machines[index], @supply) {
        played_out_from_start(self, index)[at].is_tripped == breaker.is_tripped
      }
    } by {
      warm_breakers_proof.only_trips_its_own(self, index, at)
    }

    outcome = outlook.after_start(index)
    match warmth(@supply.breakers, outcome.breakers, currents) {
      :cool_enough => if outcome.first_stopped() is none { return index }
      :cooling => return none
      :staying_warm => {}
    }
  }

  none
}

// **Warm breakers.** A start waits while its surge would trip a breaker that's still warm, even by
// way of another trip. Otherwise a run of starts could trip a breaker that would stand any one of
// them.
type Warmth = cool_enough | cooling | staying_warm

fn warmth(breakers: [Breaker], after_surge: [Breaker], currents: [Size]) -> Warmth {
  proved require after_surge.size == breakers.size and currents.size == breakers.size
  claim never panics
  claim (result is :cool_enough) == keeps_warm_closed(breakers, after_surge)
  claim if result is :cooling {
    any at, breaker in breakers { breaker.heat > 0 and currents[at] != breaker.rating_ma }
  }

  claim if result is :staying_warm {
    any at, breaker in breakers {
      currents[at] == breaker.rating_ma and not breaker.is_tripped and after_surge[at].is_tripped
    }
  }

  var worst = Warmth.cool_enough
  for at, breaker in breakers {
    if breaker.heat > 0 and not breaker.is_tripped and after_surge[at].is_tripped {
      // A breaker that carries exactly its rating never cools, so the line can't wait for it.
      if currents[at] == breaker.rating_ma { return :staying_warm }
      worst = :cooling
    }
  }

  worst
}
