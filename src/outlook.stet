// **Protection** and **Warm breakers.** Looks ahead to the end of a surge, to see what a step would
// trip, and whether that would stop a protected machine.
import ./breaker { Breaker, max_outlets }
import ./loads { Load, breakers_after, load_of, merged }
import ./machine { Machine, Name }
import ./rack { Rack }
import ./units { Ticks }
import ./terms/cascade {
  is_limited, is_under, loads_of, loads_with, played_out, played_out_from_start, stands_for,
}
import ./terms/protection { is_held, would_stop }
import ./terms/wiring { keeps_machines }
import ./proofs/cascade as cascade_proof
import ./proofs/wiring as wiring_proof

// Each tick may ask about every waiting machine, so this holds the work that they have in common.
pub type Outlook {
  pub readonly rack: read Rack,
  loads: List<Load>,   // One for each machine.
  totals: List<Load>,  // The same loads, merged.
}
  claim @loads == loads_of(@rack) and stands_for(@totals, @loads)
  claim @totals.size <= @loads.size
  claim every total in @totals { is_under(total, @rack.supply.breakers.size) }
  claim is_limited(@totals, max_outlets)

pub fn Outlook.new(rack: Rack) -> Outlook {
  claim never panics
  claim identical(result.rack, rack)

  proof wiring_proof.loads_are_limited(rack, rack.machines)
  loads = rack.machines.map(machine => load_of(machine, rack.supply.breakers))
  Outlook { rack, loads, totals: merged(loads) }
}

// What would follow if the waiting machine at this index started now.
pub fn Outlook.after_start(self, index: Size) -> Outcome {
  proved require index < @rack.machines.size and not @rack.machines[index].has_started()
  claim never panics
  claim result.breakers == played_out_from_start(@rack, index)
  claim result.stops_protected() == is_held(@rack, index)

  started = @rack.machines[index].started(@rack.supply)
  load = load_of(started, @rack.supply.breakers)
  (totals, ticks) = (@totals + [load], started.surge_left)
  proof cascade_proof.one_more_load(@totals, @loads, index, load)
  proof cascade_proof.totals_play_out_alike(
    @rack.supply.breakers,
    totals,
    @loads.with_item_at(index, load),
    ticks,
  )
  breakers = breakers_after(@rack.supply.breakers, totals, ticks)
  Outcome { outlook: self, step: :start(index, load), totals, ticks, breakers }
}

// What would follow from the surge that's under way, if the machines became these.
pub fn Outlook.after_change(self, changed: [Machine]) -> Outcome {
  proved require keeps_machines(@rack.machines, changed)
  claim result.stops_protected()
    == would_stop(@rack, loads_with(@rack, changed), @rack.surge_left())

  proof wiring_proof.loads_are_limited(@rack, changed)
  loads = changed.map(machine => load_of(machine, @rack.supply.breakers))
  (totals, ticks) = (merged(loads), @rack.surge_left())
  proof cascade_proof.totals_play_out_alike(@rack.supply.breakers, totals, loads, ticks)
  breakers = breakers_after(@rack.supply.breakers, totals, ticks)
  Outcome { outlook: self, step: :change(loads), totals, ticks, breakers }
}

// ## Steps

// A start gives one machine a load, and a change of switches gives a new one to each.
type Step = start(index: Size, load: Load) | change(loads: List<Load>)

fn Step.load_at(self, at: Size, was: Load) -> Load {
  proved require if self is :change(loads) { at < loads.size }

  match self {
    :start(index, load) => if at == index { load } else { was }
    :change(loads) => loads[at]
  }
}

spec fn Step.applied_to(self, before: [Load]) -> [Load] {
  match self {
    :start(index, load) => if index < before.size {
      before.with_item_at(index, load)
    } else {
      before
    }
    :change(loads) => loads
  }
}

// ## Outcomes

// How a step would leave the rack at the end of the surge, which is `ticks` from now.
pub type Outcome {
  outlook: read Outlook,
  step: Step,
  totals: List<Load>,  // The loads after the step, merged.
  ticks: Ticks,
  pub readonly breakers: List<Breaker>,
}
  claim @step.applied_to(@outlook.loads).size == @outlook.loads.size
  claim stands_for(@totals, @step.applied_to(@outlook.loads))
  claim every total in @totals { is_under(total, @breakers.size) }
  claim @breakers
    == played_out(@outlook.rack.supply.breakers, @step.applied_to(@outlook.loads), @ticks)

pub spec fn Outcome.stops_protected(self) -> Bool {
  would_stop(@outlook.rack, @step.applied_to(@outlook.loads), @ticks)
}

// The first protected machine that the step would stop. One that would stop anyway doesn't count.
pub fn Outcome.first_stopped(self) -> Name? {
  claim never panics
  claim (result is not none) == @stops_protected()

  if not @totals.any(total => total.is_cut_off(@breakers)) { return none }

  rack = @outlook.rack
  proof cascade_proof.totals_play_out_alike(
    rack.supply.breakers, @outlook.totals, @outlook.loads, @ticks,
  )
  without_step = breakers_after(rack.supply.breakers, @outlook.totals, @ticks)
  for at, was in @outlook.loads {
    if not @step.load_at(at, was).is_cut_off(@breakers) { continue }
    listing = rack.machines[at].listing
    if listing.is_protected and not was.is_cut_off(without_step) { return listing.name }
  }

  none
}
