// Looks ahead to the end of a surge, to see whether a step would stop a protected machine.
import ./breaker { max_outlets }
import ./cascade { is_limited, is_under, stands_for }
import ./loads { Load, breakers_after, load_of, merged }
import ./machine { Machine, Name }
import ./protection { is_held, loads_of, loads_with, would_stop }
import ./rack { Rack }
import ./units { Ticks }
import ./wiring { keeps_machines }

// Each tick may ask about every waiting machine, so this holds the work that they have in common.
pub type Outlook {
  pub readonly rack: read Rack,
  loads: List<Load>,   // One for each machine.
  totals: List<Load>,  // The same loads, merged.
}
  claim @loads == loads_of(@rack) and stands_for(@totals, @loads)
  claim @totals.size <= @loads.size
  claim every total in @totals { is_under(total, @rack.supply.breakers.size) }
  claim is_limited(@totals, max_outlets)

pub fn Outlook.new(rack: Rack) -> Outlook {
  claim never panics
  claim identical(result.rack, rack)

  proof protection.loads_are_limited(rack, rack.machines)
  loads = rack.machines.map(machine => load_of(machine, rack.supply.breakers))
  Outlook { rack, loads, totals: merged(loads) }
}

// The protected machine that would stop if the waiting one at this index started now.
pub fn Outlook.stopped_by_start(self, index: Size) -> Name? {
  proved require index < @rack.machines.size and not @rack.machines[index].is_running()
  claim never panics
  claim (result is not none) == is_held(@rack, index)

  started = @rack.machines[index].started(@rack.supply)
  load = load_of(started, @rack.supply.breakers)
  proof cascade.one_more_load(@totals, @loads, index, load)
  @first_stopped(index, [load], @totals + [load], started.surge_left)
}

// The protected machine that the surge under way would stop, if the machines became these.
pub fn Outlook.stopped_by_change(self, changed: [Machine]) -> Name? {
  proved require keeps_machines(@rack.machines, changed)
  claim (result is not none) == would_stop(@rack, loads_with(@rack, changed), @rack.surge_left())

  proof protection.loads_are_limited(@rack, changed)
  loads = changed.map(machine => load_of(machine, @rack.supply.breakers))
  @first_stopped(0, loads, merged(loads), @rack.surge_left())
}

// A step gives new loads to some machines, from one index on, and so gives the rack new totals.
// Only the stops that wouldn't have come anyway count against it.
fn Outlook.first_stopped(self, from: Size, changed: [Load], totals: [Load], ticks: Ticks) -> Name? {
  proved require from + changed.size <= @loads.size
  spec loads = @loads[..from] + changed + @loads[from + changed.size..]
  proved require every load in changed { is_under(load, @rack.supply.breakers.size) }
  proved require stands_for(totals, loads) and is_limited(totals, max_outlets + 1)
  proved require every total in totals { is_under(total, @rack.supply.breakers.size) }
  claim never panics
  claim (result is not none) == would_stop(@rack, loads, ticks)

  proof cascade.totals_play_out_alike(@rack.supply.breakers, totals, loads, ticks)
  proof cascade.totals_play_out_alike(@rack.supply.breakers, @totals, @loads, ticks)
  with_step = breakers_after(@rack.supply.breakers, totals, ticks)
  if not totals.any(total => total.is_cut_off(with_step)) { return none }

  without = breakers_after(@rack.supply.breakers, @totals, ticks)
  for at, was in @loads {
    now = changed.get(at - from) else was
    listing = @rack.machines[at].listing
    if now.is_cut_off(with_step) and listing.is_protected and not was.is_cut_off(without) {
      return listing.name
    }
  }

  none
}
