// Looks ahead to the end of a surge, to see whether a step would stop a protected machine.
import ./breaker { max_outlets }
import ./cascade { is_limited, is_under, stands_for }
import ./loads { Load, breakers_after, load_of, merged }
import ./machine { Machine, Name }
import ./protection { is_held, loads_of, would_stop }
import ./rack { Rack }
import ./units { Ticks }

// Each tick may ask about every waiting machine, so this holds the work that they have in common.
pub type Outlook {
  pub readonly rack: read Rack,
  loads: List<Load>,   // One for each machine.
  totals: List<Load>,  // The same loads, merged.
}
  claim @loads == loads_of(@rack) and stands_for(@totals, @loads)
  claim @totals.size <= @loads.size
  claim every total in @totals { is_under(total, @rack.supply.breakers.size) }
  claim is_limited(@totals, max_outlets)

pub fn Outlook.new(rack: Rack) -> Outlook {
  claim never panics
  claim identical(result.rack, rack)

  proof protection.loads_are_limited(rack)
  loads = rack.machines.map(machine => load_of(machine, rack.supply.breakers))
  Outlook { rack, loads, totals: merged(loads) }
}

// The protected machine that would stop if the waiting one at this index started now.
pub fn Outlook.stopped_by_start(self, index: Size) -> Name? {
  proved require index < @rack.machines.size and not @rack.machines[index].is_running()
  claim never panics
  claim (result is not none) == is_held(@rack, index)

  started = @rack.machines[index].started(@rack.supply)
  load = load_of(started, @rack.supply.breakers)
  proof cascade.one_more_load(@totals, @loads, index, load)
  @first_stopped(index, load, @totals + [load], started.surge_left)
}

// The protected machine that the surge under way would stop, if the one at this index changed.
pub fn Outlook.stopped_by_change(self, index: Size, changed: Machine) -> Name? {
  proved require index < @rack.machines.size
  claim (result is not none)
    == would_stop(@rack, index, load_of(changed, @rack.supply.breakers), @rack.surge_left())

  var loads = copy @loads
  loads[index] = load_of(changed, @rack.supply.breakers)
  proof cascade.one_other_load(@loads, index, loads[index])
  @first_stopped(index, loads[index], merged(loads), @rack.surge_left())
}

// A step gives one machine a new load, and so the rack new totals. Only the stops that wouldn't
// have come anyway count against it.
fn Outlook.first_stopped(self, index: Size, load: Load, totals: [Load], ticks: Ticks) -> Name? {
  proved require index < @loads.size
  spec loads = @loads.with_item_at(index, load)
  proved require is_under(load, @rack.supply.breakers.size)
  proved require stands_for(totals, loads) and is_limited(totals, max_outlets + 1)
  proved require every total in totals { is_under(total, @rack.supply.breakers.size) }
  claim never panics
  claim (result is not none) == would_stop(@rack, index, load, ticks)

  proof cascade.totals_play_out_alike(@rack.supply.breakers, totals, loads, ticks)
  proof cascade.totals_play_out_alike(@rack.supply.breakers, @totals, @loads, ticks)
  with_step = breakers_after(@rack.supply.breakers, totals, ticks)
  if not totals.any(total => total.is_cut_off(with_step)) { return none }

  without = breakers_after(@rack.supply.breakers, @totals, ticks)
  for at, was in @loads {
    now = if at == index { load } else { was }
    listing = @rack.machines[at].listing
    if now.is_cut_off(with_step) and listing.is_protected and not was.is_cut_off(without) {
      return listing.name
    }
  }

  none
}
