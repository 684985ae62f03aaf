// Looks ahead to the end of a surge, to see whether a step would stop a protected machine.
import ./loads { Load, breakers_after, load_of, merged }
import ./machine { Machine, Name }
import ./rack { Rack }
import ./units { Ticks }

// Each tick may ask about every waiting machine, so this holds the work that they have in common.
pub type Outlook {
  rack: read Rack,
  loads: List<Load>,   // One for each machine.
  totals: List<Load>,  // The same loads, merged.
}

pub fn Outlook.new(rack: Rack) -> Outlook {
  loads = rack.machines.map(machine => load_of(machine, rack.supply.breakers))
  Outlook { rack, loads, totals: merged(loads) }
}

// The protected machine that would stop if the waiting one at this index started now.
pub fn Outlook.stopped_by_start(self, index: Size) -> Name? {
  started = @rack.machines[index].started(@rack.supply)
  load = load_of(started, @rack.supply.breakers)
  @first_stopped(index, load, @totals + [load], started.surge_left)
}

// The protected machine that the surge under way would stop, if the one at this index changed.
pub fn Outlook.stopped_by_change(self, index: Size, changed: Machine) -> Name? {
  var loads = copy @loads
  loads[index] = load_of(changed, @rack.supply.breakers)
  @first_stopped(index, loads[index], merged(loads), @rack.surge_left())
}

// A step gives one machine a new load, and so the rack new totals. Only the stops that wouldn't
// have come anyway count against it.
fn Outlook.first_stopped(self, index: Size, load: Load, totals: [Load], ticks: Ticks) -> Name? {
  with_step = breakers_after(@rack.supply.breakers, totals, ticks)
  if not totals.any(total => total.is_cut_off(with_step)) { return none }

  without = breakers_after(@rack.supply.breakers, @totals, ticks)
  for at, was in @loads {
    now = if at == index { load } else { was }
    listing = @rack.machines[at].listing
    if now.is_cut_off(with_step) and listing.is_protected and not was.is_cut_off(without) {
      return listing.name
    }
  }

  none
}
