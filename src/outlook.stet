// Looks ahead to the end of a surge, to see what a step would trip, and whether that would stop a
// protected machine.
import ./breaker { Breaker, max_outlets }
import ./cascade { is_limited, is_under, played_out, stands_for }
import ./loads { Load, breakers_after, load_of, merged }
import ./machine { Machine, Name }
import ./protection { is_held, loads_of, loads_with, played_out_from_start, would_stop }
import ./rack { Rack }
import ./units { Ticks }
import ./wiring { keeps_machines }

// Each tick may ask about every waiting machine, so this holds the work that they have in common.
pub type Outlook {
  pub readonly rack: read Rack,
  loads: List<Load>,   // One for each machine.
  totals: List<Load>,  // The same loads, merged.
}
  claim @loads == loads_of(@rack) and stands_for(@totals, @loads)
  claim @totals.size <= @loads.size
  claim every total in @totals { is_under(total, @rack.supply.breakers.size) }
  claim is_limited(@totals, max_outlets)

pub fn Outlook.new(rack: Rack) -> Outlook {
  claim never panics
  claim identical(result.rack, rack)

  proof protection.loads_are_limited(rack, rack.machines)
  loads = rack.machines.map(machine => load_of(machine, rack.supply.breakers))
  Outlook { rack, loads, totals: merged(loads) }
}

// The breakers at the end of its surge, if the waiting machine at this index started now.
pub fn Outlook.breakers_after_start(self, index: Size) -> List<Breaker> {
  proved require index < @rack.machines.size and not @rack.machines[index].has_started()
  claim never panics
  claim result == played_out_from_start(@rack, index)

  started = @rack.machines[index].started(@rack.supply)
  load = load_of(started, @rack.supply.breakers)
  proof cascade.one_more_load(@totals, @loads, index, load)
  proof cascade.totals_play_out_alike(
    @rack.supply.breakers,
    @totals + [load],
    @loads.with_item_at(index, load),
    started.surge_left,
  )
  breakers_after(@rack.supply.breakers, @totals + [load], started.surge_left)
}

// The protected machine that such a start would stop, given what it would do to the breakers.
pub fn Outlook.stopped_by_start(self, index: Size, after_surge: [Breaker]) -> Name? {
  proved require index < @rack.machines.size and after_surge == played_out_from_start(@rack, index)
  claim never panics
  claim (result is not none) == is_held(@rack, index)

  started = @rack.machines[index].started(@rack.supply)
  @first_stopped(index, [load_of(started, @rack.supply.breakers)], after_surge, started.surge_left)
}

// The protected machine that the surge under way would stop, if the machines became these.
pub fn Outlook.stopped_by_change(self, changed: [Machine]) -> Name? {
  proved require keeps_machines(@rack.machines, changed)
  claim (result is not none) == would_stop(@rack, loads_with(@rack, changed), @rack.surge_left())

  proof protection.loads_are_limited(@rack, changed)
  loads = changed.map(machine => load_of(machine, @rack.supply.breakers))
  (totals, ticks) = (merged(loads), @rack.surge_left())
  proof cascade.totals_play_out_alike(@rack.supply.breakers, totals, loads, ticks)
  @first_stopped(0, loads, breakers_after(@rack.supply.breakers, totals, ticks), ticks)
}

// A step gives new loads to some machines, from one index on, and so leaves the breakers as in
// `with_step`. Only the stops that wouldn't have come anyway count against it.
fn Outlook.first_stopped(
  self,
  from: Size,
  changed: [Load],
  with_step: [Breaker],
  ticks: Ticks,
) -> Name? {
  proved require from + changed.size <= @loads.size
  spec loads = @loads[..from] + changed + @loads[from + changed.size..]
  proved require every load in changed { is_under(load, @rack.supply.breakers.size) }
  proved require with_step == played_out(@rack.supply.breakers, loads, ticks)
  claim never panics
  claim (result is not none) == would_stop(@rack, loads, ticks)

  if not (@totals + changed).any(load => load.is_cut_off(with_step)) { return none }

  proof cascade.totals_play_out_alike(@rack.supply.breakers, @totals, @loads, ticks)
  without = breakers_after(@rack.supply.breakers, @totals, ticks)
  for at, was in @loads {
    now = changed.get(at - from) else was
    listing = @rack.machines[at].listing
    if now.is_cut_off(with_step) and listing.is_protected and not was.is_cut_off(without) {
      return listing.name
    }
  }

  none
}
