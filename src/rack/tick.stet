// The passing of time, which heats the breakers and starts the machines.
part of rack

import ../terms/capacity as capacity_terms {
  is_steady, only_starts_with_room, steady_load_trips_nothing,
}
import ../terms/needs as needs_terms { only_starts_with_its_needs }
import ../terms/pauses { keeps_pauses }
import ../terms/power { only_cuts_unpowered, only_follows }
import ../terms/protection { outlasts }
import ../terms/starts {
  adds_no_pending_start, is_cooling, is_pausing, only_moves_stopped_surge, total_heat,
  wastes_no_tick,
}
import ../terms/surges { starts_one_at_most, times_each_surge, waits_between_starts }
import ../terms/trips { heats_as_metered }
import ../terms/warm_breakers { only_starts_sparing_warm }
import ../proofs/capacity as capacity_proof
import ../proofs/protection as protection_proof
import ../proofs/starts as starts_proof
import ../proofs/warm_breakers as warm_breakers_proof

// Moves the rack on by one tick. Each claim is spelled out in the file of terms/ that has its
// rule's name. The claims on Rack hold of it too, including those for **Protection**.
pub fn Rack.tick(edit self) {
  claim never panics  // That would end the server.

  // **Capacity.**
  claim only_starts_with_room(old self, self)
  claim steady_load_trips_nothing(old self, self)

  // **Surges.**
  claim starts_one_at_most(old @machines, @machines)
  claim waits_between_starts(old self, self)
  claim times_each_surge(old self, self)

  // **Needs.**
  claim only_starts_with_its_needs(old @machines, @machines)

  // **Warm breakers.**
  claim only_starts_sparing_warm(old self, self)

  // **Starts.**
  claim only_moves_stopped_surge(old self, self)
  claim adds_no_pending_start(old self, self)
  claim wastes_no_tick(old self, self)

  // **Pauses.**
  claim keeps_pauses(old @machines, @machines, 1)

  // **Trips.**
  claim heats_as_metered(old self, self)

  // **Power.**
  claim only_cuts_unpowered(old @machines, self)
  claim if old @until_next_start > 1 { only_follows(old self, self, 1) }

  spec before = self
  proof capacity_proof.steady_load_is_within_ratings(self)
  currents = @supply.breakers.map(breaker => @breaker_ma(breaker.id))
  surging = @machines.find_where(machine => machine.is_surging())
  @supply.carry(currents)
  update_machines(edit @machines, @supply, elapsed: 1)
  if @until_next_start > 0 { @until_next_start -= 1 }

  // If it kept its place, it could trip the breaker after every reset, ahead of those behind it.
  if surging is some(index) and not @machines[index].has_started() {
    send_to_back(edit @line, [index])
  }

  // Once the wait is over, no machine is surging, so a tick only changes pauses and heat.
  prove adds_no_pending_start(before, self)
  prove if is_steady(before) and not is_pausing(before) { @machines == before.machines }
  prove if is_steady(before) and not is_pausing(before) and is_cooling(self) {
    total_heat(self) < total_heat(before)
  } by {
    starts_proof.breakers_cool(before, self)
  }

  proof protection_proof.heating_is_safe(before, self)
  if @until_next_start == 0 and @next_to_start() is some(index) {
    spec calm = self
    proof protection_proof.steady_load_outlasts(
      calm,
      calm.machines[index].started(calm.supply).surge_left,
    )
    @machines[index].connect(@supply)
    @until_next_start = @machines[index].surge_left + @start_gap
    proof protection_proof.checked_step_is_safe(calm, self, @machines[index].surge_left)
    proof warm_breakers_proof.start_spares_warm(calm, self, index)
    prove outlasts(self, @surge_left())
    prove @machines[index].has_started() and before.machines[index].is_start_pending(before.supply)
    prove adds_no_pending_start(before, self)
  }

  proof starts_proof.no_more_are_pending(before, self)
  proof starts_proof.pauses_shorten(before, self)
}
