// The passing of time, which heats the breakers and starts the machines.
part of rack

import ../units { promised_tick_ms }
import ../terms/capacity as capacity_terms { either_strip_can_carry, is_steady }
import ../terms/needs as needs_terms { has_its_needs }
import ../terms/pauses { keeps_pauses }
import ../terms/power { only_follows, stays_live_with_power }
import ../terms/protection { outlasts }
import ../terms/starts {
  adds_no_pending_start, has_moved_on, is_any_owed_a_start, is_cooling, is_only_holding, is_pausing,
  total_heat,
}
import ../terms/surges { starts_nothing }
import ../terms/trips { has_carried, has_heated }
import ../terms/warm_breakers { spares_warm }
import ../proofs/capacity as capacity_proof
import ../proofs/protection as protection_proof
import ../proofs/starts as starts_proof
import ../proofs/warm_breakers as warm_breakers_proof

// Moves the rack on by one tick.
pub fn Rack.tick(edit self) {
  claim never panics  // That would end the server.

  // A machine only starts if there's room and the wait is over. The next then waits for its surge
  // and the gap.
  claim @until_next_start >= old @until_next_start - 1
  claim every at, was in old @machines {
    if @machines[at].has_started() and not was.has_started() {
      either_strip_can_carry(@supply, @machines)
        and old @until_next_start <= 1
        and @until_next_start * promised_tick_ms
          >= was.listing.surge_ms + old @start_gap * promised_tick_ms
    }
  }

  // **Needs.** A machine never starts unless all in its list are running.
  claim every at, was in old @machines {
    if @machines[at].has_started() and not was.has_started() { has_its_needs(was, @machines) }
  }

  // **Warm breakers.** Nor does it start if its surge would trip one, by any chain of trips.
  claim if not starts_nothing(old @machines, @machines) {
    spares_warm(@supply.breakers, self, @surge_left())
  }

  claim if old @until_next_start > 1 { only_follows(old self, self, 1) }
  claim keeps_pauses(old @machines, @machines, 1)

  // **The line.** A machine that stops in its surge goes to the back. No other ever moves.
  claim every at, was in old @machines {
    if was.is_surging() and not @machines[at].has_started() {
      @line == (old @line).filter(index => index != at) + [at]
    }
  }

  claim @line == old @line or any at, was in old @machines {
    was.is_surging() and not (was.has_started() and @machines[at].has_started())
  }

  // Even a machine with no surge doesn't start together with another.
  claim every at, was in old @machines {
    if @machines[at].has_started() and not was.has_started() {
      every other, other_was in old @machines {
        if other != at and @machines[other].has_started() { other_was.has_started() }
      }
    }
  }

  // Only a machine that was waiting with power starts, and its surge lasts as long as it's listed
  // for.
  claim adds_no_pending_start(old self, self)
  claim every at, was in old @machines {
    now = @machines[at]
    if now.has_started() and was.has_started() {
      now.surge_left == max(was.surge_left - 1, 0)
    } else if now.has_started() {
      was.is_start_pending(old @supply)
        and now.surge_left == was.listing.surge_ms.ceil_div(promised_tick_ms)
    } else {
      true
    }
  }

  // While a machine is waiting and there's room, no tick is wasted, until only holds are left.
  claim if either_strip_can_carry(old @supply, old @machines) and is_any_owed_a_start(old self) {
    has_moved_on(old self, self) or is_only_holding(self)
  }

  // **Trips.** Each breaker is heated by the current that its meter shows.
  claim every at, was in old @supply.breakers {
    has_carried(was, @supply.breakers[at], old @breaker_ma(was.id))
      and has_heated(was, @supply.breakers[at], old @breaker_ma(was.id))
  }

  // This is what the capacity rule is for. Even with a feed down, a steady load trips nothing.
  claim if is_steady(old self) {
    every at, was in old @supply.breakers {
      old @breaker_ma(was.id) <= was.rating_ma and @supply.breakers[at].is_tripped == was.is_tripped
    }
  }

  // Time only cuts a cord whose breaker has tripped.
  claim every at, was in old @machines {
    stays_live_with_power(was.a, @machines[at].a, @supply)
      and stays_live_with_power(was.b, @machines[at].b, @supply)
  }

  spec before = self
  proof capacity_proof.steady_load_is_within_ratings(self)
  currents = @supply.breakers.map(breaker => @breaker_ma(breaker.id))
  surging = @machines.find_where(machine => machine.is_surging())
  @supply.carry(currents)
  update_machines(edit @machines, @supply, elapsed: 1)
  if @until_next_start > 0 { @until_next_start -= 1 }

  // If it kept its place, it could trip the breaker after every reset, ahead of those behind it.
  if surging is some(index) and not @machines[index].has_started() {
    send_to_back(edit @line, [index])
  }

  // Once the wait is over, no machine is surging, so a tick only changes pauses and heat.
  prove adds_no_pending_start(before, self)
  prove if is_steady(before) and not is_pausing(before) { @machines == before.machines }
  prove if is_steady(before) and not is_pausing(before) and is_cooling(self) {
    total_heat(self) < total_heat(before)
  } by {
    starts_proof.breakers_cool(before, self)
  }

  proof protection_proof.heating_is_safe(before, self)
  if @until_next_start == 0 and @next_to_start() is some(index) {
    spec calm = self
    proof protection_proof.steady_load_outlasts(
      calm,
      calm.machines[index].started(calm.supply).surge_left,
    )
    @machines[index].connect(@supply)
    @until_next_start = @machines[index].surge_left + @start_gap
    proof protection_proof.checked_step_is_safe(calm, self, @machines[index].surge_left)
    proof warm_breakers_proof.start_spares_warm(calm, self, index)
    prove outlasts(self, @surge_left())
    prove @machines[index].has_started() and before.machines[index].is_start_pending(before.supply)
    prove adds_no_pending_start(before, self)
  }

  proof starts_proof.no_more_are_pending(before, self)
  proof starts_proof.pauses_shorten(before, self)
}
