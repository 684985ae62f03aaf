// The rack, and the rules for changing it. Nothing here waits or reads a clock.
import ./breaker { Breaker, max_outlets }
import ./capacity { Shortfall }
import ./ids { BreakerId, OutletId, Side, Target }
import ./machine { Machine, Name }
import ./needs
import ./outlook { Outlook }
import ./supply { Supply, max_breakers_per_strip }
import ./units { Milliamps, Pause, Ticks, max_draw_ma, promised_tick_ms }
import ./terms/capacity as capacity_terms {
  either_strip_can_carry, has_room_for, is_steady, room_on_breaker,
}
import ./terms/cascade { loads_with, played_out_from_start }
import ./terms/commands {
  cuts_protected, has_target, loads_once_off, loads_once_on, may_cycle, may_reset, may_start,
  may_stop, may_switch_off, may_switch_on, only_closes, only_cycles, only_overloads, only_starts,
  only_stops, only_switches,
}
import ./terms/forecasts { steady_under, surge_left_under }
import ./terms/needs as needs_terms { has_its_needs }
import ./terms/pauses { keeps_pauses }
import ./terms/power {
  live_cords_have_power, only_adds_cords, only_follows, stays_live_with_power, uses_every_cord,
}
import ./terms/protection { are_unsafe_loads, is_held, is_safe, outlasts, stops_no_protected }
import ./terms/starts {
  adds_no_pending_start, has_every_place, has_moved_on, is_any_owed_a_start, is_cooling,
  is_only_holding, is_owed_a_start, is_pausing, total_heat,
}
import ./terms/surges { starts_nothing }
import ./terms/switches { has_same_switches, only_switches_cords, switches_nothing }
import ./terms/trips { has_carried, has_heated, heats_nothing }
import ./terms/warm_breakers { keeps_warm_closed, spares_warm }
import ./terms/wiring { is_outlet, is_well_wired, keeps_breakers, keeps_machines }
import ./proofs/capacity as capacity_proof
import ./proofs/protection as protection_proof
import ./proofs/starts as starts_proof
import ./proofs/switches as switches_proof
import ./proofs/warm_breakers as warm_breakers_proof
import ./proofs/wiring as wiring_proof

// One for each outlet of the largest rack.
pub const max_machines = 2 * max_breakers_per_strip * max_outlets

pub type Rack {
  pub readonly supply: Supply,
  pub readonly machines: List<Machine>,
  // The outlets that are switched on with nothing plugged in. A machine's cord has its own state.
  pub readonly empty_outlets_on: Set<OutletId> = Set(),
  pub readonly start_gap: Ticks,  // From the end of one surge to the next start.
  pub readonly until_next_start: Size = 0,
  // Every machine's index, whatever its state. Of those that can start, the earliest here does.
  line: List<Size>,
}
  // **Wiring.** It's sound, and neither it nor a limit ever changes.
  claim is_well_wired(@supply.breakers, @machines)
  claim @machines.size <= max_machines
  claim every method {
    keeps_machines(old @machines, @machines)
      and keeps_breakers(old @supply.breakers, @supply.breakers)
      and @supply.feed_a.capacity_ma == old @supply.feed_a.capacity_ma
      and @supply.feed_b.capacity_ma == old @supply.feed_b.capacity_ma
  }
  // **Switches.** Only `on`, `off`, `start` and `stop` move one, and each outlet has just one.
  // `admit` is the step that `on` and `start` share.
  claim every method except [switch_on, switch_off, start, stop, admit] {
    switches_nothing(old self, self)
  }
  claim every outlet in @empty_outlets_on {
    every machine in @machines { not machine.is_plugged_into(outlet) }
  }
  // **Capacity.** Either strip can carry the steady load alone, unless a drill overloads it.
  claim every method except [overload] {
    if either_strip_can_carry(old @supply, old @machines) {
      either_strip_can_carry(@supply, @machines)
    }
  }
  // A cord that counts as live really has power.
  claim every machine in @machines { live_cords_have_power(machine, @supply) }
  // A machine that has started uses every cord that's switched on and has power.
  claim every machine in @machines { uses_every_cord(machine, @supply) }
  // **Protection.** No command stops a protected machine. Only a trip or a lost feed can.
  claim every method except [tick, set_feed] { stops_no_protected(old @machines, @machines) }
  // And without a drill, no trip does. A new rack is safe, and it stays so.
  claim every method except [set_feed, overload] {
    if is_safe(old self) {
      is_safe(self) and stops_no_protected(old @machines, @machines)
    }
  }
  // **Surges.** No two machines surge at once.
  claim every at, machine in @machines {
    every other in 0..at { not (machine.is_surging() and @machines[other].is_surging()) }
  }
  claim every machine in @machines { machine.surge_left <= @until_next_start }
  // Only the passing of time starts a machine, or shortens the wait for the next start.
  claim every method except [tick] {
    @until_next_start == old @until_next_start and starts_nothing(old @machines, @machines)
  }
  claim every method { @start_gap == old @start_gap }
  // **The line.** Every machine has a place, and losing a feed doesn't change it.
  claim has_every_place(@line, @machines.size)
  claim every method except [switch_on, start, admit, cycle, tick] { @line == old @line }
  // **Pauses.** A cycling machine keeps its room and draws nothing. Only time shortens its pause.
  claim every machine in @machines {
    if machine.pause_left > 0 {
      machine.is_switched_on() and not machine.has_started() and machine.draw_ma() == 0
    }
  }
  claim every method except [tick, cycle] { keeps_pauses(old @machines, @machines, 0) }
  // No command trips a breaker, or changes its heat or its rating.
  claim every method except [tick] { heats_nothing(old @supply.breakers, @supply.breakers) }
  // **Drills.** Nothing else fails a feed, or changes what a machine draws beyond its listing.
  claim every method except [set_feed] {
    @supply.feed_a == old @supply.feed_a and @supply.feed_b == old @supply.feed_b
  }
  claim every method except [overload] {
    every at, was in old @machines { @machines[at].extra_ma == was.extra_ma }
  }

// Why a command was refused.
pub type Refusal =
  | no_such_breaker
  | no_such_outlet
  | no_such_machine
  | last_live_cord(machine: Name)
  | needed_by(machine: Name)
  | not_running
  | over_capacity(Shortfall)
  | would_stop(machine: Name)
  | too_hot(heat_percent: Int)

pub fn Rack.new(take supply: Supply, take machines: List<Machine>, start_gap: Ticks) -> Rack {
  require machines.all(machine => not machine.is_switched_on() and not machine.is_surging())
  require machines.all(machine => not machine.is_cycling())
  require machines.size <= max_machines
  proved require is_well_wired(supply.breakers, machines)
  claim either_strip_can_carry(result.supply, result.machines)
  claim is_safe(result)

  line: List<Size> = List.filled_by(machines.size, index => index)
  Rack { supply, machines, start_gap, line }
}

// Finds the machine that's plugged into an outlet.
pub fn Rack.index_at(self, outlet: OutletId) -> Size? {
  @machines.find_where(machine => machine.is_plugged_into(outlet))
}

pub fn Rack.index_of(self, name: Str) -> Size? {
  claim every at, machine in @machines { (result == at) == (machine.listing.name == name) }
  claim if result is some(index) { index < @machines.size }

  @machines.find_where(machine => machine.listing.name == name)
}

fn Rack.outlets_in(self, target: Target) -> List<OutletId> fails Refusal {
  claim succeeds == has_target(self, target)
  claim if succeeds {
    every id: OutletId {
      result.has(id) == (target.covers(id) and is_outlet(id, @supply.breakers))
    }
  }

  match target {
    :strip(side) => {
      @supply.breakers.filter(each => each.id.side == side).flat_map(each => each.outlets())
    }
    :breaker(id) => (@supply.breaker(id) else fail Refusal.no_such_breaker).outlets()
    :outlet(id) => if @supply.has_outlet(id) { [id] } else { fail Refusal.no_such_outlet }
  }
}

// ## Current

pub fn Rack.breaker_ma(self, id: BreakerId) -> Size {
  claim never panics
  claim result <= max_outlets * max_draw_ma

  proof wiring_proof.breaker_current_is_limited(@supply.breakers, @machines, id)
  @machines.sum(machine => machine.ma_through(id))
}

// What a breaker will carry once any surge under it has ended, and how long that is from now.
pub data Settling { steady_ma: Int, surge_left: Int }

pub fn Rack.settling(self, id: BreakerId) -> Settling {
  claim result.steady_ma == steady_under(@machines, id)
  claim result.surge_left == surge_left_under(@machines, id)

  var steady_ma = 0, surge_left = 0
  for done, machine in @machines {
    invariant steady_ma == steady_under(@machines[..done], id)
    invariant surge_left == surge_left_under(@machines[..done], id)

    if machine.is_live_under(id) {
      steady_ma += machine.steady_ma()
      surge_left = max(surge_left, machine.surge_left)
    }
  }

  Settling { steady_ma, surge_left }
}

pub fn Rack.strip_ma(self, side: Side) -> Int { @machines.sum(machine => machine.ma_from(side)) }

// How long the surge that's under way has left, or 0 if there's none.
pub fn Rack.surge_left(self) -> Ticks {
  claim never panics
  claim every machine in @machines { machine.surge_left <= result }
  claim result == 0 or any machine in @machines { machine.surge_left == result }

  @machines.map(machine => machine.surge_left).max() else 0
}

// ## Switching

// Switches on every outlet in a target, or else none.
pub fn Rack.switch_on(edit self, target: Target) fails Refusal {
  claim if fails { identical(self, old self) }
  claim succeeds == may_switch_on(old self, target)
  claim if succeeds { only_switches(old self, self, target, to_on: true) }

  spec before = self
  empty_outlets = @outlets_in(target).filter(outlet => @index_at(outlet) is none)
  if @machines.any(machine => machine.state_in(target) == :off) {
    @admit(@machines_after_on(target))
  }

  @empty_outlets_on.extend(empty_outlets)
  proof switches_proof.switches_every_outlet(before, self, target, to_on: true)
}

fn Rack.machines_after_on(self, target: Target) -> List<Machine> {
  claim only_switches_cords(@machines, result, target, to_on: true)
  claim either_strip_can_carry(@supply, result) == has_room_for(@supply, @machines, target)
  claim loads_with(self, result) == loads_once_on(self, target)
  claim only_adds_cords(self, result)

  @machines.map(machine => {
    if machine.state_in(target) != :off { return machine }
    machine.switched_on(target.side(), @supply)
  })
}

// Switches on every cord of these machines.
pub fn Rack.start(edit self, group: Set<Size>) fails Refusal {
  claim if fails { identical(self, old self) }
  claim succeeds == may_start(old self, group)
  claim if succeeds { only_starts(old self, self, group) }

  if group.any(index => @machines[index].has_a_cord_off()) { @admit(@machines_after_start(group)) }
}

pub fn Rack.machines_after_start(self, group: Set<Size>) -> List<Machine> {
  claim never panics
  claim only_adds_cords(self, result)
  claim every at, was in @machines {
    if group.has(at) { not result[at].has_a_cord_off() } else { result[at] == was }
  }

  List.filled_by(@machines.size, at => {
    machine = @machines[at]
    if group.has(at) { machine.all_switched_on(@supply) } else { machine }
  })
}

// Takes on these machines, which have more cords switched on, if there's room and it's safe. Those
// that were off join the line, in rack file order.
fn Rack.admit(edit self, take proposed: List<Machine>) fails Refusal {
  proved require only_adds_cords(self, proposed)
  claim if fails { identical(self, old self) }
  claim succeeds
    == (either_strip_can_carry(old @supply, old proposed)
      and not are_unsafe_loads(old self, loads_with(old self, old proposed)))
  claim if succeeds { @machines == old proposed }
  claim @supply == old @supply and identical(@empty_outlets_on, old @empty_outlets_on)

  @check_room(proposed)
  @check_surge(proposed)
  spec before = self
  send_to_back(edit @line, @newly_on(proposed))
  @machines = proposed
  proof protection_proof.checked_step_is_safe(before, self, before.surge_left())
}

// The indexes of the machines that are off now, and would be switched on.
fn Rack.newly_on(self, proposed: [Machine]) -> List<Size> {
  proved require proposed.size == @machines.size
  claim every index in result { index < @machines.size }

  indexes: List<Size> = List.filled_by(@machines.size, index => index)
  indexes.filter(at => proposed[at].is_switched_on() and not @machines[at].is_switched_on())
}

// Switches off every outlet in a target, or else none.
pub fn Rack.switch_off(edit self, target: Target) fails Refusal {
  claim if fails { identical(self, old self) }
  claim succeeds == may_switch_off(old self, target)
  claim if succeeds { only_switches(old self, self, target, to_on: false) }

  spec before = self
  outlets = @outlets_in(target)
  if @machines.any(machine => machine.is_switched_on_in(target)) {
    @check_last_live_cords(target)
    proposed = @machines_after_off(target)
    @check_surge(proposed)
    @machines = proposed
    proof protection_proof.checked_step_is_safe(before, self, before.surge_left())
  }

  for outlet in outlets { @empty_outlets_on.swap_remove(outlet) }
  proof switches_proof.switches_every_outlet(before, self, target, to_on: false)
}

fn Rack.machines_after_off(self, target: Target) -> List<Machine> {
  claim only_switches_cords(@machines, result, target, to_on: false)
  claim if either_strip_can_carry(@supply, @machines) { either_strip_can_carry(@supply, result) }
  claim loads_with(self, result) == loads_once_off(self, target)
  claim keeps_pauses(@machines, result, 0) and starts_nothing(@machines, result)
  claim if not cuts_protected(self, target) { stops_no_protected(@machines, result) }
  claim every at, now in result {
    now.surge_left <= @machines[at].surge_left
      and live_cords_have_power(now, @supply)
      and uses_every_cord(now, @supply)
      and if now.is_cycling() { now.is_switched_on() and not now.has_started() }
  }

  @machines.map(machine => {
    if machine.is_switched_on_in(target) { machine.switched_off(target.side()) } else { machine }
  })
}

// Switches off a machine's cords. That only lightens the breakers, so it needn't look ahead.
pub fn Rack.stop(edit self, index: Size) fails Refusal {
  proved require index < @machines.size
  claim if fails { identical(self, old self) }
  claim succeeds == may_stop(old self, index)
  claim if succeeds { only_stops(old self, self, index) }

  @check_can_stop(index)
  spec before = self
  @machines[index] = @machines[index].switched_off(:a).switched_off(:b)
  proof protection_proof.stopping_is_safe(before, self, index)
}

// Stops a machine for a pause, and sends it to the back of the line.
pub fn Rack.cycle(edit self, index: Size, pause_ms: Pause) fails Refusal {
  proved require index < @machines.size
  claim if fails { identical(self, old self) }
  claim succeeds == may_cycle(old self, index)
  claim if succeeds { only_cycles(old self, self, index, pause_ms) }

  @check_can_stop(index)
  if not @machines[index].has_started() { fail Refusal.not_running }
  spec before = self
  @machines[index].cycle(pause_ms)
  send_to_back(edit @line, [index])
  proof protection_proof.stopping_is_safe(before, self, index)
}

fn Rack.check_last_live_cords(self, target: Target) fails Refusal {
  claim fails == cuts_protected(self, target)

  for machine in @machines {
    is_cut = machine.state_in(target) is not none and machine.is_last_live_cord(target.side())
    if machine.listing.is_protected and is_cut { fail Refusal.last_live_cord(machine.listing.name) }
  }
}

fn Rack.check_can_stop(self, index: Size) fails Refusal {
  proved require index < @machines.size
  claim succeeds == may_stop(self, index)

  machine = @machines[index]
  if not machine.has_started() { return }
  if machine.listing.is_protected { fail Refusal.last_live_cord(machine.listing.name) }
  for other in @machines {
    if other.has_started() and other.listing.needs.has(index) {
      fail Refusal.needed_by(other.listing.name)
    }
  }
}

fn Rack.check_room(self, proposed: [Machine]) fails Refusal {
  claim succeeds == either_strip_can_carry(@supply, proposed)

  if capacity.find_shortfall(@supply, proposed) is some(shortfall) {
    fail Refusal.over_capacity(shortfall)
  }
}

// Refuses to change the machines if the surge that's under way would then stop a protected one.
fn Rack.check_surge(self, proposed: [Machine]) fails Refusal {
  proved require keeps_machines(@machines, proposed)
  claim fails == are_unsafe_loads(self, loads_with(self, proposed))

  if @surge_left() > 0 and Outlook(self).after_change(proposed).first_stopped() is some(name) {
    fail Refusal.would_stop(name)
  }
}

// Resetting a breaker that hasn't tripped does nothing.
pub fn Rack.reset(edit self, id: BreakerId) fails Refusal {
  claim if fails { identical(self, old self) }
  claim succeeds == may_reset(old self, id)
  claim if succeeds { only_closes(old self, self, id) }

  spec before = self
  index = @supply.breakers.find_where(breaker => breaker.id == id) else fail Refusal.no_such_breaker
  edit breaker = @supply.breakers[index]
  if breaker.is_too_hot_to_reset() { fail Refusal.too_hot(breaker.heat_percent()) }
  breaker.reset()
  update_machines(edit @machines, @supply, elapsed: 0)
  proof protection_proof.reset_is_safe(before, self)
}

// ## Drills

pub fn Rack.set_feed(edit self, side: Side, is_up: Bool) {
  claim @supply.feed(side).is_up == is_up
  claim @supply.feed(side.twin()) == old @supply.feed(side.twin())
  claim @supply.breakers == old @supply.breakers

  // It only cuts the cords that it leaves without power.
  claim every at, was in old @machines {
    stays_live_with_power(was.a, @machines[at].a, @supply)
      and stays_live_with_power(was.b, @machines[at].b, @supply)
  }

  edit feed = if side is :a { @supply.feed_a } else { @supply.feed_b }
  feed.is_up = is_up
  update_machines(edit @machines, @supply, elapsed: 0)
}

// Makes a machine draw this much more than it's listed for, and returns its index.
pub fn Rack.overload(edit self, name: Str, extra_ma: Milliamps) -> Size fails Refusal {
  claim if fails { identical(self, old self) }
  claim succeeds == any machine in old @machines { machine.listing.name == name }
  claim if succeeds { only_overloads(old self, self, name, extra_ma) }

  index = @index_of(name) else fail Refusal.no_such_machine
  @machines[index].set_extra_ma(extra_ma)
  index
}

// ## Time

// Moves the rack on by one tick.
pub fn Rack.tick(edit self) {
  claim never panics  // That would end the server.

  // A machine only starts if there's room and the wait is over. The next then waits for its surge
  // and the gap.
  claim @until_next_start >= old @until_next_start - 1
  claim every at, was in old @machines {
    if @machines[at].has_started() and not was.has_started() {
      either_strip_can_carry(@supply, @machines)
        and old @until_next_start <= 1
        and @until_next_start * promised_tick_ms
          >= was.listing.surge_ms + old @start_gap * promised_tick_ms
    }
  }

  // **Needs.** A machine never starts unless all in its list are running.
  claim every at, was in old @machines {
    if @machines[at].has_started() and not was.has_started() { has_its_needs(was, @machines) }
  }

  // **Warm breakers.** Nor does it start if its surge would trip one, by any chain of trips.
  claim if not starts_nothing(old @machines, @machines) {
    spares_warm(@supply.breakers, self, @surge_left())
  }

  claim if old @until_next_start > 1 { only_follows(old self, self, 1) }
  claim keeps_pauses(old @machines, @machines, 1)

  // **The line.** A machine that stops in its surge goes to the back. No other ever moves.
  claim every at, was in old @machines {
    if was.is_surging() and not @machines[at].has_started() {
      @line == (old @line).filter(index => index != at) + [at]
    }
  }

  claim @line == old @line or any at, was in old @machines {
    was.is_surging() and not (was.has_started() and @machines[at].has_started())
  }

  // Even a machine with no surge doesn't start together with another.
  claim every at, was in old @machines {
    if @machines[at].has_started() and not was.has_started() {
      every other, other_was in old @machines {
        if other != at and @machines[other].has_started() { other_was.has_started() }
      }
    }
  }

  // Only a machine that was waiting with power starts, and its surge lasts as long as it's listed
  // for.
  claim adds_no_pending_start(old self, self)
  claim every at, was in old @machines {
    now = @machines[at]
    if now.has_started() and was.has_started() {
      now.surge_left == max(was.surge_left - 1, 0)
    } else if now.has_started() {
      was.is_start_pending(old @supply)
        and now.surge_left == was.listing.surge_ms.ceil_div(promised_tick_ms)
    } else {
      true
    }
  }

  // While a machine is waiting and there's room, no tick is wasted, until only holds are left.
  claim if either_strip_can_carry(old @supply, old @machines) and is_any_owed_a_start(old self) {
    has_moved_on(old self, self) or is_only_holding(self)
  }

  // **Trips.** Each breaker is heated by the current that its meter shows.
  claim every at, was in old @supply.breakers {
    has_carried(was, @supply.breakers[at], old @breaker_ma(was.id))
      and has_heated(was, @supply.breakers[at], old @breaker_ma(was.id))
  }

  // This is what the capacity rule is for. Even with a feed down, a steady load trips nothing.
  claim if is_steady(old self) {
    every at, was in old @supply.breakers {
      old @breaker_ma(was.id) <= was.rating_ma and @supply.breakers[at].is_tripped == was.is_tripped
    }
  }

  // Time only cuts a cord whose breaker has tripped.
  claim every at, was in old @machines {
    stays_live_with_power(was.a, @machines[at].a, @supply)
      and stays_live_with_power(was.b, @machines[at].b, @supply)
  }

  spec before = self
  proof capacity_proof.steady_load_is_within_ratings(self)
  currents = @supply.breakers.map(breaker => @breaker_ma(breaker.id))
  surging = @machines.find_where(machine => machine.is_surging())
  @supply.carry(currents)
  update_machines(edit @machines, @supply, elapsed: 1)
  if @until_next_start > 0 { @until_next_start -= 1 }

  // If it kept its place, it could trip the breaker after every reset, ahead of those behind it.
  if surging is some(index) and not @machines[index].has_started() {
    send_to_back(edit @line, [index])
  }

  // Once the wait is over, no machine is surging, so a tick only changes pauses and heat.
  prove adds_no_pending_start(before, self)
  prove if is_steady(before) and not is_pausing(before) { @machines == before.machines }
  prove if is_steady(before) and not is_pausing(before) and is_cooling(self) {
    total_heat(self) < total_heat(before)
  } by {
    starts_proof.breakers_cool(before, self)
  }

  proof protection_proof.heating_is_safe(before, self)
  if @until_next_start == 0 and @next_to_start() is some(index) {
    spec calm = self
    proof protection_proof.steady_load_outlasts(
      calm,
      calm.machines[index].started(calm.supply).surge_left,
    )
    @machines[index].connect(@supply)
    @until_next_start = @machines[index].surge_left + @start_gap
    proof protection_proof.checked_step_is_safe(calm, self, @machines[index].surge_left)
    proof warm_breakers_proof.start_spares_warm(calm, self, index)
    prove outlasts(self, @surge_left())
    prove @machines[index].has_started() and before.machines[index].is_start_pending(before.supply)
    prove adds_no_pending_start(before, self)
  }

  proof starts_proof.no_more_are_pending(before, self)
  proof starts_proof.pauses_shorten(before, self)
}

// Brings the machines up to date with the time and the supply. It starts none of them.
fn update_machines(edit machines: List<Machine>, supply: Supply, elapsed: Ticks) {
  claim keeps_machines(old machines, machines)
  claim every at, was in old machines {
    machines[at].surge_left <= max(was.surge_left - elapsed, 0)
      and machines[at].pause_left == max(was.pause_left - elapsed, 0)
      and machines[at].extra_ma == was.extra_ma
      and has_same_switches(was, machines[at])
      and live_cords_have_power(machines[at], supply)
      and uses_every_cord(machines[at], supply)
      and stays_live_with_power(was.a, machines[at].a, supply)
      and stays_live_with_power(was.b, machines[at].b, supply)
      and if machines[at].has_started() {
        was.has_started() and machines[at].surge_left == max(was.surge_left - elapsed, 0)
      }
  }

  claim every at, was in old machines {
    if not was.is_surging()
        and not was.is_cycling()
        and live_cords_have_power(was, supply)
        and uses_every_cord(was, supply) {
      machines[at] == was
    }
  }

  claim if either_strip_can_carry(supply, old machines) { either_strip_can_carry(supply, machines) }

  for edit machine in machines {
    machine.follow_power(supply)
    machine.pass_time(elapsed)
  }
}

// The line passes over a machine that's cycling or held, or that waits for one that it needs, or
// for a breaker which can't cool.
fn Rack.next_to_start(self) -> Size? {
  claim if result is some(index) {
    index < @machines.size and not @machines[index].has_started()
  }

  claim if result is not none { either_strip_can_carry(@supply, @machines) }
  claim if result is some(index) { @machines[index].is_start_pending(@supply) }
  claim if result is some(index) { not is_held(self, index) }
  claim if result is some(index) {
    keeps_warm_closed(@supply.breakers, played_out_from_start(self, index))
  }

  claim if result is some(index) { has_its_needs(@machines[index], @machines) }
  claim never panics

  // If there's room, a machine that isn't held only waits for its needs, its pause or a breaker
  // that's cooling.
  claim if result is none and is_steady(self) {
    is_pausing(self) or is_cooling(self) or is_only_holding(self)
  }

  proof capacity_proof.steady_load_is_within_ratings(self)
  pending = @pending_starts()

  // A drill may have taken the room that a machine had when it was switched on.
  if pending.is_empty() or capacity.find_shortfall(@supply, @machines) is not none { return none }

  currents = @supply.breakers.map(breaker => @breaker_ma(breaker.id))
  outlook = Outlook(self)
  for done, index in pending {
    invariant if is_steady(self) and not is_pausing(self) {
      every earlier in pending[..done] {
        if is_owed_a_start(@machines[earlier], @supply)
            and has_its_needs(@machines[earlier], @machines) {
          is_held(self, earlier)
        }
      }
    }

    if @machines[index].is_cycling() { continue }
    if needs.first_missing(@machines[index], @machines) is not none { continue }

    // A breaker that carries exactly its rating has no room kept for a machine that's waiting.
    prove every at, breaker in @supply.breakers {
      if is_steady(self) and currents[at] == breaker.rating_ma {
        room_on_breaker(@machines[index], breaker.id) == 0
      }
    } by {
      if is_steady(self) { capacity_proof.current_is_within_room(@machines, breaker.id) }
    }

    prove every at, breaker in @supply.breakers {
      if is_steady(self)
          and currents[at] == breaker.rating_ma
          and is_owed_a_start(@machines[index], @supply) {
        played_out_from_start(self, index)[at].is_tripped == breaker.is_tripped
      }
    } by {
      warm_breakers_proof.only_trips_its_own(self, index, at)
    }

    outcome = outlook.after_start(index)
    match warmth(@supply.breakers, outcome.breakers, currents) {
      :cool_enough => if outcome.first_stopped() is none { return index }
      :cooling => return none
      :staying_warm => {}
    }
  }

  none
}

// The machines in line whose starts are pending, in the same order.
pub fn Rack.pending_starts(self) -> List<Size> {
  claim never panics
  claim every index in result {
    index < @machines.size and @machines[index].is_start_pending(@supply)
  }

  claim every index, machine in @machines {
    if machine.is_start_pending(@supply) { result.has(index) }
  }

  @line.filter(index => @machines[index].is_start_pending(@supply))
}

fn send_to_back(edit line: List<Size>, indexes: [Size]) {
  claim never panics
  claim line == (old line).filter(index => not indexes.has(index)) + indexes
  claim every index: Size {
    line.has(index) == ((old line).has(index) or indexes.has(index))
  }

  line.retain(index => not indexes.has(index))
  line.extend(indexes)
}

// A start waits while its surge would trip a breaker that's still warm, even by way of another
// trip. Otherwise a run of starts could trip a breaker that would stand any one of them.
type Warmth = cool_enough | cooling | staying_warm

fn warmth(breakers: [Breaker], after_surge: [Breaker], currents: [Size]) -> Warmth {
  proved require after_surge.size == breakers.size and currents.size == breakers.size
  claim never panics
  claim (result is :cool_enough) == keeps_warm_closed(breakers, after_surge)
  claim if result is :cooling {
    any at, breaker in breakers { breaker.heat > 0 and currents[at] != breaker.rating_ma }
  }

  claim if result is :staying_warm {
    any at, breaker in breakers {
      currents[at] == breaker.rating_ma and not breaker.is_tripped and after_surge[at].is_tripped
    }
  }

  var worst = Warmth.cool_enough
  for at, breaker in breakers {
    if breaker.heat > 0 and not breaker.is_tripped and after_surge[at].is_tripped {
      // A breaker that carries exactly its rating never cools, so the line can't wait for it.
      if currents[at] == breaker.rating_ma { return :staying_warm }
      worst = :cooling
    }
  }

  worst
}
