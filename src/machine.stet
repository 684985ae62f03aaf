// One machine in the rack, and its cords.
import ./ids { BreakerId, OutletId, Side, Target }
import ./supply { Supply }
import ./units { Draw, Milliamps, Milliseconds, Pause, Ticks }

// A name is one word of the protocol.
pub type Name = Text
  where is_name(it), "must be 1 to 64 letters, digits, dots, dashes or underscores"

fn is_name(text: Str) -> Bool {
  1 <= text.size <= 64
    and text.bytes.all(c => c.is_letter() or c.is_digit() or c is '.' | '-' | '_')
}

// What the user says about a machine. It draws `surge_ma` in all for its first `surge_ms`, and then
// `steady_ma`.
pub data Listing {
  name: Name,
  steady_ma: Milliamps,
  surge_ma: Milliamps,
  surge_ms: Milliseconds,
  is_protected: Bool,
  needs: List<Size>,  // The indexes of the machines that have to be running before it starts.
} where surge_ma >= steady_ma

// A waiting cord has been switched on, but its turn to start or its power has yet to come.
pub type CordState = off | waiting | live

pub data Cord { outlet: OutletId, state: CordState = :off }

pub type Machine {
  pub readonly listing: Listing,
  pub readonly a: Cord?,
  pub readonly b: Cord?,
  pub readonly extra_ma: Milliamps = 0,  // What a drill makes it draw on top of its listing.
  pub readonly surge_left: Ticks = 0,
  pub readonly pause_left: Size = 0,  // How many ticks until a cycled machine is waiting again.
}

pub fn Machine.new(take listing: Listing, a: OutletId?, b: OutletId?) -> Machine {
  Machine { listing, a: a.map(outlet => Cord { outlet }), b: b.map(outlet => Cord { outlet }) }
}

// ## Cords

pub fn Machine.cord(self, side: Side) -> Cord? {
  if side is :a { @a } else { @b }
}

pub fn Machine.cord_under(self, breaker: BreakerId) -> Cord? {
  cord = try @cord(breaker.side)
  if cord.outlet.breaker == breaker { cord } else { none }
}

pub fn Machine.is_live_under(self, breaker: BreakerId) -> Bool {
  @cord_under(breaker)?.state == :live
}

pub fn Machine.is_plugged_into(self, outlet: OutletId) -> Bool {
  @cord(outlet.breaker.side)?.outlet == outlet
}

// A target is within one strip, so a machine has at most one cord in it.
pub fn Machine.state_in(self, target: Target) -> CordState? {
  cord = try @cord(target.side())
  if target.covers(cord.outlet) { cord.state } else { none }
}

pub fn Machine.is_switched_on_in(self, target: Target) -> Bool {
  @state_in(target) is some(:waiting | :live)
}

// A side that has no cord counts as off.
pub fn Machine.state(self, side: Side) -> CordState { @cord(side)?.state else :off }

// Whether it's `starting` or `running`.
pub fn Machine.has_started(self) -> Bool { @state(:a) is :live or @state(:b) is :live }

pub fn Machine.is_switched_on(self) -> Bool { @state(:a) is not :off or @state(:b) is not :off }

pub fn Machine.has_a_cord_off(self) -> Bool { @a?.state == :off or @b?.state == :off }

pub fn Machine.is_last_live_cord(self, side: Side) -> Bool {
  @state(side) is :live and @state(side.twin()) is not :live
}

fn Machine.set_state(edit self, side: Side, state: CordState) {
  edit slot = if side is :a { @a } else { @b }
  if edit slot is some(cord) { cord.state = state }
}

// ## Starting and stopping

// The cord waits until `connect`.
fn Machine.switch_on(edit self, side: Side) {
  if @state(side) is :off { @set_state(side, :waiting) }
}

fn Machine.switch_off(edit self, side: Side) {
  @set_state(side, :off)
  if not @has_started() { @surge_left = 0 }
  if not @is_switched_on() { @pause_left = 0 }
}

// The machine as it would be just after `on`.
pub fn Machine.switched_on(self, side: Side, supply: Supply) -> Machine {
  var changed = copy self
  changed.switch_on(side)
  changed.follow_power(supply)
  changed
}

// The machine as it would be with every cord switched on.
pub fn Machine.all_switched_on(self, supply: Supply) -> Machine {
  @switched_on(:a, supply).switched_on(:b, supply)
}

// The machine as it would be just after `off`.
pub fn Machine.switched_off(self, side: Side) -> Machine {
  var changed = copy self
  changed.switch_off(side)
  changed
}

// Stops it without moving a switch. The pause counts from the next tick, so it's never cut short.
pub fn Machine.cycle(edit self, pause_ms: Pause) {
  if @state(:a) is :live { @set_state(:a, :waiting) }
  if @state(:b) is :live { @set_state(:b, :waiting) }
  @surge_left = 0
  @pause_left = units.to_ticks(pause_ms) + 1
}

pub fn Machine.is_cycling(self) -> Bool { @pause_left > 0 }

fn Machine.has_power(self, side: Side, supply: Supply) -> Bool {
  @cord(side) is some(cord) and supply.has_power(cord.outlet.breaker)
}

fn Machine.can_connect(self, side: Side, supply: Supply) -> Bool {
  @state(side) is :waiting and @has_power(side, supply)
}

// Whether it's switched on and power reaches it, but it hasn't started. It may still have long to
// wait, for its pause, its needs or its turn.
pub fn Machine.is_start_pending(self, supply: Supply) -> Bool {
  not @has_started() and (@can_connect(:a, supply) or @can_connect(:b, supply))
}

// Makes each waiting cord live, if power reaches it. If that starts the machine, its surge begins.
pub fn Machine.connect(edit self, supply: Supply) {
  if @is_start_pending(supply) { @surge_left = units.to_ticks(@listing.surge_ms) }
  if @can_connect(:a, supply) { @set_state(:a, :live) }
  if @can_connect(:b, supply) { @set_state(:b, :live) }
}

// The machine as it would be just after `connect`.
pub fn Machine.started(self, supply: Supply) -> Machine {
  var started = copy self
  started.connect(supply)
  started
}

// A cord that has lost power goes back to waiting, so that its machine restarts in its turn. A cord
// that has got it back goes live at once if its machine has started, since that causes no surge.
pub fn Machine.follow_power(edit self, supply: Supply) {
  if @state(:a) is :live and not @has_power(:a, supply) { @set_state(:a, :waiting) }
  if @state(:b) is :live and not @has_power(:b, supply) { @set_state(:b, :waiting) }
  if @has_started() { @connect(supply) } else { @surge_left = 0 }
}

pub fn Machine.is_surging(self) -> Bool { @surge_left > 0 }

// Whether it has started and is past its surge.
pub fn Machine.is_running(self) -> Bool { @has_started() and not @is_surging() }

pub fn Machine.pass_time(edit self, elapsed: Ticks) {
  @surge_left = max(@surge_left - elapsed, 0)
  @pause_left = max(@pause_left - elapsed, 0)
}

// ## Current

pub fn Machine.set_extra_ma(edit self, extra_ma: Milliamps) { @extra_ma = extra_ma }

pub fn Machine.steady_ma(self) -> Draw { @listing.steady_ma + @extra_ma }

pub fn Machine.draw_ma(self) -> Draw {
  if not @has_started() { return 0 }
  if @is_surging() { @listing.surge_ma + @extra_ma } else { @steady_ma() }
}

// Two live cords share the draw equally, and strip a gives the odd milliamp.
pub fn Machine.ma_from(self, side: Side) -> Draw {
  claim if @state(side) is not :live { result == 0 }

  if @state(side) is not :live { return 0 }
  if @state(side.twin()) is not :live { return @draw_ma() }
  half = @draw_ma() / 2
  if side is :a { @draw_ma() - half } else { half }
}

pub fn Machine.ma_through(self, breaker: BreakerId) -> Draw {
  if @cord_under(breaker) is none { 0 } else { @ma_from(breaker.side) }
}
