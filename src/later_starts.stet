// **Forecasts.** Which breakers the machines that are waiting would trip, once one feed is gone.
//
// A line can take days to start, so this jumps to each tick on which it might move. It has to agree
// with `Rack.tick`, and commands.tests checks that it does.
import ./breaker { Breaker }
import ./capacity
import ./ids { BreakerId }
import ./machine { Machine }
import ./rack { Rack, Settling }

// A breaker as it is `as_of` ticks after the loss, and what it carries from then on.
type Circuit {
  breaker: Breaker,
  ma: Size = 0,
  as_of: Size = 0,
  feeds_protected: Bool,  // Whether a protected machine has started on it.
}

// Carries a surge for some ticks, and then settles at a steady load.
fn Circuit.surge(edit self, surge_ma: Size, ticks: Size, steady_ma: Size) {
  @breaker.carry_for(surge_ma, ticks)
  @as_of += ticks
  @ma = steady_ma
}

fn Circuit.run_until(edit self, tick: Size) {
  @breaker.carry_for(@ma, tick - @as_of)
  @as_of = tick
}

// How long a machine's start has to wait for the breaker to cool, or none if it never would.
fn Circuit.ticks_to_cool_for(self, started: Machine) -> Int? {
  @breaker.ticks_to_cool(
    @breaker.safe_heat_before(@ma + started.draw_ma(), started.surge_left),
    @ma,
  )
}

// How long a machine's surge would take to trip the breaker, or none if it would end first.
fn Circuit.ticks_to_trip_by(self, started: Machine) -> Int? {
  ticks = try @breaker.ticks_to_trip(@ma + started.draw_ma())
  if ticks <= started.surge_left { ticks } else { none }
}

// With one feed, a trip stops all that's under the breaker, and nothing else.
fn Circuit.holds(self, started: Machine) -> Bool {
  (@feeds_protected or started.listing.is_protected) and @ticks_to_trip_by(started) is not none
}

// A machine in line: its index in the rack, its circuit's, and how it would be once it had started.
type Waiter { index: Size, circuit: Size, started: Machine }

// The rack as it is `now` ticks after the loss, when the next start is due.
type Future {
  now: Int,
  circuits: List<Circuit>,
  pending: List<Waiter>,
  started_on: List<Size?>,  // For each machine that has started, the index of its circuit.
  trips: Map<BreakerId, Int> = Map(),
}

type Step = start(place: Size) | wait_until(tick: Int)

// Returns the tick on which each of those breakers would trip.
pub fn trips(after: Rack) -> Map<BreakerId, Int> {
  require not (after.supply.feed_a.is_up and after.supply.feed_b.is_up)
  claim if every machine in after.machines { not machine.is_start_pending(after.supply) } {
    result.is_empty()
  }

  pending = after.pending_starts().map(index => {
    started = after.machines[index].started(after.supply)
    circuit = circuit_of(started, after) else panic("a machine that has started has a live cord")
    Waiter { index, circuit, started }
  })

  if pending.is_empty() or capacity.find_shortfall(after.supply, after.machines) is not none {
    return Map()
  }

  var future = Future {
    now: max(after.until_next_start, 1),
    circuits: once_steady(after),
    pending,
    started_on: after.machines.map(machine => circuit_of(machine, after)),
  }

  loop {
    for edit circuit in future.circuits { circuit.run_until(future.now) }

    match future.next_step() else return future.trips {
      :start(place) => future.start(place, after.start_gap)
      :wait_until(tick) => future.now = tick
    }
  }
}

// Goes down the line as `Rack.next_to_start` does. It returns none if the line will never move
// again.
fn Future.next_step(self) -> Step? {
  // The first tick on which a machine that has been passed over will end its pause.
  var pause_end: Int? = none
  for place, waiter in @pending {
    circuit = @circuits[waiter.circuit]
    if circuit.breaker.is_tripped { continue }
    if not waiter.started.listing.needs.all(need => @is_running(need)) { continue }
    if waiter.started.pause_left > @now {
      pause_end = sooner(waiter.started.pause_left, pause_end)
      continue
    }

    cooling = circuit.ticks_to_cool_for(waiter.started) else continue
    if cooling > 0 { return :wait_until(sooner(@now + cooling, pause_end)) }
    if not circuit.holds(waiter.started) { return :start(place) }
  }

  :wait_until(try pause_end)
}

fn sooner(tick: Int, other: Int?) -> Int { min(tick, other else tick) }

// No surge is under way when a start is due, so only a trip keeps a started machine from running.
fn Future.is_running(self, index: Size) -> Bool {
  @started_on[index] is some(circuit) and not @circuits[circuit].breaker.is_tripped
}

fn Future.start(edit self, place: Size, gap: Size) {
  waiter = @pending.remove(place)
  @started_on[waiter.index] = waiter.circuit
  machine = waiter.started
  edit circuit = @circuits[waiter.circuit]
  if circuit.ticks_to_trip_by(machine) is some(ticks) { @trips[circuit.breaker.id] = @now + ticks }
  if machine.listing.is_protected { circuit.feeds_protected = true }
  circuit.surge(
    circuit.ma + machine.draw_ma(),
    machine.surge_left,
    circuit.ma + machine.steady_ma(),
  )
  @now += max(machine.surge_left + gap, 1)
}

// The index of the breaker that a machine has started on.
fn circuit_of(machine: Machine, after: Rack) -> Size? {
  after.supply.breakers.find_where(breaker => machine.is_live_under(breaker.id))
}

// Each breaker as it will be when any surge under it has ended.
fn once_steady(after: Rack) -> List<Circuit> {
  after.supply.breakers.map(breaker => {
    Settling { steady_ma, surge_left } = after.settling(breaker.id)
    feeds_protected = after.machines.any(machine => {
      machine.listing.is_protected and machine.is_live_under(breaker.id)
    })

    var circuit = Circuit { breaker, feeds_protected }
    circuit.surge(after.breaker_ma(breaker.id), surge_left, steady_ma)
    circuit
  })
}
