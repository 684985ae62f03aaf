// Which breakers the machines that are waiting would trip, once one feed is gone.
//
// A line can take days to start, so this jumps from one start to the next. It has to agree with
// `Rack.tick`, and commands.tests checks that it does.
import ./breaker { Breaker }
import ./capacity
import ./ids { BreakerId }
import ./rack { Rack }

// A breaker as it is `as_of` ticks after the loss, and what it carries from then on.
type Circuit {
  breaker: Breaker,
  ma: Size = 0,
  as_of: Size = 0,
  feeds_protected: Bool,   // Whether a protected machine is running on it.
  has_held: Bool = false,  // Whether a machine under it has been held.
}

// Carries a surge for some ticks, and then settles at a steady load.
fn Circuit.surge(edit self, surge_ma: Size, ticks: Size, steady_ma: Size) {
  @breaker.carry_for(surge_ma, ticks)
  @as_of += ticks
  @ma = steady_ma
}

fn Circuit.run_until(edit self, tick: Size) {
  @breaker.carry_for(@ma, tick - @as_of)
  @as_of = tick
}

// A held machine's surge would trip its breaker at any heat. So whenever a later start warms that
// breaker, the machine holds up the line until it's cold again.
fn Circuit.holds_up_line_until(self) -> Int {
  if not @has_held or @breaker.is_tripped { return 0 }
  @as_of + (@breaker.ticks_to_cool(0, @ma) else return 0)
}

// Returns the tick on which each of those breakers would trip.
pub fn trips(after: Rack) -> Map<BreakerId, Int> {
  require not (after.supply.feed_a.is_up and after.supply.feed_b.is_up)
  claim if every machine in after.machines { not machine.is_ready_to_start(after.supply) } {
    result.is_empty()
  }

  var tripped = Map<BreakerId, Int>()
  if capacity.find_shortfall(after.supply, after.machines) is not none { return tripped }

  var circuits = once_steady(after), now = max(after.until_next_start, 1)
  for index in after.line() {
    machine = after.machines[index].started(after.supply)
    edit circuit = circuits.first_where(each => machine.is_live_under(each.breaker.id))
      else panic("a machine that has started has a live cord")
    circuit.run_until(now)
    if circuit.breaker.is_tripped { continue }

    // A start only adds load, so a machine whose breaker can't cool is passed over for good.
    surge_ma = circuit.ma + machine.draw_ma()
    safe_heat = circuit.breaker.safe_heat_before(surge_ma, machine.surge_left)
    now += circuit.breaker.ticks_to_cool(safe_heat, circuit.ma) else continue
    circuit.run_until(now)

    if circuit.breaker.ticks_to_trip(surge_ma) is some(ticks) and ticks <= machine.surge_left {
      // With one feed, a trip stops all that's under the breaker. So a hold is for good, too.
      if circuit.feeds_protected or machine.listing.is_protected {
        circuit.has_held = true
        continue
      }

      tripped[circuit.breaker.id] = now + ticks
    }

    if machine.listing.is_protected { circuit.feeds_protected = true }
    circuit.surge(surge_ma, machine.surge_left, circuit.ma + machine.steady_ma())
    now = max(now + max(machine.surge_left + after.start_gap, 1), circuit.holds_up_line_until())
  }

  tripped
}

// The breakers as they'll be when the surge that's under way has ended.
fn once_steady(after: Rack) -> List<Circuit> {
  surge_left = after.surge_left()
  after.supply.breakers.map(breaker => {
    steady_ma = after.machines.sum(machine => {
      if machine.is_live_under(breaker.id) { Int(machine.steady_ma()) } else { 0 }
    })

    feeds_protected = after.machines.any(machine => {
      machine.listing.is_protected and machine.is_live_under(breaker.id)
    })

    var circuit = Circuit { breaker, feeds_protected }
    circuit.surge(after.breaker_ma(breaker.id), surge_left, steady_ma)
    circuit
  })
}
