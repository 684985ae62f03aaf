// Which breakers the machines that are waiting would trip, once one feed is gone.
//
// A line can take days to start, so this jumps from one start to the next. It has to agree with
// `Rack.tick`, and commands.tests checks that it does.
import ./breaker { Breaker }
import ./capacity
import ./ids { BreakerId }
import ./rack { Rack }

// A breaker as it is `as_of` ticks after the loss, and what it carries from then on.
type Circuit { breaker: Breaker, ma: Size = 0, as_of: Size = 0 }

// Carries a surge for some ticks, and then settles at a steady load.
fn Circuit.surge(edit self, surge_ma: Size, ticks: Size, steady_ma: Size) {
  @breaker.carry_for(surge_ma, ticks)
  @as_of += ticks
  @ma = steady_ma
}

fn Circuit.run_until(edit self, tick: Size) {
  @breaker.carry_for(@ma, tick - @as_of)
  @as_of = tick
}

// Returns the tick on which each of those breakers would trip.
pub fn trips(after: Rack) -> Map<BreakerId, Int> {
  require not (after.supply.feed_a.is_up and after.supply.feed_b.is_up)
  claim if every machine in after.machines { not machine.is_ready_to_start(after.supply) } {
    result.is_empty()
  }

  var tripped = Map<BreakerId, Int>()
  if capacity.find_shortfall(after.supply, after.machines) is not none { return tripped }

  line = after.machines
    .filter(machine => machine.is_ready_to_start(after.supply))
    .sorted_by(machine => machine.place_in_line)
  var circuits = once_steady(after), now = max(after.until_next_start, 1)
  for waiting in line {
    machine = waiting.started(after.supply)
    edit circuit = circuits.first_where(each => machine.is_live_under(each.breaker.id))
      else panic("a machine that has started has a live cord")
    circuit.run_until(now)
    if circuit.breaker.is_tripped { continue }

    // A start only adds load, so a machine whose breaker can't cool is passed over for good.
    surge_ma = circuit.ma + machine.draw_ma()
    safe_heat = circuit.breaker.safe_heat_before(surge_ma, machine.surge_left)
    now += circuit.breaker.ticks_to_cool(safe_heat, circuit.ma) else continue
    circuit.run_until(now)

    if circuit.breaker.ticks_to_trip(surge_ma) is some(ticks) and ticks <= machine.surge_left {
      tripped[circuit.breaker.id] = now + ticks
    }

    circuit.surge(surge_ma, machine.surge_left, circuit.ma + machine.steady_ma())
    now += max(machine.surge_left + after.start_gap, 1)
  }

  tripped
}

// The breakers as they'll be when the surge that's under way has ended.
fn once_steady(after: Rack) -> List<Circuit> {
  surge_left = after.machines.map(machine => machine.surge_left).max() else 0
  after.supply.breakers.map(breaker => {
    steady_ma = after.machines.sum(machine => {
      if machine.is_live_under(breaker.id) { Int(machine.steady_ma()) } else { 0 }
    })

    var circuit = Circuit { breaker }
    circuit.surge(after.breaker_ma(breaker.id), surge_left, steady_ma)
    circuit
  })
}
