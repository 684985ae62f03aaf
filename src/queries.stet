// The commands that only read. Each returns the lines that come before its `OK`.
import ./breaker { Breaker }
import ./capacity
import ./forecast
import ./ids { Side, Target }
import ./machine { Machine }
import ./needs
import ./outlook { Outlook }
import ./protocol { Query }
import ./rack { Rack, Refusal }
import ./readings { OutletReading }
import ./units { tick_ms }

pub fn run(rack: Rack, query: Query) -> Text fails Refusal {
  match query {
    :status(none) => strip_lines(rack, :a) + strip_lines(rack, :b)
    :status(some(target)) => status(rack, target)
    :machines => machine_lines(rack, List.filled_by(rack.machines.size, index => index))
    :what_if(lost) => forecast_lines(rack, lost)
  }
}

pub fn status(rack: Rack, target: Target) -> Text {
  match target {
    :strip(side) => strip_lines(rack, side)
    :breaker(id) => breaker_lines(rack, rack.supply.breaker(id) else fail Refusal.no_such_breaker)
    :outlet(id) => outlet_line(readings.read_outlet(rack, id))
  }
}

fn strip_lines(rack: Rack, side: Side) -> Text {
  feed = rack.supply.feed(side)
  alone_ma = capacity.feed_room_ma(rack.machines)
  state = if feed.is_up { "up" } else { "down" }
  var lines = "strip {side.name} feed={state} ma={rack.strip_ma(side)} alone_ma={alone_ma}"
    + " capacity_ma={feed.capacity_ma}\n"
  for breaker in rack.supply.breakers {
    if breaker.id.side == side { lines += breaker_lines(rack, breaker) }
  }

  lines
}

fn breaker_lines(rack: Rack, breaker: Breaker) -> Text {
  proved require rack.supply.breakers.has(breaker)

  reading = readings.read_breaker(rack, breaker)
  alone_ma = capacity.breaker_room_ma(rack.machines, breaker.id)
  state = if breaker.is_tripped { "tripped" } else { "on" }
  "breaker {breaker.id} state={state} ma={reading.ma} alone_ma={alone_ma}"
    + " rating_ma={breaker.rating_ma} heat_percent={breaker.heat_percent()}\n"
    + reading.outlets.map(outlet_line).join("")
}

fn outlet_line(outlet: OutletReading) -> Text {
  machine = outlet.machine.map(name => " machine={name}") else ""
  "outlet {outlet.id} state={outlet.state.name} ma={outlet.ma}{machine}\n"
}

// The lines of the machines at these indexes.
pub fn machine_lines(rack: Rack, indexes: [Size]) -> Text {
  outlook = Outlook(rack)
  is_calm = rack.surge_left() == 0
  var lines = ""
  for index in indexes {
    machine = rack.machines[index]
    lines += machine_fields(machine)
    if machine_state(machine) is :waiting {
      if needs.first_missing(machine, rack.machines) is some(need) {
        lines += " needs={rack.machines[need].listing.name}"
      }

      if is_calm and machine.is_start_pending(rack.supply) {
        if outlook.after_start(index).first_stopped() is some(name) {
          lines += " would_stop={name}"
        }
      }
    }

    lines += "\n"
  }

  lines
}

// A machine's line, as far as its cords.
fn machine_fields(machine: Machine) -> Text {
  listing = machine.listing
  cords = Side.all.filter_map(side => machine.cord(side).map(cord => "{cord.outlet}"))
  "machine {listing.name} state={machine_state(machine).name} ma={machine.draw_ma()}"
    + " protected={yes_or_no(listing.is_protected)} cords={cords.join(",")}"
}

type MachineState = off | cycling | waiting | starting | running

fn machine_state(machine: Machine) -> MachineState {
  if machine.is_surging() { return :starting }
  if machine.is_cycling() { return :cycling }
  if machine.is_running() { :running } else if machine.is_switched_on() { :waiting } else { :off }
}

fn forecast_lines(rack: Rack, lost: Side) -> Text {
  outcome = forecast.forecast(rack, lost)
  capacity_ma = rack.supply.feed(outcome.survivor).capacity_ma
  var lines = "strip {outcome.survivor.name} can_carry={yes_or_no(outcome.can_carry)}"
    + " steady_ma={outcome.steady_ma} capacity_ma={capacity_ma} waiting={outcome.waiting_count}\n"

  for each in outcome.breakers {
    trips_in = each.trips_in.map(ticks => "{ticks * tick_ms}") else "never"
    lines += "breaker {each.breaker.id} steady_ma={each.steady_ma}"
      + " rating_ma={each.breaker.rating_ma} trips_in_ms={trips_in}\n"
  }

  for stop in outcome.stops {
    lines += "machine {stop.listing.name} stops_in_ms={stop.stops_in * tick_ms}"
      + " protected={yes_or_no(stop.listing.is_protected)}\n"
  }

  for machine in outcome.stranded {
    cord = machine.cord(lost) else panic("a stranded machine has a cord in the lost strip")
    lines += "stranded {machine.listing.name} cord={cord.outlet}\n"
  }

  lines
}

fn yes_or_no(is_so: Bool) -> Str {
  if is_so { "yes" } else { "no" }
}
