// Runs random racks through random commands, and checks what a caller would read.
import random
import ./ids { Side }
import ./tests/model { Circuit, Model, strip_names }
import ./tests/racks
import ./talk

// Handles a request as talk.stet does, but leaves out the `OK`. A refusal has to change nothing.
fn send(edit rack: Rack, line: Str) -> Text {
  match protocol.parse(line) {
    :query(query) => queries.run(rack, query)
    :command(command) => {
      before = copy rack
      run(edit rack, command) catch refusal {
        expect queries.run(rack, :status(none)) == queries.run(before, :status(none))
        "ERR {talk.describe(refusal)}"
      }
    }
    :quit => panic("no test quits")
  }
}

// Half of the racks have needs. In the others, more machines get to start.
fn build_rack(edit rng: random.Rng, edit plain: Model) -> Rack {
  if rng.below(2) == 0 { plain.add_random_needs(edit rng) }
  racks.open(plain.plan())
}

fn random_group(edit rng: random.Rng, plain: Model) -> Text {
  rng.choice(plain.group_names()) else panic("a rack has two strips")
}

fn take_random_step(
  edit rng: random.Rng,
  edit rack: Rack,
  edit plain: Model,
  waits: [Int] = [1, 2, 10, 80],
) {
  outlet = copy plain.plugs[rng.below(plain.plugs.size)].name
  (b, strip) = (rng.below(plain.breakers.size), rng.below(2))
  m = rng.below(plain.servers.size)
  group = random_group(edit rng, plain)
  (line, reply): (Text, Text) = match rng.below(22) {
    0..=5 => ("on {outlet}", plain.switch_on(outlet))
    6..=7 => ("off {outlet}", plain.switch_off(outlet))
    8..=9 => ("reset {plain.breakers[b].name}", plain.reset(b))
    10 => {
      is_up = rng.below(3) > 0
      verb = if is_up { "restore" } else { "fail" }
      ("{verb} {strip_names[strip]}", plain.set_feed(strip, is_up))
    }
    11 => {
      extra = [0, 0, 0, 0, 2000, 15_000][rng.below(6)]
      ("overload m{m} {extra}", plain.overload(m, extra))
    }
    12 => ("start m{m}", plain.start(m))
    13 => ("stop m{m}", plain.stop(m))
    14 => {
      ms = 1 + rng.below(3000)
      ("cycle m{m} {ms}", plain.cycle(m, ms))
    }
    15 => ("on {group}", plain.switch_on(group))
    16 => ("off {group}", plain.switch_off(group))
    else => {
      for _ in 0..waits[rng.below(waits.size)] {
        rack.tick()
        plain.tick()
      }

      return
    }
  }

  expect send(edit rack, line) == reply
}

// Returns a value from the line of a reply that's about this part, if there is one.
fn field(reply: Str, part: Str, name: Str) -> Text? {
  line = try reply.lines().first_where(each => each.words().get(1) == part)
  Text(try line.words().filter_map(word => word.strip_prefix("{name}=")).first())
}

test "every reply is the same as a plain model's" (seed: u64) {
  var rng = random.new(seed)
  var plain = model.random_model(edit rng)
  var rack = build_rack(edit rng, edit plain)
  for _ in 0..80 {
    take_random_step(edit rng, edit rack, edit plain)
    expect send(edit rack, "status") == plain.strip_lines(0) + plain.strip_lines(1)
    expect send(edit rack, "machines") == plain.machine_lines()

    plug = plain.plugs[rng.below(plain.plugs.size)]
    breaker = plain.breakers[plug.breaker]
    expect send(edit rack, "status {plug.name}") == plain.outlet_line(plug)
    expect send(edit rack, "status {breaker.name}") == plain.breaker_lines(plug.breaker)
    expect send(edit rack, "status {strip_names[breaker.strip]}")
      == plain.strip_lines(breaker.strip)
  }
}

// ## Protection

// This knows nothing of holds or refusals. It only watches the protected machines.
test "without a drill, a protected machine that has started never stops" (seed: u64) {
  var rng = random.new(seed)
  var plain = if rng.below(2) == 0 {
    model.random_model(edit rng)
  } else {
    model.crowded_model(edit rng)
  }

  var rack = build_rack(edit rng, edit plain)
  var has_started = List.filled(rack.machines.size, false)
  for _ in 0..1000 {
    plug = plain.plugs[rng.below(plain.plugs.size)]
    m = rng.below(plain.servers.size)
    match rng.below(14) {
      0..=1 => _ = send(edit rack, "on {plug.name}")
      2..=3 => _ = send(edit rack, "off {plug.name}")
      4 => _ = send(edit rack, "reset {plain.breakers[plug.breaker].name}")
      5 => _ = send(edit rack, "start m{m}")
      6 => _ = send(edit rack, "stop m{m}")
      7 => _ = send(edit rack, "cycle m{m} {1 + rng.below(1000)}")
      8 => _ = send(edit rack, "on {random_group(edit rng, plain)}")
      9 => _ = send(edit rack, "off {random_group(edit rng, plain)}")
      else => {
        for _ in 0..[1, 1, 2, 20][rng.below(4)] {
          rack.tick()
          check_protected(rack, edit has_started)
        }
      }
    }

    check_protected(rack, edit has_started)
  }
}

// Most of these commands come in mid-surge, often with breakers that are about to trip.
test "holds and refusals are the same as a plain model's" (seed: u64) {
  var rng = random.new(seed)
  var plain = model.tangled_model(edit rng)
  var rack = build_rack(edit rng, edit plain)
  for _ in 0..300 {
    take_random_step(edit rng, edit rack, edit plain, waits: [1, 1, 1, 4])
    expect send(edit rack, "machines") == plain.machine_lines()
    if rack.surge_left() > 0 { try_every_switch(rack, plain) }
  }
}

fn try_every_switch(rack: Rack, plain: Model) {
  for plug in plain.plugs {
    var trial = copy rack, plain_trial = copy plain
    if plug.is_switched_on {
      expect send(edit trial, "off {plug.name}") == plain_trial.switch_off(plug.name)
    } else {
      expect send(edit trial, "on {plug.name}") == plain_trial.switch_on(plug.name)
    }
  }

  for m in 0..plain.servers.size {
    var trial = copy rack, plain_trial = copy plain
    expect send(edit trial, "start m{m}") == plain_trial.start(m)
  }

  for group in plain.group_names() {
    var trial = copy rack, plain_trial = copy plain
    expect send(edit trial, "on {group}") == plain_trial.switch_on(group)
  }

  for group in plain.group_names() {
    var trial = copy rack, plain_trial = copy plain
    expect send(edit trial, "off {group}") == plain_trial.switch_off(group)
  }
}

fn check_protected(rack: Rack, edit has_started: [Bool]) {
  for at, machine in rack.machines {
    if machine.listing.is_protected and has_started[at] { expect machine.has_started() }
    has_started[at] = machine.has_started()
  }
}

// ## The line

// One surge follows another here, so most starts find a warm breaker, and many trip one.
test "a whole rack starts on the same ticks as a plain model's" (seed: u64) {
  var rng = random.new(seed)
  var plain = model.tangled_model(edit rng)
  var rack = build_rack(edit rng, edit plain)
  for strip in strip_names {
    expect send(edit rack, "on {strip}") == plain.switch_on(strip)
  }

  // Half of the racks leave some machines with one cord, which a single trip can take.
  if rng.below(2) == 0 { expect send(edit rack, "off b1") == plain.switch_off("b1") }

  for _ in 0..600 {
    rack.tick()
    plain.tick()
    expect send(edit rack, "status") == plain.strip_lines(0) + plain.strip_lines(1)
    b = rng.below(plain.breakers.size)
    expect send(edit rack, "reset {plain.breakers[b].name}") == plain.reset(b)
  }
}

// This knows nothing of places in line. The protected machines have no surge, so none is held.
test "resetting a breaker often enough brings up every protected machine under it" (seed: u64) {
  var rng = random.new(seed)
  var plain = model.tangled_model(edit rng)
  for edit server in plain.servers {
    if server.is_protected { server.surge = server.steady }
  }

  var rack = racks.open(plain.plan())
  for strip in strip_names { _ = send(edit rack, "on {strip}") }

  id = rack.supply.breakers[rng.below(plain.breakers.size)].id
  for _ in 0..100 {
    for _ in 0..200 { rack.tick() }
    _ = send(edit rack, "reset {id}")
  }

  for machine in rack.machines {
    if machine.listing.is_protected and machine.cord_under(id) is not none {
      expect machine.has_started()
    }
  }
}

// ## Forecasts

// This is long enough for a random rack's whole line to start, with every wait to cool.
const watch_ms = 1_200_000

// What was seen after a feed failed, and how many milliseconds after.
data Aftermath {
  stops: Map<Text, Int> = Map(),
  trips: Map<Text, Int> = Map(),
  stops_protected: Bool = false,
}

fn watch_failure(rack: Rack, lost: Str) -> Aftermath {
  var after = copy rack, seen = Aftermath {}
  var had_started = rack.machines.map(machine => machine.has_started())
  _ = send(edit after, "fail {lost}")
  for ms in 0..watch_ms by 100 {
    for at, machine in after.machines {
      if rack.machines[at].has_started() and not machine.has_started() {
        _ = seen.stops.get_or_insert(machine.listing.name, ms)
      }

      // This counts a machine that only started after the loss, too.
      if machine.listing.is_protected and had_started[at] and not machine.has_started() {
        seen.stops_protected = true
      }

      had_started[at] = machine.has_started()
    }

    for breaker in after.supply.breakers {
      if breaker.is_tripped { _ = seen.trips.get_or_insert("{breaker.id}", ms) }
    }

    before = copy after
    after.tick()
    if after == before { break }
  }

  seen
}

fn check_time(forecast_ms: Text?, seen_ms: Int?) {
  expect min(forecast_ms?.to_int() else watch_ms, watch_ms) == (seen_ms else watch_ms)
}

fn check_times(rack: Rack, lost: Str, forecast: Str) -> Aftermath {
  seen = watch_failure(rack, lost)
  for machine in rack.machines {
    name = machine.listing.name
    stops_in_ms = field(forecast, name, "stops_in_ms")
    check_time(stops_in_ms, seen.stops.get(name))
    if stops_in_ms is not none {
      expect (field(forecast, name, "protected") == "yes") == machine.listing.is_protected
    }
  }

  for breaker in rack.supply.breakers.filter(each => each.id.side.name != lost) {
    name = "{breaker.id}"
    check_time(field(forecast, name, "trips_in_ms"), seen.trips.get(name))
  }

  seen
}

fn check_forecast(rack: Rack, plain: Model, lost: Int) {
  forecast = queries.run(rack, :what_if(Side.all[lost]))
  seen = check_times(rack, strip_names[lost], forecast)
  var after = copy plain
  _ = after.set_feed(lost, false)
  waiting = List.filled_by(after.servers.size, m => m).filter(m => after.is_start_pending(m))

  // A breaker that outlasts the watch still trips in the end, if it's over its rating.
  survivor = 1 - lost
  var steady_ma = 0, do_breakers_hold = true
  for b in after.breakers_in(survivor) {
    Circuit { name, rating, .. } = after.breakers[b]
    does_hold = not seen.trips.has(name) and after.steady_ma_through(b) <= rating
    expect field(forecast, name, "steady_ma") == "{after.steady_ma_through(b)}"
    expect field(forecast, name, "rating_ma") == "{rating}"
    expect (field(forecast, name, "trips_in_ms") == "never") == does_hold
    steady_ma += after.steady_ma_through(b)
    do_breakers_hold = do_breakers_hold and does_hold
  }

  stranded = plain.stranded_lines(lost)
  expect forecast.ends_with(stranded) and forecast.count("stranded") == stranded.count("stranded")

  capacity_ma = after.capacities[survivor]
  can_carry = after.feeds_up[survivor]
    and steady_ma <= capacity_ma
    and do_breakers_hold
    and not seen.stops_protected
    and stranded.is_empty()
  expect forecast.lines()[0]
    == "strip {strip_names[survivor]} can_carry={if can_carry { "yes" } else { "no" }}"
      + " steady_ma={steady_ma} capacity_ma={capacity_ma} waiting={waiting.size}"
}

test "what whatif says is what happens when the feed fails" (seed: u64) {
  var rng = random.new(seed)
  var plain = model.random_model(edit rng)
  var rack = build_rack(edit rng, edit plain)
  for step in 0..80 {
    take_random_step(edit rng, edit rack, edit plain)
    if step % 8 == 7 { check_forecast(rack, plain, rng.below(2)) }
  }
}

// These racks have long lines, whose surges often trip a breaker or have to wait for a warm one.
test "whatif is exact while the whole rack is starting" (seed: u64) {
  var rng = random.new(seed)
  for _ in 0..4 { check_crowded_start(edit rng) }
}

fn check_crowded_start(edit rng: random.Rng) {
  var plain = model.crowded_model(edit rng)
  var rack = build_rack(edit rng, edit plain)
  var outlets = plain.plugs.map(plug => plug.name)
  rng.shuffle(edit outlets)
  for outlet in outlets {
    expect send(edit rack, "on {outlet}") == plain.switch_on(outlet)
  }

  for _ in 0..3 {
    for lost in 0..2 { check_forecast(rack, plain, lost) }

    for _ in 0..rng.below(30) {
      rack.tick()
      plain.tick()
    }
  }
}

// Pauses end in the middle of surges and of waits to cool, and machines wait for the cycled ones.
test "whatif is exact while machines are cycling" (seed: u64) {
  var rng = random.new(seed)
  var plain = model.crowded_model(edit rng)
  var rack = build_rack(edit rng, edit plain)
  for _ in 0..8 {
    for m in 0..plain.servers.size {
      ms = 1 + rng.below(30_000)
      if rng.below(2) == 0 {
        expect send(edit rack, "start m{m}") == plain.start(m)
      } else {
        expect send(edit rack, "cycle m{m} {ms}") == plain.cycle(m, ms)
      }
    }

    for lost in 0..2 { check_forecast(rack, plain, lost) }

    for _ in 0..rng.below(150) {
      rack.tick()
      plain.tick()
    }
  }
}

test "no line makes the parser panic" (line: [u8]) {
  _ = protocol.parse(line) catch _ { return }
}
