// Runs random racks through random commands, and checks what a caller would read.
import json
import random
import ./model { Model, strip_names }
import ./rack_file { RackFile }
import ./talk

// Handles a request as talk.stet does, but leaves out the `OK`. A refusal has to change nothing.
fn send(edit rack: Rack, line: Str) -> Text {
  match protocol.parse(line) {
    :query(query) => queries.run(rack, query)
    :command(command) => {
      before = copy rack
      run(edit rack, command) catch refusal {
        expect queries.status(rack, :rack) == queries.status(before, :rack)
        "ERR {talk.describe(refusal)}"
      }
    }
    :quit => panic("no test quits")
  }
}

fn take_random_step(edit rng: random.Rng, edit rack: Rack, edit plain: Model) {
  (p, b, strip) = (rng.below(plain.plugs.size), rng.below(plain.breakers.size), rng.below(2))
  (line, reply): (Text, Text) = match rng.below(16) {
    0..=5 => ("on {plain.plugs[p].name}", plain.switch_on(p))
    6..=7 => ("off {plain.plugs[p].name}", plain.switch_off(p))
    8..=9 => ("reset {plain.breakers[b].name}", plain.reset(b))
    10 => {
      is_up = rng.below(3) > 0
      verb = if is_up { "restore" } else { "fail" }
      ("{verb} {strip_names[strip]}", plain.set_feed(strip, is_up))
    }
    11 => {
      (m, extra) = (rng.below(plain.servers.size), [0, 0, 0, 0, 2000, 15_000][rng.below(6)])
      ("overload m{m} {extra}", plain.overload(m, extra))
    }
    else => {
      for _ in 0..[1, 2, 10, 80][rng.below(4)] {
        rack.tick()
        plain.tick()
      }

      return
    }
  }

  expect send(edit rack, line) == reply
}

// Returns a value from the line of a reply that's about this part, if there is one.
fn field(reply: Str, part: Str, name: Str) -> Text? {
  line = try reply.lines().first_where(each => each.words().get(1) == part)
  Text(try line.words().filter_map(word => word.strip_prefix("{name}=")).first())
}

test "every reply is the same as a plain model's" (seed: u64) {
  var rng = random.new(seed)
  var plain = model.random_model(edit rng)
  var rack = json.decode_strict<RackFile>(plain.rack_file()).to_rack()
  for _ in 0..80 {
    take_random_step(edit rng, edit rack, edit plain)
    expect send(edit rack, "status") == plain.strip_lines(0) + plain.strip_lines(1)
    expect send(edit rack, "machines")
      == List.filled_by(plain.servers.size, m => plain.machine_line(m)).join("")

    plug = plain.plugs[rng.below(plain.plugs.size)]
    breaker = plain.breakers[plug.breaker]
    expect send(edit rack, "status {plug.name}") == plain.outlet_line(plug)
    expect send(edit rack, "status {breaker.name}") == plain.breaker_lines(plug.breaker)
    expect send(edit rack, "status {strip_names[breaker.strip]}")
      == plain.strip_lines(breaker.strip)
  }
}

// Fails the feed in a copy of the rack, and watches it for 30 s.
fn check_forecast(rack: Rack, lost: Str) {
  var after = copy rack
  forecast = send(edit after, "whatif {lost}")
  if not forecast.contains(" waiting=0\n") { return }

  _ = send(edit after, "fail {lost}")
  var stopped = Map<Text, Int>(), tripped = Map<Text, Int>()
  for ms in 0..30_000 by 100 {
    for at, machine in after.machines {
      if rack.machines[at].is_running() and not machine.is_running() {
        _ = stopped.get_or_insert(machine.listing.name, ms)
      }
    }

    for breaker in after.supply.breakers {
      if breaker.is_tripped { _ = tripped.get_or_insert("{breaker.id}", ms) }
    }

    after.tick()
  }

  for machine in rack.machines {
    name = machine.listing.name
    expect within_30_seconds(field(forecast, name, "stops_in_ms")) == stopped.get(name)
  }

  for breaker in rack.supply.breakers.filter(each => each.id.side.name != lost) {
    name = "{breaker.id}"
    expect within_30_seconds(field(forecast, name, "trips_in_ms")) == tripped.get(name)
  }
}

fn within_30_seconds(ms: Text?) -> Int? {
  number = try (try ms).to_int()
  if number < 30_000 { number } else { none }
}

test "what whatif says is what happens when the feed fails" (seed: u64) {
  var rng = random.new(seed)
  var plain = model.random_model(edit rng)
  var rack = json.decode_strict<RackFile>(plain.rack_file()).to_rack()
  for step in 0..80 {
    take_random_step(edit rng, edit rack, edit plain)
    if step % 8 == 7 { check_forecast(rack, strip_names[rng.below(2)]) }
  }
}

test "no line makes the parser panic" (line: [u8]) {
  _ = protocol.parse(line) catch _ { return }
}
