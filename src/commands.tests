// Runs random racks through random commands, and checks what a caller would read.
import json
import random
import ./model { Model, breaker_names }
import ./rack_file { RackFile }

// Handles a request as talk.stet does. Returns none if it's refused, which has to change nothing.
fn send(edit rack: Rack, line: Str) -> Text? {
  before = queries.status(rack, :rack)
  match protocol.parse(line) {
    :query(query) => queries.run(rack, query)
    :command(command) => run(edit rack, command) catch _ {
      expect queries.status(rack, :rack) == before
      return none
    }
    :quit => panic("no test quits")
  }
}

fn take_random_step(edit rng: random.Rng, edit rack: Rack, edit plain: Model) {
  (p, b, side) = (rng.below(plain.plugs.size), rng.below(4), rng.below(2))
  (line, is_accepted): (Text, Bool) = match rng.below(16) {
    0..=5 => ("on {plain.plugs[p].name}", plain.switch_on(p))
    6..=7 => ("off {plain.plugs[p].name}", plain.switch_off(p))
    8..=9 => ("reset {breaker_names[b]}", plain.reset(b))
    10 => {
      plain.feeds_up[side] = rng.below(3) > 0
      plain.settle()
      ("{if plain.feeds_up[side] { "restore" } else { "fail" }} {["a", "b"][side]}", true)
    }
    11 => {
      m = rng.below(plain.servers.size)
      plain.servers[m].extra = [0, 0, 0, 0, 2000, 15_000][rng.below(6)]
      ("overload m{m} {plain.servers[m].extra}", true)
    }
    else => {
      for _ in 0..[1, 2, 10, 80][rng.below(4)] {
        rack.tick()
        plain.tick()
      }

      return
    }
  }

  expect (send(edit rack, line) is not none) == is_accepted
}

// Returns a value from the line of a reply that's about this part, if there is one.
fn field(reply: Str, part: Str, name: Str) -> Text? {
  line = try reply.lines().first_where(each => each.words().get(1) == part)
  Text(try line.words().filter_map(word => word.strip_prefix("{name}=")).first())
}

test "the rack agrees with a plain model" (seed: u64) {
  var rng = random.new(seed)
  var plain = model.random_model(edit rng)
  var rack = json.decode_strict<RackFile>(plain.rack_file()).to_rack()
  for _ in 0..80 {
    take_random_step(edit rng, edit rack, edit plain)
    status = queries.status(rack, :rack)
    for plug in plain.plugs {
      expect field(status, plug.name, "state") == plain.plug_state(plug)
      expect field(status, plug.name, "ma") == "{plain.plug_ma(plug)}"
    }

    for b, name in breaker_names {
      expect field(status, name, "state") == if plain.tripped[b] { "tripped" } else { "on" }
      expect field(status, name, "ma") == "{plain.breaker_ma(b)}"
      expect field(status, name, "heat_percent") == "{100 * plain.heats[b] / plain.trip_heat(b)}"
    }
  }
}

// Fails the feed in a copy of the rack, and watches it for 30 s.
fn check_forecast(rack: Rack, lost: Str) {
  var after = copy rack
  forecast = send(edit after, "whatif {lost}") else panic("whatif was refused")
  if not forecast.contains(" waiting=0\n") { return }

  _ = send(edit after, "fail {lost}")
  var stopped = Map<Text, Int>(), tripped = Map<Text, Int>()
  for ms in 0..30_000 by 100 {
    for at, machine in after.machines {
      if rack.machines[at].is_running() and not machine.is_running() {
        _ = stopped.get_or_insert(machine.listing.name, ms)
      }
    }

    for breaker in after.supply.breakers {
      if breaker.is_tripped { _ = tripped.get_or_insert("{breaker.id}", ms) }
    }

    after.tick()
  }

  for machine in rack.machines {
    name = machine.listing.name
    expect within_30_seconds(field(forecast, name, "stops_in_ms")) == stopped.get(name)
  }

  for name in breaker_names.filter(each => not each.starts_with(lost)) {
    expect within_30_seconds(field(forecast, name, "trips_in_ms")) == tripped.get(name)
  }
}

fn within_30_seconds(ms: Text?) -> Int? {
  number = try (try ms).to_int()
  if number < 30_000 { number } else { none }
}

test "what whatif says is what happens when the feed fails" (seed: u64) {
  var rng = random.new(seed)
  var plain = model.random_model(edit rng)
  var rack = json.decode_strict<RackFile>(plain.rack_file()).to_rack()
  for step in 0..80 {
    take_random_step(edit rng, edit rack, edit plain)
    if step % 8 == 7 { check_forecast(rack, ["a", "b"][rng.below(2)]) }
  }
}

test "no line makes the parser panic" (line: [u8]) {
  _ = protocol.parse(line) catch _ { return }
}
