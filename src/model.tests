// A plain model of the rack, written from README.md. It calls none of the real code.
//
// Both strips have two breakers with two outlets each. Breakers 0 and 1 are in strip a.
import random

pub const breaker_names: List<Str> = ["a1", "a2", "b1", "b2"]

pub data Plug {
  name: Text,
  breaker: Int,
  machine: Int,
  is_switched_on: Bool = false,
  is_live: Bool = false,
}

pub data Server {
  steady: Int,
  surge: Int,
  surge_ticks: Int,
  is_protected: Bool,
  extra: Int = 0,
  surge_ends: Int = 0,
}

pub data Model {
  capacities: List<Int>,
  ratings: List<Int>,
  gap: Int,
  servers: List<Server>,
  plugs: List<Plug>,
  feeds_up: List<Bool> = [true, true],
  heats: List<Int> = [0, 0, 0, 0],
  tripped: List<Bool> = [false, false, false, false],
  line: List<Int> = [],  // The servers that are switched on, earliest first.
  now: Int = 0,
  next_start: Int = 0,
}

// The numbers are round, so that loads often meet a limit exactly.
pub fn random_model(edit rng: random.Rng) -> Model {
  servers = List.filled_by(5, _ => {
    steady = 1000 * rng.below(4) + rng.below(2)
    surge = steady + 1000 * rng.below(4).pow(3)
    Server { steady, surge, surge_ticks: rng.below(25), is_protected: rng.below(3) == 0 }
  })

  wiring: List<(Str, Int, Int)> = [("a1.1", 0, 0), ("a1.2", 0, 1), ("a2.1", 1, 2), ("a2.2", 1, 3)]
    + [("b1.1", 2, 0), ("b1.2", 2, 2), ("b2.1", 3, 1), ("b2.2", 3, 4)]
  Model {
    capacities: List.filled_by(2, _ => 1000 * (5 + rng.below(8))),
    ratings: List.filled_by(4, _ => 1000 * (2 + rng.below(5))),
    gap: rng.below(4),
    servers,
    plugs: wiring.map(((name, breaker, machine)) => Plug { name, breaker, machine }),
  }
}

pub fn Model.rack_file(self) -> Text {
  strips = [0, 1].map(side => {
    breakers = [0, 1].map(n => "\{'rating_ma': {@ratings[2 * side + n]}, 'outlets': 2}")
    "\{'feed_ma': {@capacities[side]}, 'breakers': [{breakers.join(",")}]}"
  })

  machines = List.filled_by(@servers.size, m => {
    server = @servers[m]
    cords = @plugs.filter(plug => plug.machine == m).map(plug => "'{plug.name}'").join(",")
    "\{'name': 'm{m}', 'steady_ma': {server.steady}, 'surge_ma': {server.surge}, 'cords': [{cords}],"
      + "'surge_ms': {server.surge_ticks * 100}, 'protected': {server.is_protected}}"
  })

  "\{'a': {strips[0]}, 'b': {strips[1]}, 'start_gap_ms': {@gap * 100}, 'machines': [{machines.join(",")}]}".replace(
    "'",
    `"`,
  )
}

fn Model.live_count(self, m: Int) -> Int {
  @plugs.count(plug => plug.machine == m and plug.is_live)
}

fn Model.is_powered(self, plug: Plug) -> Bool {
  @feeds_up[plug.breaker / 2] and not @tripped[plug.breaker]
}

fn Model.steady(self, m: Int) -> Int { @servers[m].steady + @servers[m].extra }

pub fn Model.plug_ma(self, plug: Plug) -> Int {
  if not plug.is_live { return 0 }
  server = @servers[plug.machine]
  draw = server.extra + if @now < server.surge_ends { server.surge } else { server.steady }
  if @live_count(plug.machine) == 1 {
    draw
  } else if plug.breaker < 2 {
    (draw + 1) / 2
  } else {
    draw / 2
  }
}

pub fn Model.plug_state(self, plug: Plug) -> Str {
  if not plug.is_switched_on { return "off" }
  if plug.is_live { "on" } else if @is_powered(plug) { "waiting" } else { "unpowered" }
}

pub fn Model.breaker_ma(self, b: Int) -> Int {
  @plugs.filter(plug => plug.breaker == b).sum(plug => @plug_ma(plug))
}

pub fn Model.trip_heat(self, b: Int) -> Int { 300 * @ratings[b].pow(2) }

fn Model.has_room(self) -> Bool {
  @capacities.all(capacity => @line.sum(m => @steady(m)) <= capacity) and [0, 1, 2, 3].all(b => {
    plugs = @plugs.filter(plug => plug.breaker == b and plug.is_switched_on)
    plugs.sum(plug => @steady(plug.machine)) <= @ratings[b]
  })
}

fn Model.energize(edit self, m: Int) {
  for p in 0..@plugs.size {
    plug = @plugs[p]
    if plug.machine == m {
      @plugs[p].is_live = plug.is_switched_on and @is_powered(plug)
    }
  }
}

// A running server keeps going if any cord that was live still has power.
pub fn Model.settle(edit self) {
  for m in 0..@servers.size {
    if @plugs.any(plug => plug.machine == m and plug.is_live and @is_powered(plug)) {
      @energize(m)
    } else {
      for edit plug in @plugs {
        if plug.machine == m { plug.is_live = false }
      }
    }
  }
}

// These three return whether the command is accepted.
pub fn Model.switch_on(edit self, p: Int) -> Bool {
  if @plugs[p].is_switched_on { return true }
  var next = copy self
  next.plugs[p].is_switched_on = true
  next.line.push_unique(@plugs[p].machine)
  if not next.has_room() { return false }
  self = next
  @settle()
  true
}

pub fn Model.switch_off(edit self, p: Int) -> Bool {
  m = @plugs[p].machine
  if @servers[m].is_protected and @plugs[p].is_live and @live_count(m) == 1 { return false }
  @plugs[p].is_switched_on = false
  @plugs[p].is_live = false
  if not @plugs.any(plug => plug.machine == m and plug.is_switched_on) { @line.retain(n => n != m) }
  true
}

pub fn Model.reset(edit self, b: Int) -> Bool {
  if @tripped[b] and @heats[b] > @trip_heat(b) / 2 { return false }
  @tripped[b] = false
  @settle()
  true
}

pub fn Model.tick(edit self) {
  for b in 0..4 {
    heat = @heats[b] + @breaker_ma(b).pow(2) - @ratings[b].pow(2)
    @heats[b] = heat.clamp(0, @trip_heat(b))
    if heat >= @trip_heat(b) { @tripped[b] = true }
  }

  @now += 1
  @settle()
  if @now < @next_start or not @has_room() { return }

  m = @line.first_where(m => {
    @live_count(m) == 0 and @plugs.any(plug => plug.machine == m and @plug_state(plug) == "waiting")
  }) else return

  ticks = @servers[m].surge_ticks
  var next = copy self
  next.energize(m)
  next.servers[m].surge_ends = @now + ticks
  next.next_start = @now + ticks + @gap
  for b in 0..4 {
    added = ticks * (next.breaker_ma(b).pow(2) - @ratings[b].pow(2))
    if not @tripped[b] and @heats[b] > 0 and @heats[b] + added >= @trip_heat(b) { return }
  }

  self = next
}
