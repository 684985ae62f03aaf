// A plain model of the rack, written from README.md and NOTES.md. It calls none of the real code.
//
// Strips, breakers, outlets and servers are named by their positions. Strip 0 is a.
import random
import ./plans { Plan }

pub const strip_names: List<Str> = ["a", "b"]

pub data Circuit { name: Text, strip: Int, rating: Int, heat: Int = 0, is_tripped: Bool = false }

// An outlet. If it's empty, it's never live.
pub data Plug {
  name: Text,
  breaker: Int,
  machine: Int? = none,
  is_switched_on: Bool = false,
  is_live: Bool = false,
}

pub data Server {
  steady: Int,
  surge: Int,
  surge_ms: Int,
  is_protected: Bool,
  needs: List<Int> = [],
  extra: Int = 0,
  surge_ends: Int = 0,
  pause_ends: Int = 0,
}

pub data Model {
  capacities: List<Int>,
  gap_ms: Int,
  breakers: List<Circuit> = [],
  plugs: List<Plug> = [],
  servers: List<Server> = [],
  feeds_up: List<Bool> = [true, true],
  line: List<Int> = [],  // The servers that are switched on, earliest first.
  now: Int = 0,
  next_start: Int = 0,
}

// ## Random racks

// The numbers are round, so that loads often meet a limit exactly.
pub fn random_model(edit rng: random.Rng) -> Model {
  capacities = List.filled_by(2, _ => 1000 * (5 + rng.below(8)))
  var model = Model { capacities, gap_ms: 50 * rng.below(8) }
  for strip, strip_name in strip_names {
    for number in 1..=1 + rng.below(3) {
      name = "{strip_name}{number}"
      for outlet in 1..=1 + rng.below(4) {
        model.plugs.push(Plug { name: "{name}.{outlet}", breaker: model.breakers.size })
      }

      model.breakers.push(Circuit { name, strip, rating: 1000 * (2 + rng.below(5)) })
    }
  }

  for _ in 0..3 + rng.below(5) { model.add_random_server(edit rng) }

  model
}

// Each outlet has a two-cord server. Many have no steady load, so they fit under a full breaker.
pub fn crowded_model(edit rng: random.Rng) -> Model {
  var model = Model { capacities: [20_000, 20_000], gap_ms: 200 * rng.below(2) }
  (breaker_count, outlet_count) = (3, 4)
  for strip, strip_name in strip_names {
    for b in 0..breaker_count {
      name = "{strip_name}{b + 1}"
      for at in 0..outlet_count {
        machine = b * outlet_count + at
        model.plugs.push(Plug { name: "{name}.{at + 1}", breaker: model.breakers.size, machine })
      }

      model.breakers.push(Circuit { name, strip, rating: 1000 * (1 + rng.below(3)) })
    }
  }

  model.servers = List.filled_by(breaker_count * outlet_count, _ => {
    steady = 1000 * rng.below(2)
    surge = steady + 2000 * rng.below(12)
    surge_ms = if rng.below(5) == 0 { 0 } else { 100 * rng.below(16) }
    Server { steady, surge, surge_ms, is_protected: rng.below(3) == 0 }
  })

  model
}

// Each server has two cords, under any two breakers, and a surge that's near to tripping them.
pub fn tangled_model(edit rng: random.Rng) -> Model {
  var model = Model { capacities: [60_000, 60_000], gap_ms: 100 * rng.below(2) }
  for strip, strip_name in strip_names {
    var servers = List.filled_by(6, m => m)
    rng.shuffle(edit servers)
    for b, group in servers.chunks(3) {
      name = "{strip_name}{b + 1}"
      for at, machine in group {
        model.plugs.push(Plug { name: "{name}.{at + 1}", breaker: model.breakers.size, machine })
      }

      model.breakers.push(Circuit { name, strip, rating: 1000 * (2 + rng.below(3)) })
    }
  }

  model.servers = List.filled_by(6, _ => Server {
    steady: 601,
    surge: 4000 * (2 + rng.below(6)),
    surge_ms: 100 * (5 + rng.below(16)),
    is_protected: rng.below(2) == 0,
  })

  model
}

// It gets a cord in either strip or in both, as far as they have empty outlets.
fn Model.add_random_server(edit self, edit rng: random.Rng) {
  m = @servers.size
  unused_strip = rng.below(4)
  for strip in 0..2 {
    empty = List
      .filled_by(@plugs.size, p => p)
      .filter(p => @plugs[p].machine is none and @strip_of(@plugs[p]) == strip)
    if strip != unused_strip and rng.choice(empty) is some(p) { @plugs[p].machine = m }
  }

  if @cords(m).is_empty() { return }
  steady = 1000 * rng.below(4) + rng.below(2)
  surge = steady + 1000 * rng.below(4).pow(3)
  @servers.push(Server {
    steady,
    surge,
    surge_ms: 50 * rng.below(50),
    is_protected: rng.below(3) == 0,
  })
}

// Each server may need those that come before it in a random order, so there's no loop.
pub fn Model.add_random_needs(edit self, edit rng: random.Rng) {
  var order = List.filled_by(@servers.size, m => m)
  rng.shuffle(edit order)
  for at in 1..order.size {
    for _ in 0..[0, 0, 1, 1, 3][rng.below(5)] {
      @servers[order[at]].needs.push_unique(order[rng.below(at)])
    }
  }
}

pub fn Model.plan(self) -> Plan {
  strips = [0, 1].map(strip => plans.Strip {
    feed_ma: @capacities[strip],
    breakers: @breakers_in(strip).map(b => {
      plans.Breaker { rating_ma: @breakers[b].rating, outlets: @plugs_under(b).size }
    }),
  })

  machines = List.filled_by(@servers.size, m => plans.Machine {
    name: "m{m}",
    steady_ma: @servers[m].steady,
    surge_ma: @servers[m].surge,
    surge_ms: @servers[m].surge_ms,
    cords: @cords(m).map(plug => plug.name),
    protected: @servers[m].is_protected,
    needs: @servers[m].needs.map(need => "m{need}"),
  })

  Plan { a: strips[0], b: strips[1], start_gap_ms: @gap_ms, machines }
}

// ## Wiring and current

fn Model.strip_of(self, plug: Plug) -> Int { @breakers[plug.breaker].strip }

pub fn Model.breakers_in(self, strip: Int) -> List<Int> {
  List.filled_by(@breakers.size, b => b).filter(b => @breakers[b].strip == strip)
}

fn Model.plugs_under(self, b: Int) -> List<Plug> { @plugs.filter(plug => plug.breaker == b) }

pub fn Model.cords(self, m: Int) -> List<Plug> { @plugs.filter(plug => plug.machine == m) }

// The breakers and the strips, as a request names them.
pub fn Model.group_names(self) -> List<Text> { @breakers.map(breaker => breaker.name) + ["a", "b"] }

// A target is the name of an outlet, a breaker or a strip.
fn Model.is_in(self, plug: Plug, target: Str) -> Bool {
  target == plug.name
    or target == @breakers[plug.breaker].name
    or target == strip_names[@strip_of(plug)]
}

fn Model.live_count(self, m: Int) -> Int {
  @plugs.count(plug => plug.machine == m and plug.is_live)
}

fn Model.is_powered(self, plug: Plug) -> Bool {
  @feeds_up[@strip_of(plug)] and not @breakers[plug.breaker].is_tripped
}

fn Model.steady(self, m: Int) -> Int { @servers[m].steady + @servers[m].extra }

fn Model.plug_ma(self, plug: Plug) -> Int {
  m = plug.machine else return 0
  if not plug.is_live { return 0 }
  server = @servers[m]
  draw = server.extra + if @now < server.surge_ends { server.surge } else { server.steady }
  if @live_count(m) == 1 { draw } else if @strip_of(plug) == 0 { (draw + 1) / 2 } else { draw / 2 }
}

fn Model.breaker_ma(self, b: Int) -> Int {
  @plugs.sum(plug => if plug.breaker == b { @plug_ma(plug) } else { 0 })
}

// What the servers that are live under a breaker draw, once any surge is over.
pub fn Model.steady_ma_through(self, b: Int) -> Int {
  @plugs_under(b).filter(plug => plug.is_live).filter_map(plug => plug.machine).sum(m => @steady(m))
}

fn Model.rack_alone_ma(self) -> Int { @line.sum(m => @steady(m)) }

fn Model.breaker_alone_ma(self, b: Int) -> Int {
  @plugs.sum(plug => {
    if plug.breaker == b and plug.is_switched_on and plug.machine is some(m) {
      @steady(m)
    } else {
      0
    }
  })
}

// Names the first part that couldn't carry its load alone, as a refusal does.
fn Model.shortfall(self) -> Text? {
  smaller = if @capacities[1] < @capacities[0] { 1 } else { 0 }
  if @rack_alone_ma() > @capacities[smaller] {
    return "strip={strip_names[smaller]} load_ma={@rack_alone_ma()} limit_ma={@capacities[smaller]}"
  }

  for b, breaker in @breakers {
    if @breaker_alone_ma(b) > breaker.rating {
      return "breaker={breaker.name} load_ma={@breaker_alone_ma(b)} limit_ma={breaker.rating}"
    }
  }

  none
}

fn Circuit.trip_heat(self) -> Int { 300 * @rating.pow(2) }

fn Circuit.heat_percent(self) -> Int { 100 * @heat / @trip_heat() }

// ## Replies

pub fn Model.outlet_line(self, plug: Plug) -> Text {
  state = if not plug.is_switched_on {
    "off"
  } else if not @is_powered(plug) {
    "unpowered"
  } else if plug.is_live or plug.machine is none {
    "on"
  } else {
    "waiting"
  }

  machine = plug.machine.map(m => " machine=m{m}") else ""
  "outlet {plug.name} state={state} ma={@plug_ma(plug)}{machine}\n"
}

pub fn Model.breaker_lines(self, b: Int) -> Text {
  breaker = @breakers[b]
  state = if breaker.is_tripped { "tripped" } else { "on" }
  "breaker {breaker.name} state={state} ma={@breaker_ma(b)} alone_ma={@breaker_alone_ma(b)}"
    + " rating_ma={breaker.rating} heat_percent={breaker.heat_percent()}\n"
    + @plugs_under(b).map(plug => @outlet_line(plug)).join("")
}

pub fn Model.strip_lines(self, strip: Int) -> Text {
  feed = if @feeds_up[strip] { "up" } else { "down" }
  ma = @breakers_in(strip).sum(b => @breaker_ma(b))
  "strip {strip_names[strip]} feed={feed} ma={ma} alone_ma={@rack_alone_ma()}"
    + " capacity_ma={@capacities[strip]}\n"
    + @breakers_in(strip).map(b => @breaker_lines(b)).join("")
}

fn Model.target_lines(self, target: Str) -> Text {
  if strip_names.find(target) is some(strip) { return @strip_lines(strip) }
  if @breakers.find_where(each => each.name == target) is some(b) { return @breaker_lines(b) }
  @outlet_line(@plugs.first_where(plug => plug.name == target) else panic("no {target}"))
}

fn Model.state(self, m: Int) -> Str {
  if @live_count(m) == 0 {
    if not @line.has(m) {
      "off"
    } else if @now < @servers[m].pause_ends {
      "cycling"
    } else {
      "waiting"
    }
  } else if @now < @servers[m].surge_ends {
    "starting"
  } else {
    "running"
  }
}

fn Model.missing_need(self, m: Int) -> Int? {
  @servers[m].needs.first_where(need => @state(need) != "running")
}

fn Model.machine_line(self, m: Int) -> Text {
  (server, state) = (@servers[m], @state(m))
  missing = if state == "waiting" { @missing_need(m) } else { none }
  stopped = if state == "waiting" and @surge_ends() == @now {
    @would_stop(@with_start(m))
  } else {
    none
  }

  "machine m{m} state={state} ma={@cords(m).sum(plug => @plug_ma(plug))}"
    + " protected={if server.is_protected { "yes" } else { "no" }}"
    + " cords={@cords(m).map(plug => plug.name).join(",")}"
    + (missing.map(need => " needs=m{need}") else "")
    + (stopped.map(other => " would_stop=m{other}\n") else "\n")
}

pub fn Model.machine_lines(self) -> Text {
  List.filled_by(@servers.size, m => @machine_line(m)).join("")
}

// ## Commands, each of which returns its reply without the `OK`

// A server that was off has no pause left.
fn Model.join_line(edit self, m: Int) {
  if @line.has(m) { return }
  @line.push(m)
  @servers[m].pause_ends = 0
}

pub fn Model.switch_on(edit self, target: Str) -> Text {
  var next = copy self, switched = List<Int>()
  for p, plug in @plugs {
    if plug.is_switched_on or not @is_in(plug, target) { continue }
    next.plugs[p].is_switched_on = true
    if plug.machine is some(m) { switched.push(m) }
  }

  for m in switched.sorted() { next.join_line(m) }
  if not switched.is_empty() and next.shortfall() is some(part) {
    return "ERR over_capacity {part}"
  }

  next.settle()
  if @would_stop(next) is some(m) { return "ERR would_stop machine=m{m}" }
  self = next
  @target_lines(target)
}

pub fn Model.switch_off(edit self, target: Str) -> Text {
  var next = copy self
  for edit plug in next.plugs {
    if @is_in(plug, target) {
      plug.is_switched_on = false
      plug.is_live = false
    }
  }

  for m, server in @servers {
    if server.is_protected and @live_count(m) > 0 and next.live_count(m) == 0 {
      return "ERR last_live_cord machine=m{m}"
    }
  }

  next.line = @line.filter(m => next.cords(m).any(plug => plug.is_switched_on))
  if @would_stop(next) is some(m) { return "ERR would_stop machine=m{m}" }
  self = next
  @target_lines(target)
}

fn Model.is_or_needs(self, m: Int, other: Int) -> Bool {
  m == other or @servers[m].needs.any(need => @is_or_needs(need, other))
}

pub fn Model.start(edit self, m: Int) -> Text {
  group = List.filled_by(@servers.size, other => other).filter(other => @is_or_needs(m, other))
  var next = copy self
  for member in group {
    next.join_line(member)
    for edit plug in next.plugs {
      if plug.machine == member { plug.is_switched_on = true }
    }
  }

  if next.plugs != @plugs {
    if next.shortfall() is some(part) { return "ERR over_capacity {part}" }
    next.settle()
    if @would_stop(next) is some(other) { return "ERR would_stop machine=m{other}" }
    self = next
  }

  group.map(member => @machine_line(member)).join("")
}

fn Model.refusal_to_stop(self, m: Int) -> Text? {
  if @live_count(m) == 0 { return none }
  if @servers[m].is_protected { return "ERR last_live_cord machine=m{m}" }
  for other, server in @servers {
    if @live_count(other) > 0 and server.needs.has(m) { return "ERR needed_by machine=m{other}" }
  }

  none
}

pub fn Model.stop(edit self, m: Int) -> Text {
  if @refusal_to_stop(m) is some(refusal) { return refusal }
  @line.retain(other => other != m)
  for edit plug in @plugs {
    if plug.machine == m {
      plug.is_switched_on = false
      plug.is_live = false
    }
  }

  @machine_line(m)
}

pub fn Model.cycle(edit self, m: Int, ms: Int) -> Text {
  if @live_count(m) == 0 { return "ERR not_running" }
  if @refusal_to_stop(m) is some(refusal) { return refusal }
  @line = @line.filter(other => other != m) + [m]
  @servers[m].pause_ends = @now + 1 + (ms + 99) / 100
  for edit plug in @plugs {
    if plug.machine == m { plug.is_live = false }
  }

  @machine_line(m)
}

pub fn Model.reset(edit self, b: Int) -> Text {
  edit breaker = @breakers[b]
  if breaker.is_tripped and breaker.heat > breaker.trip_heat() / 2 {
    return "ERR too_hot heat_percent={breaker.heat_percent()}"
  }

  breaker.is_tripped = false
  @settle()
  @breaker_lines(b)
}

pub fn Model.set_feed(edit self, strip: Int, is_up: Bool) -> Text {
  @feeds_up[strip] = is_up
  @settle()
  @strip_lines(strip)
}

pub fn Model.overload(edit self, m: Int, extra: Int) -> Text {
  @servers[m].extra = extra
  @machine_line(m)
}

// ## Time

fn Model.energize(edit self, m: Int) {
  for p in 0..@plugs.size {
    plug = @plugs[p]
    if plug.machine == m {
      @plugs[p].is_live = plug.is_switched_on and @is_powered(plug)
    }
  }
}

// A server that has started keeps going if any cord that was live still has power.
fn Model.settle(edit self) {
  for m in 0..@servers.size {
    if @plugs.any(plug => plug.machine == m and plug.is_live and @is_powered(plug)) {
      @energize(m)
    } else {
      for edit plug in @plugs {
        if plug.machine == m { plug.is_live = false }
      }
    }
  }
}

// Whether a server is waiting or cycling, and power reaches it.
pub fn Model.is_start_pending(self, m: Int) -> Bool {
  @live_count(m) == 0
    and @plugs.any(plug => plug.machine == m and plug.is_switched_on and @is_powered(plug))
}

// The lines that end the reply to `whatif`.
pub fn Model.stranded_lines(self, lost: Int) -> Text {
  var after = copy self, lines = ""
  _ = after.set_feed(lost, false)
  for m, server in @servers {
    if server.is_protected
        and @state(m) == "waiting"
        and @is_start_pending(m)
        and not after.is_start_pending(m) {
      for plug in @cords(m) {
        if @strip_of(plug) == lost { lines += "stranded m{m} cord={plug.name}\n" }
      }
    }
  }

  lines
}

// One tick in which nothing starts.
fn Model.coast(edit self) {
  for b in 0..@breakers.size {
    ma = @breaker_ma(b)
    edit breaker = @breakers[b]
    heat = breaker.heat + ma.pow(2) - breaker.rating.pow(2)
    breaker.heat = heat.clamp(0, breaker.trip_heat())
    if heat >= breaker.trip_heat() { breaker.is_tripped = true }
  }

  @now += 1
  @settle()
}

// When the surge that's under way is due to end, or now if there's none.
fn Model.surge_ends(self) -> Int {
  var ends = @now
  for m, server in @servers {
    if @live_count(m) > 0 { ends = max(ends, server.surge_ends) }
  }

  ends
}

fn Model.coasted_to(self, end: Int) -> Model {
  var later = copy self
  while later.now < end { later.coast() }

  later
}

// The protected servers that lose their last live cord by then.
fn Model.stopped_by(self, end: Int) -> List<Int> {
  later = @coasted_to(end)
  List
    .filled_by(@servers.size, m => m)
    .filter(m => @servers[m].is_protected and @live_count(m) > 0 and later.live_count(m) == 0)
}

// The first protected server that the step from this model to `next` would stop.
fn Model.would_stop(self, next: Model) -> Int? {
  end = max(@surge_ends(), next.surge_ends())
  next.stopped_by(end).first_where(m => not @stopped_by(end).has(m))
}

fn Model.surge_ticks(self, m: Int) -> Int { (@servers[m].surge_ms + 99) / 100 }

fn Model.with_start(self, m: Int) -> Model {
  var next = copy self
  next.energize(m)
  next.servers[m].surge_ends = @now + @surge_ticks(m)
  next.next_start = @now + @surge_ticks(m) + (@gap_ms + 99) / 100
  next
}

pub fn Model.tick(edit self) {
  starting = @line.filter(m => @state(m) == "starting")
  @coast()
  for m in starting {
    if @live_count(m) == 0 { @line = @line.filter(other => other != m) + [m] }
  }

  if @now < @next_start or @shortfall() is not none { return }

  for m in @line.filter(
    m => @is_start_pending(m) and @state(m) == "waiting" and @missing_need(m) is none
  ) {
    next = @with_start(m)
    later = next.coasted_to(next.surge_ends())
    too_warm = List.filled_by(@breakers.size, b => b).filter(b => {
      not @breakers[b].is_tripped and @breakers[b].heat > 0 and later.breakers[b].is_tripped
    })

    if too_warm.any(b => @breaker_ma(b) == @breakers[b].rating) { continue }
    if not too_warm.is_empty() { return }
    if @would_stop(next) is not none { continue }
    self = next
    return
  }
}
