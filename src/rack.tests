// These tests run the ticks themselves, so they can say on which one each thing happens.
import ./forecast
import ./tests/plans { Plan }
import ./tests/racks { heavy_db_rack, needs_rack, rack_of, small_rack, surge_rack }

// A surge may stop any machine in this one.
const unprotected_rack = small_rack.with_machine("db", protected: false)

const a1 = BreakerId { side: :a, number: 1 }

fn target(name: Str) -> Target { ids.parse_target(name) else panic("a misspelled target") }

fn rack_with(outlets_on: [Str], plan: Plan = small_rack) -> Rack {
  var rack = racks.open(plan)
  for name in outlets_on { rack.switch_on(target(name)) }

  rack
}

fn Rack.run_for(edit self, ticks: Int) {
  for _ in 0..ticks { @tick() }
}

// Runs for some ticks, and returns each change in what a machine draws, as "tick machine ma".
fn Rack.record(edit self, ticks: Int) -> List<Text> {
  var changes = List<Text>()
  for tick in 1..=ticks {
    before = @machines.map(machine => machine.draw_ma())
    @tick()
    for at, machine in @machines {
      if machine.draw_ma() != before[at] {
        changes.push("{tick} {machine.listing.name} {machine.draw_ma()}")
      }
    }
  }

  changes
}

test "machines start in the order they were switched on, each after the last surge and a gap" {
  var rack = rack_with(["a1.3", "b1.1", "a1.2", "a1.1"])
  expect rack.record(100)
    == ["1 cache 2000", "11 cache 1000", "16 db 6000", "36 db 3001", "41 web 3000", "51 web 2000"]
}

test "a machine's waiting cords go live together, and a later one doesn't wait or surge" {
  var rack = rack_with(["a1.2", "b1.2", "a1.1"])
  rack.run_for(1)
  expect (rack.strip_ma(:a), rack.strip_ma(:b)) == (1500, 1500)

  rack.run_for(19)
  rack.switch_off(target("b1.2"))
  rack.switch_on(target("b1.2"))
  expect (rack.strip_ma(:a), rack.strip_ma(:b)) == (7000, 1000)
}

test "switching a waiting machine off takes it out of the line, even if it's protected" {
  var rack = rack_with(["a1.1", "a1.2", "a1.3"])
  rack.switch_off(target("a1.1"))
  rack.switch_off(target("a1.2"))
  rack.switch_on(target("a1.2"))
  rack.switch_on(target("a1.3"))
  expect rack.record(100) == ["1 cache 2000", "11 cache 1000", "16 web 3000", "26 web 2000"]
}

test "a waiting machine's load is already counted" {
  var rack = rack_with(["a1.1", "a1.2", "a2.1"])
  expect rack.switch_on(target("a1.3")) fails :over_capacity(_)
}

test "switching a machine off and on in its surge doesn't get it around the wait" {
  var rack = rack_with(["a1.2"])
  rack.run_for(1)
  rack.switch_off(target("a1.2"))
  expect rack.strip_ma(:a) == 0
  rack.switch_on(target("a1.2"))
  expect rack.record(100) == ["15 web 3000", "25 web 2000"]
}

test "a surge is rounded up to whole ticks, and may take no time" {
  plan = small_rack
    .with_machine("db", surge_ms: 1)
    .with_machine("web", surge_ms: 0)
    .with_machine("cache", surge_ms: 0)
  var rack = rack_with(["a1.1", "a1.2", "a1.3"], plan)
  expect rack.record(100) == ["1 db 6000", "2 db 3001", "7 web 2000", "12 cache 1000"]
}

// In this rack, cache's surge trips a1 in 4 ticks.
fn rack_with_heavy_cache(outlets_on: [Str], plan: Plan = small_rack) -> Rack {
  rack_with(outlets_on, plan.with_machine("cache", surge_ma: 70_000))
}

test "a trip moves a machine to its other cord, and a reset shares it out again" {
  var rack = rack_with_heavy_cache(["a1.1", "b1.1", "a1.3"])
  rack.run_for(30)
  expect (rack.strip_ma(:a), rack.strip_ma(:b)) == (0, 3001)
  expect rack.switch_off(target("b1.1")) fails :last_live_cord("db")

  rack.switch_off(target("a1.3"))
  rack.run_for(149)
  expect rack.reset(a1) fails :too_hot(50)
  rack.run_for(1)
  rack.reset(a1)
  expect (rack.strip_ma(:a), rack.strip_ma(:b)) == (1501, 1500)
}

test "the machines that a trip stopped restart one at a time, and don't hold up others till then" {
  var rack = rack_with_heavy_cache(["a1.2", "a1.1", "a1.3"], unprotected_rack)
  rack.run_for(50)
  rack.switch_off(target("a1.3"))
  rack.switch_on(target("a2.1"))
  expect rack.record(200) == ["6 batch 7000", "16 batch 5500"]

  rack.reset(a1)
  expect rack.record(100) == ["1 web 3000", "11 web 2000", "16 db 6000", "36 db 3001"]
}

// Batch trips a2, and then cache trips a1, which stops web too. Db is switched on after that.
test "machines that trip their breakers go to the back of the line in turn, and no others do" {
  plan = unprotected_rack
    .with_machine("batch", steady_ma: 500, surge_ma: 70_000)
    .with_machine("db", surge_ms: 0)
  var rack = rack_with_heavy_cache(["a2.1", "a1.2", "a1.3"], plan)
  rack.run_for(400)
  rack.switch_on(target("a1.1"))
  for breaker in [a1, BreakerId { side: :a, number: 2 }] { rack.reset(breaker) }
  expect rack.pending_starts().map(index => rack.machines[index].listing.name)
    == ["web", "batch", "cache", "db"]
}

test "a start waits for its breaker to cool, if two surges in a row would trip it" {
  plan = small_rack.with_machine("web", surge_ma: 40_000).with_machine("cache", surge_ma: 30_000)
  var rack = rack_with(["a1.2", "a1.3"], plan)

  // Web takes a1 to 80%, and cache would add 50%. At 2 A, a1 loses 1% in every 3.2 ticks.
  expect rack.record(200) == ["1 web 40000", "11 web 2000", "108 cache 30000", "118 cache 1000"]
  expect rack.supply.has_power(a1)
}

test "nothing is switched on or started while an overload leaves a strip short" {
  var rack = rack_with(["a1.1", "a1.2"])
  rack.run_for(21)
  _ = rack.overload("db", 3000)
  expect rack.switch_on(target("a2.1")) fails :over_capacity(_)
  rack.switch_on(target("a1.1"))  // It's already on.
  expect rack.record(100).is_empty()

  _ = rack.overload("db", 2999)
  expect rack.record(100) == ["1 web 3000", "11 web 2000"]
}

test "a forecast counts the surge that's under way, and says how many machines are waiting" {
  plan = small_rack.with_machine("db", surge_ma: 12_000, surge_ms: 20_000)
  var rack = rack_with(["a1.1", "b1.1", "b1.2"], plan)
  rack.run_for(101)
  expect forecast.forecast(rack, :a).breakers[0].trips_in == 100
  expect forecast.forecast(rack, :a).waiting_count == 1
  expect forecast.forecast(rack, :b).waiting_count == 0

  rack.run_for(1)
  expect forecast.forecast(rack, :a).can_carry
}

// Batch fills a2 exactly and leaves it warm, so it never cools. Fan adds no steady load, so there's
// room for it, but its surge would trip a2.
fn rack_with_stuck_fan() -> Rack {
  plan = small_rack.with_machine("batch", steady_ma: 8000, surge_ma: 32_000)
    .plus(plans.machine("fan", ["a2.2"], steady_ma: 0, surge_ma: 30_000, surge_ms: 1000))
  rack_with(["a2.1", "a2.2", "a1.2"], plan)
}

test "a machine that waits for a breaker which can't cool doesn't hold up the line" {
  var rack = rack_with_stuck_fan()
  expect rack.record(5000) == ["1 batch 32000", "11 batch 8000", "16 web 3000", "26 web 2000"]

  // It keeps its place, and starts once the breaker has a lighter load.
  rack.switch_off(target("a2.1"))
  rack.switch_on(target("a1.3"))
  expect rack.record(100) == ["1 fan 30000", "11 fan 0", "16 cache 2000", "26 cache 1000"]
}

test "a forecast foresees a trip that a waiting machine's surge would cause" {
  plan = unprotected_rack.with_machine("cache", surge_ma: 45_000)
  var rack = rack_with(["a1.1", "b1.1"], plan)
  rack.run_for(50)
  rack.switch_on(target("a1.3"))
  rack.switch_on(target("b1.3"))
  said = forecast.forecast(rack, :b)

  // Two strips would stand the surge, but one doesn't.
  var with_both = copy rack
  expect with_both.record(100) == ["1 cache 45000", "11 cache 1000"]
  rack.set_feed(:b, false)
  expect rack.record(100) == ["1 cache 45000", "10 db 0", "10 cache 0"]

  expect not said.can_carry
  expect said.breakers.map(each => each.trips_in) == [10, none]
  expect said.stops.map(stop => "{stop.stops_in} {stop.listing.name}") == ["10 db"]
}

// Big leaves a1 at 99%, with 1 mA to spare. So small waits 86 days for it, and last waits behind.
test "a forecast looks past a very long wait to cool" {
  strip = plans.strip(feed_ma: 1_000_000, breakers: 2, rating_ma: 500_000, outlets: 2)
  plan = plans.rack(
    strip,
    machines: [
      plans.machine("big", ["a1.1"], steady_ma: 499_999, surge_ma: 1_000_000, surge_ms: 9900),
      plans.machine("small", ["a1.2"], steady_ma: 1, surge_ma: 1_000_000, surge_ms: 60_000),
      plans.machine("last", ["a2.1"], steady_ma: 1, surge_ma: 1_000_000, surge_ms: 60_000),
    ],
    start_gap_ms: 0,
  )
  said = forecast.forecast(rack_with(["a1.1", "a1.2", "a2.1"], plan), :b)
  small_starts = 100 + 74_250_075
  expect said.breakers.map(each => each.trips_in) == [small_starts + 38, small_starts + 600 + 100]
}

// ## Holds

// Here web's surge warms a1, and a fan is in line behind it.
test "a held machine holds up the line while its breaker is warm, and a forecast sees that" {
  var plan = surge_rack.with_machine("web", surge_ma: 18_000, surge_ms: 1000)
    .plus(plans.machine("fan", ["a2.1"], steady_ma: 0, surge_ma: 90_000, surge_ms: 1000))
  plan.a.breakers.push(plans.Breaker { rating_ma: 10_000, outlets: 1 })
  plan.b.breakers.push(plans.Breaker { rating_ma: 10_000, outlets: 1 })
  var rack = rack_with(["a1.1", "a1.2", "a1.3", "a2.1"], plan)
  expect forecast.forecast(rack, :b).breakers.map(each => each.trips_in) == [none, 53]
  expect rack.record(100) == ["1 db 2000", "6 web 18000", "16 web 1000", "49 fan 90000", "53 fan 0"]
}

test "a held machine keeps its place in line" {
  var rack = rack_with(["a1.1", "a1.2"], surge_rack)
  expect rack.record(100) == ["1 db 2000"]
  rack.switch_on(target("b1.3"))
  rack.switch_on(target("b1.2"))
  expect rack.record(100) == ["1 disks 40000", "31 disks 2000", "36 web 1000"]
}

test "a refusal names the first machine that would stop, and not one that would stop anyway" {
  plan = surge_rack.with_machine("web", protected: true)
  var rack = rack_with(["a1.3", "a1.1", "a1.2", "b1.2"], plan)
  rack.run_for(11)
  expect rack.switch_off(target("b1.2")) fails :would_stop("db")

  // Now a1 trips either way.
  _ = rack.overload("db", 30000)
  rack.switch_off(target("b1.2"))
}

test "with no surge under way, an overloaded machine's cord can be switched off" {
  var rack = rack_with(["a1.1", "a1.3", "b1.3"], surge_rack)
  rack.run_for(10)
  _ = rack.overload("web", 14000)
  rack.switch_off(target("b1.3"))
  expect rack.record(200) == ["159 db 0", "159 web 0"]
}

// ## Needs

test "with no gap, a machine starts on the tick when the surge of one that it needs ends" {
  plan = Plan { ..needs_rack, start_gap_ms: 0 }
  var rack = rack_with(["a1.1", "a1.2", "a2.1"], plan)
  expect rack.record(100)
    == ["1 disks 8000", "11 db 4000", "11 disks 4000", "21 web 3000", "21 db 3000", "31 web 2000"]
}

// Net's surge warms a1, which db's would trip.
test "a machine that lacks one that it needs doesn't hold up the line for a warm breaker" {
  plan = heavy_db_rack.with_machine("net", surge_ma: 40_000, surge_ms: 1000)
  var rack = rack_with(["a1.3", "a1.2", "b2.2"], plan)
  expect rack.record(100) == ["1 net 40000", "11 net 500", "16 gpu 8000"]
}

// ## Cycles

fn Rack.cycle_named(edit self, name: Str, pause_ms: Pause) {
  @cycle(@index_of(name) else panic("a misspelled machine"), pause_ms)
}

fn rack_with_disks_running(plan: Plan = needs_rack) -> Rack {
  var rack = rack_with(["a2.1", "b2.1"], plan)
  rack.run_for(20)
  rack
}

test "a pause is rounded up to ticks, and counts from the next tick" {
  (ms, tick) = each((1, 2), (2000, 21), (2001, 22), (3_600_000, 36_001))
  var rack = rack_with_disks_running()
  rack.cycle_named("disks", ms)
  expect rack.record(tick) == ["{tick} disks 8000"]
}

test "switches and outages leave a pause alone, until all its cords are off" {
  var rack = rack_with_disks_running()
  rack.cycle_named("disks", 2000)
  rack.switch_off(target("a2.1"))
  rack.set_feed(:b, false)
  rack.run_for(10)
  rack.switch_on(target("a2.1"))
  expect rack.record(30) == ["11 disks 8000", "21 disks 4000"]

  rack.cycle_named("disks", 2000)
  for name in ["a2.1", "b2.1"] { rack.switch_off(target(name)) }
  rack.switch_on(target("a2.1"))
  expect rack.record(1) == ["1 disks 8000"]
}

test "a cycled machine goes to the back of the line at once, and not when its pause ends" {
  var rack = rack_with(["a1.2", "a1.3"])
  rack.run_for(1)
  rack.cycle_named("web", 1000)
  rack.switch_on(target("a1.1"))
  expect rack.record(50)
    == ["15 cache 2000", "25 cache 1000", "30 web 3000", "40 web 2000", "45 db 6000"]
}

test "a pause, then a need and then a surge lead to a trip on the tick that was forecast" {
  var rack = rack_with_disks_running(heavy_db_rack)
  rack.cycle_named("disks", 3000)
  for name in ["a1.2", "b1.2"] { rack.switch_on(target(name)) }
  expect forecast.forecast(rack, :a).breakers.map(each => each.trips_in) == [66, none]
  rack.set_feed(:a, false)
  expect rack.record(100) == ["31 disks 8000", "41 disks 4000", "46 db 40000", "66 db 0"]
}

// Web warms a1, so cache holds up the line until tick 122. But batch is ahead of it.
test "a pause can end while a machine behind waits for a warm breaker, and a forecast sees that" {
  plan = small_rack
    .with_machine("web", surge_ma: 40_000)
    .with_machine("cache", surge_ma: 30_000)
    .with_machine("batch", surge_ma: 70_000)
  var rack = rack_with(["a2.1"], plan)
  rack.run_for(1)
  rack.cycle_named("batch", 5000)
  for name in ["a1.2", "a1.3"] { rack.switch_on(target(name)) }
  expect forecast.forecast(rack, :b).breakers.map(each => each.trips_in) == [none, 55]
  expect rack.record(125)
    == ["15 web 40000", "25 web 2000", "51 batch 70000", "55 batch 0", "122 cache 30000"]
}

// ## Whole breakers and strips

test "a breaker's machines join the line in rack file order, behind those that are in it already" {
  plan = small_rack.with_machine("db", cords: ["a1.1", "b1.4"]).with_breaker("b1", rating_ma: 7000)
  var rack = rack_with(["a1.3", "b1"], plan)
  expect rack.record(100)
    == ["1 cache 2000", "11 cache 1000", "16 db 6000", "36 db 3001", "41 web 3000", "51 web 2000"]
}

// If the surge of disks reaches a1, that trips, and then so does b1. Db has a spare cord under a2.
test "a strip is judged by the whole result, where one of its outlets alone would be refused" {
  var plan = rack_of([
    plans.machine("db", ["a2.1", "b1.1"], steady_ma: 2000, protected: true),
    plans.machine("web", ["a1.1", "b1.2"], steady_ma: 4000),
    plans.machine("disks", ["a1.2", "b1.3"], steady_ma: 0, surge_ma: 6000, surge_ms: 200_000),
  ])
  plan.a.breakers = [
    plans.Breaker { rating_ma: 4000, outlets: 2 },
    plans.Breaker { rating_ma: 10_000, outlets: 3 },
  ]
  var rack = rack_with(["b", "a1.1"], plan)
  rack.run_for(20)
  expect rack.switch_on(target("a1.2")) fails :would_stop("db")

  rack.switch_on(target("a"))
  rack.run_for(2000)
  expect rack.machines.map(machine => machine.has_started()) == [true, false, false]
}
