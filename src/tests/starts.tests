// **Surges** and **Warm breakers.** When a machine starts. rack.tests has the exact ticks.
import server/scenarios { wait }
import ./helpers { field, machine_states, run, send, with_server }
import ./plans { machine }
import ./racks { rack_of, small_rack }

with scenarios

test "machines that are switched on together start one at a time" {
  with_server(small_rack, () => {
    expect send("on a1.1\non a1.2") == """
      outlet a1.1 state=waiting ma=0 machine=db
      OK
      outlet a1.2 state=waiting ma=0 machine=web
      OK
      """
    wait(1s)
    expect send("machines").contains("db state=starting ma=6000 ")
    expect send("machines").contains("web state=waiting ma=0 ")
    wait(1.6s)
    expect [field("a1.1", "ma"), field("a1.2", "ma")] == ["3001", "3000"]
    wait(1s)
    expect field("a1", "ma") == "5001"
  })
}

// ## Warm breakers

// x leaves b1 at 90%. y's surge trips a1, and then moves wholly onto b1.
const warm_rack = rack_of([
  machine("x", ["b1.1"], steady_ma: 1000, surge_ma: 20_000, surge_ms: 9000),
  machine("y", ["a1.2", "b1.2"], steady_ma: 2000, surge_ma: 24_000, surge_ms: 3000),
  machine("z", ["b1.3"], steady_ma: 500),
]).with_breaker("a1", rating_ma: 3000)

test "the line waits for a warm breaker that a surge would trip by way of another trip" {
  with_server(warm_rack, () => {
    run(["start x", "start y", "start z"], then_wait: 11s)
    expect machine_states() == ["running", "waiting", "waiting"]

    // x started on the first tick, so y starts on tick 128.
    wait(1.5s)
    expect machine_states() == ["running", "waiting", "waiting"]
    reply = send("machines\nstatus b1")
    expect reply.contains("machine y state=starting ") and reply.contains(" heat_percent=77\n")

    wait(5.1s)
    expect [field("a1", "state"), field("b1", "state")] == ["tripped", "on"]
    expect machine_states() == ["running", "running", "running"]
  })
}

test "a start doesn't wait if only a cold breaker would trip" {
  with_server(warm_rack.with_machine("y", surge_ms: 2000), () => {
    run(["start x", "start y"], then_wait: 10.4s)
    expect machine_states() == ["running", "starting", "off"]
    wait(2.4s)
    expect [field("a1", "state"), field("b1", "state")] == ["tripped", "on"]
    expect machine_states() == ["running", "running", "off"]
  })
}

// Here x fills b1 exactly, so it never cools.
test "a breaker that can't cool holds up nobody, even if its trip would follow from another" {
  rack = warm_rack
    .with_machine("x", steady_ma: 10_000, surge_ms: 1000)
    .with_machine("y", steady_ma: 0, surge_ma: 10_000, surge_ms: 20_000)
    .with_machine("z", cords: ["a1.3"])
  with_server(rack, () => {
    run(["start x", "start y", "start z"], then_wait: 30s)
    expect machine_states() == ["running", "waiting", "running"]
    expect not send("status").contains("tripped")
  })
}

// ## A machine that trips its breaker

// Big trips a1 after 2 s.
const tripping_rack = rack_of([
  machine("big", ["a1.1"], steady_ma: 1000, surge_ma: 40_000, surge_ms: 3000),
  machine("p", ["a1.2"], steady_ma: 1000, protected: true),
])

test "reset brings up a protected machine that was behind one whose surge tripped the breaker" {
  surge_ms = each(3000, 2000)  // The shorter one trips it on its last tick.
  with_server(tripping_rack.with_machine("big", surge_ms: surge_ms), () => {
    run(["on a1"], then_wait: 18s)
    expect field("a1", "state") == "tripped"
    run(["reset a1"], then_wait: 1s)
    lines = """
      machine big state=waiting ma=0 protected=no cords=a1.1 would_stop=p
      machine p state=running ma=1000 protected=yes cords=a1.2
      OK
      """
    expect send("machines") == lines
    wait(20s)
    expect send("machines") == lines
    expect [field("a1", "state"), field("a1", "heat_percent")] == ["on", "0"]
  })
}

test "a starting machine that fail stops keeps its place" {
  with_server(tripping_rack, drills: true, () => {
    run(["on a1"], then_wait: 400ms)
    run(["fail a"], then_wait: 5s)
    run(["restore a"], then_wait: 1s)
    expect machine_states() == ["starting", "waiting"]
  })
}
