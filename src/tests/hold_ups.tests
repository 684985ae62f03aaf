// **Hold-ups.** The server loses no time and no request when its process is suspended.
import shared_state
import sim
import tasks
import server/listener
import server/scenarios { main_host, wait, write_bytes }
import ../clock { SharedRack, TimedRack }
import ../talk
import ./helpers { arguments, run, send, send_on, with_server }
import ./plans { Plan, held_machine, machine }
import ./racks { small_rack }

with scenarios

// Freezes the server, and sends a request before it wakes. Its tasks then wake in every order.
fn send_while_held_up(time: Duration, request: Str) -> Text {
  simulate(only: [], () => {
    sim.set_max_delay(0s)
    main_host().pause(time)
    wait(time - 500ms)
    send(request)
  })
}

test "machines that are switched on while the server is held up still start one at a time" {
  with_server(small_rack, () => {
    expect send("status").ends_with("OK")
    expect send_while_held_up(5s, "on a1.1\non a1.2").ends_with("OK")
    machines = send("machines")
    expect machines.contains("db state=starting ") and machines.contains("web state=waiting ")
  })
}

// Whichever task wakes first, a request has to meet the rack as it is by the clock. By then, db has
// finished its surge and batch is halfway through its own.
test "a request that arrives while the server is held up sees all the time that has passed" {
  (request, part_of_reply) = each(
    ("status a2.1", "state=on ma=7000 "),
    ("machines", "db state=running "),
    ("whatif b", "steady_ma=8501 capacity_ma=12000 waiting=0"),
    ("on a2.1", "state=on ma=7000 "),
    ("on b1.1", "state=on ma=1500 "),
    ("reset a2", "state=on ma=7000 "),
    ("restore a", "feed=up ma=10001 "),
    ("overload batch 1", "state=starting ma=7001 "),
  )
  with_server(small_rack, drills: true, () => {
    expect send("on a1.1\non a2.1").ends_with("OK")
    expect send_while_held_up(3s, request).contains(part_of_reply)
  })
}

// ## Long hold-ups

// Four breakers are full of machines that are held, so each tick has to pass over them all.
fn held_rack() -> Plan {
  var machines: List<plans.Machine> = [machine("timer", ["b3.1"], steady_ma: 100)]
  for breaker in ["a1", "a2", "b1", "b2"] {
    for number in 1..=8 { machines.push(held_machine("{breaker}.{number}")) }
  }

  strip = plans.strip(feed_ma: 1_000_000, breakers: 3, rating_ma: 30_000, outlets: 8)
  plans.rack(strip, machines, start_gap_ms: 0)
}

// This is main at its unluckiest, where a connection always wakes before `keep_time`. Each has so
// little processor time that a small rack stands for the largest, which slow/hold_up.stet runs.
fn unlucky_main() -> u8 {
  rack = racks.open(held_rack()) catch _ { panic("a bad rack") }
  limits = tasks.Limits { ..talk.options.limits, cpu: :per_slice(50ms) }
  with SharedRack = shared_state.new(TimedRack(rack, Clock.monotonic())) {
    _ = listener.serve(
      "127.0.0.1",
      8090,
      listener.Options { ..talk.options, limits },
      _ => {},
      connection => talk.handle_connection(edit connection, false),
      talk.send_goodbye,
    )
  }

  0
}

fn with_held_rack(scenario: fn()) {
  scenarios.run(unlucky_main, settings: arguments, () => {
    run(["on a", "on b"], then_wait: 0s)
    scenario()
  })
}

test "a request that arrives in a long hold-up takes effect, and is answered" {
  with_held_rack(() => {
    main_host().pause(300s)
    wait(299.5s)
    line = "outlet a1.1 state=off ma=0 machine=ma1.1\nOK"
    expect send_on("newcomer", "off a1.1") == line
    expect send_on("newcomer", "status a1.1") == line
  })
}

type HoldUpSeconds = Int where 2 <= it <= 400

// How far a caller had got when the server was held up.
type Progress = unconnected | idle | in_mid_request

// Timer's pause ends just before the hold-up does, so a reply shows whether the time was made up.
test "every request that arrives in a hold-up is answered, after the missed time" (
  seconds: HoldUpSeconds,
  callers: [Progress; 3],
) {
  with_held_rack(() => {
    for at, progress in callers {
      if progress is not :unconnected { expect send_on("{at}", "status").ends_with("OK") }
      if progress is :in_mid_request { _ = write_bytes("{at}", "status ", 100ms) }
    }

    run(["cycle timer {seconds * 1000 - 500}"], then_wait: 0s)
    main_host().pause(Duration.from_seconds(seconds))
    wait(Duration.from_seconds(seconds) - 700ms)
    replies = tasks.map_index(callers.size, at => {
      start = if callers[at] is :in_mid_request { "" } else { "status " }
      send_on("{at}", "{start}b3.1\noff a1.{at + 1}")
    })

    for at, reply in replies {
      off = "outlet a1.{at + 1} state=off ma=0 machine=ma1.{at + 1}\nOK"
      expect reply == "outlet b3.1 state=on ma=100 machine=timer\nOK\n{off}"
      expect send_on("{at}", "status a1.{at + 1}") == off
    }
  })
}
