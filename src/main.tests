// The scenario tests that have no file in tests/.
import json
import sim
import server/scenarios {
  checkpoint, close, main_host, run_command, send_sigterm, wait, write_bytes,
}
import ./tests/helpers { arguments, field, machine_states, run, send, send_on, with_server }
import ./tests/racks { needs_rack, rack_of, roomy_rack, small_rack }

with scenarios

// Freezes the server, and sends a request before it wakes. Its tasks then wake in every order.
fn send_while_held_up(time: Duration, request: Str) -> Text {
  simulate(only: [], () => {
    sim.set_max_delay(0s)
    main_host().pause(time)
    wait(time - 500ms)
    send(request)
  })
}

test "status lists the rack, a strip, a breaker or an outlet" {
  with_server(small_rack, () => {
    run(["on a2.1"])
    expect send("status a2.2") == "outlet a2.2 state=off ma=0\nOK"
    expect send("status a2") == """
      breaker a2 state=on ma=5500 alone_ma=5500 rating_ma=8000 heat_percent=0
      outlet a2.1 state=on ma=5500 machine=batch
      outlet a2.2 state=off ma=0
      OK
      """
    expect send("status a")
      .starts_with("strip a feed=up ma=5500 alone_ma=5500 capacity_ma=12000\nbreaker a1 ")
    expect send("status") == send("status a").trim_suffix("OK") + send("status b")
  })
}

test "machines lists each machine with its cords" {
  with_server(small_rack, () => {
    run(["on b1.2"])
    expect send("machines") == """
      machine db state=off ma=0 protected=yes cords=a1.1,b1.1
      machine web state=running ma=2000 protected=no cords=a1.2,b1.2
      machine cache state=off ma=0 protected=no cords=a1.3,b1.3
      machine batch state=off ma=0 protected=no cords=a2.1
      OK
      """
  })
}

test "two live cords share a machine's draw, and one takes all of it" {
  with_server(small_rack, () => {
    run(["on a1.1", "on b1.1", "on a1.2"])
    expect [field("a1.1", "ma"), field("b1.1", "ma"), field("a1", "ma")] == ["1501", "1500", "3501"]
    expect send("off a1.1") == "outlet a1.1 state=off ma=0 machine=db\nOK"
    expect [field("b1.1", "ma"), field("b1", "ma"), field("a1", "ma")] == ["3001", "3001", "2000"]
  })
}

test "machines that are switched on together start one at a time" {
  with_server(small_rack, () => {
    expect send("on a1.1\non a1.2") == """
      outlet a1.1 state=waiting ma=0 machine=db
      OK
      outlet a1.2 state=waiting ma=0 machine=web
      OK
      """
    wait(1s)
    expect send("machines").contains("db state=starting ma=6000 ")
    expect send("machines").contains("web state=waiting ma=0 ")
    wait(1.6s)
    expect [field("a1.1", "ma"), field("a1.2", "ma")] == ["3001", "3000"]
    wait(1s)
    expect field("a1", "ma") == "5001"
  })
}

test "machines that are switched on while the server is held up still start one at a time" {
  with_server(small_rack, () => {
    expect send("status").ends_with("OK")
    expect send_while_held_up(5s, "on a1.1\non a1.2").ends_with("OK")
    machines = send("machines")
    expect machines.contains("db state=starting ") and machines.contains("web state=waiting ")
  })
}

// Whichever task wakes first, a request has to meet the rack as it is by the clock. By then, db has
// finished its surge and batch is halfway through its own.
test "a request that arrives while the server is held up sees all the time that has passed" {
  (request, part_of_reply) = each(
    ("status a2.1", "state=on ma=7000 "),
    ("machines", "db state=running "),
    ("whatif b", "steady_ma=8501 capacity_ma=12000 waiting=0"),
    ("on a2.1", "state=on ma=7000 "),
    ("on b1.1", "state=on ma=1500 "),
    ("reset a2", "state=on ma=7000 "),
    ("restore a", "feed=up ma=10001 "),
    ("overload batch 1", "state=starting ma=7001 "),
  )
  with_server(small_rack, drills: true, () => {
    expect send("on a1.1\non a2.1").ends_with("OK")
    expect send_while_held_up(3s, request).contains(part_of_reply)
  })
}

test "a long surge trips its breaker, which can be reset once it has cooled" {
  file = small_rack.replace(`7000, "surge_ms": 1000`, `16000, "surge_ms": 60000`)
  with_server(file, () => {
    expect send("on a2.1\non a2.2").ends_with("OK")
    wait(5s)
    expect field("a2", "heat_percent").to_int() is some(percent) and 48 <= percent <= 52
    wait(5s)
    expect [field("a2", "state"), field("a2", "ma")] == ["tripped", "0"]
    expect [field("a2.1", "state"), field("a2.2", "state")] == ["unpowered", "unpowered"]
    expect send("reset a2").starts_with("ERR too_hot heat_percent=9")

    run(["off a2.1"])
    wait(5s)
    expect send("reset a2").starts_with("breaker a2 state=on ma=0 ")
    expect [field("a2.1", "state"), field("a2.2", "state")] == ["off", "on"]
    expect send("reset a3") == "ERR no_such_breaker"
  })
}

test "a failed feed moves its load to the other strip, and its machines restart when it's back" {
  with_server(small_rack, drills: true, () => {
    run(["on a1.1", "on b1.1", "on a2.1"])
    expect send("fail a").starts_with("strip a feed=down ma=0 ")
    expect [field("b", "ma"), field("a1.1", "state")] == ["3001", "unpowered"]
    expect send("off b1.1") == "ERR last_live_cord machine=db"
    expect send("on a1.2") == "outlet a1.2 state=unpowered ma=0 machine=web\nOK"

    expect send("restore a").starts_with("strip a feed=up ma=1501 ")
    wait(200ms)
    expect [field("a2.1", "ma"), field("a1.2", "state")] == ["7000", "waiting"]
    wait(5s)
    expect [field("a", "ma"), field("b", "ma")] == ["9001", "1500"]
  })
}

test "a machine that draws too much trips one breaker and then the other" {
  with_server(small_rack, drills: true, () => {
    run(["on a1.1", "on b1.1"])
    expect send("overload db 20999").starts_with("machine db state=running ma=24000 ")
    wait(9s)
    expect [field("a1", "state"), field("b1", "state")] == ["on", "on"]
    wait(1s)
    expect [field("a1", "ma"), field("b1", "state")] == ["24000", "tripped"]
    wait(3s)
    expect send("machines").starts_with("machine db state=waiting ma=0 ")

    expect send("overload mail 1") == "ERR no_such_machine"
    expect send("overload db 1000001") == "ERR usage overload MACHINE MILLIAMPS"
  })
}

test "drills are refused unless the server was started with them" {
  with_server(small_rack, () => {
    run(["on a1.1"])
    before = send("status")
    expect send(each("fail a", "restore a", "overload db 1")) == "ERR drills_disabled"
    expect send("status") == before
  })
}

test "a mistaken request is told why, and the connection stays open" {
  with_server(small_rack, () => {
    expect send("status a3") == "ERR no_such_breaker"
    expect send("status a2.3") == "ERR no_such_outlet"
    expect send("on b1.5") == "ERR no_such_outlet"
    expect send("off b2.1") == "ERR no_such_outlet"
    expect send("on a1.") == "ERR usage on STRIP|BREAKER|OUTLET"
    expect send("status c") == "ERR usage status [STRIP|BREAKER|OUTLET]"
    expect send("\r\n  STATUS  a1.1 \r") == send("status a1.1")
  })
}

test "quit, an unknown command or a long line closes the connection, and later lines aren't run" {
  (line, last_words) = each(
    ("quit", "OK\n"),
    ("hello", "ERR unknown_command\n"),
    ("status {"a".repeat(300)}", "ERR line_too_long\n"),
  )
  with_server(small_rack, () => {
    reply = write_bytes("stranger", "{line}\nstatus\n", 1s)
    expect reply.bytes() == last_words
    expect reply.is_closed()
  })
}

test "a bad rack file stops the server from starting" {
  (from, to, message) = each(
    ("8000", "0", "rating_ma must be 1 to 1000000"),
    (`"outlets": 4`, `"outlets": 65`, "outlets must be 1 to 64"),
    (`"surge_ms": 2000`, `"surge_ms": 3600001`, "surge_ms must be 0 to 3600000"),
    ("protected", "protect", "protect"),
    ("cache", "web", "two machines are named web"),
    ("7000", "5499", "the surge_ma of batch is less than its steady_ma"),
    (`"a2.1"`, "", `"batch" has no cord`),
    (`"a2.1"`, `"a2.1", "a2.2"`, `"batch" has two cords in one strip`),
    ("a2.1", "b1.2", `"batch" has a cord in b1.2, and so does another machine`),
    ("a2.1", "a2.9", `"batch" has a cord in a2.9, which isn't an outlet`),
  )
  bad_rack = small_rack.replace(from, to)
  scenarios.run(main, autostart: false, files: [("rack.json", bad_rack)], () => {
    result = run_command(arguments.join(" "))
    expect result.exit_code == 2
    expect result.stderr.contains(message)
  })
}

test "a second server on the same port exits with 1, and leaves the first alone" {
  with_server(small_rack, () => {
    expect run_command(arguments.join(" ")).exit_code == 1
    expect send("status").ends_with("OK")
  })
}

test "a command that's cut off isn't run, since it may be the start of another outlet's name" {
  with_server(small_rack, () => {
    run(["on a1.2"])
    expect write_bytes("dropped", "off a1.2", 1s).bytes().is_empty()
    close("dropped")
    wait(1s)
    expect field("a1.2", "state") == "on"
  })
}

const sample_rack: [u8] = embed "../rack.json"

test "the sample rack answers as README.md shows" {
  with_server(sample_rack, () => {
    run(["on a1.1"])
    expect send("off a1.1") == "ERR last_live_cord machine=db"
    run(["on b1.1", "on a1.2", "on a2.2"])
    expect send("on b2.2") == "ERR over_capacity strip=a load_ma=16500 limit_ma=16000"
    expect send("status a1")
      .starts_with("breaker a1 state=on ma=4500 alone_ma=6500 rating_ma=10000 heat_percent=0\n")
    expect send("whatif a") == """
      strip b can_carry=yes steady_ma=4000 capacity_ma=16000 waiting=0
      breaker b1 steady_ma=4000 rating_ma=10000 trips_in_ms=never
      breaker b2 steady_ma=0 rating_ma=10000 trips_in_ms=never
      machine web stops_in_ms=0 protected=no
      machine console stops_in_ms=0 protected=no
      OK
      """
  })
}

test "a rack may have no machines" {
  strip = `{"feed_ma": 1, "breakers": [{"rating_ma": 1, "outlets": 1}]}`
  with_server(`{"a": STRIP, "b": STRIP, "machines": []}`.replace("STRIP", strip), () => {
    run(["on a1.1"])
    expect send("machines") == "OK"
    expect send("status a1.1") == "outlet a1.1 state=on ma=0\nOK"
    expect send("whatif a").starts_with("strip b can_carry=yes steady_ma=0 ")
  })
}

test "a minute of silence closes the connection, and leaves its outlets on" {
  with_server(small_rack, () => {
    expect send_on("idler", "on a1.2").ends_with("OK")
    wait(58s)
    expect send_on("idler", "status").ends_with("OK")
    wait(62s)
    expect write_bytes("idler", "status\n", 1s).is_closed()
    expect field("a1.2", "state") == "on"
  })
}

test "a shutdown doesn't wait for an idle client" {
  with_server(small_rack, () => {
    expect send("status").ends_with("OK")
    since = checkpoint()
    send_sigterm()
    expect since.exit_codes() == [0]
    expect checkpoint().at - since.at < 1000
  })
}

test "an unknown need, a repeated one or a loop stops the server from starting" {
  (from, to, message) = each(
    (`"b2.1"]`, `"b2.1"], "needs": ["web"]`, `"web" needs itself`),
    (`"b2.2"]`, `"b2.2"], "needs": ["gpu"]`, `"gpu" needs itself`),
    (`["db"]`, `["nobody"]`, `"web" needs nobody, which isn't a machine`),
    (`["db"]`, `["db", "db"]`, `"web" needs db twice`),
  )
  scenarios.run(
    main,
    autostart: false,
    files: [("rack.json", needs_rack.replace(from, to))],
    () => {
      result = run_command(arguments.join(" "))
      expect result.exit_code == 2
      expect result.stderr.contains(message)
    },
  )
}

test "a command for a machine has to name just one that's in the rack" {
  with_server(needs_rack, () => {
    expect send("start nobody") == "ERR no_such_machine"
    expect send("start") == "ERR usage start MACHINE"
    expect send("stop nobody") == "ERR no_such_machine"
    expect send("stop web db") == "ERR usage stop MACHINE"
    expect send("cycle nobody") == "ERR no_such_machine"
    for rest in ["", "web 0", "web 3600001", "web -1", "web soon", "web 1 2"] {
      expect send("cycle {rest}") == "ERR usage cycle MACHINE [MS]"
    }
  })
}

test "a switch has to name just one strip, breaker or outlet that's in the rack" {
  with_server(roomy_rack, () => {
    for request in ["on a3", "off b17"] { expect send(request) == "ERR no_such_breaker" }
    expect send("on a1.4") == "ERR no_such_outlet"
    for rest in ["a0", "web"] {
      expect send("off {rest}") == "ERR usage off STRIP|BREAKER|OUTLET"
    }

    for rest in ["", "c", "a b"] {
      expect send("on {rest}") == "ERR usage on STRIP|BREAKER|OUTLET"
    }
  })
}

// x leaves b1 at 90%. y's surge trips a1, and then moves wholly onto b1.
const warm_rack = rack_of(
  machines: [
    `{"name": "x", "steady_ma": 1000, "surge_ma": 20000, "surge_ms": 9000, "cords": ["b1.1"]}`,
    `{"name": "y", "steady_ma": 2000, "surge_ma": 24000, "surge_ms": 3000, "cords": ["a1.2", "b1.2"]}`,
    `{"name": "z", "steady_ma": 500, "surge_ma": 500, "surge_ms": 0, "cords": ["b1.3"]}`,
  ],
  a1_rating_ma: 3000,
)

test "the line waits for a warm breaker that a surge would trip by way of another trip" {
  with_server(warm_rack, () => {
    run(["start x", "start y", "start z"], then_wait: 11s)
    expect machine_states() == ["running", "waiting", "waiting"]

    // x started on the first tick, so y starts on tick 128.
    wait(1.5s)
    expect machine_states() == ["running", "waiting", "waiting"]
    reply = send("machines\nstatus b1")
    expect reply.contains("machine y state=starting ") and reply.contains(" heat_percent=77\n")

    wait(5.1s)
    expect [field("a1", "state"), field("b1", "state")] == ["tripped", "on"]
    expect machine_states() == ["running", "running", "running"]
  })
}

test "a start doesn't wait if only a cold breaker would trip" {
  with_server(warm_rack.replace(`"surge_ms": 3000`, `"surge_ms": 2000`), () => {
    run(["start x", "start y"], then_wait: 10.4s)
    expect machine_states() == ["running", "starting", "off"]
    wait(2.4s)
    expect [field("a1", "state"), field("b1", "state")] == ["tripped", "on"]
    expect machine_states() == ["running", "running", "off"]
  })
}

// Here x fills b1 exactly, so it never cools.
test "a breaker that can't cool holds up nobody, even if its trip would follow from another" {
  file = warm_rack
    .replace(`"steady_ma": 1000,`, `"steady_ma": 10000,`)
    .replace(`"steady_ma": 2000,`, `"steady_ma": 0,`)
    .replace(`"surge_ma": 24000,`, `"surge_ma": 10000,`)
    .replace(`"surge_ms": 3000`, `"surge_ms": 20000`)
    .replace(`"surge_ms": 9000`, `"surge_ms": 1000`)
    .replace("b1.3", "a1.3")
  with_server(file, () => {
    run(["start x", "start y", "start z"], then_wait: 30s)
    expect machine_states() == ["running", "waiting", "running"]
    expect not send("status").contains("tripped")
  })
}

// Big trips a1 after 2 s.
const tripping_rack = rack_of([
  `{"name": "big", "steady_ma": 1000, "surge_ma": 40000, "surge_ms": 3000, "cords": ["a1.1"]}`,
  `{"name": "p", "steady_ma": 1000, "surge_ma": 1000, "surge_ms": 0, "cords": ["a1.2"], "protected": true}`,
])

test "reset brings up a protected machine that was behind one whose surge tripped the breaker" {
  surge_ms = each(3000, 2000)  // The shorter one trips it on its last tick.
  with_server(tripping_rack.replace(`"surge_ms": 3000`, "\"surge_ms\": {surge_ms}"), () => {
    run(["on a1"], then_wait: 18s)
    expect field("a1", "state") == "tripped"
    run(["reset a1"], then_wait: 1s)
    lines = """
      machine big state=waiting ma=0 protected=no cords=a1.1 would_stop=p
      machine p state=running ma=1000 protected=yes cords=a1.2
      OK
      """
    expect send("machines") == lines
    wait(20s)
    expect send("machines") == lines
    expect [field("a1", "state"), field("a1", "heat_percent")] == ["on", "0"]
  })
}

test "a starting machine that fail stops keeps its place" {
  with_server(tripping_rack, drills: true, () => {
    run(["on a1"], then_wait: 400ms)
    run(["fail a"], then_wait: 5s)
    run(["restore a"], then_wait: 1s)
    expect machine_states() == ["starting", "waiting"]
  })
}

// Every outlet has a protected machine that's held, so each tick has to pass over them all. The
// exception is timer, in b3.1.
fn held_rack() -> Text {
  breakers = List.filled(3, "\{'rating_ma': 30000, 'outlets': 8}")
  strip = "\{'feed_ma': 1000000, 'breakers': [{breakers.join(",")}]}"
  var machines: List<Text> = [
    "\{'name': 'timer', 'steady_ma': 100, 'surge_ma': 100, 'surge_ms': 0, 'cords': ['b3.1']}",
  ]
  for breaker in ["a1", "a2", "b1", "b2"] {
    for number in 1..=8 {
      outlet = "{breaker}.{number}"
      machines.push(
        "\{'name': 'm{outlet}', 'steady_ma': 100, 'surge_ma': 60000, 'surge_ms': 3600000,"
          + " 'cords': ['{outlet}'], 'protected': true}"
      )
    }
  }

  file = "\{'a': {strip}, 'b': {strip}, 'start_gap_ms': 0, 'machines': [{machines.join(",")}]}"
  file.replace("'", `"`)
}

// This is main at its unluckiest, where a connection always wakes before `keep_time`. Each has so
// little processor time that a small rack stands for the largest, which slow/hold_up.stet runs.
fn unlucky_main() -> u8 {
  rack = json.decode_strict<RackFile>(held_rack()).to_rack() catch _ { panic("a bad rack") }
  limits = tasks.Limits { ..talk.options.limits, cpu: :per_slice(50ms) }
  with SharedRack = shared_state.new(TimedRack(rack, Clock.monotonic())) {
    _ = listener.serve(
      "127.0.0.1",
      8090,
      listener.Options { ..talk.options, limits },
      _ => {},
      connection => talk.handle_connection(edit connection, false),
      talk.send_goodbye,
    )
  }

  0
}

fn with_held_rack(scenario: fn()) {
  scenarios.run(unlucky_main, settings: arguments, () => {
    run(["on a", "on b"], then_wait: 0s)
    scenario()
  })
}

test "a request that arrives in a long hold-up takes effect, and is answered" {
  with_held_rack(() => {
    main_host().pause(300s)
    wait(299.5s)
    line = "outlet a1.1 state=off ma=0 machine=ma1.1\nOK"
    expect send_on("newcomer", "off a1.1") == line
    expect send_on("newcomer", "status a1.1") == line
  })
}

type HoldUpSeconds = Int where 2 <= it <= 400

// How far a caller had got when the server was held up.
type Progress = unconnected | idle | in_mid_request

// Timer's pause ends just before the hold-up does, so a reply shows whether the time was made up.
test "every request that arrives in a hold-up is answered, after the missed time" (
  seconds: HoldUpSeconds,
  callers: [Progress; 3],
) {
  with_held_rack(() => {
    for at, progress in callers {
      if progress is not :unconnected { expect send_on("{at}", "status").ends_with("OK") }
      if progress is :in_mid_request { _ = write_bytes("{at}", "status ", 100ms) }
    }

    run(["cycle timer {seconds * 1000 - 500}"], then_wait: 0s)
    main_host().pause(Duration.from_seconds(seconds))
    wait(Duration.from_seconds(seconds) - 700ms)
    replies = tasks.map_index(callers.size, at => {
      start = if callers[at] is :in_mid_request { "" } else { "status " }
      send_on("{at}", "{start}b3.1\noff a1.{at + 1}")
    })

    for at, reply in replies {
      off = "outlet a1.{at + 1} state=off ma=0 machine=ma1.{at + 1}\nOK"
      expect reply == "outlet b3.1 state=on ma=100 machine=timer\nOK\n{off}"
      expect send_on("{at}", "status a1.{at + 1}") == off
    }
  })
}

test "resetting a breaker that's hot but hasn't tripped does nothing" {
  with_server(needs_rack.replace(`8000, "surge_ms": 1000`, `20000, "surge_ms": 9000`), () => {
    run(["on a2.1"])
    reply = send("reset a2")
    expect reply.starts_with("breaker a2 state=on ma=4000 ") and reply.ends_with("\nOK")
    percent = reply.words().filter_map(word => word.strip_prefix("heat_percent=")).first()
    expect percent?.to_int() is some(heat) and 85 <= heat <= 89
    expect machine_states() == ["off", "off", "running", "off", "off"]
  })
}
