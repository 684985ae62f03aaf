// Runs the built server on the largest rack, with real sockets and a real clock.
import error
import exec
import io
import net
import settings
import tasks
import /src/tests/plans { Machine, Plan, max_breakers, max_outlets }

const steady_ma = 400

fn name_at(outlet: Str) -> Text { outlet.pad_end(64, '-') }

// Every outlet has a machine with the longest name, and the feeds have room for all but one. None
// has a surge, unless `change` gives it one. That's passed each machine's position.
fn full_rack(outlets: [Text], rating_ma: Int, change: fn(Int, edit Machine)) -> Plan {
  var machines = outlets.map(outlet => plans.machine(name_at(outlet), [outlet], steady_ma))
  for at, edit machine in machines { change(at, edit machine) }

  plans.largest_rack(feed_ma: steady_ma * (outlets.size - 1), rating_ma, machines)
}

fn set_surge(edit machine: Machine, ma: Int, ms: Int) {
  machine.surge_ma = ma
  machine.surge_ms = ms
}

// Reads until the server closes the connection.
fn read_lines(client: net.Conn) -> List<Text> {
  var bytes = List<u8>()
  while client.next() is some(chunk) { bytes.extend(chunk) }

  bytes.utf8_lossy().lines().map(line => Text(line))
}

fn ma_in(line: Str) -> Int {
  digits = line.words().filter_map(word => word.strip_prefix("ma=")).first()
  digits?.to_int() else panic("no current in {line}")
}

fn check_status(lines: [Text], outlet_count: Int) {
  outlets = lines.filter(line => line.starts_with("outlet "))
  if outlets.size != outlet_count { panic("outlets are missing") }
  if outlets.count(line => ma_in(line) > steady_ma) > 1 { panic("two machines surged at once") }
  for at, line in lines {
    if not line.starts_with("breaker ") { continue }
    under = lines[at + 1..at + 1 + max_outlets]
    if ma_in(line) != under.sum(each => ma_in(each)) { panic("a wrong sum in {line}") }
  }
}

// Sends requests on a new connection, and returns their replies.
fn ask(port: net.Port, requests: Str) -> List<Text> {
  client = net.connect("127.0.0.1", port)
  client.add("{requests}quit\n".bytes)
  read_lines(client)
}

fn with_server(rack: Plan, port: net.Port, check: fn() fails error.Error) {
  program = Env.get("PROGRAM") else panic("PROGRAM isn't set")
  io.save("rack.json", rack.file())

  command = exec.any_program(program, ["--rack", "rack.json", "--listen", "127.0.0.1:{port}"])
  :started(server) = exec.start(command, exec.Start { output: :pipe, error: :inherit })
    else panic("the server didn't start")
  if Exec.stream(server, :output)?.next() is none { panic("the server didn't start") }

  check()
  if exec.stop(server, :term, 10s) is not :exited(0) { panic("the server didn't stop cleanly") }
}

fn surging_rack(outlets: [Text]) -> Plan {
  full_rack(outlets, rating_ma: 1_000_000, (_, machine) => {
    set_surge(edit machine, ma: 1_000_000, ms: 100)
  })
}

fn check_many_clients(port: net.Port, outlets: [Text]) {
  // One client for each breaker switches on all its outlets, and they all do so at once.
  var clients = List<net.Conn>()
  for group in outlets.chunks(max_outlets) {
    client = net.connect("127.0.0.1", port)
    requests = group.map(outlet => "on {outlet}\n").join("") + "status\nquit\n"
    client.add(requests.bytes)
    clients.push(client)
  }

  var refusals = 0
  for client in clients {
    lines = read_lines(client)
    refusals += lines.count(line => line.starts_with("ERR "))
    start = lines.find_where(line => line.starts_with("strip a ")) else panic("no status")
    check_status(lines[start..], outlets.size)
  }

  if refusals != 1 {
    panic("{refusals} outlets were refused, when one should have been")
  }

  _ = tasks.sleep(1s)
  lines = ask(port, "machines\nwhatif a\nwhatif b\n")
  if lines.count(line => line == "OK") != 4 { panic("a query went unanswered") }
  if not lines.any(line => line.contains(" state=running ")) { panic("no machine started") }
}

// Every other machine is protected, and its own surge would trip its breaker after 44 minutes.
fn half_held_rack(outlets: [Text]) -> Plan {
  full_rack(outlets, rating_ma: 30_000, (at, machine) => {
    if at % 2 == 1 { return }
    set_surge(edit machine, ma: 30_170, ms: 3_600_000)
    machine.protected = true
  })
}

// The held machines go first in line, so that each tick has to pass over all of them.
fn check_half_held(port: net.Port, outlets: [Text]) {
  half = outlets.size / 2
  for first in 0..2 {
    _ = ask(port, List.filled_by(half, at => "on {outlets[2 * at + first]}\n").join(""))
  }

  _ = tasks.sleep(1s)
  start = Clock.monotonic()
  lines = ask(port, "whatif b\nmachines\n")
  if Clock.monotonic() - start > 1s { panic("whatif and machines took over a second") }
  if lines.count(line => line.ends_with(" trips_in_ms=never")) != max_breakers {
    panic("a held machine's trip was foreseen")
  }

  if not lines[0].starts_with("strip a can_carry=no ")
      or lines.count(line => line.starts_with("stranded ")) != half / 2 {
    panic("the held machines on strip b aren't stranded")
  }

  if lines.count(line => line.contains(" would_stop=")) != half { panic("half aren't held") }
  if not lines.any(line => line.contains(" state=running ")) { panic("no machine went ahead") }
}

// Each machine needs the 16 before it, so one chain runs through them all.
fn chained_rack(outlets: [Text]) -> Plan {
  full_rack(outlets, rating_ma: 30_000, (at, machine) => {
    machine.needs = outlets[..at].last_items(16).map(outlet => name_at(outlet))
  })
}

fn ask_promptly(port: net.Port, request: Str) -> List<Text> {
  start = Clock.monotonic()
  lines = ask(port, "{request}\n")
  if Clock.monotonic() - start > 1s { panic("{request} took over a second") }
  lines
}

// The whole chain waits for its first machine, which is cycling for an hour.
fn check_chain(port: net.Port, outlets: [Text]) {
  names = outlets.map(outlet => name_at(outlet))
  _ = ask_promptly(port, "start {names[0]}")
  _ = tasks.sleep(300ms)
  if not ask_promptly(port, "cycle {names[0]} 3600000")[0].contains(" state=cycling ") {
    panic("the first machine wasn't cycled")
  }

  if not ask_promptly(port, "start {names[names.size - 1]}")[0].starts_with("ERR over_capacity ") {
    panic("the whole chain was started, when there's room for all but one")
  }

  for request in ["start {names[names.size - 2]}", "machines"] {
    if ask_promptly(port, request).count(line => line.contains(" needs=")) != names.size - 2 {
      panic("the chain isn't waiting")
    }
  }

  if not ask_promptly(port, "whatif b")[0].ends_with(" waiting={names.size / 2}") {
    panic("whatif didn't count the machines on strip a")
  }

  if not ask_promptly(port, "stop {names[0]}")[0].contains(" state=off ") {
    panic("the first machine wasn't stopped")
  }
}

fn long_surge_rack(outlets: [Text]) -> Plan {
  full_rack(outlets, rating_ma: 30_000, (_, machine) => {
    set_surge(edit machine, ma: 30_170, ms: 3_600_000)
  })
}

// One machine surges for an hour, so each command has to look ahead.
fn check_whole_strips(port: net.Port, outlets: [Text]) {
  half = outlets.size / 2
  switch_promptly(port, "on", "a", half)
  _ = tasks.sleep(300ms)
  if not ask_promptly(port, "on b")[0].starts_with("ERR over_capacity ") {
    panic("both strips were switched on, when there's room for all but one machine")
  }

  switch_promptly(port, "off", "a16", max_outlets)
  switch_promptly(port, "on", "b", half)
  for strip in ["b", "a"] { switch_promptly(port, "off", strip, half) }
}

fn switch_promptly(port: net.Port, verb: Str, target: Str, outlet_count: Int) {
  outlets = ask_promptly(port, "{verb} {target}").filter(line => line.starts_with("outlet "))
  if outlets.count(line => line.contains(" state=off ") == (verb == "off")) != outlet_count {
    panic("{verb} {target} didn't switch every outlet")
  }
}

fn main() {
  port = settings.port("PORT") else panic("PORT isn't set")
  outlets = plans.largest_rack_outlets()
  with_server(surging_rack(outlets), port, () => check_many_clients(port, outlets))
  with_server(half_held_rack(outlets), port, () => check_half_held(port, outlets))
  with_server(chained_rack(outlets), port, () => check_chain(port, outlets))
  with_server(long_surge_rack(outlets), port, () => check_whole_strips(port, outlets))
}
