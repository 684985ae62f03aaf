// Suspends the built server for 300 s, with every machine of the largest rack held.
//
//     stet build && PORT=9000 stet run slow/hold_up.stet
import exec
import io
import net
import settings
import tasks
import unix
import /src/tests/plans { Plan }

const rack_path = "tmp/held_rack.json"

fn held_rack() -> Plan {
  machines = plans.largest_rack_outlets().map(outlet => plans.held_machine(outlet))
  plans.largest_rack(feed_ma: 1_000_000, rating_ma: 30_000, machines)
}

// Sends requests on a new connection.
fn send(port: net.Port, requests: Str) -> net.Conn {
  client = net.connect("127.0.0.1", port)
  client.add("{requests}quit\n".bytes)
  client
}

// Reads until the server closes the connection, and leaves out the answer to `quit`.
fn replies(client: net.Conn) -> Text {
  var bytes = List<u8>()
  while client.next() is some(chunk) { bytes.extend(chunk) }

  bytes.utf8_lossy().trim_suffix("OK\n")
}

fn expect_off(client: net.Conn, outlet: Str) {
  reply = replies(client)
  if reply != "outlet {outlet} state=off ma=0 machine=m{outlet}\nOK\n" {
    panic("the reply for {outlet} was {reply}")
  }
}

fn signal_and_wait(server: exec.Child, kind: unix.SignalKind, time: Duration) {
  if Exec.signal(server, kind, false) is not :done { panic("the server got no {kind.name}") }
  _ = tasks.sleep(time)
}

// Callers keep coming, and this returns those that wait. Most give up, which a listener may take
// for a sign that it's overloaded.
fn call_for(port: net.Port, time: Duration) -> List<net.Conn> {
  List.filled_by(time.ms() / 500, _ => {
    for _ in 0..4 { _ = send(port, "status a1.2\n") }
    _ = tasks.sleep(500ms)
    send(port, "off a1.2\n")
  })
}

fn main() {
  port = settings.port("PORT") else panic("PORT isn't set")
  io.save(rack_path, held_rack().file())
  command = exec.any_program("tmp/main", ["--rack", rack_path, "--listen", "127.0.0.1:{port}"])
  :started(server) = exec.start(command, exec.Start { output: :pipe, error: :inherit })
    else panic("the server didn't start")
  if Exec.stream(server, :output)?.next() is none { panic("the server didn't start") }
  if replies(send(port, "on a\non b\n")).count("OK\n") != 2 { panic("a strip stayed off") }

  // The long hold-up begins while `keep_time` is making up for a short one. So that task sleeps
  // first when the server goes on, and it falls to a connection to make up the time.
  signal_and_wait(server, :stop, 10s)
  signal_and_wait(server, :cont, 100ms)
  signal_and_wait(server, :stop, 0s)
  first = send(port, "off a1.1\n")
  crowd = call_for(port, 300s)
  signal_and_wait(server, :cont, 0s)
  latecomers = call_for(port, 15s)

  expect_off(first, "a1.1")
  for client in crowd { expect_off(client, "a1.2") }
  for client in latecomers { expect_off(client, "a1.2") }
  expect_off(send(port, "status a1.1\n"), "a1.1")
  if exec.stop(server, :term, 10s) is not :exited(0) { panic("the server didn't stop cleanly") }
}
