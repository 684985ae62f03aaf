// Runs the built server on the largest rack, with real sockets and a real clock.
import exec
import io
import net
import settings
import tasks

const breakers_per_strip = 16
const outlets_per_breaker = 64

fn all_outlets() -> List<Text> {
  var outlets = List<Text>()
  for side in ["a", "b"] {
    for breaker in 1..=breakers_per_strip {
      for number in 1..=outlets_per_breaker { outlets.push("{side}{breaker}.{number}") }
    }
  }

  outlets
}

// Every outlet has a machine with the longest name, and the feeds have room for all but one.
fn largest_rack(outlets: [Text]) -> Text {
  breaker = "\{'rating_ma': 1000000, 'outlets': {outlets_per_breaker}}"
  breakers = List.filled(breakers_per_strip, breaker).join(",")
  strip = "\{'feed_ma': {400 * (outlets.size - 1)}, 'breakers': [{breakers}]}"
  machines = outlets.map(outlet => {
    "\{'name': '{outlet.pad_end(64, '-')}', 'cords': ['{outlet}'],"
      + "'steady_ma': 400, 'surge_ma': 1000000, 'surge_ms': 100}"
  })

  "\{'a': {strip}, 'b': {strip}, 'start_gap_ms': 0, 'machines': [{machines.join(",")}]}".replace(
    "'",
    `"`,
  )
}

// Reads until the server closes the connection.
fn read_lines(client: net.Conn) -> List<Text> {
  var bytes = List<u8>()
  while client.next() is some(chunk) { bytes.extend(chunk) }

  bytes.utf8_lossy().lines().map(line => Text(line))
}

fn ma_in(line: Str) -> Int {
  digits = line.words().filter_map(word => word.strip_prefix("ma=")).first()
  digits?.to_int() else panic("no current in {line}")
}

fn check_status(lines: [Text], outlet_count: Int) {
  outlets = lines.filter(line => line.starts_with("outlet "))
  if outlets.size != outlet_count { panic("outlets are missing") }
  if outlets.count(line => ma_in(line) > 400) > 1 { panic("two machines surged at once") }
  for at, line in lines {
    if not line.starts_with("breaker ") { continue }
    under = lines[at + 1..at + 1 + outlets_per_breaker]
    if ma_in(line) != under.sum(each => ma_in(each)) { panic("a wrong sum in {line}") }
  }
}

fn main() {
  program = Env.get("PROGRAM") else panic("PROGRAM isn't set")
  port = settings.port("PORT") else panic("PORT isn't set")
  outlets = all_outlets()
  io.save("rack.json", largest_rack(outlets))

  command = exec.any_program(program, ["--rack", "rack.json", "--listen", "127.0.0.1:{port}"])
  :started(server) = exec.start(command, exec.Start { output: :pipe, error: :inherit })
    else panic("the server didn't start")
  if Exec.stream(server, :output)?.next() is none { panic("the server didn't start") }

  // One client for each breaker switches on all its outlets, and they all do so at once.
  var clients = List<net.Conn>()
  for group in outlets.chunks(outlets_per_breaker) {
    client = net.connect("127.0.0.1", port)
    requests = group.map(outlet => "on {outlet}\n").join("") + "status\nquit\n"
    client.add(requests.bytes)
    clients.push(client)
  }

  var refusals = 0
  for client in clients {
    lines = read_lines(client)
    refusals += lines.count(line => line.starts_with("ERR "))
    start = lines.find_where(line => line.starts_with("strip a ")) else panic("no status")
    check_status(lines[start..], outlets.size)
  }

  if refusals != 1 {
    panic("{refusals} outlets were refused, when one should have been")
  }

  _ = tasks.sleep(1s)
  last = net.connect("127.0.0.1", port)
  last.add("machines\nwhatif a\nwhatif b\nquit\n".bytes)
  lines = read_lines(last)
  if lines.count(line => line == "OK") != 4 { panic("a query went unanswered") }
  if not lines.any(line => line.contains(" state=running ")) { panic("no machine started") }

  if exec.stop(server, :term, 10s) is not :exited(0) { panic("the server didn't stop cleanly") }
}
