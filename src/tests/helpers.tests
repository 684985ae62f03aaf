// What the scenario tests share. They run the real main on a simulated network and clock, so a wait
// takes no time and a race can be repeated.
import server/scenarios { wait, write_bytes }
import ../main
import ./plans { Plan }

pub const arguments: List<Str> = ["--rack", "rack.json", "--listen", "127.0.0.1:8090"]

pub fn with_server(rack: Plan, drills: Bool = false, scenario: fn()) {
  settings = if drills { arguments + ["--drills"] } else { arguments }
  scenarios.run(main.main, settings: settings, files: [("rack.json", rack.file())], scenario)
}

// Sends a request on the named connection, which stays open, and returns the reply. This takes
// 100 ms on the simulated clock.
pub fn send_on(connection: Str, request: Str) -> Text {
  write_bytes(connection, "{request}\n", 1s).bytes().utf8_lossy().trim_end()
}

pub fn send(request: Str) -> Text { send_on("script", request) }

// Sends commands together, which have to be accepted. The usual wait lets the machines start.
pub fn run(commands: [Str], then_wait: Duration = 10s) {
  expect send(commands.join("\n")).lines().count(line => line == "OK") == commands.size
  wait(then_wait)
}

// Returns one value from the first line of a part's status.
pub fn field(part: Str, name: Str) -> Text {
  reply = send("status {part}")
  reply.words().filter_map(word => word.strip_prefix("{name}=")).first() else panic("{reply}")
}

// The machines' states, in the order of the rack file.
pub fn machine_states() -> List<Text> {
  send("machines").words().filter_map(word => word.strip_prefix("state=").map(state => Text(state)))
}

// The states of the outlets in a reply, in its order.
pub fn outlet_states(reply: Str) -> List<Text> {
  outlets = reply.lines().filter(line => line.starts_with("outlet "))
  outlets.filter_map(line => line.words().get(2)).map(word => Text(word.trim_prefix("state=")))
}
