// These tests run the real main on a simulated network and clock, so a wait takes no time and a
// race can be repeated.
import server/scenarios { checkpoint, run_command, send_sigterm, write_bytes }

with scenarios

const arguments: List<Str> = ["--rack", "rack.json", "--listen", "127.0.0.1:8090"]

const small_rack = """
  \{
    "a": \{"feed_ma": 12000, "breakers": [\{"rating_ma": 8000, "outlets": 3}, \{"rating_ma": 8000, "outlets": 2}]},
    "b": \{"feed_ma": 11000, "breakers": [\{"rating_ma": 6000, "outlets": 4}]}
  }
  """

fn with_server(scenario: fn()) {
  scenarios.run(main, settings: arguments, files: [("rack.json", small_rack)], scenario)
}

// Sends a request on the named connection, which stays open, and returns the reply. This takes
// 100 ms on the simulated clock.
fn send_on(connection: Str, request: Str) -> Text {
  write_bytes(connection, "{request}\n", 1s).bytes().utf8_lossy().trim_end()
}

fn send(request: Str) -> Text { send_on("script", request) }

test "status lists the rack, a strip, a breaker or an outlet" {
  with_server(() => {
    expect send("status a2.2") == "outlet a2.2\nOK"
    expect send("status a2") == "breaker a2 rating_ma=8000\noutlet a2.1\noutlet a2.2\nOK"
    expect send("status b").starts_with("strip b capacity_ma=11000\nbreaker b1 rating_ma=6000\n")
    expect send("status") == send("status a").trim_suffix("OK") + send("status b")
  })
}

test "a mistaken request is told why, and the connection stays open" {
  with_server(() => {
    expect send("status a3") == "ERR no_such_breaker"
    expect send("status a2.3") == "ERR no_such_outlet"
    expect send("status c") == "ERR usage status [STRIP|BREAKER|OUTLET]"
    expect send("\r\n  STATUS  a1.1 \r") == send("status a1.1")
  })
}

test "quit, an unknown command or a long line closes the connection, and later lines aren't run" {
  (line, last_words) = each(
    ("quit", "OK\n"),
    ("hello", "ERR unknown_command\n"),
    ("status {"a".repeat(300)}", "ERR line_too_long\n"),
  )
  with_server(() => {
    reply = write_bytes("stranger", "{line}\nstatus\n", 1s)
    expect reply.bytes() == last_words
    expect reply.is_closed()
  })
}

test "a bad rack file stops the server from starting" {
  bad_rack = small_rack.replace("8000", "0")
  scenarios.run(main, autostart: false, files: [("rack.json", bad_rack)], () => {
    result = run_command(arguments.join(" "))
    expect result.exit_code == 2
    expect result.stderr.contains("rating_ma must be 1 to 1000000")
  })
}

test "a shutdown doesn't wait for an idle client" {
  with_server(() => {
    expect send("status").ends_with("OK")
    since = checkpoint()
    send_sigterm()
    expect since.exit_codes() == [0]
    expect checkpoint().at - since.at < 1000
  })
}
