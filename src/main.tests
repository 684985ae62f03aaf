// Starting and stopping the server. The tests of each rule are in tests/.
import server/scenarios { checkpoint, run_command, send_sigterm }
import ./tests/helpers { arguments, run, send, with_server }
import ./tests/racks { needs_rack, small_rack }

with scenarios

test "a bad rack file stops the server from starting" {
  (from, to, message) = each(
    ("8000", "0", "rating_ma must be 1 to 1000000"),
    (`"outlets": 4`, `"outlets": 65`, "outlets must be 1 to 64"),
    (`"surge_ms": 2000`, `"surge_ms": 3600001`, "surge_ms must be 0 to 3600000"),
    ("protected", "protect", "protect"),
    ("cache", "web", "two machines are named web"),
    ("7000", "5499", "the surge_ma of batch is less than its steady_ma"),
    (`"a2.1"`, "", `"batch" has no cord`),
    (`"a2.1"`, `"a2.1", "a2.2"`, `"batch" has two cords in one strip`),
    ("a2.1", "b1.2", `"batch" has a cord in b1.2, and so does another machine`),
    ("a2.1", "a2.9", `"batch" has a cord in a2.9, which isn't an outlet`),
  )
  bad_rack = small_rack.replace(from, to)
  scenarios.run(main, autostart: false, files: [("rack.json", bad_rack)], () => {
    result = run_command(arguments.join(" "))
    expect result.exit_code == 2
    expect result.stderr.contains(message)
  })
}

test "an unknown need, a repeated one or a loop stops the server from starting" {
  (from, to, message) = each(
    (`"b2.1"]`, `"b2.1"], "needs": ["web"]`, `"web" needs itself`),
    (`"b2.2"]`, `"b2.2"], "needs": ["gpu"]`, `"gpu" needs itself`),
    (`["db"]`, `["nobody"]`, `"web" needs nobody, which isn't a machine`),
    (`["db"]`, `["db", "db"]`, `"web" needs db twice`),
  )
  scenarios.run(
    main,
    autostart: false,
    files: [("rack.json", needs_rack.replace(from, to))],
    () => {
      result = run_command(arguments.join(" "))
      expect result.exit_code == 2
      expect result.stderr.contains(message)
    },
  )
}

test "a second server on the same port exits with 1, and leaves the first alone" {
  with_server(small_rack, () => {
    expect run_command(arguments.join(" ")).exit_code == 1
    expect send("status").ends_with("OK")
  })
}

test "a shutdown doesn't wait for an idle client" {
  with_server(small_rack, () => {
    expect send("status").ends_with("OK")
    since = checkpoint()
    send_sigterm()
    expect since.exit_codes() == [0]
    expect checkpoint().at - since.at < 1000
  })
}

const sample_rack: [u8] = embed "../rack.json"

test "the sample rack answers as README.md shows" {
  with_server(sample_rack, () => {
    run(["on a1.1"])
    expect send("off a1.1") == "ERR last_live_cord machine=db"
    run(["on b1.1", "on a1.2", "on a2.2"])
    expect send("on b2.2") == "ERR over_capacity strip=a load_ma=16500 limit_ma=16000"
    expect send("status a1")
      .starts_with("breaker a1 state=on ma=4500 alone_ma=6500 rating_ma=10000 heat_percent=0\n")
    expect send("whatif a") == """
      strip b can_carry=yes steady_ma=4000 capacity_ma=16000 waiting=0
      breaker b1 steady_ma=4000 rating_ma=10000 trips_in_ms=never
      breaker b2 steady_ma=0 rating_ma=10000 trips_in_ms=never
      machine web stops_in_ms=0 protected=no
      machine console stops_in_ms=0 protected=no
      OK
      """
  })
}
