// Starting and stopping the server. The tests of each rule are in tests/.
import server/scenarios { checkpoint, run_command, send_sigterm, wait }
import ./tests/helpers { arguments, run, send, with_server }
import ./tests/plans
import ./tests/racks { needs_rack, small_rack }

with scenarios

fn expect_rejected(file: Str, message: Str) {
  scenarios.run(main, autostart: false, files: [("rack.json", file)], () => {
    result = run_command(arguments.join(" "))
    expect result.exit_code == 2
    expect result.stderr.contains(message)
  })
}

test "a bad rack file stops the server from starting" {
  (rack, message) = each(
    (small_rack.with_breaker("a1", rating_ma: 0), "rating_ma must be 1 to 1000000"),
    (small_rack.with_breaker("b1", outlets: 65), "outlets must be 1 to 64"),
    (small_rack.with_machine("db", surge_ms: 3_600_001), "surge_ms must be 0 to 3600000"),
    (small_rack.with_machine("cache", new_name: "web"), "two machines are named web"),
    (
      small_rack.with_machine("batch", surge_ma: 5499),
      "the surge_ma of batch is less than its steady_ma",
    ),
  )
  expect_rejected(rack.file(), message)
}

test "a misspelled field stops the server from starting" {
  expect_rejected(small_rack.file().replace("protected", "protect"), "protect")
}

test "cords that can't be plugged in stop the server from starting" {
  (cords, message): (List<Text>, Str) = each(
    ([], `"batch" has no cord`),
    (["a2.1", "a2.2"], `"batch" has two cords in one strip`),
    (["b1.2"], `"batch" has a cord in b1.2, and so does another machine`),
    (["a2.9"], `"batch" has a cord in a2.9, which isn't an outlet`),
  )
  expect_rejected(small_rack.with_machine("batch", cords: cords).file(), message)
}

test "an unknown need, a repeated one or a loop stops the server from starting" {
  (rack, message) = each(
    (needs_rack.with_machine("disks", needs: ["web"]), `"web" needs itself`),
    (needs_rack.with_machine("gpu", needs: ["gpu"]), `"gpu" needs itself`),
    (
      needs_rack.with_machine("web", needs: ["nobody"]),
      `"web" needs nobody, which isn't a machine`,
    ),
    (needs_rack.with_machine("web", needs: ["db", "db"]), `"web" needs db twice`),
  )
  expect_rejected(rack.file(), message)
}

test "a second server on the same port exits with 1, and leaves the first alone" {
  with_server(small_rack, () => {
    expect run_command(arguments.join(" ")).exit_code == 1
    expect send("status").ends_with("OK")
  })
}

test "a shutdown doesn't wait for an idle client" {
  with_server(small_rack, () => {
    expect send("status").ends_with("OK")
    since = checkpoint()
    send_sigterm()
    expect since.exit_codes() == [0]
    expect checkpoint().at - since.at < 1000
  })
}

const sample_file: [u8] = embed "../rack.json"

test "the sample rack can be switched an outlet at a time" {
  with_server(plans.read(sample_file), () => {
    run(["on a1.1"])
    expect send("off a1.1") == "ERR last_live_cord machine=db"
    run(["on b1.1", "on a1.2", "on a2.2"])
    expect send("on b2.2") == "ERR over_capacity strip=a load_ma=16500 limit_ma=16000"
    expect send("status a1")
      .starts_with("breaker a1 state=on ma=4500 alone_ma=6500 rating_ma=10000 heat_percent=0\n")
    expect send("whatif a") == """
      strip b can_carry=yes steady_ma=4000 capacity_ma=16000 waiting=0
      breaker b1 steady_ma=4000 rating_ma=10000 trips_in_ms=never
      breaker b2 steady_ma=0 rating_ma=10000 trips_in_ms=never
      machine web stops_in_ms=0 protected=no
      machine console stops_in_ms=0 protected=no
      OK
      """
  })
}

const readme: Str = embed "../README.md"

// What's inside each of README.md's fenced blocks of one kind.
fn readme_blocks(kind: Str) -> List<Text> {
  readme.split_text("```").filter_map(part => part.strip_prefix("{kind}\n").map(rest => Text(rest)))
}

test "the example in README.md runs as shown" {
  session = readme_blocks("console").join("")
  expect session.contains("> whatif a\n")
  with_server(plans.read(readme_blocks("json")[0]), () => {
    var seen = ""
    for line in session.lines() {
      if line.strip_prefix("> ") is some(request) {
        seen += "{line}\n{send(request)}\n"
      } else if line.strip_prefix("(wait ")?.strip_suffix(" s)")?.to_int() is some(seconds) {
        seen += "{line}\n"
        wait(Duration.from_seconds(seconds))
      }
    }

    expect seen == session
  })
}
