// **Protection.** No caller can stop a protected machine.
import tasks
import server/scenarios { wait }
import ./helpers { field, machine_states, outlet_states, run, send, send_on, with_server }
import ./racks { heavy_db_rack, protected_db_rack, roomy_rack, small_rack, surge_rack }

with scenarios

fn disks_line() -> Text { send("machines").lines()[1] }

// ## Last live cords

test "a protected machine's last live cord can't be cut, and another machine's can" {
  with_server(small_rack, () => {
    run(["off a1.1", "on a1.1", "on a1.2"])
    expect send("off a1.1") == "ERR last_live_cord machine=db"
    expect field("a1.1", "state") == "on"
    run(["off b1.1", "off a1.2"])

    run(["on b1.1", "off a1.1"])
    expect send("off b1.1") == "ERR last_live_cord machine=db"
  })
}

// `simulate` runs this many times. With `only: []` just the order of the server's tasks changes.
test "when two callers each cut one cord of a protected machine, one is refused" {
  with_server(small_rack, () => {
    run(["on a1.1", "on b1.1"])
    replies = simulate(only: [], () => tasks.map(["a1.1", "b1.1"], id => send_on(id, "off {id}")))
    expect replies.count(reply => reply.ends_with("OK")) == 1
    expect replies.has("ERR last_live_cord machine=db")
    expect [field("a1.1", "state"), field("b1.1", "state")].sorted() == ["off", "on"]
  })
}

test "off switches nothing if one of its outlets is a protected machine's last live cord" {
  cut = each("off b1", "fail b")
  with_server(roomy_rack, drills: true, () => {
    run(["on a", "on b"])
    run([cut])
    before = send("status")
    for request in ["off a", "off a1"] { expect send(request) == "ERR last_live_cord machine=net" }
    expect send("status") == before
    run(["off a2"])
  })
}

test "last_live_cord names the first machine in the rack file, and not the first that started" {
  with_server(protected_db_rack, () => {
    run(["on a1.3"], then_wait: 1s)
    run(["on a"], then_wait: 5s)
    expect send("off a") == "ERR last_live_cord machine=db"
    expect machine_states() == ["running", "running", "running", "running", "off"]
  })
}

test "when two callers each switch off a strip, one gets all of its and the other none" {
  with_server(roomy_rack, () => {
    run(["on a", "on b"])
    replies = simulate(only: [], () => tasks.map(["a", "b"], id => send_on(id, "off {id}")))
    expect replies.count(reply => reply == "ERR last_live_cord machine=net") == 1
    for at, strip in ["a", "b"] {
      state = if replies[at].ends_with("OK") { "off" } else { "on" }
      expect outlet_states(send("status {strip}")) == List<Text>.filled(6, state)
    }
  })
}

// ## Starts that are held

test "a start that would stop a protected machine is held until it's safe, and others go ahead" {
  with_server(surge_rack, () => {
    run(["on a1.1"], then_wait: 1s)
    run(["on a1.2", "on a1.3"], then_wait: 4s)
    expect machine_states() == ["running", "waiting", "running"]
    expect field("a1", "heat_percent") == "0"
    expect disks_line()
      == "machine disks state=waiting ma=0 protected=no cords=a1.2,b1.2 would_stop=db"

    run(["on b1.2"], then_wait: 4s)
    expect not send("machines").contains("would_stop")
    expect machine_states() == ["running", "running", "running"]
    expect not send("status").contains("tripped")
  })
}

test "a start is held for a trip that would follow from another" {
  with_server(surge_rack.with_breaker("b1", rating_ma: 3000), () => {
    run(["on a1.1", "on a1.2", "on b1.2"], then_wait: 5s)
    expect disks_line()
      == "machine disks state=waiting ma=0 protected=no cords=a1.2,b1.2 would_stop=db"
    expect [field("a1", "heat_percent"), field("b1", "heat_percent")] == ["0", "0"]
  })
}

test "a protected machine is held if its own surge would stop it" {
  with_server(surge_rack.with_machine("disks", protected: true), () => {
    run(["on a1.2"], then_wait: 4s)
    expect disks_line()
      == "machine disks state=waiting ma=0 protected=yes cords=a1.2,b1.2 would_stop=disks"
    run(["on b1.2"], then_wait: 4s)
    expect machine_states() == ["off", "running", "off"]
  })
}

test "a start is held while a feed is down, and whatif foresees that" {
  with_server(surge_rack, drills: true, () => {
    run(["on a1.1", "on b1.1"], then_wait: 1s)
    run(["fail a", "on a1.2", "on b1.2"], then_wait: 1s)
    held = "machine disks state=waiting ma=0 protected=no cords=a1.2,b1.2 would_stop=db"
    expect disks_line() == held
    expect send("overload disks 0") == "{held}\nOK"
    expect send("whatif a") == """
      strip b can_carry=yes steady_ma=2000 capacity_ma=16000 waiting=1
      breaker b1 steady_ma=2000 rating_ma=10000 trips_in_ms=never
      OK
      """

    run(["restore a"], then_wait: 4s)
    expect machine_states() == ["running", "running", "off"]
    expect not send("status").contains("tripped")
  })
}

test "no line has would_stop while a machine is surging" {
  with_server(surge_rack.with_machine("web", surge_ms: 2000), () => {
    run(["on a1.1", "on a1.2", "on a1.3"], then_wait: 1s)
    expect machine_states() == ["running", "waiting", "starting"]
    expect not send("machines").contains("would_stop")
    wait(2s)
    expect disks_line().ends_with(" would_stop=db")
  })
}

test "needs comes before would_stop" {
  with_server(heavy_db_rack, () => {
    run(["on a1.2", "on a1.3"])
    expect send("machines").lines()[1].ends_with(" cords=a1.2,b1.2 needs=disks would_stop=net")
  })
}

// ## Switching in mid-surge

test "an off is refused if it would move a surge onto a protected machine's only breaker" {
  with_server(surge_rack, () => {
    run(["on a1.1", "on a1.2", "on b1.2"], then_wait: 1s)
    expect send("off b1.2") == "ERR would_stop machine=db"
    expect machine_states() == ["running", "starting", "off"]

    wait(3s)
    expect machine_states() == ["running", "running", "off"]
    run(["off b1.2"])
    expect machine_states() == ["running", "running", "off"]
  })
}

test "a surge may trip a breaker that a protected machine can spare, but its other cord stays on" {
  with_server(surge_rack, () => {
    run(["on a1.1", "on b1.1"], then_wait: 1s)
    run(["on a1.2"], then_wait: 500ms)
    expect machine_states() == ["running", "starting", "off"]
    expect send("off b1.1") == "ERR would_stop machine=db"

    wait(3s)
    expect field("a1", "state") == "tripped"
    expect machine_states() == ["running", "waiting", "off"]
    expect send("status b1.1") == "outlet b1.1 state=on ma=2000 machine=db\nOK"
  })
}

test "an on is refused if it would bring a surge to a protected machine's only breaker" {
  with_server(surge_rack.with_breaker("a1", rating_ma: 5000), () => {
    run(["on a1.1"], then_wait: 1s)
    run(["on b1.2"], then_wait: 500ms)
    expect machine_states() == ["running", "starting", "off"]
    expect send("on a1.2") == "ERR would_stop machine=db"
    expect field("a1.2", "state") == "off"

    wait(3s)
    expect field("b1", "state") == "tripped"
    expect machine_states() == ["running", "waiting", "off"]
  })
}

test "when two callers each cut a cord in mid-surge, and only one can be spared, one is refused" {
  with_server(surge_rack, () => {
    run(["on a1.1", "on b1.1", "on a1.2", "on b1.2"], then_wait: 1s)
    replies = simulate(only: [], () => tasks.map(["b1.1", "b1.2"], id => send_on(id, "off {id}")))
    expect replies.count(reply => reply.ends_with("OK")) == 1
    expect replies.has("ERR would_stop machine=db")
    wait(5s)
    expect machine_states()[0] == "running"
  })
}

test "a strip stays as it is if switching it on would bring a surge to a protected machine" {
  with_server(surge_rack.with_breaker("a1", rating_ma: 5000), () => {
    run(["on a1.1"], then_wait: 1s)
    run(["on b1.2"], then_wait: 500ms)
    expect send("on a") == "ERR would_stop machine=db"
    expect outlet_states(send("status a")) == ["on", "off", "off"]
  })
}

test "a strip stays on if the other couldn't stand the surge that's under way" {
  with_server(surge_rack, () => {
    run(["on a", "on b"], then_wait: 1s)
    expect send("off b") == "ERR would_stop machine=db"
    expect outlet_states(send("status b")) == ["on", "on", "waiting"]
    wait(3s)
    run(["off b"])
    expect machine_states() == List.filled(3, "running")
  })
}

test "start is refused if it would bring a surge to a protected machine's only breaker" {
  rack = heavy_db_rack.with_machine("db", needs: []).with_breaker("a1", rating_ma: 5000)
  with_server(rack, () => {
    run(["on a1.3"], then_wait: 1s)
    run(["on b1.2"], then_wait: 500ms)
    expect send("start db") == "ERR would_stop machine=net"
    expect field("a1.2", "state") == "off"
    run(["stop db"])
    expect not send("status").contains("tripped")
  })
}

test "stop cuts both cords of a surging machine at once, where cutting one would be refused" {
  with_server(surge_rack, () => {
    run(["on b1.1", "start disks"], then_wait: 1s)
    expect send("off a1.2") == "ERR would_stop machine=db"
    run(["stop disks"])
    expect machine_states() == ["running", "off", "off"]
  })
}
