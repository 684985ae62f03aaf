// **Capacity.** Either strip has to be able to carry the steady load alone.
import tasks
import server/scenarios { wait }
import ./helpers { field, machine_states, outlet_states, run, send, send_on, with_server }
import ./racks { needs_rack, roomy_rack, small_rack }

with scenarios

test "an outlet stays off if the smaller feed couldn't carry the rack" {
  with_server(small_rack, () => {
    run(["on a1.1", "on a1.2", "on a2.1"])
    before = send("status")
    expect send("on a1.3") == "ERR over_capacity strip=b load_ma=11501 limit_ma=11000"
    expect send("status") == before

    // A second cord adds nothing to the rack's load, and a machine that's off makes room.
    run(["on b1.1", "off a1.2", "on a1.3"])
  })
}

test "an outlet stays off if its breaker couldn't carry its machines without the other strip" {
  with_server(small_rack, () => {
    run(["on a1.1", "on a1.2", "on a1.3", "on b1.1", "on b1.2"])
    expect [field("b1", "ma"), field("b1", "alone_ma")] == ["2500", "5001"]
    expect send("on b1.3") == "ERR over_capacity breaker=b1 load_ma=6001 limit_ma=6000"
    expect field("b1.3", "state") == "off"
  })
}

test "when two callers want the last of the capacity, one gets it" {
  with_server(small_rack, () => {
    run(["on a1.1", "on a2.1"])
    replies = simulate(only: [], () => tasks.map(["a1.2", "b1.3"], id => send_on(id, "on {id}")))
    expect replies.count(reply => reply.ends_with("OK")) == 1
    expect replies.has("ERR over_capacity strip=b load_ma=11501 limit_ma=11000")
  })
}

// ## Several outlets at once

test "on switches nothing, not even an empty outlet, unless there's room for all of it" {
  with_server(needs_rack, () => {
    expect send("on b") == "ERR over_capacity strip=a load_ma=17500 limit_ma=16000"
    expect send("on b2") == "ERR over_capacity breaker=b2 load_ma=12000 limit_ma=10000"
    expect outlet_states(send("status")) == List.filled(12, "off")
  })
}

test "an on with only empty outlets left to switch is accepted even while a strip is short" {
  with_server(roomy_rack, drills: true, () => {
    run(["on a2.1"])
    run(["overload disks 7000"])
    expect outlet_states(send("on a2")) == List.filled(3, "on")
    expect send("on a") == "ERR over_capacity strip=a load_ma=16500 limit_ma=16000"
  })
}

test "start switches nothing on unless there's room for all of it" {
  with_server(needs_rack, () => {
    run(["start gpu"])
    before = send("status")
    expect send("start web") == "ERR over_capacity strip=a load_ma=17000 limit_ma=16000"
    expect send("start disks") == "ERR over_capacity breaker=b2 load_ma=12000 limit_ma=10000"
    expect send("status") == before
    expect before.count("state=off") == 11 and before.contains("b2.2 state=on")

    for _ in 0..2 {
      expect send("stop gpu") == "machine gpu state=off ma=0 protected=no cords=b2.2\nOK"
    }

    run(["start web"])
  })
}

test "a start with no switch to move is accepted even while a strip is short" {
  with_server(needs_rack, drills: true, () => {
    run(["start disks"])
    run(["overload disks 7000", "start disks"])
    expect send("start db") == "ERR over_capacity breaker=a2 load_ma=11000 limit_ma=10000"
  })
}

test "when two callers start machines that don't both fit, one gets all of its and the other none" {
  with_server(needs_rack, () => {
    replies =
      simulate(only: [], () => tasks.map(["web", "gpu"], name => send_on(name, "start {name}")))
    expect replies.has("ERR over_capacity strip=a load_ma=17000 limit_ma=16000")
    wait(5s)
    expect machine_states()
      == if replies[0].ends_with("OK") {
        ["running", "running", "running", "off", "off"]
      } else {
        ["off", "off", "off", "off", "running"]
      }
  })
}
