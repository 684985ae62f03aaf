// **Trips** and **Drills.** How power is lost, and how it comes back.
import server/scenarios { wait }
import ./helpers { field, machine_states, run, send, with_server }
import ./racks { needs_rack, small_rack }

with scenarios

test "a long surge trips its breaker, which can be reset once it has cooled" {
  with_server(small_rack.with_machine("batch", surge_ma: 16_000, surge_ms: 60_000), () => {
    expect send("on a2.1\non a2.2").ends_with("OK")
    wait(5s)
    expect field("a2", "heat_percent").to_int() is some(percent) and 48 <= percent <= 52
    wait(5s)
    expect [field("a2", "state"), field("a2", "ma")] == ["tripped", "0"]
    expect [field("a2.1", "state"), field("a2.2", "state")] == ["unpowered", "unpowered"]
    expect send("reset a2").starts_with("ERR too_hot heat_percent=9")

    run(["off a2.1"])
    wait(5s)
    expect send("reset a2").starts_with("breaker a2 state=on ma=0 ")
    expect [field("a2.1", "state"), field("a2.2", "state")] == ["off", "on"]
    expect send("reset a3") == "ERR no_such_breaker"
  })
}

test "resetting a breaker that's hot but hasn't tripped does nothing" {
  with_server(needs_rack.with_machine("disks", surge_ma: 20_000, surge_ms: 9000), () => {
    run(["on a2.1"])
    reply = send("reset a2")
    expect reply.starts_with("breaker a2 state=on ma=4000 ") and reply.ends_with("\nOK")
    percent = reply.words().filter_map(word => word.strip_prefix("heat_percent=")).first()
    expect percent?.to_int() is some(heat) and 85 <= heat <= 89
    expect machine_states() == ["off", "off", "running", "off", "off"]
  })
}

test "a failed feed moves its load to the other strip, and its machines restart when it's back" {
  with_server(small_rack, drills: true, () => {
    run(["on a1.1", "on b1.1", "on a2.1"])
    expect send("fail a").starts_with("strip a feed=down ma=0 ")
    expect [field("b", "ma"), field("a1.1", "state")] == ["3001", "unpowered"]
    expect send("off b1.1") == "ERR last_live_cord machine=db"
    expect send("on a1.2") == "outlet a1.2 state=unpowered ma=0 machine=web\nOK"

    expect send("restore a").starts_with("strip a feed=up ma=1501 ")
    wait(200ms)
    expect [field("a2.1", "ma"), field("a1.2", "state")] == ["7000", "waiting"]
    wait(5s)
    expect [field("a", "ma"), field("b", "ma")] == ["9001", "1500"]
  })
}

test "a machine that draws too much trips one breaker and then the other" {
  with_server(small_rack, drills: true, () => {
    run(["on a1.1", "on b1.1"])
    expect send("overload db 20999").starts_with("machine db state=running ma=24000 ")
    wait(9s)
    expect [field("a1", "state"), field("b1", "state")] == ["on", "on"]
    wait(1s)
    expect [field("a1", "ma"), field("b1", "state")] == ["24000", "tripped"]
    wait(3s)
    expect send("machines").starts_with("machine db state=waiting ma=0 ")

    expect send("overload mail 1") == "ERR no_such_machine"
    expect send("overload db 1000001") == "ERR usage overload MACHINE MILLIAMPS"
  })
}

test "drills are refused unless the server was started with them" {
  with_server(small_rack, () => {
    run(["on a1.1"])
    before = send("status")
    expect send(each("fail a", "restore a", "overload db 1")) == "ERR drills_disabled"
    expect send("status") == before
  })
}
