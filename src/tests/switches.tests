// **Switches.** `on` and `off`, for an outlet, a breaker or a strip.
import server/scenarios { wait }
import ./helpers { field, machine_states, outlet_states, run, send, with_server }
import ./racks { roomy_rack, small_rack }

with scenarios

test "an empty outlet can be switched, and switching twice is harmless" {
  with_server(small_rack, () => {
    for _ in 0..2 { expect send("on b1.4") == "outlet b1.4 state=on ma=0\nOK" }
    for _ in 0..2 { expect send("off b1.4") == "outlet b1.4 state=off ma=0\nOK" }
  })
}

test "on switches every outlet under a breaker, even the empty ones, and no others" {
  with_server(roomy_rack, () => {
    expect send("on a2") == """
      breaker a2 state=on ma=0 alone_ma=4000 rating_ma=10000 heat_percent=0
      outlet a2.1 state=waiting ma=0 machine=disks
      outlet a2.2 state=on ma=0
      outlet a2.3 state=on ma=0
      OK
      """
    wait(2s)
    expect machine_states() == ["off", "off", "running", "off", "off"]
    expect outlet_states(send("status a1\nstatus b")) == List.filled(9, "off")
  })
}

test "on leaves a feed down, and doesn't switch on a needed machine elsewhere" {
  with_server(roomy_rack, drills: true, () => {
    run(["fail a"])
    expect outlet_states(send("on a1")) == List.filled(3, "unpowered")
    expect field("a", "feed") == "down"
    run(["restore a"], then_wait: 1s)
    expect machine_states() == ["waiting", "waiting", "off", "running", "off"]
    expect send("machines").lines()[1].ends_with(" needs=disks")
  })
}

test "a strip can be switched off and on again while every machine runs" {
  with_server(roomy_rack, () => {
    run(["on a", "on b"], then_wait: 6s)
    reply = send("off a")
    expect reply.starts_with("strip a feed=up ma=0 alone_ma=10500 capacity_ma=16000\n")
    expect outlet_states(reply) == List.filled(6, "off")
    expect send("status b")
      .starts_with("strip b feed=up ma=10500 alone_ma=10500 capacity_ma=16000\n")
    expect machine_states() == List.filled(5, "running")

    expect send("on a").starts_with("strip a feed=up ma=4750 ")
    expect machine_states() == List.filled(5, "running")
  })
}

test "switching off a breaker stops the machines with no other cord, even if they're needed" {
  with_server(roomy_rack, () => {
    run(["on a", "on b"], then_wait: 6s)
    run(["off b2"])
    expect machine_states() == ["running", "running", "running", "running", "off"]
    expect send("status a2.1") == "outlet a2.1 state=on ma=4000 machine=disks\nOK"

    reply = send("off a2")
    expect machine_states() == ["running", "running", "off", "running", "off"]
    expect send("off a2") == reply and send("status a2") == reply
  })
}

test "a tripped breaker stays tripped when its outlets are switched" {
  with_server(roomy_rack, drills: true, () => {
    for command in ["start kvm", "overload kvm 200000", "overload kvm 0"] {
      run([command], then_wait: 1s)
    }

    for (request, state) in [("off b2", "off"), ("on b2", "unpowered")] {
      reply = send(request)
      expect reply.starts_with("breaker b2 state=tripped ")
      expect outlet_states(reply) == List<Text>.filled(3, state)
    }
  })
}
