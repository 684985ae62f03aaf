// **Needs.** Machines that need others, and starting and stopping them by name.
import server/scenarios { wait }
import ./helpers { machine_states, outlet_states, run, send, with_server }
import ./racks { needs_rack, roomy_rack }

with scenarios

test "a machine waits for one that it needs while others go ahead, and then runs on without it" {
  with_server(needs_rack, () => {
    run(["on a1.2", "on a1.3"], then_wait: 2s)
    expect machine_states() == ["off", "waiting", "off", "running", "off"]
    expect send("machines").lines()[1]
      == "machine db state=waiting ma=0 protected=no cords=a1.2,b1.2 needs=disks"

    run(["on a2.1"], then_wait: 3s)
    expect machine_states() == ["off", "running", "running", "running", "off"]
    run(["off a2.1"])
    expect machine_states() == ["off", "running", "off", "running", "off"]
    run(["stop disks"])
  })
}

test "a waiting machine's line says what it needs even if no power reaches it" {
  with_server(needs_rack, drills: true, () => {
    run(["fail a"], then_wait: 0s)
    expect send("on a1.2") == "outlet a1.2 state=unpowered ma=0 machine=db\nOK"
    expect send("machines").lines()[1]
      == "machine db state=waiting ma=0 protected=no cords=a1.2,b1.2 needs=disks"
  })
}

test "a strip's machines start in the order that they need, and their second cords go live at once" {
  with_server(roomy_rack, () => {
    run(["on b"], then_wait: 400ms)
    expect machine_states() == ["waiting", "waiting", "starting", "waiting", "waiting"]
    wait(1.4s)
    expect machine_states() == ["waiting", "starting", "running", "waiting", "waiting"]
    wait(1.4s)
    expect machine_states() == ["starting", "running", "running", "waiting", "waiting"]
    wait(1.2s)
    expect machine_states() == ["running", "running", "running", "running", "waiting"]
    wait(1.1s)

    reply = send("on a")
    expect reply.starts_with("strip a feed=up ma=4750 alone_ma=10500 capacity_ma=16000\n")
    expect outlet_states(reply) == List.filled(6, "on")
    expect send("on a") == reply
  })
}

// ## By name

test "start brings up all that a machine needs in order, and so does the end of an outage" {
  with_server(needs_rack, drills: true, () => {
    expect send("start web") == """
      machine web state=waiting ma=0 protected=no cords=a1.1,b1.1 needs=db
      machine db state=waiting ma=0 protected=no cords=a1.2,b1.2 needs=disks
      machine disks state=waiting ma=0 protected=no cords=a2.1,b2.1
      OK
      """
    wait(2s)
    expect machine_states() == ["waiting", "starting", "running", "off", "off"]
    expect send("machines").lines()[0].ends_with(" needs=db")
    wait(3s)
    expect send("start web") == """
      machine web state=running ma=2000 protected=no cords=a1.1,b1.1
      machine db state=running ma=3000 protected=no cords=a1.2,b1.2
      machine disks state=running ma=4000 protected=no cords=a2.1,b2.1
      OK
      """

    run(["fail a", "fail b", "restore b"], then_wait: 400ms)
    expect machine_states() == ["waiting", "waiting", "starting", "off", "off"]
    wait(1.4s)
    expect machine_states() == ["waiting", "starting", "running", "off", "off"]
    wait(1.4s)
    expect machine_states() == ["starting", "running", "running", "off", "off"]
  })
}

test "start switches on the spare cords of the running machines that it needs" {
  with_server(needs_rack, () => {
    run(["on a2.1", "on a1.2"], then_wait: 4s)
    expect send("start web") == """
      machine web state=waiting ma=0 protected=no cords=a1.1,b1.1
      machine db state=running ma=3000 protected=no cords=a1.2,b1.2
      machine disks state=running ma=4000 protected=no cords=a2.1,b2.1
      OK
      """
    expect send("status b1.2") == "outlet b1.2 state=on ma=1500 machine=db\nOK"
    expect send("status b2.1") == "outlet b2.1 state=on ma=2000 machine=disks\nOK"
  })
}

test "a running machine can't be stopped or cycled if it's protected, or a running one needs it" {
  with_server(needs_rack, () => {
    run(["start web", "start net"], then_wait: 6s)
    expect send("stop net") == "ERR last_live_cord machine=net"
    expect send("stop disks") == "ERR needed_by machine=db"
    expect send("cycle net") == "ERR last_live_cord machine=net"
    expect send("cycle db") == "ERR needed_by machine=web"

    for command in ["cycle web 3600000", "stop db", "stop web", "start web"] {
      expect send(command).ends_with("OK")
      expect machine_states()[2] == "running"
    }

    wait(3s)
    expect machine_states() == ["running", "running", "running", "running", "off"]
    run(["stop web", "stop db", "stop disks"])
    expect machine_states() == ["off", "off", "off", "running", "off"]
  })
}

test "a machine can be stopped if a running one only needs it by way of one that's off" {
  with_server(needs_rack, () => {
    run(["start web"], then_wait: 5s)
    run(["off a1.2", "off b1.2"], then_wait: 0s)
    expect machine_states() == ["running", "off", "running", "off", "off"]
    expect send("stop disks") == "machine disks state=off ma=0 protected=no cords=a2.1,b2.1\nOK"
    expect machine_states() == ["running", "off", "off", "off", "off"]
  })
}

test "a machine may have the name of a strip" {
  with_server(needs_rack.with_machine("gpu", new_name: "a"), () => {
    expect send("start a") == "machine a state=waiting ma=0 protected=no cords=b2.2\nOK"
    wait(1s)
    expect send("status b2.2") == "outlet b2.2 state=on ma=8000 machine=a\nOK"
    expect outlet_states(send("status")).count(state => state == "off") == 11
    expect send("stop a") == "machine a state=off ma=0 protected=no cords=b2.2\nOK"
  })
}
