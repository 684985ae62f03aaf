// **Pauses.** `cycle` stops a machine for a while, and keeps its room.
import tasks
import server/scenarios { close, wait }
import ./helpers { machine_states, run, send, send_on, with_server }
import ./racks { needs_rack, roomy_rack }

with scenarios

test "a cycled machine keeps its room, and starts again even if its caller has gone" {
  with_server(needs_rack, () => {
    run(["start disks"], then_wait: 2s)
    cycling = "machine disks state=cycling ma=0 protected=no cords=a2.1,b2.1\nOK"
    expect send_on("leaver", "cycle disks 2000") == cycling
    close("leaver")
    expect send("status a2").starts_with("""
      breaker a2 state=on ma=0 alone_ma=4000 rating_ma=10000 heat_percent=0
      outlet a2.1 state=waiting ma=0 machine=disks
      """)
    expect send("start gpu") == "ERR over_capacity breaker=b2 load_ma=12000 limit_ma=10000"
    expect send("cycle disks") == "ERR not_running"
    expect send("start disks") == cycling
    wait(1.8s)
    expect machine_states()[2] == "starting"
  })
}

test "a pause is 5 s by default" {
  with_server(needs_rack, () => {
    run(["start gpu"])
    run(["cycle gpu"], then_wait: 4.8s)
    expect machine_states()[4] == "cycling"
    wait(100ms)
    expect machine_states()[4] == "running"
  })
}

test "when two callers cycle a machine and a third wants its room, only one cycle is accepted" {
  with_server(needs_rack, () => {
    run(["start disks"])
    commands = ["cycle disks", "cycle disks 4000", "start gpu"]
    replies = simulate(only: [], () => tasks.map(commands, command => send_on(command, command)))
    expect replies.count(reply => reply.ends_with("OK")) == 1
    expect replies.has("ERR not_running") and replies[2].starts_with("ERR over_capacity ")
  })
}

test "switching breakers and strips leaves a pause alone, until all its cords are off" {
  with_server(roomy_rack, () => {
    run(["start disks"], then_wait: 2s)
    for command in ["cycle disks 3600000", "on a2", "off a"] {
      run([command])
      expect machine_states()[2] == "cycling"
    }

    run(["off b2"])
    expect machine_states()[2] == "off"
    run(["on b2"], then_wait: 2s)
    expect machine_states() == ["off", "off", "running", "off", "running"]
  })
}
