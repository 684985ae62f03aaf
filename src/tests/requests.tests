// Mistaken requests, and how a connection ends.
import server/scenarios { close, wait, write_bytes }
import ./helpers { field, run, send, send_on, with_server }
import ./racks { needs_rack, roomy_rack, small_rack }

with scenarios

test "a mistaken request is told why, and the connection stays open" {
  with_server(small_rack, () => {
    expect send("status a3") == "ERR no_such_breaker"
    expect send("status a2.3") == "ERR no_such_outlet"
    expect send("on b1.5") == "ERR no_such_outlet"
    expect send("off b2.1") == "ERR no_such_outlet"
    expect send("on a1.") == "ERR usage on STRIP|BREAKER|OUTLET"
    expect send("status c") == "ERR usage status [STRIP|BREAKER|OUTLET]"
    expect send("\r\n  STATUS  a1.1 \r") == send("status a1.1")
  })
}

test "a command for a machine has to name just one that's in the rack" {
  with_server(needs_rack, () => {
    expect send("start nobody") == "ERR no_such_machine"
    expect send("start") == "ERR usage start MACHINE"
    expect send("stop nobody") == "ERR no_such_machine"
    expect send("stop web db") == "ERR usage stop MACHINE"
    expect send("cycle nobody") == "ERR no_such_machine"
    for rest in ["", "web 0", "web 3600001", "web -1", "web soon", "web 1 2"] {
      expect send("cycle {rest}") == "ERR usage cycle MACHINE [MS]"
    }
  })
}

test "a switch has to name just one strip, breaker or outlet that's in the rack" {
  with_server(roomy_rack, () => {
    for request in ["on a3", "off b17"] { expect send(request) == "ERR no_such_breaker" }
    expect send("on a1.4") == "ERR no_such_outlet"
    for rest in ["a0", "web"] {
      expect send("off {rest}") == "ERR usage off STRIP|BREAKER|OUTLET"
    }

    for rest in ["", "c", "a b"] {
      expect send("on {rest}") == "ERR usage on STRIP|BREAKER|OUTLET"
    }
  })
}

// ## Connections

test "quit, an unknown command or a long line closes the connection, and later lines aren't run" {
  (line, last_words) = each(
    ("quit", "OK\n"),
    ("hello", "ERR unknown_command\n"),
    ("status {"a".repeat(300)}", "ERR line_too_long\n"),
  )
  with_server(small_rack, () => {
    reply = write_bytes("stranger", "{line}\nstatus\n", 1s)
    expect reply.bytes() == last_words
    expect reply.is_closed()
  })
}

test "a command that's cut off isn't run, since it may be the start of another outlet's name" {
  with_server(small_rack, () => {
    run(["on a1.2"])
    expect write_bytes("dropped", "off a1.2", 1s).bytes().is_empty()
    close("dropped")
    wait(1s)
    expect field("a1.2", "state") == "on"
  })
}

test "a minute of silence closes the connection, and leaves its outlets on" {
  with_server(small_rack, () => {
    expect send_on("idler", "on a1.2").ends_with("OK")
    wait(58s)
    expect send_on("idler", "status").ends_with("OK")
    wait(62s)
    expect write_bytes("idler", "status\n", 1s).is_closed()
    expect field("a1.2", "state") == "on"
  })
}
