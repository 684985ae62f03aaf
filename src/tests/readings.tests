// **Sums.** What `status` and `machines` show.
import server/scenarios
import ./helpers { field, run, send, with_server }
import ./plans
import ./racks { small_rack }

with scenarios

test "status lists the rack, a strip, a breaker or an outlet" {
  with_server(small_rack, () => {
    run(["on a2.1"])
    expect send("status a2.2") == "outlet a2.2 state=off ma=0\nOK"
    expect send("status a2") == """
      breaker a2 state=on ma=5500 alone_ma=5500 rating_ma=8000 heat_percent=0
      outlet a2.1 state=on ma=5500 machine=batch
      outlet a2.2 state=off ma=0
      OK
      """
    expect send("status a")
      .starts_with("strip a feed=up ma=5500 alone_ma=5500 capacity_ma=12000\nbreaker a1 ")
    expect send("status") == send("status a").trim_suffix("OK") + send("status b")
  })
}

test "machines lists each machine with its cords" {
  with_server(small_rack, () => {
    run(["on b1.2"])
    expect send("machines") == """
      machine db state=off ma=0 protected=yes cords=a1.1,b1.1
      machine web state=running ma=2000 protected=no cords=a1.2,b1.2
      machine cache state=off ma=0 protected=no cords=a1.3,b1.3
      machine batch state=off ma=0 protected=no cords=a2.1
      OK
      """
  })
}

test "two live cords share a machine's draw, and one takes all of it" {
  with_server(small_rack, () => {
    run(["on a1.1", "on b1.1", "on a1.2"])
    expect [field("a1.1", "ma"), field("b1.1", "ma"), field("a1", "ma")] == ["1501", "1500", "3501"]
    expect send("off a1.1") == "outlet a1.1 state=off ma=0 machine=db\nOK"
    expect [field("b1.1", "ma"), field("b1", "ma"), field("a1", "ma")] == ["3001", "3001", "2000"]
  })
}

test "a rack may have no machines" {
  with_server(plans.rack(plans.strip(feed_ma: 1, rating_ma: 1, outlets: 1), machines: []), () => {
    run(["on a1.1"])
    expect send("machines") == "OK"
    expect send("status a1.1") == "outlet a1.1 state=on ma=0\nOK"
    expect send("whatif a").starts_with("strip b can_carry=yes steady_ma=0 ")
  })
}
