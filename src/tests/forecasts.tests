// **Forecasts.** What `whatif` says. commands.tests checks it against real failures, on random
// racks.
import server/scenarios { wait }
import ./helpers { field, run, send, with_server }
import ./plans { machine }
import ./racks { heavy_db_rack, protected_db_rack, rack_of, small_rack, surge_rack }

with scenarios

test "whatif says what the other strip would carry and which machines would stop" {
  with_server(small_rack, () => {
    run(["on a1.1", "on b1.1", "on b1.2", "on a2.1"])
    before = send("status")
    expect send("whatif a") == """
      strip b can_carry=yes steady_ma=5001 capacity_ma=11000 waiting=0
      breaker b1 steady_ma=5001 rating_ma=6000 trips_in_ms=never
      machine batch stops_in_ms=0 protected=no
      OK
      """
    expect send("whatif b") == """
      strip a can_carry=yes steady_ma=8501 capacity_ma=12000 waiting=0
      breaker a1 steady_ma=3001 rating_ma=8000 trips_in_ms=never
      breaker a2 steady_ma=5500 rating_ma=8000 trips_in_ms=never
      machine web stops_in_ms=0 protected=no
      OK
      """
    expect send("status") == before
  })
}

test "whatif foresees a trip that only the loss of a feed would cause" {
  with_server(small_rack, drills: true, () => {
    run(["on a1.1", "on b1.1"])
    run(["overload db 8999"])
    expect field("b1", "heat_percent") == "0"
    expect send("whatif a") == """
      strip b can_carry=no steady_ma=12000 capacity_ma=11000 waiting=0
      breaker b1 steady_ma=12000 rating_ma=6000 trips_in_ms=10000
      machine db stops_in_ms=10000 protected=yes
      OK
      """
  })
}

test "a strip can't carry the rack without its feed, or with more than its feed is good for" {
  with_server(small_rack, drills: true, () => {
    run(["on a1.1", "on a2.1"])
    run(["overload db 3499"])
    expect send("whatif b").starts_with("strip a can_carry=yes steady_ma=12000 ")
    run(["overload db 3500"])
    expect send("whatif b").starts_with("strip a can_carry=no steady_ma=12001 ")
    run(["overload db 0", "fail a"])
    expect send("whatif b").starts_with("strip a can_carry=no steady_ma=0 ")
  })
}

test "a strip can't carry the rack if a protected machine would stop, but can if another would" {
  with_server(surge_rack, () => {
    run(["on a1.1", "on a1.3"], then_wait: 2s)
    expect send("whatif a") == """
      strip b can_carry=no steady_ma=0 capacity_ma=16000 waiting=0
      breaker b1 steady_ma=0 rating_ma=10000 trips_in_ms=never
      machine db stops_in_ms=0 protected=yes
      machine web stops_in_ms=0 protected=no
      OK
      """

    run(["on b1.1"])
    expect send("whatif a") == """
      strip b can_carry=yes steady_ma=2000 capacity_ma=16000 waiting=0
      breaker b1 steady_ma=2000 rating_ma=10000 trips_in_ms=never
      machine web stops_in_ms=0 protected=no
      OK
      """
  })
}

test "whatif foresees a trip that comes after a pause and a need" {
  with_server(heavy_db_rack, drills: true, () => {
    run(["start disks"], then_wait: 2s)
    forecast = """
      OK
      strip b can_carry=no steady_ma=0 capacity_ma=16000 waiting=2
      breaker b1 steady_ma=0 rating_ma=10000 trips_in_ms=6600
      breaker b2 steady_ma=0 rating_ma=10000 trips_in_ms=never
      OK
      """
    expect send("cycle disks 3000\nstart db\nwhatif a\nfail a").contains(forecast)
    wait(6.4s)
    expect [field("b1", "state"), field("b1", "state")] == ["on", "tripped"]
  })
}

// ## Stranded machines

// The others wait behind big for 2.5 s.
const stranding_rack = rack_of([
  machine("big", ["a1.1", "b1.1"], steady_ma: 2000, surge_ma: 4000, surge_ms: 2000),
  machine("p", ["a1.2"], steady_ma: 1000, protected: true),
  machine("q", ["a1.3", "b1.3"], steady_ma: 1000, protected: true),
  machine("u", ["b1.2"], steady_ma: 1000),
])

test "whatif gives no all-clear while a protected machine is waiting on that feed alone" {
  with_server(stranding_rack, () => {
    run(["start big", "start p"], then_wait: 400ms)
    expect send("whatif a") == """
      strip b can_carry=no steady_ma=2000 capacity_ma=16000 waiting=0
      breaker b1 steady_ma=2000 rating_ma=10000 trips_in_ms=never
      stranded p cord=a1.2
      OK
      """
    expect send("whatif b")
      .starts_with("strip a can_carry=yes steady_ma=2000 capacity_ma=16000 waiting=1\n")

    wait(3s)
    expect send("whatif a") == """
      strip b can_carry=no steady_ma=2000 capacity_ma=16000 waiting=0
      breaker b1 steady_ma=2000 rating_ma=10000 trips_in_ms=never
      machine p stops_in_ms=0 protected=yes
      OK
      """
  })
}

test "only a protected machine is stranded, and only until its other cord is switched on" {
  with_server(stranding_rack, () => {
    run(["start big", "on b1.3", "start u"], then_wait: 400ms)
    expect send("whatif b") == """
      strip a can_carry=no steady_ma=2000 capacity_ma=16000 waiting=0
      breaker a1 steady_ma=2000 rating_ma=10000 trips_in_ms=never
      stranded q cord=b1.3
      OK
      """

    run(["on a1.3"], then_wait: 0s)
    expect send("whatif b") == """
      strip a can_carry=yes steady_ma=2000 capacity_ma=16000 waiting=1
      breaker a1 steady_ma=2000 rating_ma=10000 trips_in_ms=never
      OK
      """
  })
}

test "a machine that no power reaches isn't stranded" {
  with_server(stranding_rack, drills: true, () => {
    run(["fail a", "start p"])
    expect send("whatif a") == """
      strip b can_carry=yes steady_ma=0 capacity_ma=16000 waiting=0
      breaker b1 steady_ma=0 rating_ma=10000 trips_in_ms=never
      OK
      """
  })
}

test "stranded machines come last, in rack file order" {
  with_server(stranding_rack, () => {
    run(["on a1.1", "on a1.3", "on a1.2"], then_wait: 400ms)
    expect send("whatif a").ends_with("""
      machine big stops_in_ms=0 protected=no
      stranded p cord=a1.2
      stranded q cord=a1.3
      OK
      """)
  })
}

const db_is_stranded = """
  strip b can_carry=no steady_ma=0 capacity_ma=16000 waiting=0
  breaker b1 steady_ma=0 rating_ma=10000 trips_in_ms=never
  breaker b2 steady_ma=0 rating_ma=10000 trips_in_ms=never
  stranded db cord=a1.2
  OK
  """

test "a protected machine that waits for one that it needs is stranded, until it's stopped" {
  with_server(protected_db_rack, () => {
    run(["on a1.2"], then_wait: 1s)
    expect send("machines").lines()[1].ends_with(" needs=disks")
    expect send("whatif a") == db_is_stranded
    expect send("stop db") == "machine db state=off ma=0 protected=yes cords=a1.2,b1.2\nOK"
    forecast = send("whatif a")
    expect forecast.starts_with("strip b can_carry=yes ") and not forecast.contains("stranded")
  })
}

test "a protected machine with both cords switched on is stranded if only one has power" {
  with_server(protected_db_rack, drills: true, () => {
    run(["fail b", "on a1.2", "on b1.2"], then_wait: 0s)
    expect send("whatif a") == db_is_stranded
    forecast = send("whatif b")
    expect forecast.starts_with("strip a can_carry=yes steady_ma=0 capacity_ma=16000 waiting=1\n")
    expect not forecast.contains("stranded")
  })
}
