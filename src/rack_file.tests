import ./tests/plans
import ./tests/racks

fn listed(name: Str, cords: [Text], surge_ma: Int = 900, needs: [Text] = []) -> plans.Machine {
  plans.machine(name, cords, steady_ma: 500, surge_ma: surge_ma, surge_ms: 100, needs: copy needs)
}

fn open(machines: [plans.Machine], outlets: Int = 2) -> Rack {
  racks.open(plans.rack(plans.strip(feed_ma: 9000, rating_ma: 9000, outlets: outlets), machines))
}

test "cords may be listed in either order" {
  web = open([listed("web", ["b1.2", "a1.1"])]).machines[0]
  expect web.a?.outlet == ids.parse_outlet("a1.1")
  expect web.b?.outlet == ids.parse_outlet("b1.2")
}

test "a machine that can't be plugged in as it's listed is rejected" {
  (second, mistake) = each(
    (listed("db", ["b1.1"]), Mistake.name_is_taken),
    (listed("web", ["b1.1", "a1.1"]), Mistake.outlet_is_taken("a1.1")),
    (listed("web", ["a1.3"]), Mistake.no_such_outlet("a1.3")),
    (listed("web", ["b2.1"]), Mistake.no_such_outlet("b2.1")),
    (listed("web", ["left"]), Mistake.no_such_outlet("left")),
    (listed("web", ["b1.1", "b1.2"]), Mistake.two_cords_in_one_strip),
    (listed("web", []), Mistake.no_cord),
    (listed("web", ["b1.1"], surge_ma: 499), Mistake.surge_below_steady),
  )
  _ = open([listed("db", ["a1.1"]), second]) catch BadMachine(problem) {
    expect problem.mistake == mistake
    return
  }

  panic("the file was accepted")
}

test "a name has to be one plain word" {
  name = each("", "web 1", "web\n", "a=b", "é", "x".repeat(65))
  expect open([listed(name, ["a1.1"])]) fails json.Error { .. }
}

// The machines are named m0, m1 and so on, and each list has the numbers of one machine's needs.
fn open_with_needs(lists: [List<Int>]) -> Rack {
  machines = List.filled_by(lists.size, m => {
    listed("m{m}", ["a1.{m + 1}"], needs: lists[m].map(need => "m{need}"))
  })

  open(machines, outlets: lists.size)
}

test "needs keep their order, and may be shared or come later in the file" {
  rack = open_with_needs([[3, 1], [2], [], [2]])
  expect rack.machines.map(machine => machine.listing.needs) == [[3, 1], [2], [], [2]]
}

test "a machine may need 16 others, but not 17" {
  others = List.filled(17, List<Int>())
  expect open_with_needs(others + [List.filled_by(16, m => m)]).machines[17].listing.needs.size
    == 16
  expect open_with_needs(others + [List.filled_by(17, m => m)]) fails BadMachine {
    name: "m17",
    mistake: :too_many_needs,
  }
}

test "a loop is blamed on a machine that's in it, and not on one that leads to it" {
  expect open_with_needs([[2], [], [1, 3], [2]]) fails BadMachine {
    name: "m2",
    mistake: :needs_itself,
  }
}
