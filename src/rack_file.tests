const strip = `{"feed_ma": 9000, "breakers": [{"rating_ma": 9000, "outlets": OUTLETS}]}`

fn machine_json(name: Str, cords: [Text], surge_ma: Int = 900, needs: [Text] = []) -> Text {
  json.object()
    .put("name", Text(name))
    .put("steady_ma", 500)
    .put("surge_ma", surge_ma)
    .put("surge_ms", 100)
    .texts("cords", cords)
    .texts("needs", needs)
    .finish()
}

fn load(machines: [Text], outlets: Int = 2) -> Rack {
  text = `{"a": STRIP, "b": STRIP, "machines": [MACHINES]}`
    .replace("STRIP", strip.replace("OUTLETS", "{outlets}"))
    .replace("MACHINES", machines.join(","))
  json.decode_strict<RackFile>(text).to_rack()
}

test "cords may be listed in either order" {
  web = load([machine_json("web", ["b1.2", "a1.1"])]).machines[0]
  expect web.a?.outlet == ids.parse_outlet("a1.1")
  expect web.b?.outlet == ids.parse_outlet("b1.2")
}

test "a machine that can't be plugged in as it's listed is rejected" {
  (second, mistake) = each(
    (machine_json("db", ["b1.1"]), Mistake.name_is_taken),
    (machine_json("web", ["b1.1", "a1.1"]), Mistake.outlet_is_taken("a1.1")),
    (machine_json("web", ["a1.3"]), Mistake.no_such_outlet("a1.3")),
    (machine_json("web", ["b2.1"]), Mistake.no_such_outlet("b2.1")),
    (machine_json("web", ["left"]), Mistake.no_such_outlet("left")),
    (machine_json("web", ["b1.1", "b1.2"]), Mistake.two_cords_in_one_strip),
    (machine_json("web", []), Mistake.no_cord),
    (machine_json("web", ["b1.1"], surge_ma: 499), Mistake.surge_below_steady),
  )
  _ = load([machine_json("db", ["a1.1"]), second]) catch BadMachine(problem) {
    expect problem.mistake == mistake
    return
  }

  panic("the file was accepted")
}

test "a name has to be one plain word" {
  name = each("", "web 1", "web\n", "a=b", "é", "x".repeat(65))
  expect load([machine_json(name, ["a1.1"])]) fails json.Error { .. }
}

// The machines are named m0, m1 and so on, and each list has the numbers of one machine's needs.
fn load_needs(lists: [List<Int>]) -> Rack {
  machines = List.filled_by(lists.size, m => {
    machine_json("m{m}", ["a1.{m + 1}"], needs: lists[m].map(need => "m{need}"))
  })

  load(machines, outlets: lists.size)
}

test "needs keep their order, and may be shared or come later in the file" {
  rack = load_needs([[3, 1], [2], [], [2]])
  expect rack.machines.map(machine => machine.listing.needs) == [[3, 1], [2], [], [2]]
}

test "a machine may need 16 others, but not 17" {
  others = List.filled(17, List<Int>())
  expect load_needs(others + [List.filled_by(16, m => m)]).machines[17].listing.needs.size == 16
  expect load_needs(others + [List.filled_by(17, m => m)]) fails BadMachine {
    name: "m17",
    mistake: :too_many_needs,
  }
}

test "a loop is blamed on a machine that's in it, and not on one that leads to it" {
  expect load_needs([[2], [], [1, 3], [2]]) fails BadMachine { name: "m2", mistake: :needs_itself }
}
