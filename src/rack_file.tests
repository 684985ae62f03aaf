const strip = `{"feed_ma": 9000, "breakers": [{"rating_ma": 9000, "outlets": 2}]}`

fn machine_json(name: Str, cords: [Text], surge_ma: Int = 900) -> Text {
  json.object()
    .put("name", Text(name))
    .put("steady_ma", 500)
    .put("surge_ma", surge_ma)
    .put("surge_ms", 100)
    .texts("cords", cords)
    .finish()
}

fn load(machines: [Text]) -> Rack {
  text = `{"a": STRIP, "b": STRIP, "machines": [MACHINES]}`
    .replace("STRIP", strip)
    .replace("MACHINES", machines.join(","))
  json.decode_strict<RackFile>(text).to_rack()
}

test "cords may be listed in either order" {
  web = load([machine_json("web", ["b1.2", "a1.1"])]).machines[0]
  expect web.a?.outlet == ids.parse_outlet("a1.1")
  expect web.b?.outlet == ids.parse_outlet("b1.2")
}

test "a machine that can't be plugged in as it's listed is rejected" {
  (second, mistake) = each(
    (machine_json("db", ["b1.1"]), Mistake.name_is_taken),
    (machine_json("web", ["b1.1", "a1.1"]), Mistake.outlet_is_taken("a1.1")),
    (machine_json("web", ["a1.3"]), Mistake.no_such_outlet("a1.3")),
    (machine_json("web", ["b2.1"]), Mistake.no_such_outlet("b2.1")),
    (machine_json("web", ["left"]), Mistake.no_such_outlet("left")),
    (machine_json("web", ["b1.1", "b1.2"]), Mistake.two_cords_in_one_strip),
    (machine_json("web", []), Mistake.no_cord),
    (machine_json("web", ["b1.1"], surge_ma: 499), Mistake.surge_below_steady),
  )
  _ = load([machine_json("db", ["a1.1"]), second]) catch BadMachine(problem) {
    expect problem.mistake == mistake
    return
  }

  panic("the file was accepted")
}

test "a name has to be one plain word" {
  name = each("", "web 1", "web\n", "a=b", "é", "x".repeat(65))
  expect load([machine_json(name, ["a1.1"])]) fails json.Error { .. }
}
