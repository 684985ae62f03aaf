fn ten_amp_breaker() -> Breaker { Breaker(BreakerId { side: :a, number: 1 }, 10_000, 4) }

// Carries a current until the breaker trips or the limit is reached, and returns the ticks it took.
fn Breaker.run_until_trip(edit self, ma: Size, limit: Int) -> Int? {
  for tick in 1..=limit {
    @carry(ma)
    if @is_tripped { return tick }
  }

  none
}

test "the larger the overload, the sooner it trips" {
  (ma, ticks) = each((11_000, 1429), (15_000, 240), (20_000, 100), (30_000, 38), (128_000_000, 1))
  var breaker = ten_amp_breaker()
  expect breaker.ticks_to_trip(ma) == ticks
  expect breaker.run_until_trip(ma, 10_000) == ticks
  expect breaker.heat_percent() == 100
}

test "it carries its rating for ever, and not a milliamp more" {
  var breaker = ten_amp_breaker()
  expect breaker.run_until_trip(10_000, 100_000) is none
  expect breaker.heat == 0
  expect breaker.ticks_to_trip(10_000) is none
  expect breaker.run_until_trip(10_001, 2_000_000) is not none
}

test "overloads add up unless it cools in between" {
  (rest, ticks) = each((0, 40), (90, 70), (1000, 100))
  var breaker = ten_amp_breaker()
  expect breaker.run_until_trip(20_000, 60) is none
  expect breaker.run_until_trip(0, rest) is none
  expect breaker.ticks_to_trip(20_000) == ticks
  expect breaker.run_until_trip(20_000, 1000) == ticks
}

test "carrying a current for many ticks at once is the same as one at a time" {
  (ma, ticks) = (each(0, 9999, 10_000, 10_001, 20_000), each(0, 1, 39, 40, 41, 500))
  var at_once = ten_amp_breaker()
  at_once.carry_for(20_000, 60)
  var one_by_one = copy at_once
  at_once.carry_for(ma, ticks)
  for _ in 0..ticks { one_by_one.carry(ma) }

  expect at_once == one_by_one
}
