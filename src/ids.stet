// The names of the hardware. `a` is a strip, `a2` is its second breaker, and `a2.3` is the third
// outlet under that breaker.

pub type Side = a | b

pub fn Side.twin(self) -> Side {
  if self is :a { :b } else { :a }
}

pub data BreakerId { side: Side, number: Int }
pub data OutletId { breaker: BreakerId, number: Int }

// The part of the rack that a request names.
pub type Target = strip(Side) | breaker(BreakerId) | outlet(OutletId)

pub fn Target.side(self) -> Side {
  match self {
    :strip(side) => side
    :breaker(id) => id.side
    :outlet(id) => id.breaker.side
  }
}

pub fn Target.covers(self, outlet: OutletId) -> Bool {
  match self {
    :strip(side) => outlet.breaker.side == side
    :breaker(id) => outlet.breaker == id
    :outlet(id) => outlet == id
  }
}

pub BreakerId is Shown {
  fn text(self) -> Text { "{@side.name}{@number}" }
}

pub OutletId is Shown {
  fn text(self) -> Text { "{@breaker}.{@number}" }
}

pub fn parse_breaker(text: Str) -> BreakerId? {
  for side in Side.all {
    if text.strip_prefix(side.name) is some(digits) {
      return BreakerId { side, number: try parse_position(digits) }
    }
  }

  none
}

pub fn parse_outlet(text: Str) -> OutletId? {
  (breaker, number) = text.cut('.')
  OutletId { breaker: try parse_breaker(breaker), number: try parse_position(try number) }
}

pub fn parse_target(text: Str) -> Target? {
  if Side.from_name(text) is some(side) { return :strip(side) }
  if parse_breaker(text) is some(id) { return :breaker(id) }
  :outlet(try parse_outlet(text))
}

// Positions count from 1 and have no leading zero, so that each part has just one name.
fn parse_position(digits: Str) -> Int? {
  if digits.starts_with("0") { return none }
  Int.of(try digits.to_u64())
}

expect parse_outlet("b2.13") == OutletId { breaker: BreakerId { side: :b, number: 2 }, number: 13 }

test "a misspelled outlet isn't taken for another" {
  text =
    each("", "a", "a1", "a1.", "a.1", "c1.1", "A1.1", "a0.1", "a1.01", "a1.+1", "a1.1.1", "é1.1")
  expect parse_outlet(text) is none
}

test "an outlet's name reads back" (id: OutletId) {
  if id.number > 0 and id.breaker.number > 0 { expect parse_outlet("{id}") == id }
}
