// **Trips.** A thermal circuit breaker, which a group of outlets shares.
//
// In each tick its heat changes by the square of its current, less the square of its rating. So it
// warms above its rating and cools below it.
import ./ids { BreakerId, OutletId }
import ./units { Rating, Ticks }
import ./terms/trips { has_carried, has_heated }

// From cold, this trips it after 10 s at twice its rating. With no load it then cools in 30 s.
const trip_heat_factor = 300

pub const max_outlets = 64
pub type OutletCount = Int where 1 <= it <= max_outlets

pub type Breaker {
  pub readonly id: BreakerId,
  pub readonly rating_ma: Rating,
  pub readonly outlet_count: OutletCount,
  pub readonly heat: Int = 0,
  pub readonly is_tripped: Bool = false,
}
  claim 0 <= @heat <= trip_heat(@rating_ma)
  claim @is_tripped or @heat < trip_heat(@rating_ma)

pub fn trip_heat(rating_ma: Rating) -> Int { trip_heat_factor * rating_ma * rating_ma }

pub fn Breaker.new(id: BreakerId, rating_ma: Rating, outlet_count: OutletCount) -> Breaker {
  Breaker { id, rating_ma, outlet_count }
}

pub fn Breaker.outlets(self) -> List<OutletId> {
  claim every id: OutletId {
    result.has(id) == (id.breaker == @id and 1 <= id.number <= @outlet_count)
  }

  List.filled_by(@outlet_count, at => OutletId { breaker: @id, number: at + 1 })
}

// It trips at 100.
pub fn Breaker.heat_percent(self) -> Int { @heat * 100 / trip_heat(@rating_ma) }

fn Breaker.heat_per_tick(self, ma: Size) -> Int { ma * ma - @rating_ma * @rating_ma }

// Carries a current for one tick.
pub fn Breaker.carry(edit self, ma: Size) {
  claim has_heated(old self, self, ma)
  claim has_carried(old self, self, ma)

  @heat = (@heat + @heat_per_tick(ma)).clamp(0, trip_heat(@rating_ma))
  if @heat == trip_heat(@rating_ma) { @is_tripped = true }
}

// The breaker after it has carried one current for some ticks. This term isn't in terms/trips.stet,
// because only this module can build a Breaker.
pub spec fn heated(was: Breaker, ma: Int, ticks: Int) -> Breaker {
  limit = trip_heat(was.rating_ma)
  heat = min(max(was.heat + ticks * (ma * ma - was.rating_ma * was.rating_ma), 0), limit)
  Breaker { ..was, heat, is_tripped: was.is_tripped or heat == limit }
}

// The same as that many calls of `carry`. Days of cooling can overflow an Int.
pub fn Breaker.carry_for(edit self, ma: Size, ticks: Size) {
  claim self == heated(old self, ma, ticks)

  heat = i128(ticks) * @heat_per_tick(ma) + @heat
  @heat = Int(min(max(heat, 0), trip_heat(@rating_ma)))
  if @heat == trip_heat(@rating_ma) { @is_tripped = true }
}

// The most heat that it can have and still stand a surge, or 0 if it couldn't even from cold.
pub fn Breaker.safe_heat_before(self, surge_ma: Size, ticks: Ticks) -> Int {
  claim every heat in 1..trip_heat(@rating_ma) {
    (heat <= result) == (heat + ticks * @heat_per_tick(surge_ma) < trip_heat(@rating_ma))
  }

  max(trip_heat(@rating_ma) - 1 - ticks * @heat_per_tick(surge_ma), 0)
}

// How long it would take to cool to this heat under a constant current, or none if it never would.
pub fn Breaker.ticks_to_cool(self, heat: Int, ma: Size) -> Int? {
  claim (result is none) == (@heat > heat and ma >= @rating_ma)
  claim if result is some(ticks) {
    ticks >= 0
      and @heat + ticks * @heat_per_tick(ma) <= heat
      and if ticks > 0 { @heat + (ticks - 1) * @heat_per_tick(ma) > heat }
  }

  if @heat <= heat { return 0 }
  if ma >= @rating_ma { return none }
  (@heat - heat).ceil_div(-@heat_per_tick(ma))
}

// How long a constant current would take to trip it, or none if it never would.
pub fn Breaker.ticks_to_trip(self, ma: Size) -> Int? {
  claim if result is some(ticks) { ticks > 0 }
  claim every ticks: Size {
    heated(self, ma, ticks).is_tripped == (@is_tripped or (result is some(at) and at <= ticks))
  }

  if @is_tripped or ma <= @rating_ma { return none }
  (trip_heat(@rating_ma) - @heat).ceil_div(@heat_per_tick(ma))
}

pub fn Breaker.is_too_hot_to_reset(self) -> Bool {
  @is_tripped and 2 * @heat > trip_heat(@rating_ma)
}

pub fn Breaker.reset(edit self) {
  require not @is_too_hot_to_reset()

  @is_tripped = false
}
