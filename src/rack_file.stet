// The JSON file in which the user describes the rack. README.md explains its fields.
import json { Json }
import ./breaker { Breaker, OutletCount }
import ./ids { BreakerId, Side }
import ./rack { Rack }
import ./supply { Feed, Supply }
import ./units { Rating }

pub data RackFile is Json { a: StripEntry, b: StripEntry }

pub data StripEntry { feed_ma: Rating, breakers: BreakerEntries }
pub data BreakerEntry { rating_ma: Rating, outlets: OutletCount }
pub type BreakerEntries = List<BreakerEntry> where 1 <= it.size <= 16

// Returns the rack with every outlet off.
pub fn RackFile.to_rack(self) -> Rack {
  Rack(Supply {
    feed_a: Feed { capacity_ma: @a.feed_ma },
    feed_b: Feed { capacity_ma: @b.feed_ma },
    breakers: @a.to_breakers(:a) + @b.to_breakers(:b),
  })
}

fn StripEntry.to_breakers(self, side: Side) -> List<Breaker> {
  List.filled_by(@breakers.size, index => {
    entry = @breakers[index]
    Breaker(BreakerId { side, number: index + 1 }, entry.rating_ma, entry.outlets)
  })
}
