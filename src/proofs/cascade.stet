// Merging loads and jumping from trip to trip give the same breakers as playing every tick.
import ../breaker { Breaker, heated, max_outlets }
import ../loads { Load, max_loads }
import ../units { max_draw_ma }
import ../terms/cascade { current, is_closed, is_limited, ma_through, played_out, stands_for }

pub proof fn one_more_tick(breakers: [Breaker], loads: [Load], ticks: Int) {
  require ticks >= 0

  spec last = played_out(breakers, loads, ticks)
  claim every at, breaker in played_out(breakers, loads, ticks + 1) {
    breaker == heated(last[at], current(loads, last, at), 1)
  }
}

// Until something trips, the currents stay as they are.
pub proof fn jumps_ahead(breakers: [Breaker], loads: [Load], done: Int, ticks: Int) {
  spec from = played_out(breakers, loads, done)

  require done >= 0, ticks >= 0
  require every at, breaker in from {
    if ticks > 0 {
      heated(breaker, current(loads, from, at), ticks - 1).is_tripped == breaker.is_tripped
    }
  }

  claim every at, breaker in played_out(breakers, loads, done + ticks) {
    breaker == heated(from[at], current(loads, from, at), ticks)
  }

  if ticks > 0 {
    prove every at, breaker in from {
      if ticks > 1 {
        heated(breaker, current(loads, from, at), ticks - 2).is_tripped == breaker.is_tripped
      }
    } by {
      if ticks > 1 { heats_on(breaker, current(loads, from, at), ticks - 2) }
    }

    jumps_ahead(breakers, loads, done, ticks - 1)
    last = played_out(breakers, loads, done + ticks - 1)
    prove every at, breaker in played_out(breakers, loads, done + ticks) {
      breaker == heated(from[at], current(loads, from, at), ticks)
    } by {
      prove every load in loads { ma_through(load, last, at) == ma_through(load, from, at) }
    }
  }
}

proof fn heats_on(breaker: Breaker, ma: Int, ticks: Int) {
  require ticks >= 0
  claim heated(heated(breaker, ma, ticks), ma, 1) == heated(breaker, ma, ticks + 1)
}

pub proof fn totals_play_out_alike(
  breakers: List<Breaker>,
  totals: [Load],
  loads: [Load],
  ticks: Int,
) {
  require stands_for(totals, loads)
  claim played_out(breakers, totals, ticks) == played_out(breakers, loads, ticks)

  if ticks > 0 {
    totals_play_out_alike(breakers, totals, loads, ticks - 1)
    one_more_tick(breakers, totals, ticks - 1)
    one_more_tick(breakers, loads, ticks - 1)
  }
}

// A machine that starts had no load before.
pub proof fn one_more_load(totals: [Load], loads: [Load], index: Int, load: Load) {
  require 0 <= index < loads.size, load.a_ma + load.b_ma <= max_draw_ma
  require stands_for(totals, loads), loads[index].a is none, loads[index].b is none
  require is_limited(totals, max_outlets)
  claim stands_for(totals + [load], loads.with_item_at(index, load))
  claim is_limited(totals + [load], max_loads)
}

pub proof fn stays_tripped(breakers: [Breaker], loads: [Load], earlier: Int, later: Int) {
  require 0 <= earlier <= later
  claim every at, breaker in played_out(breakers, loads, earlier) {
    if breaker.is_tripped { played_out(breakers, loads, later)[at].is_tripped }
  }

  if earlier < later { stays_tripped(breakers, loads, earlier, later - 1) }
}

// ## Less load never trips a breaker sooner

// Each breaker that's closed in `than` is closed here too, and no hotter.
pub spec fn is_no_hotter(breakers: [Breaker], than: [Breaker]) -> Bool {
  breakers.size == than.size and every at, other in than {
    breakers[at].rating_ma == other.rating_ma
      and if not other.is_tripped {
        not breakers[at].is_tripped and breakers[at].heat <= other.heat
      }
  }
}

// It has stopped, or else it has the same cords under these breakers, apart from the tripped ones,
// and draws no more.
pub spec fn is_no_heavier(load: Load, than: Load, breakers: [Breaker]) -> Bool {
  if load.a is none and load.b is none { return true }
  (if is_closed(load.a, breakers) or is_closed(than.a, breakers) { load.a == than.a })
    and (if is_closed(load.b, breakers) or is_closed(than.b, breakers) { load.b == than.b })
    and load.a_ma + load.b_ma <= than.a_ma + than.b_ma
    and if is_closed(than.a, breakers) and is_closed(than.b, breakers) {
      load.a_ma <= than.a_ma and load.b_ma <= than.b_ma
    }
}

// A rack that's no worse off than another is after `done` ticks stays that way.
pub proof fn stays_no_hotter(
  breakers: [Breaker],
  loads: [Load],
  other_breakers: [Breaker],
  other_loads: [Load],
  done: Int,
  ticks: Int,
) {
  spec start = played_out(other_breakers, other_loads, done)

  require done >= 0, ticks >= 0, loads.size == other_loads.size, is_no_hotter(breakers, start)
  require every at, load in loads { is_no_heavier(load, other_loads[at], start) }

  claim is_no_hotter(
    played_out(breakers, loads, ticks),
    played_out(other_breakers, other_loads, done + ticks),
  )

  if ticks > 0 {
    stays_no_hotter(breakers, loads, other_breakers, other_loads, done, ticks - 1)
    stays_tripped(other_breakers, other_loads, done, done + ticks - 1)
    last = played_out(breakers, loads, ticks - 1)
    other_last = played_out(other_breakers, other_loads, done + ticks - 1)
    prove every at, other in other_last {
      if not other.is_tripped {
        now = heated(last[at], current(loads, last, at), 1)
        other_now = heated(other, current(other_loads, other_last, at), 1)
        now.heat <= other_now.heat and if now.is_tripped { other_now.is_tripped }
      }
    } by {
      if not other.is_tripped { carries_no_more(last, loads, other_last, other_loads, at) }
    }

    one_more_tick(breakers, loads, ticks - 1)
    one_more_tick(other_breakers, other_loads, done + ticks - 1)
  }
}

proof fn carries_no_more(
  breakers: [Breaker],
  loads: [Load],
  other_breakers: [Breaker],
  other_loads: [Load],
  at: Int,
) {
  require loads.size == other_loads.size, is_no_hotter(breakers, other_breakers)
  require every i, load in loads { is_no_heavier(load, other_loads[i], other_breakers) }
  require 0 <= at < other_breakers.size, not other_breakers[at].is_tripped
  claim current(loads, breakers, at) <= current(other_loads, other_breakers, at)
}
