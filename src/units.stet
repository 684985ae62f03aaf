// The units that the rack is measured in.

// A current that's listed for a feed, a breaker or a machine. No rack comes near 1,000 amps.
pub type Milliamps = Int where 0 <= it <= 1_000_000
pub type Rating = Int where 1 <= it <= 1_000_000

// What a machine really draws: its listed current, and what a drill adds.
pub const max_draw_ma = 2_000_000
pub type Draw = Int where 0 <= it <= max_draw_ma

// How long a surge, or the gap between two starts, can last.
pub type Milliseconds = Int where 0 <= it <= 3_600_000

// How long `cycle` can stop a machine for.
pub type Pause = Int where 1 <= it <= 3_600_000

// The rack's time moves in ticks.
pub const tick_ms = 100

// The length that README.md promises. Claims use this and never `tick_ms`, on purpose, so that
// changing the code's tick breaks their proofs.
pub const promised_tick_ms = 100

// The same hour at most, in ticks.
pub type Ticks = Int where 0 <= it <= 3_600_000 / tick_ms

pub fn to_ticks(ms: Milliseconds) -> Ticks { ms.ceil_div(tick_ms) }
