// The rack that callers share, which is kept in step with the clock.
import shared_state { SharedState }
import tasks
import ./rack { Rack }
import ./units

const tick = Duration.from_ms(units.tick_ms)

pub type TimedRack { pub rack: Rack, next_tick: MonotonicTime }

pub shared port SharedRack = SharedState<TimedRack>

pub fn TimedRack.new(take rack: Rack, now: MonotonicTime) -> TimedRack {
  TimedRack { rack, next_tick: now + tick }
}

fn TimedRack.tick_if_due(edit self, now: MonotonicTime) -> Bool {
  if now < @next_tick { return false }
  @rack.tick()
  @next_tick += tick
  true
}

// **Hold-ups.** Runs every tick that's due. Each request does this first, since after the server
// has been held up, a connection may wake before `keep_time` does. It returns false if a shutdown
// cuts it short.
pub fn catch_up() -> Bool {
  now = Clock.monotonic()
  while shared_state.change(SharedRack, (timed, _) => timed.tick_if_due(now)) {
    // Any number may be due, and a connection is stopped if it computes for long without yielding.
    if not tasks.yield_now() { return false }
  }

  true
}

// Spares the first request after a quiet spell from running all of its ticks.
pub fn keep_time() {
  while tasks.sleep(tick) is :woke { _ = catch_up() }
}
