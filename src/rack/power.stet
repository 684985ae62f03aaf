// `reset` and the drills, and how the machines follow the power that reaches them.
part of rack

import ../ids { BreakerId, Side }
import ../machine { Machine }
import ../supply { Supply }
import ../units { Milliamps, Ticks }
import ../terms/capacity as capacity_terms { either_strip_can_carry }
import ../terms/commands { may_reset, only_closes, only_overloads }
import ../terms/power {
  live_cords_have_power, only_cuts_unpowered, stays_live_with_power, uses_every_cord,
}
import ../terms/switches { has_same_switches }
import ../terms/wiring { keeps_machines }
import ../proofs/protection as protection_proof

// Resetting a breaker that hasn't tripped does nothing.
pub fn Rack.reset(edit self, id: BreakerId) fails Refusal {
  claim if fails { identical(self, old self) }
  claim succeeds == may_reset(old self, id)
  claim if succeeds { only_closes(old self, self, id) }

  spec before = self
  index = @supply.breakers.find_where(breaker => breaker.id == id) else fail Refusal.no_such_breaker
  edit breaker = @supply.breakers[index]
  if breaker.is_too_hot_to_reset() { fail Refusal.too_hot(breaker.heat_percent()) }
  breaker.reset()
  update_machines(edit @machines, @supply, elapsed: 0)
  proof protection_proof.reset_is_safe(before, self)
}

// Brings the machines up to date with the time and the supply. It starts none of them.
fn update_machines(edit machines: List<Machine>, supply: Supply, elapsed: Ticks) {
  claim keeps_machines(old machines, machines)
  claim every at, was in old machines {
    machines[at].surge_left <= max(was.surge_left - elapsed, 0)
      and machines[at].pause_left == max(was.pause_left - elapsed, 0)
      and machines[at].extra_ma == was.extra_ma
      and has_same_switches(was, machines[at])
      and live_cords_have_power(machines[at], supply)
      and uses_every_cord(machines[at], supply)
      and stays_live_with_power(was.a, machines[at].a, supply)
      and stays_live_with_power(was.b, machines[at].b, supply)
      and if machines[at].has_started() {
        was.has_started() and machines[at].surge_left == max(was.surge_left - elapsed, 0)
      }
  }

  claim every at, was in old machines {
    if not was.is_surging()
        and not was.is_cycling()
        and live_cords_have_power(was, supply)
        and uses_every_cord(was, supply) {
      machines[at] == was
    }
  }

  claim if either_strip_can_carry(supply, old machines) { either_strip_can_carry(supply, machines) }

  for edit machine in machines {
    machine.follow_power(supply)
    machine.pass_time(elapsed)
  }
}

// ## Drills

pub fn Rack.set_feed(edit self, side: Side, is_up: Bool) {
  claim @supply.feed(side).is_up == is_up
  claim @supply.feed(side.twin()) == old @supply.feed(side.twin())
  claim @supply.breakers == old @supply.breakers
  claim only_cuts_unpowered(old @machines, self)

  edit feed = if side is :a { @supply.feed_a } else { @supply.feed_b }
  feed.is_up = is_up
  update_machines(edit @machines, @supply, elapsed: 0)
}

// Makes a machine draw this much more than it's listed for, and returns its index.
pub fn Rack.overload(edit self, name: Str, extra_ma: Milliamps) -> Size fails Refusal {
  claim if fails { identical(self, old self) }
  claim succeeds == any machine in old @machines { machine.listing.name == name }
  claim if succeeds { only_overloads(old self, self, name, extra_ma) }

  index = @index_of(name) else fail Refusal.no_such_machine
  @machines[index].set_extra_ma(extra_ma)
  index
}
