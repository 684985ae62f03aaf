// The commands that change the rack. Each returns the lines that come before its `OK`.
import ./forecast
import ./needs
import ./protocol { Command }
import ./queries
import ./rack { Rack, Refusal }
import ./terms/capacity { either_strip_can_carry }
import ./terms/commands as commands_terms {
  may_cycle, may_reset, may_start, may_stop, may_switch_off, may_switch_on, only_closes,
  only_cycles, only_overloads, only_starts, only_stops, only_switches,
}
import ./terms/pauses { keeps_pauses }
import ./terms/protection { is_safe, stops_no_protected }
import ./terms/surges { starts_nothing }
import ./terms/switches { switches_nothing }
import ./terms/wiring { keeps_breakers, keeps_machines }

pub fn run(edit rack: Rack, command: Command) -> Text fails Refusal {
  // **Switches.** A refusal changes nothing. Writing the reply can fail too, but never once the
  // rack has changed.
  claim if fails { identical(rack, old rack) }

  claim match command {
    :switch_on(target) => {
      succeeds == may_switch_on(old rack, target)
        and if succeeds { only_switches(old rack, rack, target, to_on: true) }
    }
    :switch_off(target) => {
      succeeds == may_switch_off(old rack, target)
        and if succeeds { only_switches(old rack, rack, target, to_on: false) }
    }
    :start(name) => if (old rack).index_of(name) is some(index) {
      group = needs.with_all_needed(index, old rack.machines)
      succeeds == may_start(old rack, group) and if succeeds { only_starts(old rack, rack, group) }
    } else {
      fails
    }
    :stop(name) => if (old rack).index_of(name) is some(index) {
      succeeds == may_stop(old rack, index) and if succeeds { only_stops(old rack, rack, index) }
    } else {
      fails
    }
    :cycle(name, pause_ms) => if (old rack).index_of(name) is some(index) {
      succeeds == may_cycle(old rack, index)
        and if succeeds { only_cycles(old rack, rack, index, pause_ms) }
    } else {
      fails
    }
    :reset(breaker) => {
      succeeds == may_reset(old rack, breaker)
        and switches_nothing(old rack, rack)
        and if succeeds { only_closes(old rack, rack, breaker) }
    }
    :drill(:set_feed(side, is_up)) => {
      succeeds
        and switches_nothing(old rack, rack)
        and rack.supply.feed(side).is_up == is_up
        and rack.supply.feed(side.twin()) == old rack.supply.feed(side.twin())
        and rack.supply.breakers == old rack.supply.breakers
    }
    :drill(:overload(name, extra_ma)) => {
      succeeds == (any machine in old rack.machines { machine.listing.name == name })
        and switches_nothing(old rack, rack)
        and if succeeds { only_overloads(old rack, rack, name, extra_ma) }
    }
  }

  // `fail` does just what a forecast supposes.
  claim if command is :drill(:set_feed(side, false)) {
    succeeds and identical(rack, forecast.without_feed(old rack, side))
  }

  // These cover any command that's added later, too.
  claim keeps_machines(old rack.machines, rack.machines)
  claim keeps_breakers(old rack.supply.breakers, rack.supply.breakers)
  claim starts_nothing(old rack.machines, rack.machines)
  claim if command is not :drill(:set_feed(_, _)) {
    stops_no_protected(old rack.machines, rack.machines)
  }

  claim if command is not :cycle(_, _) { keeps_pauses(old rack.machines, rack.machines, 0) }
  claim if command is not :drill(_) and is_safe(old rack) { is_safe(rack) }
  claim if command is not :drill(:overload(_, _)) {
    if either_strip_can_carry(old rack.supply, old rack.machines) {
      either_strip_can_carry(rack.supply, rack.machines)
    }
  }

  match command {
    :switch_on(target) => {
      rack.switch_on(target)
      queries.status(rack, target)
    }
    :switch_off(target) => {
      rack.switch_off(target)
      queries.status(rack, target)
    }
    :start(name) => {
      group = needs.with_all_needed(find(rack, name), rack.machines)
      rack.start(group)
      queries.machine_lines(rack, group.keys().sorted())
    }
    :stop(name) => {
      index = find(rack, name)
      rack.stop(index)
      queries.machine_lines(rack, [index])
    }
    :cycle(name, pause_ms) => {
      index = find(rack, name)
      rack.cycle(index, pause_ms)
      queries.machine_lines(rack, [index])
    }
    :reset(breaker) => {
      rack.reset(breaker)
      queries.status(rack, :breaker(breaker))
    }
    :drill(:set_feed(side, is_up)) => {
      rack.set_feed(side, is_up)
      queries.status(rack, :strip(side))
    }
    :drill(:overload(machine, extra_ma)) => {
      index = rack.overload(machine, extra_ma)
      queries.machine_lines(rack, [index])
    }
  }
}

fn find(rack: Rack, name: Str) -> Size fails Refusal {
  rack.index_of(name) else fail Refusal.no_such_machine
}
