// The commands that change the rack. Each returns the lines that come before its `OK`.
import ./protocol { Command }
import ./queries
import ./rack { Rack, Refusal }

pub fn run(edit rack: Rack, command: Command) -> Text fails Refusal {
  match command {
    :switch_on(outlet) => {
      rack.switch_on(outlet)
      queries.status(rack, :outlet(outlet))
    }
    :switch_off(outlet) => {
      rack.switch_off(outlet)
      queries.status(rack, :outlet(outlet))
    }
    :reset(breaker) => {
      rack.reset(breaker)
      queries.status(rack, :breaker(breaker))
    }
    :drill(:set_feed(side, is_up)) => {
      rack.set_feed(side, is_up)
      queries.status(rack, :strip(side))
    }
    :drill(:overload(machine, extra_ma)) => {
      index = rack.overload(machine, extra_ma)
      queries.machine_line(rack.machines[index])
    }
  }
}
