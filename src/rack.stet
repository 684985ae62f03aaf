// The rack, and the rules for changing it. Nothing here waits or reads a clock.
import ./ids { OutletId }
import ./machine { Machine }
import ./supply { Supply }

pub type Rack { pub readonly supply: Supply, pub readonly machines: List<Machine> }

// Why a command was refused.
pub type Refusal = no_such_breaker | no_such_outlet

pub fn Rack.new(take supply: Supply, take machines: List<Machine>) -> Rack {
  Rack { supply, machines }
}

pub fn Rack.machine_at(self, outlet: OutletId) -> read Machine? {
  @machines.first_where(machine => machine.is_plugged_into(outlet))
}
