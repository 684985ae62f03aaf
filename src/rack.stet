// The rack, and the rules for changing it. Nothing here waits or reads a clock.
import ./supply { Supply }

pub type Rack { pub readonly supply: Supply }

// Why a command was refused.
pub type Refusal = no_such_breaker | no_such_outlet

pub fn Rack.new(take supply: Supply) -> Rack { Rack { supply } }
