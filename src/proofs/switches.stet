// **Switches.** `on` and `off` move just the switches that they name.
import ../ids { OutletId, Target }
import ../rack { Rack }
import ../terms/commands { only_switches }
import ../terms/switches { only_switches_cords }
import ../terms/wiring { is_outlet }

// An outlet's switch is kept either with its cord or among the empty outlets.
pub proof fn switches_every_outlet(before: Rack, after: Rack, target: Target, to_on: Bool) {
  require after.supply == before.supply
  require only_switches_cords(before.machines, after.machines, target, to_on)
  require every outlet: OutletId {
    is_named = target.covers(outlet) and is_outlet(outlet, before.supply.breakers)
    after.empty_outlets_on.has(outlet)
      == if is_named {
        to_on and before.index_at(outlet) is none
      } else {
        before.empty_outlets_on.has(outlet)
      }
  }

  claim only_switches(before, after, target, to_on)
}
